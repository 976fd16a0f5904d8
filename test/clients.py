"""Starts the built broker and talks to it, for the scripts here and in slow/.

PROGRAM is the broker's path, and PORT is a free port.
"""
import os
import resource
import socket
import subprocess
import time
from contextlib import ExitStack

PORT = int(os.environ["PORT"])
PUBLISH, SUBSCRIBE, RESUME = "publish t {s: text}", "subscribe t {s: text}", "resume t a {s: text}"

# Some checks open more sockets than the usual soft limit of 1,024.
_, most_files = resource.getrlimit(resource.RLIMIT_NOFILE)
resource.setrlimit(resource.RLIMIT_NOFILE, (min(most_files, 20_000), most_files))


def letters(count):
    return '{"s":"' + "x" * count + '"}'


class Client:
    def __init__(self, stack, port, receive_buffer=None):
        self.socket = stack.enter_context(socket.socket())
        self.socket.settimeout(120)
        self.socket.setsockopt(socket.IPPROTO_TCP, socket.TCP_NODELAY, 1)
        if receive_buffer:
            self.socket.setsockopt(socket.SOL_SOCKET, socket.SO_RCVBUF, receive_buffer)
        self.socket.connect(("127.0.0.1", port))
        self.input = stack.enter_context(self.socket.makefile("rb"))

    def send(self, line):
        self.socket.sendall(line.encode() + b"\n")

    def line(self):
        return self.input.readline().decode().removesuffix("\n")

    def ask(self, line):
        self.send(line)
        return self.line()

    def publish(self, event, count=1):
        """Sends the events in one write, and returns their replies."""
        self.socket.sendall(f"send {event}\n".encode() * count)
        return [self.line() for _ in range(count)]

    def gets(self, expected):
        return self.input.read(len(expected)) == expected

    def leave(self):
        self.socket.shutdown(socket.SHUT_WR)
        rest = self.input.read()
        self.close()
        return rest

    def close(self):
        self.input.close()
        self.socket.close()


class Broker(ExitStack):
    """A context that ends by closing the clients and killing the broker."""

    def __init__(self, megabytes=None, backlog=None, port=PORT):
        super().__init__()
        self.port = port
        command = [os.environ["PROGRAM"], "--listen", f"127.0.0.1:{port}"]
        command += ["--backlog", str(backlog)] if backlog else []
        settings = os.environ | ({"STET_MEMORY": str(megabytes << 20)} if megabytes else {})
        self.process = subprocess.Popen(command, stdout=subprocess.PIPE, env=settings)
        self.enter_context(self.process)
        self.callback(self.process.kill)
        assert self.process.stdout.readline().startswith(b"listening on ")

    def connect(self, receive_buffer=None):
        return Client(self, self.port, receive_buffer)

    def join(self, command, expected="ok", receive_buffer=None):
        client = self.connect(receive_buffer)
        assert (reply := client.ask(command)) == expected, reply
        return client

    def join_soon(self, command, expected="ok"):
        """Tries again while the broker may not yet have seen that other clients have closed."""
        deadline = time.monotonic() + 20
        while (reply := (client := self.connect()).ask(command)) != expected:
            assert reply.startswith(("refused full ", "refused in-use ")), reply
            assert time.monotonic() < deadline, reply
            client.close()
            time.sleep(0.05)
        return client


def run(check, *arguments):
    start = time.monotonic()
    check(*arguments)
    print(f"{check.__name__}{arguments}: {time.monotonic() - start:.2f} s", flush=True)
