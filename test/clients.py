"""Starts the built broker and talks to it, for the scripts here and in slow/.

PROGRAM is the broker's path, and PORT is a free port.
"""
import json
import os
import resource
import socket
import subprocess
import time
from contextlib import ExitStack, contextmanager

PORT = int(os.environ["PORT"])
PUBLISH, SUBSCRIBE, RESUME = "publish t {s: text}", "subscribe t {s: text}", "resume t a {s: text}"

# Settings for a Broker whose clients send acks. The small buffer lets a write get stuck, and the
# timeout is less than the broker's, so that a deadlock shows.
EASILY_STUCK = {"receive_buffer": 128 << 10, "timeout": 50}

# Some checks open more sockets than the usual soft limit of 1,024.
_, most_files = resource.getrlimit(resource.RLIMIT_NOFILE)
resource.setrlimit(resource.RLIMIT_NOFILE, (min(most_files, 20_000), most_files))


def letters(count):
    return '{"s":"' + "x" * count + '"}'


def numbered(events):
    """What a new subscription is sent for these events."""
    return "".join(f"event {n + 1} {event}\n" for n, event in enumerate(events)).encode()


LARGE = letters(1_000_000)


class Client:
    def __init__(self, port, timeout, receive_buffer):
        self.socket = socket.socket()
        self.socket.settimeout(timeout)
        self.socket.setsockopt(socket.IPPROTO_TCP, socket.TCP_NODELAY, 1)
        if receive_buffer:
            self.socket.setsockopt(socket.SOL_SOCKET, socket.SO_RCVBUF, receive_buffer)
        self.socket.connect(("127.0.0.1", port))
        self.input = self.socket.makefile("rb")

    def send(self, line):
        self.socket.sendall(line.encode() + b"\n")

    def line(self):
        return self.input.readline().decode().removesuffix("\n")

    def ask(self, line):
        self.send(line)
        return self.line()

    def publish(self, event, count=1):
        """Sends the events in one write, and returns their replies."""
        self.socket.sendall(f"send {event}\n".encode() * count)
        return [self.line() for _ in range(count)]

    def publish_in_turn(self, event, count):
        """Waits for each reply before it sends the event again, and returns the replies."""
        return [self.ask(f"send {event}") for _ in range(count)]

    def publish_all(self, events):
        """Sends the events a thousand to a write, and returns their replies."""
        replies = []
        for start in range(0, len(events), 1000):
            batch = events[start:start + 1000]
            self.send("\n".join(f"send {event}" for event in batch))
            replies += [self.line() for _ in batch]
        return replies

    def event(self):
        """Reads a plain subscriber's next line, and returns its value."""
        word, text = self.line().split(" ", 1)
        assert word == "event", text
        return json.loads(text)

    def gets(self, expected):
        return self.input.read(len(expected)) == expected

    def leave(self):
        self.socket.shutdown(socket.SHUT_WR)
        rest = self.input.read()
        self.close()
        return rest

    def close(self):
        self.input.close()
        self.socket.close()


class Broker(ExitStack):
    """A context that ends by closing the clients and killing the broker.

    `timeout` and `receive_buffer` are for its clients. With `is_nice`, it has a low priority.
    """

    def __init__(
        self, megabytes=None, backlog=None, port=PORT, timeout=120, receive_buffer=None, is_nice=False
    ):
        super().__init__()
        self.port, self.timeout, self.receive_buffer = port, timeout, receive_buffer
        self.clients = []
        command = ["nice"] if is_nice else []
        command += [os.environ["PROGRAM"], "--listen", f"127.0.0.1:{port}"]
        command += ["--backlog", str(backlog)] if backlog else []
        settings = os.environ | ({"STET_MEMORY": str(megabytes << 20)} if megabytes else {})
        self.process = subprocess.Popen(command, stdout=subprocess.PIPE, env=settings)
        self.enter_context(self.process)
        self.callback(self.process.kill)
        self.enter_context(self.closing_clients())
        assert self.process.stdout.readline().startswith(b"listening on ")

    @contextmanager
    def closing_clients(self):
        """A context that ends by closing the clients that connected during it."""
        count = len(self.clients)
        try:
            yield
        finally:
            while len(self.clients) > count:
                self.clients.pop().close()

    def connect(self, receive_buffer=None):
        self.clients.append(Client(self.port, self.timeout, receive_buffer or self.receive_buffer))
        return self.clients[-1]

    def join(self, command, expected="ok", receive_buffer=None):
        client = self.connect(receive_buffer)
        assert (reply := client.ask(command)) == expected, reply
        return client

    def join_soon(self, command, expected="ok"):
        """Tries again while the broker may not yet have seen that other clients have closed."""
        deadline = time.monotonic() + 20
        while (reply := (client := self.connect()).ask(command)) != expected:
            assert reply.startswith(("refused full ", "refused in-use ")), reply
            assert time.monotonic() < deadline, reply
            client.close()
            time.sleep(0.05)
        return client


@contextmanager
def timed(label):
    start = time.monotonic()
    yield
    print(f"{label}: {time.monotonic() - start:.2f} s", flush=True)


def run(check, *arguments):
    with timed(f"{check.__name__}{arguments}"):
        check(*arguments)
