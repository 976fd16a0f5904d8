#!/usr/bin/env python3
"""Checks that the built broker keeps up with a subscriber that reads all it's sent. A scenario test
can't, since there a whole burst is published before any time passes for a socket to be read in.

PROGRAM is the broker's path, and PORT is a free port.
"""
import itertools
import os
import signal
import socket
import subprocess
from contextlib import ExitStack

PORT = int(os.environ["PORT"])
BACKLOG = 16 << 20


def joined(stack, command, reply=b"ok\n"):
    connection = stack.enter_context(socket.create_connection(("127.0.0.1", PORT), 120))
    connection.sendall(command.encode() + b"\n")
    assert connection.recv(len(reply)) == reply
    return connection


def send_at_once(broker, shops, count):
    broker.send_signal(signal.SIGSTOP)  # so that it finds all the events waiting at once
    for shop in shops:
        shop.sendall(b"send {}\n" * count)
    broker.send_signal(signal.SIGCONT)


def a_burst_arrives(stack, broker, publishers, size):
    # A default makes each event long, so that little input fills the backlog twice over.
    topic, padding = f"{publishers}-{size}", "x" * size
    line = f'event {{"pad":"{padding}"}}\n'.encode()
    count = 2 * BACKLOG // (publishers * len(line)) + 1
    reader = joined(stack, f'subscribe {topic} {{pad: text = "{padding}"}}')
    shops = [joined(stack, f"publish {topic} {{}}") for _ in range(publishers)]

    send_at_once(broker, shops, count)
    buffer, due = bytearray(1 << 20), len(line) * publishers * count
    while due > 0 and (received := reader.recv_into(buffer)):
        due -= received
    assert due == 0, f"{publishers} publishers of {size} bytes: {due} bytes never came"


def a_burst_is_acknowledged(stack, broker, publishers, size):
    topic = f"named-{publishers}-{size}"
    count = 4 * BACKLOG // (publishers * size)
    reader = joined(stack, f'resume {topic} a {{pad: text = "{"x" * size}"}}', b"ok new\n")
    reader.setsockopt(socket.IPPROTO_TCP, socket.TCP_NODELAY, 1)
    shops = [joined(stack, f"publish {topic} {{}}") for _ in range(publishers)]

    send_at_once(broker, shops, count)
    seen, due = 0, publishers * count
    while seen < due:
        received = reader.recv(1 << 20)
        assert received, f"{publishers} publishers of {size} bytes: cut off at {seen} of {due}"
        seen += received.count(b"\n")
        reader.sendall(b"ack %d\n" % seen)


def main():
    # The reader shares a core with the broker and outranks it, so a busy machine slows them both.
    if hasattr(os, "sched_setaffinity"):
        os.sched_setaffinity(0, {max(os.sched_getaffinity(0))})
    command = ["nice", os.environ["PROGRAM"], "--listen", f"127.0.0.1:{PORT}"]
    with subprocess.Popen(command, stdout=subprocess.PIPE) as broker:
        try:
            assert broker.stdout.readline().startswith(b"listening on ")

            # With much longer defaults the broker makes gigabytes a second, and the reader is slow.
            for publishers, size in itertools.product([4, 16, 64, 200], [300, 1000]):
                with ExitStack() as stack:
                    a_burst_arrives(stack, broker, publishers, size)
                with ExitStack() as stack:
                    a_burst_is_acknowledged(stack, broker, publishers, size)
        finally:
            broker.kill()


main()
