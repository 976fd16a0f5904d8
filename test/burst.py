#!/usr/bin/env python3
"""Checks that the built broker keeps up with a subscriber that reads all it's sent. A scenario test
can't, since there a whole burst is published before any time passes for a socket to be read in.
"""
import itertools
import os
import signal

from clients import Broker

BACKLOG = 16 << 20


def send_at_once(broker, shops, count):
    broker.process.send_signal(signal.SIGSTOP)  # so that it finds all the events waiting at once
    for shop in shops:
        shop.socket.sendall(b"send {}\n" * count)
    broker.process.send_signal(signal.SIGCONT)


def a_burst_arrives(broker, publishers, size):
    # A default makes each event long, so that little input fills the backlog twice over.
    topic, padding = f"{publishers}-{size}", "x" * size
    line = f'event {{"pad":"{padding}"}}\n'.encode()
    count = 2 * BACKLOG // (publishers * len(line)) + 1
    reader = broker.join(f'subscribe {topic} {{pad: text = "{padding}"}}')
    shops = [broker.join(f"publish {topic} {{}}") for _ in range(publishers)]

    send_at_once(broker, shops, count)
    buffer, due = bytearray(1 << 20), len(line) * publishers * count
    while due > 0 and (received := reader.socket.recv_into(buffer)):
        due -= received
    assert due == 0, f"{publishers} publishers of {size} bytes: {due} bytes never came"


def a_burst_is_acknowledged(broker, publishers, size):
    topic = f"named-{publishers}-{size}"
    count = 4 * BACKLOG // (publishers * size)
    reader = broker.join(f'resume {topic} a {{pad: text = "{"x" * size}"}}', "ok new")
    shops = [broker.join(f"publish {topic} {{}}") for _ in range(publishers)]

    send_at_once(broker, shops, count)
    seen, due = 0, publishers * count
    while seen < due:
        received = reader.socket.recv(1 << 20)
        assert received, f"{publishers} publishers of {size} bytes: cut off at {seen} of {due}"
        seen += received.count(b"\n")
        reader.send(f"ack {seen}")


def main():
    # The reader shares a core with the broker and outranks it, so a busy machine slows them both.
    if hasattr(os, "sched_setaffinity"):
        os.sched_setaffinity(0, {max(os.sched_getaffinity(0))})
    with Broker(is_nice=True) as broker:
        # With much longer defaults the broker makes gigabytes a second, and the reader is slow.
        for publishers, size in itertools.product([4, 16, 64, 200], [300, 1000]):
            for check in [a_burst_arrives, a_burst_is_acknowledged]:
                with broker.closing_clients():
                    check(broker, publishers, size)


main()
