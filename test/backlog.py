#!/usr/bin/env python3
"""Runs the built broker with backlogs of several sizes, up to the largest.

PROGRAM is the broker's path, and PORT is a free port.
"""
import os
import socket
import subprocess
import time
from contextlib import ExitStack

PORT = int(os.environ["PORT"])
SMALLEST, LARGEST = 4096, 256 << 20
LARGE = '{"s":"' + "x" * 1_000_000 + '"}'
RESUME, SUBSCRIBE = "resume t a {s: text}", "subscribe t {s: text}"


class Client:
    def __init__(self, stack, command, expected="ok", receive_buffer=None):
        self.socket = stack.enter_context(socket.socket())
        self.socket.settimeout(120)
        if receive_buffer:
            self.socket.setsockopt(socket.SOL_SOCKET, socket.SO_RCVBUF, receive_buffer)
        self.socket.connect(("127.0.0.1", PORT))
        self.input = stack.enter_context(self.socket.makefile("r", encoding="utf-8"))
        assert (reply := self.ask(command)) == expected, reply

    def line(self):
        return self.input.readline().removesuffix("\n")

    def ask(self, line):
        self.socket.sendall(line.encode() + b"\n")
        return self.line()

    def publish(self, count, event=LARGE):
        return [self.ask(f"send {event}") for _ in range(count)]

    def leave(self):
        self.socket.shutdown(socket.SHUT_WR)
        assert self.input.read() == ""


def start_broker(stack, backlog, megabytes):
    command = [os.environ["PROGRAM"], "--listen", f"127.0.0.1:{PORT}"]
    command += ["--backlog", str(backlog)] if backlog else []
    settings = os.environ | {"STET_MEMORY": str(megabytes << 20)}
    broker = stack.enter_context(subprocess.Popen(command, stdout=subprocess.PIPE, env=settings))
    stack.callback(broker.kill)
    assert broker.stdout.readline().startswith(b"listening on ")


def an_absent_subscription_keeps(stack, shop, count):
    Client(stack, RESUME, "ok new").leave()
    assert shop.publish(count + 1) == ["ok 1"] * count + ["ok 0"]
    reader = Client(stack, RESUME, f"ok {count}")
    assert all(reader.line() == f"event {n + 1} {LARGE}" for n in range(count))
    assert reader.line().startswith("refused too-slow ") and reader.ask(f"ack {count}") == ""


def a_paused_subscriber_keeps(stack, shop, count):
    reader = Client(stack, SUBSCRIBE, receive_buffer=64 << 10)
    assert shop.publish(count) == ["ok 1"] * count
    assert all(reader.line() == f"event {LARGE}" for _ in range(count))
    assert shop.publish(1, '{"s":""}') == ["ok 1"] and reader.line() == 'event {"s":""}'


def a_paused_subscriber_is_cut_off(stack, shop, least, count):
    reader = Client(stack, SUBSCRIBE, receive_buffer=64 << 10)
    replies = shop.publish(count)
    taken = replies.count("ok 1")
    assert least <= taken < count and replies == ["ok 1"] * taken + ["ok 0"] * (count - taken)
    assert all(reader.line() == f"event {LARGE}" for _ in range(taken))
    assert reader.line().startswith("refused too-slow ") and reader.input.read() == ""


def memory_runs_out_first(stack, shop):
    Client(stack, RESUME, "ok new").leave()
    count = 0
    while (reply := shop.ask(f"send {LARGE}")) == "ok 1":
        count += 1
    assert count > 8 and reply.startswith("refused full "), (count, reply)
    reader = Client(stack, RESUME, f"ok {count}")
    assert all(reader.line() == f"event {n + 1} {LARGE}" for n in range(count))
    reader.socket.sendall(b"ack %d\n" % count)
    reader.leave()
    assert shop.publish(1) == ["ok 1"]


def a_large_event_reaches_every_version(stack, shop):
    readers = [Client(stack, f"subscribe t {{s: text, v: int8 = {v}}}") for v in range(32)]
    assert shop.publish(1) == ["ok 32"]
    for v, reader in enumerate(readers):
        assert reader.line() == f'event {LARGE[:-1]},"v":{v}}}'


def a_burst_reaches_a_subscriber(stack, shop):
    reader = Client(stack, SUBSCRIBE)
    events = [f'{{"s":"{n:0170}"}}' for n in range(100)]  # few enough for any socket to hold
    shop.socket.sendall("".join(f"send {event}\n" for event in events).encode())
    assert all(shop.line() == "ok 1" and reader.line() == f"event {event}" for event in events)


def main():
    for backlog, megabytes, check, *arguments in [
        (None, 400, an_absent_subscription_keeps, 8),
        (64 << 20, 400, an_absent_subscription_keeps, 33),
        (LARGEST, 800, an_absent_subscription_keeps, 134),
        (None, 400, a_paused_subscriber_keeps, 16),
        (64 << 20, 400, a_paused_subscriber_keeps, 60),
        (LARGEST, 800, a_paused_subscriber_keeps, 268),
        (SMALLEST, 400, a_paused_subscriber_is_cut_off, 1, 16),
        (2 << 20, 400, a_paused_subscriber_is_cut_off, 2, 16),
        (LARGEST, 800, a_paused_subscriber_is_cut_off, 268, 284),
        (LARGEST, 100, memory_runs_out_first),
        (SMALLEST, 400, a_large_event_reaches_every_version),
        (SMALLEST, 400, a_burst_reaches_a_subscriber),
    ]:
        start = time.monotonic()
        with ExitStack() as stack:
            start_broker(stack, backlog, megabytes)
            check(stack, Client(stack, "publish t {s: text}"), *arguments)
        print(f"{check.__name__} with {backlog}: {time.monotonic() - start:.2f} s")


main()
