#!/usr/bin/env python3
"""Checks on real sockets that an ack counts before any event that was sent after it arrived."""
import signal
import time
from concurrent.futures import ThreadPoolExecutor
from contextlib import suppress

from clients import PUBLISH, RESUME, Broker, letters, run


def read_without_acknowledging(broker, event, count):
    reader, shop = broker.join(RESUME, "ok new"), broker.join(PUBLISH)
    for start in range(0, count, 100):
        numbers = range(start + 1, min(start + 100, count) + 1)
        assert shop.publish(event, len(numbers)) == ["ok 1"] * len(numbers)
        assert all(reader.line() == f"event {n} {event}" for n in numbers)
    return reader, shop


def an_ack_arrives_while_the_broker_is_paused():
    event = letters(1000)
    with Broker() as broker:
        reader, shop = read_without_acknowledging(broker, event, 8037)
        broker.process.send_signal(signal.SIGSTOP)
        shop.send(f"send {event}")
        time.sleep(0.05)
        reader.send("ack 8037")
        time.sleep(0.5)
        shop.send(f"send {event}")
        broker.process.send_signal(signal.SIGCONT)
        assert [shop.line(), shop.line()] == ["ok 1", "ok 1"]
        assert reader.gets(f"event 8038 {event}\nevent 8039 {event}\n".encode())
        assert reader.leave() == b""


def a_backlog_stays_exactly_full(rounds):
    event, count = letters(162), 40_820
    with Broker() as broker:
        reader, shop = read_without_acknowledging(broker, event, count)
        for n in range(1, rounds + 1):
            reader.send(f"ack {n}")
            assert shop.ask(f"send {event}") == "ok 1", n
            assert reader.line() == f"event {count + n} {event}"


def an_ack_arrives_while_a_write_is_stuck():
    event = letters(1_000_000)
    with Broker() as broker:
        reader, shop = broker.join(RESUME, "ok new", 64 << 10), broker.join(PUBLISH)
        assert shop.publish(event, 8) == ["ok 1"] * 8
        assert shop.publish(letters(388_000)) == ["ok 1"]  # That leaves 433 bytes.
        assert reader.line() == f"event 1 {event}"
        broker.process.send_signal(signal.SIGSTOP)
        shop.send("send {}")
        reader.send("ack 0\n" * 5000 + "ack 1")
        shop.send(f"send {letters(1000)}")
        broker.process.send_signal(signal.SIGCONT)
        assert shop.line().startswith("refused bad-event ") and shop.line() == "ok 1"


def a_flood_of_acks_delays_only_the_event_that_cuts_it_off():
    def flood():
        with suppress(OSError):
            while True:
                reader.socket.sendall(b"ack 0\n" * 100_000)

    with ThreadPoolExecutor(1) as pool, Broker(backlog=64 << 10) as broker:
        reader, shop = read_without_acknowledging(broker, letters(0), 1)
        pool.submit(flood)
        start = time.monotonic()
        assert all(shop.publish(letters(0)) == ["ok 1"] for _ in range(300))
        assert shop.publish(letters(64 << 10)) == ["ok 0"]
        assert time.monotonic() - start < 40  # It's about 2 s, or minutes if each event waits.


run(an_ack_arrives_while_the_broker_is_paused)
run(a_backlog_stays_exactly_full, 100_000)
run(an_ack_arrives_while_a_write_is_stuck)
run(a_flood_of_acks_delays_only_the_event_that_cuts_it_off)
