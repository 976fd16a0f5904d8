#!/usr/bin/env python3
"""Checks on real sockets that an ack counts before any event that was sent after it arrived."""
import signal
import time

from clients import PUBLISH, RESUME, Broker, letters, run


def read_without_acknowledging(broker, event, count):
    reader, shop = broker.join(RESUME, "ok new"), broker.join(PUBLISH)
    for start in range(0, count, 100):
        numbers = range(start + 1, min(start + 100, count) + 1)
        assert shop.publish(event, len(numbers)) == ["ok 1"] * len(numbers)
        assert all(reader.line() == f"event {n} {event}" for n in numbers)
    return reader, shop


def an_ack_arrives_while_the_broker_is_paused():
    event = letters(1000)
    with Broker() as broker:
        reader, shop = read_without_acknowledging(broker, event, 8037)
        broker.process.send_signal(signal.SIGSTOP)
        shop.send(f"send {event}")
        time.sleep(0.05)
        reader.send("ack 8037")
        time.sleep(0.5)
        shop.send(f"send {event}")
        broker.process.send_signal(signal.SIGCONT)
        assert [shop.line(), shop.line()] == ["ok 1", "ok 1"]
        assert reader.gets(f"event 8038 {event}\nevent 8039 {event}\n".encode())
        assert reader.leave() == b""


def a_backlog_stays_exactly_full(rounds):
    event, count = letters(162), 40_820
    with Broker() as broker:
        reader, shop = read_without_acknowledging(broker, event, count)
        for n in range(1, rounds + 1):
            reader.send(f"ack {n}")
            assert shop.ask(f"send {event}") == "ok 1", n
            assert reader.line() == f"event {count + n} {event}"


run(an_ack_arrives_while_the_broker_is_paused)
run(a_backlog_stays_exactly_full, 100_000)
