#!/usr/bin/env python3
"""Runs the built broker with backlogs of several sizes, up to the largest."""
from clients import LARGE, PUBLISH, RESUME, SUBSCRIBE, Broker, letters, timed

SMALLEST, LARGEST = 4096, 256 << 20


def an_absent_subscription_keeps(broker, shop, count):
    assert broker.join(RESUME, "ok new").leave() == b""
    assert shop.publish_in_turn(LARGE, count + 1) == ["ok 1"] * count + ["ok 0"]
    reader = broker.join(RESUME, f"ok {count}")
    assert all(reader.line() == f"event {n + 1} {LARGE}" for n in range(count))
    assert reader.line().startswith("refused too-slow ") and reader.ask(f"ack {count}") == ""


def a_paused_subscriber_keeps(broker, shop, count):
    reader = broker.join(SUBSCRIBE, receive_buffer=64 << 10)
    assert shop.publish_in_turn(LARGE, count) == ["ok 1"] * count
    assert all(reader.line() == f"event {LARGE}" for _ in range(count))
    assert shop.publish(letters(0)) == ["ok 1"] and reader.line() == f"event {letters(0)}"


def a_paused_subscriber_is_cut_off(broker, shop, least, count):
    reader = broker.join(SUBSCRIBE, receive_buffer=64 << 10)
    replies = shop.publish_in_turn(LARGE, count)
    taken = replies.count("ok 1")
    assert least <= taken < count and replies == ["ok 1"] * taken + ["ok 0"] * (count - taken)
    assert all(reader.line() == f"event {LARGE}" for _ in range(taken))
    assert reader.line().startswith("refused too-slow ") and reader.input.read() == b""


def a_large_event_reaches_every_version(broker, shop):
    readers = [broker.join(f"subscribe t {{s: text, v: int8 = {v}}}") for v in range(32)]
    assert shop.publish(LARGE) == ["ok 32"]
    for v, reader in enumerate(readers):
        assert reader.line() == f'event {LARGE[:-1]},"v":{v}}}'


def a_burst_reaches_a_subscriber(broker, shop):
    reader = broker.join(SUBSCRIBE)
    events = [f'{{"s":"{n:0170}"}}' for n in range(100)]  # few enough for any socket to hold
    shop.send("\n".join(f"send {event}" for event in events))
    assert all(shop.line() == "ok 1" and reader.line() == f"event {event}" for event in events)


def main():
    for backlog, megabytes, check, *arguments in [
        (None, 400, an_absent_subscription_keeps, 8),
        (64 << 20, 400, an_absent_subscription_keeps, 33),
        (LARGEST, 800, an_absent_subscription_keeps, 134),
        (None, 400, a_paused_subscriber_keeps, 16),
        (64 << 20, 400, a_paused_subscriber_keeps, 60),
        (LARGEST, 800, a_paused_subscriber_keeps, 268),
        (SMALLEST, 400, a_paused_subscriber_is_cut_off, 1, 16),
        (2 << 20, 400, a_paused_subscriber_is_cut_off, 2, 16),
        (LARGEST, 800, a_paused_subscriber_is_cut_off, 268, 284),
        (SMALLEST, 400, a_large_event_reaches_every_version),
        (SMALLEST, 400, a_burst_reaches_a_subscriber),
    ]:
        with timed(f"{check.__name__} with {backlog}"), Broker(megabytes, backlog) as broker:
            check(broker, broker.join(PUBLISH), *arguments)


main()
