#!/usr/bin/env python3
"""Runs the built broker short of memory. A client may be told `full`, but nobody may be reset or
lose an accepted event, and everything has to work again once memory is free.

slow/large_shortage.py runs these checks at larger sizes.
"""
from clients import PUBLISH, SUBSCRIBE, Broker, letters, run


def publish_until_full(shop, events, subscribers):
    """Returns the events that were accepted."""
    for count, event in enumerate(events):
        reply = shop.ask(f"send {event}")
        if reply.startswith("refused full "):
            return events[:count]
        assert reply == f"ok {subscribers}", reply
    return events


LARGE_THEN_SMALL = [letters(1_000_000)] * 4 + [letters(162)] * 40_000


def stuck_subscribers_get_their_events(megabytes, count):
    with Broker(megabytes) as broker:
        readers = [broker.join(SUBSCRIBE) for _ in range(count)]
        shop = broker.join(PUBLISH)
        accepted = publish_until_full(shop, LARGE_THEN_SMALL, count)
        due = "".join(f"event {event}\n" for event in accepted).encode()
        assert all(reader.gets(due) for reader in readers)
        assert shop.publish(letters(162)) == [f"ok {count}"]

        for client in readers + [shop]:
            client.close()
        broker.join("compare {} {}")
        broker.process.terminate()
        broker.process.wait(10)


def subscriptions_leave_and_acknowledge(megabytes, count):
    resume_a, resume_b = "resume o a {n: int32}", "resume o b {n: int32}"
    first, second = b'event 1 {"n":1}\n', b'event 2 {"n":2}\n'
    with Broker(megabytes) as broker:
        a, b = broker.join(resume_a, "ok new"), broker.join(resume_b, "ok new")
        other = broker.join("publish o {n: int32}")
        assert other.publish('{"n":1}') + other.publish('{"n":2}') == ["ok 2", "ok 2"]
        assert a.gets(first + second) and b.gets(first + second)

        readers = [broker.join(SUBSCRIBE) for _ in range(count)]
        publish_until_full(broker.join(PUBLISH), LARGE_THEN_SMALL, count)
        a.close()
        b.send("ack 1")
        assert b.leave() == b""
        for reader in readers:
            reader.close()

        assert broker.join_soon(resume_a, "ok 2").leave() == first + second
        assert broker.join(resume_b, "ok 1").leave() == second
        broker.join("forget o a", "ok 2")
        broker.join("forget o b", "ok 1")
        broker.join_soon("publish o {n: int64}")


if __name__ == "__main__":
    run(stuck_subscribers_get_their_events, 400, 200)
    run(subscriptions_leave_and_acknowledge, 400, 160)
