#!/usr/bin/env python3
"""Runs the built broker short of memory, with crowds of clients. One may be told `full`, but nobody
may be reset or lose an accepted event, and everything has to work again once memory is free.

memory_refusals.py checks when `full` comes. slow/large_memory_crowds.py runs larger crowds.
"""
import itertools
import random
import threading
from concurrent.futures import ThreadPoolExecutor

from clients import EASILY_STUCK, LARGE, PUBLISH, SUBSCRIBE, Broker, letters, numbered, run


def publish_until_full(shop, events, subscribers):
    """Returns the events that were accepted."""
    for count, event in enumerate(events):
        reply = shop.ask(f"send {event}")
        if reply.startswith("refused full "):
            return events[:count]
        assert reply == f"ok {subscribers}", reply
    return events


LARGE_THEN_SMALL = [LARGE] * 4 + [letters(162)] * 40_000


def stuck_subscribers_get_their_events(megabytes, count):
    with Broker(megabytes) as broker:
        readers = [broker.join(SUBSCRIBE) for _ in range(count)]
        shop = broker.join(PUBLISH)
        accepted = publish_until_full(shop, LARGE_THEN_SMALL, count)
        due = "".join(f"event {event}\n" for event in accepted).encode()
        assert all(reader.gets(due) for reader in readers)
        assert shop.publish(letters(162)) == [f"ok {count}"]

        for client in readers + [shop]:
            client.close()
        broker.join("compare {} {}")
        broker.process.terminate()
        broker.process.wait(10)


def subscriptions_leave_and_acknowledge(megabytes, count):
    resume_a, resume_b = "resume o a {n: int32}", "resume o b {n: int32}"
    first, second = b'event 1 {"n":1}\n', b'event 2 {"n":2}\n'
    with Broker(megabytes) as broker:
        a, b = broker.join(resume_a, "ok new"), broker.join(resume_b, "ok new")
        other = broker.join("publish o {n: int32}")
        assert other.publish('{"n":1}') + other.publish('{"n":2}') == ["ok 2", "ok 2"]
        assert a.gets(first + second) and b.gets(first + second)

        readers = [broker.join(SUBSCRIBE) for _ in range(count)]
        publish_until_full(broker.join(PUBLISH), LARGE_THEN_SMALL, count)
        a.close()
        b.send("ack 1")
        assert b.leave() == b""
        for reader in readers:
            reader.close()

        assert broker.join_soon(resume_a, "ok 2").leave() == first + second
        assert broker.join(resume_b, "ok 1").leave() == second
        broker.join("forget o a", "ok 2")
        broker.join("forget o b", "ok 1")
        broker.join_soon("publish o {n: int64}")


def fill(shop, subscribers, size):
    """Sends numbered events until memory is full, and returns those that were accepted."""
    accepted, replies, per_write = [], [], 50_000 // (size + 99) + 1
    while not any(reply.startswith("refused full ") for reply in replies):
        events = [f'{{"s":"{len(accepted) + i:0{size}}"}}' for i in range(per_write)]
        shop.send("\n".join(f"send {event}" for event in events))
        replies = [shop.line() for _ in events]
        for event, reply in zip(events, replies):
            if not reply.startswith("refused full "):
                assert reply == f"ok {subscribers}", reply
                accepted.append(event)
    return accepted


def a_full_broker_harms_nobody(megabytes, ballast, plain, absent, size):
    """Another topic first takes `ballast` MB, and then t's subscribers wait for the rest."""
    with Broker(megabytes, backlog=256 << 20) as broker:
        readers = [broker.join(SUBSCRIBE, receive_buffer=16 << 10) for _ in range(plain)]
        for i in range(absent):
            broker.join(f"resume t s{i} {{s: text}}", "ok new").leave()
        bystander, other = broker.join("resume o a {}", "ok new"), broker.join("publish o {}")
        assert other.publish("{}", 2) == ["ok 1"] * 2 and bystander.gets(numbered(["{}"] * 2))
        broker.join("resume ballast a {}", "ok new").leave()
        shop, loader = broker.join(PUBLISH), broker.join("publish ballast {s: text}")
        publish_until_full(loader, [LARGE] * min(ballast, 256), 1)
        accepted = fill(shop, plain + absent, size)

        bystander.send("ack 1")
        assert bystander.leave() == b""
        assert broker.join("resume o a {}", "ok 1").leave() == b"event 2 {}\n"
        for i in range(absent)[-3:]:
            reader = broker.join(f"resume t s{i} {{s: text}}", f"ok {len(accepted)}")
            assert reader.gets(numbered(accepted)) and reader.leave() == b""
        due = "".join(f"event {event}\n" for event in accepted).encode()
        assert all(reader.gets(due) for reader in readers)

        janitor = broker.connect()
        assert janitor.ask("forget ballast a").startswith("ok ")
        assert all(janitor.ask(f"forget t s{i}") == f"ok {len(accepted)}" for i in range(absent))
        assert shop.publish(LARGE) == [f"ok {plain}"]
        broker.join("subscribe new {}")


def draw_full_brokers(megabytes, rounds):
    """Whether a table's growth crosses a limit depends on the exact counts, so they're drawn."""
    draw = random.Random(megabytes)
    for _ in range(rounds):
        crowd = draw.randint(megabytes, 3 * megabytes)
        plain = draw.choice([0, crowd // 2, crowd, crowd])
        ballast, size = draw.choice([0, megabytes // 8]), draw.choice([1, 1, 100, 3000])
        run(a_full_broker_harms_nobody, megabytes, ballast, plain, crowd - plain, size)


def stuck_subscriptions_share_large_events(megabytes, count):
    with Broker(megabytes, **EASILY_STUCK) as broker:
        readers = [broker.join(f"resume t s{i} {{s: text}}", "ok new") for i in range(count)]
        assert broker.join(PUBLISH).publish(LARGE, 6) == [f"ok {count}"] * 6
        due = numbered([LARGE] * 6)
        assert all(reader.gets(due) for reader in readers)


def upgraded_subscriptions_return_together(megabytes, count):
    event, upgraded = LARGE, "{s: text, v: int8 = 0}"
    with Broker(megabytes) as broker:
        for i in range(count):
            broker.join(f"resume t s{i} {{s: text}}", "ok new").leave()
        assert broker.join(PUBLISH).publish(event, 6) == [f"ok {count}"] * 6
        for i in range(count):
            broker.join(f"resume t s{i} {upgraded}", "ok 6").leave()

        readers = [broker.join(f"resume t s{i} {upgraded}", "ok 6") for i in range(count)]
        assert broker.join("publish other {}").publish("{}") == ["ok 0"]
        due = numbered([event[:-1] + ',"v":0}'] * 6)
        assert all(reader.gets(due) for reader in readers)


def a_stuck_crowd_takes_no_memory(megabytes, kind, count, size):
    """Connections get stuck with 1 MB or more to read, when another topic has filled memory."""
    events = [f'{{"s":"{n:0{size}}"}}' for n in range(1_000_000 // (size + 15) + 1)]
    version = "{s: text, v: int8 = 0}" if kind == "upgraded" else "{s: text}"
    resumes = [f"resume t s{i} {version}" for i in range(0 if kind == "plain" else count)]
    with Broker(megabytes, backlog=256 << 20) as broker:
        for i, _ in enumerate(resumes):
            broker.join(f"resume t s{i} {{s: text}}", "ok new").leave()
        readers = [broker.join(SUBSCRIBE) for _ in range(count - len(resumes))]
        shop = broker.join(PUBLISH)
        for start in range(0, len(events), 500):
            shop.send("\n".join(f"send {event}" for event in events[start:start + 500]))
            assert all(shop.line() == f"ok {count}" for _ in events[start:start + 500])
        for resume in resumes if kind == "upgraded" else []:
            broker.join(resume, f"ok {len(events)}").leave()

        bystander = broker.join("resume o a {}", "ok new")
        accepted = fill(broker.join("publish o {s: text}"), 1, 100_000)
        readers += [broker.join(resume, f"ok {len(events)}") for resume in resumes]
        assert bystander.gets(numbered(["{}"] * len(accepted)))
        bystander.send("ack 1")
        assert bystander.leave() == b""

        if kind == "upgraded":
            events = [event[:-1] + ',"v":0}' for event in events]
        plain = "".join(f"event {event}\n" for event in events).encode()
        due = plain if kind == "plain" else numbered(events)
        assert all(reader.gets(due) for reader in readers)
        broker.join("forget o a", f"ok {len(accepted) - 1}")


def draw_stuck_crowds(megabytes, sizes):
    """The broker lets in 4 connections for each MiB, and each crowd takes most of those."""
    draw = random.Random(megabytes)
    for kind, size in itertools.product(["plain", "named", "upgraded"], sizes):
        count = draw.randint(3 * megabytes, 4 * megabytes - 10)
        run(a_stuck_crowd_takes_no_memory, megabytes, kind, count, size)


def a_crowd_catches_up_at_once(megabytes, count):
    """Every connection is busy with small events and acks, while memory stays full."""
    with Broker(megabytes, backlog=256 << 20) as broker:
        for i in range(count):
            broker.join(f"resume t s{i} {{s: text}}", "ok new").leave()
        broker.join("resume ballast a {}", "ok new").leave()
        shop, loader = broker.join(PUBLISH), broker.join("publish ballast {s: text}")
        assert shop.publish(letters(1), 2000) == [f"ok {count}"] * 2000
        fill(loader, 1, 1_000_000)

        readers = [broker.connect() for _ in range(count)]
        for i, reader in enumerate(readers):
            reader.send(f"resume t s{i} {{s: text}}")
        due = b"ok 2000\n" + numbered([letters(1)] * 2000)
        assert all(reader.gets(due) for reader in readers)
        for reader in readers:
            reader.send("ack 200")
        assert all(reader.leave() == b"" for reader in readers)
        janitor = broker.connect()
        assert all(janitor.ask(f"forget t s{i}") == "ok 1800" for i in range(count))


def a_crowd_of_publishers_is_answered(megabytes, backlog, count):
    line = f"send {LARGE}\n".encode()

    def publish(shop):
        shop.socket.sendall(line)
        return shop.line()

    with Broker(megabytes, backlog) as broker, ThreadPoolExecutor(count) as pool:
        shops = [broker.join(PUBLISH) for _ in range(count)]
        for replies in pool.map(lambda shop: [publish(shop) for _ in range(5)], shops):
            assert replies == ["ok 0"] * 5, replies


def fill_with_topics(broker):
    """Leaves a large event on each of many topics, since a small backlog takes just one."""
    topics = []
    while True:
        topic, reader, shop = f"ballast{len(topics)}", broker.connect(), broker.connect()
        is_kept = (
            reader.ask(f"resume {topic} a {{}}") == "ok new"
            and reader.leave() == b""
            and shop.ask(f"publish {topic} {{s: text}}") == "ok"
            and shop.publish(LARGE) == ["ok 1"]
        )
        shop.close()
        if not is_kept:
            return topics
        topics.append(topic)


def publishers_get_ok_or_full(megabytes, backlog, count, size, is_full, is_slow):
    """If `is_slow`, every publisher has sent half of an event before any sends the rest."""
    line, halfway = f"send {letters(size)}\n".encode(), threading.Barrier(count)

    def publish(shop):
        shop.socket.sendall(line[:size // 2])
        if is_slow:
            halfway.wait(60)
        shop.socket.sendall(line[size // 2:] + line)
        return [shop.line(), shop.line()]

    with Broker(megabytes, backlog) as broker, ThreadPoolExecutor(count) as pool:
        reader = broker.join("subscribe t {}")
        shops = [broker.join(PUBLISH) for _ in range(count)]
        ballast = fill_with_topics(broker) if is_full else []

        replies = [reply for pair in pool.map(publish, shops) for reply in pair]
        assert all(reply == "ok 1" or reply.startswith("refused full ") for reply in replies)
        assert reader.gets(b"event {}\n" * replies.count("ok 1"))

        for topic in ballast:
            broker.join_soon(f"forget {topic} a", "ok 1").close()
        broker.join_soon(PUBLISH).close()
        assert all(shop.publish(letters(0)) == ["ok 1"] for shop in shops)


def draw_publishers(megabytes):
    draw = random.Random(megabytes)
    for is_full, is_slow in itertools.product([False, True], repeat=2):
        for size in [draw.randint(10_000, 130_000), 1_000_000]:
            backlog, count = draw.choice([4096, None]), draw.randint(megabytes, 3 * megabytes)
            run(publishers_get_ok_or_full, megabytes, backlog, count, size, is_full, is_slow)


if __name__ == "__main__":
    run(stuck_subscribers_get_their_events, 400, 200)
    run(subscriptions_leave_and_acknowledge, 400, 160)
    run(stuck_subscriptions_share_large_events, 100, 150)
    run(upgraded_subscriptions_return_together, 100, 70)
    draw_stuck_crowds(100, sizes=[500, 60_000, 1_000_000])
    run(a_crowd_catches_up_at_once, 400, 1590)
    run(a_crowd_of_publishers_is_answered, 100, 4096, 80)
    draw_publishers(100)
    draw_full_brokers(80, rounds=3)
