#!/usr/bin/env python3
"""Runs the built broker with many clients, and with the largest inputs that it allows."""
import itertools
import json
import time
from concurrent.futures import ThreadPoolExecutor

from clients import Broker, timed

MAX_LINE = 1 << 20
MAX_VERSION = 64 << 10
FILLS_ANOTHER = "one of the publisher's fields would fill this and another"


def record(fields):
    return "{" + ", ".join(fields) + "}"


def bursts_arrive_whole_and_in_one_order(broker):
    count = 20_000
    old = broker.join("subscribe burst {shop: uint8, n: int32}")
    new = broker.join("subscribe burst {shop: int64, serial was n: float64, tip: int8 = 5}")
    shops = [broker.join("publish burst {shop: uint8, n: int32}") for _ in range(3)]
    with ThreadPoolExecutor(8) as pool:
        for i, shop in enumerate(shops):
            pool.submit(shop.send, "\n".join(f'send {{"shop":{i},"n":{n}}}' for n in range(count)))
        replies = pool.map(lambda shop: {shop.line() for _ in range(count)}, shops)
        seen, seen_new = pool.map(lambda c: [c.event() for _ in range(3 * count)], [old, new])
        assert list(replies) == [{"ok 2"}] * 3
    for i in range(3):
        assert [event["n"] for event in seen if event["shop"] == i] == list(range(count))
    assert seen_new == [{"shop": e["shop"], "serial": e["n"], "tip": 5} for e in seen]


def many_subscribers_share_a_few_versions(broker):
    readers = [broker.join(f"subscribe wide {{n: int64, v: int8 = {i % 32}}}") for i in range(500)]
    shop = broker.join("publish wide {n: int32}")
    for n in range(100):
        assert shop.ask(f'send {{"n":{n}}}') == "ok 500"
    for i, reader in enumerate(readers):
        assert [reader.event() for _ in range(100)] == [{"n": n, "v": i % 32} for n in range(100)]


def a_full_topic_of_the_largest_versions(broker):
    # The names are long and alike, and each field is found by its former name, which is slowest.
    def name(prefix, i):
        return f"{'n' * 50}{prefix}{i:03}"

    def version(prefix, number):
        fields = [f"{name(prefix, i)} was {name('x', i)}: int8" for i in range(499)]
        return record(fields + ["body: text", f"v: int8 = {number}"])

    shops = [broker.join(f"publish full {version('w', v)}") for v in range(32)]
    readers = [broker.join(f"subscribe full {version('r', v)}") for v in range(32)]
    assert broker.connect().ask("subscribe full {}").startswith("refused too-many-versions ")
    one_more = f"publish full {version('w', 32)}"
    assert broker.connect().ask(one_more).startswith("refused too-many-versions ")

    event = {name("w", i): i % 100 for i in range(499)} | {"body": ""}
    event["body"] = "x" * (MAX_LINE - len(f"send {json.dumps(event)}"))
    assert shops[7].ask(f"send {json.dumps(event)}") == "ok 32"
    expected = {name("r", i): i % 100 for i in range(499)} | {"body": event["body"], "v": 7}
    for reader in readers:
        assert reader.event() == expected
    assert shops[7].ask(f"send  {json.dumps(event)}").startswith("refused too-long ")


def time_to_join(broker, topic, writer_fields, reader_fields, reply="ok"):
    """The broker serves nobody else for this long. It's the best of five, to leave out noise."""
    for v in range(32):
        broker.join(f"publish {topic} " + record(writer_fields + [f"v: int8 = {v}"]))
    times = []
    for v in range(5):
        reader = broker.join("compare {} {}")
        command = f"subscribe {topic} " + record(reader_fields + [f"v: int8 = {v}"])
        start = time.monotonic()
        assert reader.ask(command) == reply
        times.append(time.monotonic() - start)
    return min(times)


def no_shape_of_version_is_slow_to_plan(broker):
    def leaves(count):
        return [f"{'n' * 50}{i}: bool" for i in range(count)]

    flat = time_to_join(broker, "flat", leaves(999), leaves(999))

    # At each level, from the inside out, the publisher's record has this many names. The reader has
    # a field for just one of them, or is refused for having a field for each.
    shapes = [[1] * 15, [100], [499], [900], [1, 1, 330], [30, 30], [5] * 4, [2] * 8]
    for shape, has_each in itertools.product(shapes, [False, True]):
        writer, reader = leaves(999 - sum(shape)), []
        for count in shape:
            names = [f"f{i}" for i in range(count)]
            writer = [f"{' was '.join(names)}: {record(writer)}"]
            reader = [f"{name}: {record(reader)}" for name in (names if has_each else names[-1:])]
        reply = f"field f0: {FILLS_ANOTHER}" if has_each and shape[-1] > 1 else "ok"
        topic = "-".join(map(str, shape + [has_each]))
        with broker.closing_clients():
            taken = time_to_join(broker, topic, writer, reader, reply)
        assert taken < 10 * flat, f"{topic} takes {taken / flat:.0f} times as long as a flat version"


def the_longest_explanation(broker):
    def version(leaf):
        text = record(f"f{i}: {leaf}" for i in range(985))
        for _ in range(15):
            text = record([f"{'n' * 64}: {text}"])
        return text

    client = broker.connect()
    client.send(f"compare {version('int64')} {version('int32')}")
    for i in range(985):
        assert client.line().endswith(f".f{i}: the publisher's int64 would be narrowed to int32")
    assert client.line().startswith("refused incompatible ")


def the_longest_numbers(broker):
    version = record(f"f{i}: float64" for i in range(1000))
    reader = broker.join(f"subscribe floats {version}")
    shop = broker.join(f"publish floats {version}")
    smallest = f"{5 ** 1074}e-1074"  # exactly, in 751 digits
    event = "{" + ",".join(f'"f{i}":{smallest}' for i in range(1000)) + "}"
    assert shop.ask(f"send {event}") == "ok 1"
    assert reader.line() == f"event {event}"
    for number in ["9" * 1_000_000, "0." + "3" * 1_000_000, "1e" + "9" * 1_000_000]:
        assert shop.ask(f'send {{"f0":{number}}}') == "refused bad-event f0: doesn't fit float64"


def a_field_with_many_names_fills_only_one(broker):
    names = [f"f{i}" for i in range(999)]
    version = record([" was ".join(names) + ": text"])
    shop = broker.join(f"publish fan {version}")
    greedy = broker.connect()
    greedy.send("subscribe fan " + record(f"{name}: text" for name in names))
    assert all(greedy.line().endswith(f": {FILLS_ANOTHER}") for _ in names)
    assert greedy.line() == f"refused incompatible a connected publisher sends {version}"

    reader = broker.join("subscribe fan {f998: text}")
    assert shop.ask(f'send {{"f0":"{"x" * 1_000_000}"}}') == "ok 1"
    assert reader.event() == {"f998": "x" * 1_000_000}


def the_longest_event_line(broker):
    def filled(start, end, size):
        """Pads a text with the character that's longest to write."""
        escapes, letters = divmod(size - len(start + end), 6)
        return start + "\\u0000" * escapes + "x" * letters + end

    theirs = filled('{a:text,b:text="', '"}', MAX_VERSION)
    ours = filled('{a:text,b:text,c:text="', '"}', MAX_VERSION)
    reader = broker.join(f"subscribe longest {ours}")
    shop = broker.join(f"publish longest {theirs}")
    assert shop.ask(filled('send {"a":"', '"}', MAX_LINE)) == "ok 1"
    most = MAX_LINE + 2 * MAX_VERSION
    assert most - 64 < len(reader.line()) < most


def a_subscriber_that_closes_its_sending_side_has_left(broker):
    reader = broker.join("subscribe half {n: int8}")
    assert reader.leave() == b""
    broker.join("publish half {n: int64}")


def a_long_backlog_of_small_events_delays_nobody(broker):
    reader = broker.join("subscribe deep {n: int32}")
    shop = broker.join("publish deep {n: int32}")

    # This takes a few seconds, or many minutes if each event costs as much as the backlog is long.
    deadline = time.monotonic() + 90
    replies = []
    while "ok 0" not in replies[-1:]:
        assert time.monotonic() < deadline
        replies += shop.publish_all([f'{{"n":{len(replies) + i}}}' for i in range(1000)])
    taken = replies.index("ok 0")
    assert taken > 190_000 and replies == ["ok 1"] * taken + ["ok 0"] * (len(replies) - taken)
    assert all(reader.line() == f'event {{"n":{n}}}' for n in range(taken))
    assert reader.line().startswith("refused too-slow ")


def a_shutdown_delivers_the_backlog(broker):
    reader = broker.join("subscribe last {body: text}")
    shop = broker.join("publish last {body: text}")
    event = {"body": "x" * 100_000}
    for _ in range(100):
        assert shop.ask(f"send {json.dumps(event)}") == "ok 1"
    broker.process.terminate()
    time.sleep(0.5)  # so that the shutdown has begun before the backlog is read
    assert all(reader.event() == event for _ in range(100))
    assert reader.line() == "" and shop.line() == ""


def main():
    with Broker(megabytes=400) as broker:
        for check in [
            # This is first because the listener lets clients in slowly after an overload.
            many_subscribers_share_a_few_versions,
            bursts_arrive_whole_and_in_one_order,
            a_full_topic_of_the_largest_versions,
            no_shape_of_version_is_slow_to_plan,
            the_longest_explanation,
            the_longest_numbers,
            a_field_with_many_names_fills_only_one,
            the_longest_event_line,
            a_subscriber_that_closes_its_sending_side_has_left,
            a_long_backlog_of_small_events_delays_nobody,
            a_shutdown_delivers_the_backlog,
        ]:
            with timed(check.__name__), broker.closing_clients():
                check(broker)
        assert broker.process.wait(10) == 0


main()
