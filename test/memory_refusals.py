#!/usr/bin/env python3
"""Fills the built broker's memory, and checks when clients are told `full`: not too early, and no
longer once the waiting events have been read, acknowledged or forgotten.

memory_crowds.py checks that crowds of clients come to no harm meanwhile.
"""
import itertools
import json
import time

from clients import EASILY_STUCK, LARGE, PUBLISH, RESUME, SUBSCRIBE, Broker, letters, numbered, run

VERSIONS = 32
MEDIUM = letters(30_000)  # These fit for longer than large ones.


def send_until_full(shop, event, subscribers):
    """Returns how many were accepted."""
    count = 0
    while (reply := shop.ask(f"send {event}")) == f"ok {subscribers}":
        count += 1
    assert reply.startswith("refused full "), reply
    return count


def the_broker_needs_48_mib():
    with Broker(megabytes=44) as broker:
        for command in [SUBSCRIBE, PUBLISH, RESUME]:
            assert broker.connect().ask(command).startswith("refused full ")
        broker.join("compare {} {}")
        assert broker.connect().ask("forget t a").startswith("refused unknown ")

    with Broker(megabytes=48) as broker:
        reader, shop = broker.join(SUBSCRIBE), broker.join(PUBLISH)
        assert shop.publish(letters(162)) == ["ok 1"] and reader.line() == f"event {letters(162)}"


def the_smallest_broker_reads_four_long_lines_at_once():
    line = f"send {letters(20_000)}"
    with Broker(megabytes=48) as broker:
        shop, *others = [broker.join(PUBLISH) for _ in range(5)]
        for other in others:
            other.socket.sendall(line[:-2].encode())
        time.sleep(0.5)

        start = time.monotonic()
        assert shop.ask(line).startswith("refused full ")
        assert 0.9 < time.monotonic() - start < 5  # It waits a second for one of them to finish.
        assert shop.ask("x" * 20_000).startswith("refused full ")
        assert shop.publish(letters(16_371)) == ["ok 0"]  # That line has exactly 16 KB.
        assert shop.ask(f"send {letters(16_372)}").startswith("refused full ")

        assert all(other.ask(line[-2:]) == "ok 0" for other in others)
        assert shop.ask(line) == "ok 0"


def events_are_not_refused_early(megabytes, field_count, character, length, default_length):
    """The publisher and the subscribers, which don't read, each have a field with a default."""
    event = {f"f{i}": character * length for i in range(field_count)}
    fields, padding = ", ".join(f"{name}: text" for name in event), "x" * default_length
    theirs, ours = (f'{name}: text = "{padding}"' for name in ["theirs", "ours"])
    with Broker(megabytes) as broker:
        readers = [
            broker.join(f"subscribe t {{{fields}, theirs: text, {ours}, v: int8 = {v}}}")
            for v in range(VERSIONS)
        ]
        shop = broker.join(f"publish t {{{fields}, {theirs}}}")
        taken = send_until_full(shop, json.dumps(event), VERSIONS)

        expected = event | {"theirs": padding, "ours": padding, "v": 0}
        assert all(readers[0].event() == expected for _ in range(taken))
        assert shop.ask("send {}").startswith("refused ")  # It's still connected.

    # Lasting data may fill 70% of memory, less some room to work in.
    size = VERSIONS * len(json.dumps(expected))
    assert (taken + 1) * size > (megabytes // 2 - 32) << 20, taken


def memory_runs_out_before_a_backlog_does():
    with Broker(megabytes=100, backlog=256 << 20) as broker:
        shop = broker.join(PUBLISH)
        assert broker.join(RESUME, "ok new").leave() == b""
        count = send_until_full(shop, LARGE, 1)
        assert count > 8, count
        reader = broker.join(RESUME, f"ok {count}")
        assert reader.gets(numbered([LARGE] * count))
        reader.send(f"ack {count}")
        assert reader.leave() == b""
        assert shop.publish(LARGE) == ["ok 1"]


def stuck_subscribers_fill_memory_until_they_leave():
    with Broker(megabytes=400) as broker:
        shop = broker.join(PUBLISH)
        with broker.closing_clients():
            for v in range(VERSIONS):
                broker.join(f"subscribe t {{s: text, v: int8 = {v}}}")
            for event in [LARGE, MEDIUM]:
                send_until_full(shop, event, VERSIONS)
            assert broker.connect().ask("subscribe other {}").startswith("refused full ")
        deadline = time.monotonic() + 30
        while shop.publish(LARGE) != ["ok 0"]:
            assert time.monotonic() < deadline

        # A newcomer gets in again, and a shutdown still delivers its events.
        reader, event = broker.join(SUBSCRIBE), letters(100_000)
        assert shop.publish_in_turn(event, 100) == ["ok 1"] * 100
        broker.process.terminate()
        assert reader.input.read() == f"event {event}\n".encode() * 100
        assert broker.process.wait(10) == 0


def forgetting_or_acknowledging_frees_memory():
    def resume(v):
        return f"resume t s{v} {{s: text, v: int8 = {v}}}"

    with Broker(megabytes=200, **EASILY_STUCK) as broker:
        for v in range(VERSIONS):
            broker.join(resume(v), "ok new").leave()
        shop = broker.join(PUBLISH)
        count = sum(send_until_full(shop, event, VERSIONS) for event in [LARGE, MEDIUM])
        for command in ["resume other s0 {}", "resume t s0 {}"]:
            assert broker.connect().ask(command).startswith("refused full ")

        reader = broker.join(resume(0), f"ok {count}")
        assert all(reader.line().startswith(f"event {n + 1} ") for n in range(count))
        reader.leave()
        broker.join("forget t s1", f"ok {count}")
        assert shop.publish(MEDIUM) == [f"ok {VERSIONS - 1}"]
        count += 1 + send_until_full(shop, MEDIUM, VERSIONS - 1)

        reader = broker.join(resume(0), f"ok {count}")
        assert all(reader.line().startswith(f"event {n + 1} ") for n in range(count))
        reader.send(f"ack {count}")
        reader.leave()
        assert shop.publish(MEDIUM) == [f"ok {VERSIONS - 1}"]


def many_backlogs_of_small_events_fill_memory(subscriptions):
    with Broker(megabytes=300, **EASILY_STUCK) as broker:
        for i in range(subscriptions):
            broker.join(f"resume t s{i} {{}}", "ok new").leave()
        shop, replies = broker.join("publish t {}"), []
        while not replies or replies[-1] == f"ok {subscriptions}":
            replies += shop.publish("{}", 1000)
        assert replies[-1].startswith("refused full "), replies[-1]
        count = replies.count(f"ok {subscriptions}")
        reader = broker.join("resume t s0 {}", f"ok {count}")
        assert reader.gets(numbered(["{}"] * count))
        reader.send(f"ack {count}")
        assert reader.leave() == b""
        broker.join("forget t s0", "ok 0")
        broker.join("forget t s1", f"ok {count}")


# An event grows by its defaults, and a control character takes 6 bytes to write.
SHAPES = [
    (1, "x", 20_000, 0),
    (1, "x", 1_040_000, 0),
    (1, "x", 0, 65_000),
    (1, "x", 1_040_000, 65_000),
    (12, "\x01", 14_500, 0),
    (997, "\x01", 170, 0),
]
run(the_broker_needs_48_mib)
run(the_smallest_broker_reads_four_long_lines_at_once)
for megabytes, shape in itertools.product([64, 100, 150, 250, 400], SHAPES):
    run(events_are_not_refused_early, megabytes, *shape)
run(memory_runs_out_before_a_backlog_does)
run(stuck_subscribers_fill_memory_until_they_leave)
run(forgetting_or_acknowledging_frees_memory)
run(many_backlogs_of_small_events_fill_memory, 200)
