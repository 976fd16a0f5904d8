#!/usr/bin/env python3
"""Runs named subscriptions on the built broker, for what depends on real sockets or real time."""
import signal
import socket
import time
from concurrent.futures import ThreadPoolExecutor

from clients import EASILY_STUCK, LARGE, PUBLISH, SUBSCRIBE, Broker, numbered, timed


def keep_large_events(broker):
    """Fills a backlog with more than the sockets hold, and returns its publisher."""
    broker.join("resume big slow {s: text}", "ok new").leave()
    shop = broker.join("publish big {s: text}")
    assert shop.publish_all([LARGE] * 8) == ["ok 1"] * 8
    return shop


def an_upgrade_acknowledges_each_of_many_events(broker):
    broker.join("resume ticks log {n: int32}", "ok new").leave()
    shop = broker.join("publish ticks {n: int32}")
    assert set(shop.publish_all([f'{{"n":{n}}}' for n in range(1, 100_001)])) == {"ok 1"}
    note = "x" * 500
    upgraded = f'resume ticks log {{n: int64, note: text = "{note}"}}'
    reader = broker.join(upgraded, "ok 100000")
    reader.socket.setsockopt(socket.SOL_SOCKET, socket.SO_SNDBUF, 4096)
    assert shop.ask('send {"n":100001}') == "ok 1"
    for n in range(1, 100_002):
        assert reader.line() == f'event {n} {{"n":{n},"note":"{note}"}}'
        reader.send(f"ack {n}")
    assert reader.leave() == b""
    broker.join(upgraded, "ok 0")


def acks_count_while_a_write_is_stuck(broker):
    shop = keep_large_events(broker)
    reader = broker.join("resume big slow {s: text}", "ok 8")
    assert reader.line() == f"event 1 {LARGE}"

    # The sockets can't hold all of these, so the one that matters has been read by the end.
    padding = ["ack " + "0" * 100_000] * 400
    reader.send("\n".join(padding + ["ack 1"] + padding))
    assert shop.ask(f"send {LARGE}") == "ok 1"
    rest = reader.leave().decode()
    assert rest == "".join(f"event {n + 2} {LARGE}\n" for n in range(rest.count("\n")))
    reader = broker.join("resume big slow {s: text}", "ok 8")
    reader.socket.sendall(b"0" * (2 << 20))
    assert reader.leave().splitlines()[-1].startswith(b"refused too-long ")


def an_ack_counts_though_a_reset_follows_it(broker):
    keep_large_events(broker)
    reader = broker.join("resume big slow {s: text}", "ok 8")
    assert reader.line() == f"event 1 {LARGE}"
    broker.process.send_signal(signal.SIGSTOP)  # so that it finds both at once
    reader.send("ack 1")
    reader.close()
    broker.process.send_signal(signal.SIGCONT)
    other, deadline = broker.connect(), time.monotonic() + 30
    while (reply := other.ask("forget big slow")).startswith("refused in-use "):
        assert time.monotonic() < deadline
    assert reply == "ok 7", reply


def leaving_during_a_stuck_write_ends_only_a_subscription_at_once(broker):
    plain = broker.join(SUBSCRIBE, "ok", 64 << 10)
    named = broker.join("resume t a {s: text, v: int8 = 0}", "ok new", 64 << 10)
    assert broker.join(PUBLISH).publish_in_turn(LARGE, 8) == ["ok 2"] * 8
    for reader in [plain, named]:
        reader.socket.shutdown(socket.SHUT_WR)
    time.sleep(2)

    broker.join("forget t a", "ok 8").close()
    refused = broker.connect()
    assert refused.ask("publish t {}").startswith("field s: ")
    assert refused.line() == "refused incompatible a connected subscriber reads {s: text}"

    rest = plain.input.read()
    assert rest and rest == f"event {LARGE}\n".encode() * rest.count(b"\n")
    rest = named.input.read()
    assert rest and rest == numbered([LARGE[:-1] + ',"v":0}'] * rest.count(b"\n"))
    broker.join("publish t {}")


def the_longest_backlog_is_converted_while_others_are_served(broker):
    broker.join("resume deep log {}", "ok new").leave()
    fields = ", ".join(f"f{i}: int8 = 1" for i in range(300))
    count = (16 << 20) // (len("event {}\n") + 64 + len("{}"))
    shop = broker.join(f"publish deep {{{fields}}}")
    assert shop.publish_all(["{}"] * (count + 1)) == ["ok 1"] * count + ["ok 0"]

    def upgrade():
        reader = broker.join("resume deep log {f0: int8}", f"ok {count}")
        assert all(reader.line() == f'event {n + 1} {{"f0":1}}' for n in range(count))
        assert reader.line().startswith("refused too-slow ") and reader.ask(f"ack {count}") == ""

    other, waits = broker.join("publish other {}"), []
    with ThreadPoolExecutor(1) as pool:
        upgrading = pool.submit(upgrade)
        while not upgrading.done():
            start = time.monotonic()
            assert other.ask("send {}") == "ok 0"
            waits.append(time.monotonic() - start)
        upgrading.result()
    print(f"another client waited at most {max(waits):.3f} s of {sum(waits):.3f} s")
    assert len(waits) > 50 and max(waits) < sum(waits) / 2


def a_shutdown_delivers_to_a_client_that_acknowledges(broker):
    keep_large_events(broker)
    reader = broker.join("resume big slow {s: text}", "ok 8")
    broker.process.terminate()
    time.sleep(0.5)  # so that the shutdown has begun before the backlog is read
    for n in range(1, 9):
        reader.send(f"ack {n - 1}")
        assert reader.line() == f"event {n} {LARGE}"
    assert reader.line() == "" and broker.process.wait(10) == 0


for check in [
    an_upgrade_acknowledges_each_of_many_events,
    acks_count_while_a_write_is_stuck,
    an_ack_counts_though_a_reset_follows_it,
    leaving_during_a_stuck_write_ends_only_a_subscription_at_once,
    the_longest_backlog_is_converted_while_others_are_served,
    a_shutdown_delivers_to_a_client_that_acknowledges,
]:
    with timed(check.__name__), Broker(megabytes=400, **EASILY_STUCK) as broker:
        check(broker)
