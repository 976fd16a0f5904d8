#!/usr/bin/env python3
"""Runs subscribers that read slowly or not at all, for longer than the broker's timeouts. A
scenario test can't show how seldom a real socket takes more from a steady reader."""
import socket
import sys
import time
from concurrent.futures import ThreadPoolExecutor
from pathlib import Path

sys.path.append(str(Path(__file__).resolve().parent.parent / "test"))
from clients import PORT, PUBLISH, RESUME, SUBSCRIBE, Broker, letters, run


def a_slow_reader_gets_everything(port, is_named, is_reading):
    event = letters(162)
    with Broker(port=port) as broker:
        reader = broker.join(RESUME, "ok new") if is_named else broker.join(SUBSCRIBE)
        shop = broker.join(PUBLISH)
        for _ in range(39):
            assert shop.publish(event, 1000) == ["ok 1"] * 1000

        end = time.monotonic() + 90
        for n in range(1, 39_001):
            if (left := end - time.monotonic()) > 0:
                time.sleep(0.1 if is_reading else left)
            assert reader.line() == (f"event {n} {event}" if is_named else f"event {event}"), n
            if is_named:
                reader.send(f"ack {n}")
        assert reader.leave() == b""


def a_stuck_reader_is_reset_once_it_has_ended(port, is_named, is_cut_off):
    with Broker(backlog=2 << 20 if is_cut_off else None, port=port) as broker:
        reader = broker.join(*((RESUME, "ok new") if is_named else (SUBSCRIBE, "ok")), 64 << 10)
        shop = broker.join(PUBLISH)
        replies = [shop.ask(f"send {letters(1_000_000)}") for _ in range(16 if is_cut_off else 8)]
        assert replies[-1] == ("ok 0" if is_cut_off else "ok 1")
        if not is_cut_off:
            reader.socket.shutdown(socket.SHUT_WR)

        start = time.monotonic()
        while reader.socket.getsockopt(socket.SOL_SOCKET, socket.SO_ERROR) == 0:
            assert time.monotonic() - start < 70
            time.sleep(0.5)
        assert time.monotonic() - start > 50


cases = [
    (check, is_named, choice)
    for check in [a_slow_reader_gets_everything, a_stuck_reader_is_reset_once_it_has_ended]
    for is_named in [False, True]
    for choice in [False, True]
]
with ThreadPoolExecutor(len(cases)) as pool:
    runs = [pool.submit(run, check, PORT + i, *rest) for i, (check, *rest) in enumerate(cases)]
for each in runs:
    each.result()
