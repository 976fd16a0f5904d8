#!/usr/bin/env python3
"""Fills the built broker's memory with events for subscribers that don't read. Its publisher has to
be told `full`, and nobody may lose their connection.
"""
import itertools
import json

from clients import Broker

VERSIONS = 32


def fill(megabytes, event, padding):
    """Returns how many events were taken, and the size of each one's lines. The publisher and the
    subscribers each have a field whose default is `padding`."""
    fields = ", ".join(f"{name}: text" for name in event)
    theirs, ours = (f'{name}: text = "{padding}"' for name in ["theirs", "ours"])
    with Broker(megabytes) as broker:
        readers = [
            broker.join(f"subscribe t {{{fields}, theirs: text, {ours}, v: int8 = {v}}}")
            for v in range(VERSIONS)
        ]
        shop = broker.join(f"publish t {{{fields}, {theirs}}}")
        taken = 0
        while (reply := shop.ask(f"send {json.dumps(event)}")) == f"ok {VERSIONS}":
            taken += 1
        assert reply.startswith("refused full "), reply

        expected = event | {"theirs": padding, "ours": padding, "v": 0}
        for _ in range(taken):
            assert readers[0].event() == expected
        assert shop.ask("send {}").startswith("refused ")  # It's still connected.
        return taken, VERSIONS * len(json.dumps(expected))


def main():
    # An event grows by its defaults, and a control character takes 6 bytes to write.
    events = [
        (1, "x" * 20_000, ""),
        (1, "x" * 1_040_000, ""),
        (1, "", "x" * 65_000),
        (1, "x" * 1_040_000, "x" * 65_000),
        (12, "\x01" * 14_500, ""),
        (997, "\x01" * 170, ""),
    ]
    for megabytes, (count, text, padding) in itertools.product([64, 100, 150, 250, 400], events):
        taken, size = fill(megabytes, {f"f{i}": text for i in range(count)}, padding)

        # It isn't refused early. Lasting data may fill 70% of memory, less some room to work in.
        assert (taken + 1) * size > (megabytes // 2 - 32) << 20, (megabytes, count, taken)


main()
