#!/usr/bin/env python3
"""Fills the built broker's memory with events for subscribers that don't read. Its publisher has to
be told `full`, and nobody may lose their connection.

PROGRAM is the broker's path, and PORT is a free port.
"""
import itertools
import json
import os
import socket
import subprocess
from contextlib import ExitStack

PORT = int(os.environ["PORT"])
VERSIONS = 32


def start_broker(stack, megabytes):
    command = [os.environ["PROGRAM"], "--listen", f"127.0.0.1:{PORT}"]
    settings = os.environ | {"STET_MEMORY": str(megabytes << 20)}
    broker = stack.enter_context(subprocess.Popen(command, stdout=subprocess.PIPE, env=settings))
    stack.callback(broker.kill)
    assert broker.stdout.readline().startswith(b"listening on ")


def joined(stack, command):
    connection = stack.enter_context(socket.create_connection(("127.0.0.1", PORT), 120))
    client = stack.enter_context(connection.makefile("rwb"))
    assert ask(client, command) == "ok"
    return client


def ask(client, line):
    client.write(line.encode() + b"\n")
    client.flush()
    return client.readline().decode().removesuffix("\n")


def fill(megabytes, event, padding):
    """Returns how many events were taken, and the size of each one's lines. The publisher and the
    subscribers each have a field whose default is `padding`."""
    fields = ", ".join(f"{name}: text" for name in event)
    theirs, ours = (f'{name}: text = "{padding}"' for name in ["theirs", "ours"])
    with ExitStack() as stack:
        start_broker(stack, megabytes)
        readers = [
            joined(stack, f"subscribe t {{{fields}, theirs: text, {ours}, v: int8 = {v}}}")
            for v in range(VERSIONS)
        ]
        shop = joined(stack, f"publish t {{{fields}, {theirs}}}")
        taken = 0
        while (reply := ask(shop, f"send {json.dumps(event)}")) == f"ok {VERSIONS}":
            taken += 1
        assert reply.startswith("refused full "), reply

        expected = event | {"theirs": padding, "ours": padding, "v": 0}
        for _ in range(taken):
            assert json.loads(readers[0].readline().removeprefix(b"event ")) == expected
        assert ask(shop, "send {}").startswith("refused ")  # It's still connected.
        return taken, VERSIONS * len(json.dumps(expected))


def main():
    # An event grows by its defaults, and a control character takes 6 bytes to write.
    events = [
        (1, "x" * 20_000, ""),
        (1, "x" * 1_040_000, ""),
        (1, "", "x" * 65_000),
        (1, "x" * 1_040_000, "x" * 65_000),
        (12, "\x01" * 14_500, ""),
        (997, "\x01" * 170, ""),
    ]
    for megabytes, (count, text, padding) in itertools.product([64, 100, 150, 250, 400], events):
        taken, size = fill(megabytes, {f"f{i}": text for i in range(count)}, padding)

        # It isn't refused early. Lasting data may fill 70% of memory, less some room to work in.
        assert (taken + 1) * size > (megabytes // 2 - 32) << 20, (megabytes, count, taken)


main()
