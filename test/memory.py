#!/usr/bin/env python3
"""Fills the built broker's memory with events for subscribers that don't read. Its publisher has to
be told `full`, and nobody may lose their connection.

PROGRAM is the broker's path, and PORT is a free port.
"""
import itertools
import json
import os
import socket
import subprocess
from contextlib import ExitStack

PORT = int(os.environ["PORT"])
VERSIONS = 32


def start_broker(stack, megabytes):
    command = [os.environ["PROGRAM"], "--listen", f"127.0.0.1:{PORT}"]
    settings = os.environ | {"STET_MEMORY": str(megabytes << 20)}
    broker = stack.enter_context(subprocess.Popen(command, stdout=subprocess.PIPE, env=settings))
    stack.callback(broker.kill)
    assert broker.stdout.readline().startswith(b"listening on ")


def joined(stack, command):
    connection = stack.enter_context(socket.create_connection(("127.0.0.1", PORT), 120))
    client = stack.enter_context(connection.makefile("rwb"))
    assert ask(client, command) == "ok"
    return client


def ask(client, line):
    client.write(line.encode() + b"\n")
    client.flush()
    return client.readline().decode().removesuffix("\n")


def fill(megabytes, repeats, text):
    """Returns how many events were taken. Each subscriber gets the text `repeats` times in each."""
    names = [f"f{i}" for i in range(repeats)]
    fields = ", ".join(f"{name}: text" for name in names)
    with ExitStack() as stack:
        start_broker(stack, megabytes)
        readers = [
            joined(stack, f"subscribe t {{{fields}, v: int8 = {v}}}") for v in range(VERSIONS)
        ]
        shop = joined(stack, f"publish t {{{' was '.join(names)}: text}}")
        taken = 0
        while (reply := ask(shop, f"send {json.dumps({'f0': text})}")) == f"ok {VERSIONS}":
            taken += 1
        assert reply.startswith("refused full "), reply

        expected = dict.fromkeys(names, text) | {"v": 0}
        for _ in range(taken):
            assert json.loads(readers[0].readline().removeprefix(b"event ")) == expected
        assert ask(shop, "send {}").startswith("refused ")  # It's still connected.
        return taken


def main():
    # An event grows by being repeated, and a control character takes 6 bytes to write.
    events = [
        (1, "x" * 20_000),
        (1, "x" * 1_040_000),
        (2, "x" * 1_040_000),
        (12, "\x01" * 174_000),
        (999, "\x01" * 2000),
    ]
    for megabytes, (repeats, text) in itertools.product([64, 100, 150, 250, 400], events):
        taken = fill(megabytes, repeats, text)

        # It isn't refused early. Lasting data may fill 70% of memory, less some room to work in.
        size = VERSIONS * repeats * len(json.dumps(text))
        assert (taken + 1) * size > (megabytes // 2 - 32) << 20, (megabytes, repeats, taken)


main()
