#!/usr/bin/env python3
"""Fills the built broker's memory with events for subscribers that don't read. Its publisher has to
be told `full`, and nobody may lose their connection.

PROGRAM is the broker's path, and PORT is a free port.
"""
import json
import os
import socket
import subprocess
from contextlib import ExitStack

PORT = int(os.environ["PORT"])


def start_broker(stack, megabytes):
    command = [os.environ["PROGRAM"], "--listen", f"127.0.0.1:{PORT}"]
    settings = os.environ | {"STET_MEMORY": str(megabytes << 20)}
    broker = stack.enter_context(subprocess.Popen(command, stdout=subprocess.PIPE, env=settings))
    stack.callback(broker.kill)
    assert broker.stdout.readline().startswith(b"listening on ")


def joined(stack, command):
    connection = stack.enter_context(socket.create_connection(("127.0.0.1", PORT), 120))
    client = stack.enter_context(connection.makefile("rwb"))
    assert ask(client, command) == "ok"
    return client


def ask(client, line):
    client.write(line.encode() + b"\n")
    client.flush()
    return client.readline().decode().removesuffix("\n")


def fill(megabytes, versions, repeats, text):
    """Returns how many events were taken. Each subscriber gets the text `repeats` times in each."""
    names = [f"f{i}" for i in range(repeats)]
    fields = ", ".join(f"{name}: text" for name in names)
    with ExitStack() as stack:
        start_broker(stack, megabytes)
        readers = [
            joined(stack, f"subscribe t {{{fields}, v: int8 = {v}}}") for v in range(versions)
        ]
        shop = joined(stack, f"publish t {{{' was '.join(names)}: text}}")
        taken = 0
        while (reply := ask(shop, f"send {json.dumps({'f0': text})}")) == f"ok {versions}":
            taken += 1
        assert reply.startswith("refused full "), reply

        expected = dict.fromkeys(names, text) | {"v": 0}
        for _ in range(taken):
            assert json.loads(readers[0].readline().removeprefix(b"event ")) == expected
        assert ask(shop, "send {}").startswith("refused ")  # It's still connected.
        return taken


fill(400, 32, 999, "\x01" * 2000)
