#!/usr/bin/env python3
"""Checks the values that the built broker takes and delivers against Python's exact arithmetic and
its JSON reader. No proof covers the rule for floats, or shows that others can read what's written.

PROGRAM is the broker's path, and PORT is a free port.
"""
import json
import os
import random
import socket
import subprocess
from contextlib import ExitStack
from decimal import Decimal
from fractions import Fraction

PORT = int(os.environ["PORT"])
TWO = Fraction(2)

# Bits of precision, and the powers of two of the smallest float and of the first that overflows.
FLOATS = {"float32": (24, -149, 128), "float64": (53, -1074, 1024)}


def has_room(kind, written):
    """Whether the nearest float is off by less than 1 in the number's last nonzero digit."""
    bits, lowest, highest = FLOATS[kind]
    exact = abs(Fraction(written))
    if exact == 0:
        return True
    power = exact.numerator.bit_length() - exact.denominator.bit_length()
    power += exact >= TWO**power
    step = TWO ** max(power - bits, lowest)
    nearest = round(exact / step) * step  # A tie goes to the even one.

    _, digits, exponent = Decimal(written).as_tuple()
    trailing_zeros = len(digits) - len("".join(map(str, digits)).rstrip("0"))
    last_digit = Fraction(10) ** (exponent + trailing_zeros)
    return nearest < TWO**highest and abs(nearest - exact) < last_digit


def sample_number(kind, rng):
    """A number with about as many digits as the type keeps, often near an end of its range."""
    bits, lowest, highest = FLOATS[kind]
    size = max(1, rng.choice([1, 2, bits * 3 // 10]) + rng.randint(-2, 3))
    digits = str(rng.randrange(10 ** (size - 1), 10**size)) + "0" * rng.choice([0, 0, 3])
    twos = rng.choice([lowest, lowest + bits, 0, highest, rng.randint(lowest, highest)])
    tens = round(twos * 0.30103) + rng.randint(-3, 2)
    return rng.choice(["", "-"]) + rng.choice([
        f"{digits}e{tens - len(digits)}",
        f"{digits[0]}.{digits[1:]}0E{tens:+}",
        f"0.00{digits}e{tens + 2}",
        f"{Decimal(f'0.{digits}e{tens}'):f}",
    ])


def joined(stack, command):
    connection = stack.enter_context(socket.create_connection(("127.0.0.1", PORT), 60))
    client = stack.enter_context(connection.makefile("rwb"))
    assert ask(client, command) == "ok"
    return client


def ask(client, line):
    client.write(line.encode() + b"\n")
    client.flush()
    return next_line(client)


def next_line(client):
    return client.readline().decode().removesuffix("\n")


def a_float_arrives_as_written_or_is_refused(stack, kind, rng):
    reader = joined(stack, f"subscribe {kind} {{x: float64}}")
    shop = joined(stack, f"publish {kind} {{x: {kind}}}")
    taken = 0
    for _ in range(10_000):
        number = sample_number(kind, rng)
        reply = ask(shop, f'send {{"x":{number}}}')
        if has_room(kind, number):
            assert reply == "ok 1", (kind, number, reply)
            assert next_line(reader) == f'event {{"x":{number}}}'
            assert has_room("float64", number), number
            taken += 1
        else:
            assert reply == f"refused bad-event x: doesn't fit {kind}", (kind, number, reply)
    assert 1000 < taken < 9000, taken


def any_text_arrives_as_one_line_of_json(stack, rng):
    reader = joined(stack, "subscribe texts {to: {b was a: text}}")
    shop = joined(stack, "publish texts {to: {a: text}}")
    characters = [chr(c) for c in range(128)] + list("\x85é\u2028\ufeff\ufffd\U0001f600")
    for _ in range(2000):
        text = "".join(rng.choices(characters, k=rng.randint(0, 40)))
        event = json.dumps({"to": {"a": text}}, ensure_ascii=rng.random() < 0.5)
        assert ask(shop, f"send {event}") == "ok 1", event
        assert json.loads(next_line(reader).removeprefix("event ")) == {"to": {"b": text}}


def main():
    command = [os.environ["PROGRAM"], "--listen", f"127.0.0.1:{PORT}"]
    rng = random.Random(1)
    with subprocess.Popen(command, stdout=subprocess.PIPE) as broker, ExitStack() as stack:
        stack.callback(broker.kill)
        assert broker.stdout.readline().startswith(b"listening on ")
        for kind in FLOATS:
            a_float_arrives_as_written_or_is_refused(stack, kind, rng)
        any_text_arrives_as_one_line_of_json(stack, rng)


main()
