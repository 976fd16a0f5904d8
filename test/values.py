#!/usr/bin/env python3
"""Checks the values that the built broker takes and delivers against Python's exact arithmetic and
its JSON reader. No proof covers the rule for floats, or shows that others can read what's written.
"""
import json
import random
from decimal import Decimal
from fractions import Fraction

from clients import Broker

TWO = Fraction(2)

# Bits of precision, and the powers of two of the smallest float and of the first that overflows.
FLOATS = {"float32": (24, -149, 128), "float64": (53, -1074, 1024)}


def has_room(kind, written):
    """Whether the nearest float is off by less than 1 in the number's last nonzero digit."""
    bits, lowest, highest = FLOATS[kind]
    exact = abs(Fraction(written))
    if exact == 0:
        return True
    power = exact.numerator.bit_length() - exact.denominator.bit_length()
    power += exact >= TWO**power
    step = TWO ** max(power - bits, lowest)
    nearest = round(exact / step) * step  # A tie goes to the even one.

    _, digits, exponent = Decimal(written).as_tuple()
    trailing_zeros = len(digits) - len("".join(map(str, digits)).rstrip("0"))
    last_digit = Fraction(10) ** (exponent + trailing_zeros)
    return nearest < TWO**highest and abs(nearest - exact) < last_digit


def sample_number(kind, rng):
    """A number with about as many digits as the type keeps, often near an end of its range."""
    bits, lowest, highest = FLOATS[kind]
    size = max(1, rng.choice([1, 2, bits * 3 // 10]) + rng.randint(-2, 3))
    digits = str(rng.randrange(10 ** (size - 1), 10**size)) + "0" * rng.choice([0, 0, 3])
    twos = rng.choice([lowest, lowest + bits, 0, highest, rng.randint(lowest, highest)])
    tens = round(twos * 0.30103) + rng.randint(-3, 2)
    return rng.choice(["", "-"]) + rng.choice([
        f"{digits}e{tens - len(digits)}",
        f"{digits[0]}.{digits[1:]}0E{tens:+}",
        f"0.00{digits}e{tens + 2}",
        f"{Decimal(f'0.{digits}e{tens}'):f}",
    ])


def a_float_arrives_as_written_or_is_refused(broker, kind, rng):
    reader = broker.join(f"subscribe {kind} {{x: float64}}")
    shop = broker.join(f"publish {kind} {{x: {kind}}}")
    taken = 0
    for _ in range(10_000):
        number = sample_number(kind, rng)
        reply = shop.ask(f'send {{"x":{number}}}')
        if has_room(kind, number):
            assert reply == "ok 1", (kind, number, reply)
            assert reader.line() == f'event {{"x":{number}}}'
            assert has_room("float64", number), number
            taken += 1
        else:
            assert reply == f"refused bad-event x: doesn't fit {kind}", (kind, number, reply)
    assert 1000 < taken < 9000, taken


def any_text_arrives_as_one_line_of_json(broker, rng):
    reader = broker.join("subscribe texts {to: {b was a: text}}")
    shop = broker.join("publish texts {to: {a: text}}")
    characters = [chr(c) for c in range(128)] + list("\x85é\u2028\ufeff\ufffd\U0001f600")
    for _ in range(2000):
        text = "".join(rng.choices(characters, k=rng.randint(0, 40)))
        event = json.dumps({"to": {"a": text}}, ensure_ascii=rng.random() < 0.5)
        assert shop.ask(f"send {event}") == "ok 1", event
        assert json.loads(reader.line().removeprefix("event ")) == {"to": {"b": text}}


def main():
    rng = random.Random(1)
    with Broker(timeout=60) as broker:
        for kind in FLOATS:
            a_float_arrives_as_written_or_is_refused(broker, kind, rng)
        any_text_arrives_as_one_line_of_json(broker, rng)


main()
