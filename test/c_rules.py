#!/usr/bin/env python3
"""Compares the answers of $PROGRAM --promote with what the C standard says of the same text.

Unlike model.py, this knows nothing of the calculator's rules. Types only go up the tree, as in C,
and a signed overflow wraps, as with gcc -fwrapv. A long has 32 bits and a long long has 64.
"""
import random
import re

import grammar
import model
from grammar import Type, name
from model import fits, wrap
from runner import run


def constant_type(node, int_type):
    """C11 6.4.4.1."""
    signs = [True, False] if node.text.startswith("0x") else [True]
    listed = [Type(signed, width) for width in (int_type.width, 32, 64) for signed in signs]
    return node.type or next(t for t in listed if fits(node.number, t))


def quotient(a, b):
    return abs(a) // abs(b) * (-1 if (a < 0) != (b < 0) else 1)


def evaluate(node, int_type):
    """Returns the type and the value, which is None if C leaves it undefined."""
    if node.op == "number":
        return constant_type(node, int_type), node.number
    types, values = zip(*(evaluate(x, int_type) for x in node.operands))
    promoted = [t if t.width >= int_type.width else int_type for t in types]
    t = node.type or (promoted[0] if node.op in ("<<", ">>") else model.common(promoted))
    if None in values:
        return t, None
    a, b = wrap(values[0], t), values[-1] if node.op in ("<<", ">>") else wrap(values[-1], t)
    if is_undefined(node.op, a, b, t):
        return t, None
    if node.op in ("/", "%"):
        return t, wrap(quotient(a, b) if node.op == "/" else a - quotient(a, b) * b, t)
    formula = {"as": "a", "neg": "-a", "~": "~a", "<<": "a << min(b, t.width)"}.get(node.op, f"a {node.op} b")
    return t, wrap(eval(formula), t)


def is_undefined(op, a, b, t):
    """C11 6.5.5 and 6.5.7, less the overflows that wrap here, among them any of a <<."""
    if op in ("/", "%"):
        return b == 0 or (op == "%" and not fits(quotient(a, b), t))
    return (op in ("<<", ">>") and b < 0) or (op == ">>" and b >= t.width)


TYPES = [Type(signed, width) for signed in (True, False) for width in (8, 16, 32, 64)]
EDGES = [2**power - less for power in (7, 8, 15, 16, 31, 32) for less in (0, 1)] + [2**63 - 1]


def random_c_expression(rng, depth):
    """A minus sign is kept apart from a bare number, since C has no negative constants."""
    t = rng.choice(TYPES)
    if depth == 0:
        low, end = model.bounds(t)
        bare = rng.choice([rng.choice(EDGES), rng.choice([0, 1, 1, 2, 15, 16, 31, 32, 60, 63, 64, 1000])])
        typed = f"{rng.choice([low, low, end - 1, wrap(-1, t), rng.randrange(low, end)])}{name(t)}"
        return rng.choice([f"{bare}", f"{bare}", f"{bare:#x}", f"{bare * 2:#x}", typed, typed, "-(1)"])
    x, y = random_c_expression(rng, depth - 1), random_c_expression(rng, rng.randrange(depth))
    binary = [f"({x} {op} {y})" for op in model.PLAIN + ["<<", ">>"]] + [f"({y} & ~{x})"]
    return rng.choice(binary + [f"~{x}", f"~{x}", f"-({x})", f"({x} as {name(t)})"])


rng, count = random.Random(1), 0
for int_type in [Type(True, 16), Type(True, 32)]:
    texts = [random_c_expression(rng, rng.randint(0, 3)) for _ in range(10000)]
    ended = run(model.Options(int_type, 0, promote=True), lines="\n".join(texts))
    answers = re.findall(r"(?m)^Wrapped: +(no value|.*)", ended.stdout)
    assert len(answers) == len(texts), ended.stderr
    for text, answer in zip(texts, answers):
        t, value = evaluate(grammar.parse(text), int_type)
        expected = "no value" if value is None else f"{value} ({name(t)})"
        assert answer == expected, f"{text} is {answer} with {name(int_type)} as int, where C has {expected}"
    count += len(texts)
print(count, "expressions agree with C")
