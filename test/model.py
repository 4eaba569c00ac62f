#!/usr/bin/env python3
"""Compares the built program, $PROGRAM, with a plain model that uses Python's own integers.

Every row, carry and flag of every step is compared, and so is the blame. The model works a bit at a
time where it can, and finds a width by trying each in turn.
"""
import itertools
import os
import random
import re
import subprocess
from collections import namedtuple

Type = namedtuple("Type", "signed width")
Value = namedtuple("Value", "text type wrapped true")  # None stands for no value.

PLAIN = ["+", "-", "*", "/", "%", "&", "^", "|"]
COUNTED = ["<<", ">>", "rotl", "rotr"]


def name(t):
    return f"{'i' if t.signed else 'u'}{t.width}"


def bounds(t):
    return (-(2 ** (t.width - 1)), 2 ** (t.width - 1)) if t.signed else (0, 2**t.width)


def fits(n, t):
    return bounds(t)[0] <= n < bounds(t)[1]


def wrap(n, t):
    n %= 2**t.width
    return n if fits(n, t) else n - 2**t.width


def bits(n, t):
    return format(n % 2**t.width, f"0{t.width}b")


def smallest(n, signed):
    types = (Type(signed or n < 0, width) for width in itertools.count(1))
    return next(t for t in types if fits(n, t))


def exact(op, a, b, t):
    if a is None or b is None or (op in "/%" and b == 0) or (op in ("<<", ">>") and b < 0):
        return None
    if op in ("rotl", "rotr"):
        cut = (b if op == "rotl" else -b) % t.width
        return wrap(int(bits(a, t)[cut:] + bits(a, t)[:cut], 2), t) if fits(a, t) else None
    if op in "/%":
        quotient = abs(a) // abs(b) * (-1 if (a < 0) != (b < 0) else 1)
        return quotient if op == "/" else a - quotient * b
    return eval(f"a {op} b")


def ripple(op, a, b, t):
    carries = [0]
    for x, y in zip(map(int, reversed(bits(a, t))), map(int, reversed(bits(b, t)))):
        carries.append(int(x + y + carries[-1] > 1 if op == "+" else x - y - carries[-1] < 0))
    return carries[::-1]


def flags(op, a, b, t):
    signed, unsigned = Type(True, t.width), Type(False, t.width)
    if op in ("+", "-"):
        carries = ripple(op, a, b, t)
        return carries[0], carries[0] ^ carries[1]
    if op == "*":
        return tuple(not fits(wrap(a, r) * wrap(b, r), r) for r in (unsigned, signed))
    if op == "/":
        return 0, t.signed and a == bounds(t)[0] and b == -1
    if op not in COUNTED:
        return 0, 0
    register, carry, overflow = bits(a, t), "0", False
    for _ in range(abs(b)):
        if op == "<<":
            carry, register = register[0], register[1:] + "0"
            overflow |= carry != register[0]
        elif op == ">>":
            carry, register = register[-1], (register[0] if t.signed else "0") + register[:-1]
        elif (op == "rotl") == (b > 0):
            carry, register = register[0], register[1:] + register[0]
        else:
            carry, register = register[-1], register[-1] + register[:-1]
    return int(carry), overflow


class Model:
    """Evaluates an expression as it's built, and keeps what each step should show."""

    def __init__(self):
        self.steps, self.blame = [], None

    def record(self, text, t, rows, own, true, set_flags):
        wrapped = None if own is None else wrap(own, t)
        shown = {"rows": [row for row in rows if row[1] is not None]}
        if own is not None:
            shown["rows"].append(("=", wrapped))
            shown["flags"] = "carry %d, overflow %d" % set_flags
        if own is not None and not fits(own, t):
            needed = name(smallest(own, t.signed))
            shown["lost"] = f"doesn't fit in {name(t)}, needs {needed}"
            self.blame = self.blame or (len(self.steps) + 1, own, needed)
            if own != true:
                shown["rows"].append(("own", own))
        if true is not None and true != wrapped:
            shown["rows"].append(("true", true))
        self.steps.append(shown)
        return Value(text, t, wrapped, true)

    def number(self, n, t):
        value = Value(f"{n}{name(t)}", t, n, n)
        return value if fits(n, t) else self.convert(value, t, value.text)

    def convert(self, x, t, text):
        return self.record(text, t, [("", x.wrapped)], x.wrapped, x.true, (0, 0))

    def binary(self, op, x, y, text=None):
        text, t = text or f"({x.text} {op} {y.text})", x.type
        if op in PLAIN:
            t = max(x.type, y.type, key=lambda each: (each.width, not each.signed))
            x, y = [v if v.type == t else self.convert(v, t, v.text) for v in (x, y)]
        own, rows = exact(op, x.wrapped, y.wrapped, t), [("", x.wrapped), (op, y.wrapped)]
        if op in ("+", "-") and own is not None:
            carries = "".join(map(str, ripple(op, x.wrapped, y.wrapped, t)))
            rows.insert(0, ("carry" if op == "+" else "borrow", carries))
        set_flags = own is not None and flags(op, x.wrapped, y.wrapped, t)
        return self.record(text, t, rows, own, exact(op, x.true, y.true, t), set_flags)

    def random(self, rng, types, depth):
        t = rng.choice(types)
        if depth == 0:
            low, high = bounds(t)
            return self.number(rng.choice([low, high - 1, high, 0, 1, 3, rng.randrange(low, high)]), t)
        x, op = self.random(rng, types, depth - 1), rng.choice(PLAIN + COUNTED + ["as", "~", "neg"])
        if op == "as":
            return self.convert(x, t, f"({x.text} as {name(t)})")
        if op == "~":
            return self.binary("^", x, self.number(wrap(-1, x.type), x.type), f"~{x.text}")
        if op == "neg":
            return self.binary("-", self.number(0, x.type), x, f"-({x.text})")
        if op in COUNTED:
            return self.binary(op, x, self.number(rng.randint(-1, x.type.width + 2), Type(True, 10)))
        return self.binary(op, x, self.random(rng, types, rng.randrange(depth)))


def read_step(text):
    """Reads a printed step, and checks that each row's three forms have the same value."""
    shown, cells = {"rows": []}, {}
    for line in text.split("\n")[1:]:
        label, rest = line[2:8].strip(), line[9:]
        if label in ("flags", "lost"):
            shown[label] = rest
        elif not re.match(r"  (bits? \d|hexadecimal|decimal)", line) and "no value" not in rest:
            cells.setdefault(label, []).extend(rest.split())
    for label, words in cells.items():
        if label in ("carry", "borrow"):
            shown["rows"].append((label, "".join(words)))
            continue
        *binary, hexadecimal, decimal, type_name = words
        t, n = Type(type_name[0] == "i", int(type_name[1:])), int(decimal)
        assert fits(n, t) and "".join(binary) == bits(n, t), text
        assert int(hexadecimal, 16) == n % 2**t.width, text
        shown["rows"].append((label, n))
    return {**shown, "rows": dict(shown["rows"])}


def check(model, answer, printed):
    *steps, summary = printed.split("\n\n")
    expected = [{**step, "rows": dict(step["rows"])} for step in model.steps]
    assert [read_step(step) for step in steps] == expected, (answer.text, expected, printed)
    wrapped = "no value, .*" if answer.wrapped is None else rf"{answer.wrapped} \({name(answer.type)}\)"
    true = "no value, .*" if answer.true is None else answer.true
    blame = "none"
    if model.blame:
        blame = r"step %d: .*\nIts result: %d, .*\nIt needs: .* \(%s\)" % model.blame
    pattern = f"Wrapped: +{wrapped}\nTrue: +{true}\nFirst loss: {blame}"
    assert re.fullmatch(pattern, summary), (answer.text, pattern, summary)


def cases():
    for t in itertools.starmap(Type, itertools.product((False, True), range(1, 5))):
        for op, a, b in itertools.product(PLAIN + COUNTED, range(*bounds(t)), range(*bounds(t))):
            model = Model()
            yield model, model.binary(op, model.number(a, t), model.number(b, t))
    rng = random.Random(1)
    for _ in range(6000):
        widths = [1, 2, 7, 8, 12, 24, 32, 36, 37, 63, 64, 65, 127, 128, 129, 200]
        types = [Type(rng.random() < 0.5, rng.choice(widths)) for _ in range(rng.randint(1, 3))]
        model = Model()
        yield model, model.random(rng, types, rng.randint(1, 4))


all_cases = list(cases())
lines = "".join(answer.text + "\n" for _, answer in all_cases)
run = subprocess.run([os.environ["PROGRAM"]], input=lines, capture_output=True, text=True)
assert run.stderr == "", run.stderr
reports = re.findall(r"(?s)(Step 1: .*?\nFirst loss: .*?)\n\n", run.stdout)
assert len(reports) == len(all_cases), len(reports)
for (model, answer), printed in zip(all_cases, reports):
    check(model, answer, printed)
print(len(all_cases), "expressions agree with the model")
