#!/usr/bin/env python3
"""Compares the built program, $PROGRAM, with a plain model that uses Python's own integers.

The model starts from the text that's typed. Every row, carry and flag of every step is compared,
and so is the blame. The model works a bit at a time where it can, and finds a width by trying each
in turn.
"""
import itertools
import os
import random
import re
import subprocess
from collections import namedtuple

import grammar
from grammar import Type, name

Value = namedtuple("Value", "type wrapped true")  # None stands for no value.

PLAIN = ["+", "-", "*", "/", "%", "&", "^", "|"]
COUNTED = ["<<", ">>", "rotl", "rotr"]


def bounds(t):
    return (-(2 ** (t.width - 1)), 2 ** (t.width - 1)) if t.signed else (0, 2**t.width)


def fits(n, t):
    return bounds(t)[0] <= n < bounds(t)[1]


def wrap(n, t):
    n %= 2**t.width
    return n if fits(n, t) else n - 2**t.width


def bits(n, t):
    return format(n % 2**t.width, f"0{t.width}b")


def smallest(n, signed):
    types = (Type(signed or n < 0, width) for width in itertools.count(1))
    return next(t for t in types if fits(n, t))


def exact(op, a, b, t):
    if a is None or b is None or (op in "/%" and b == 0) or (op in ("<<", ">>") and b < 0):
        return None
    if op in ("rotl", "rotr"):
        cut = (b if op == "rotl" else -b) % t.width
        return wrap(int(bits(a, t)[cut:] + bits(a, t)[:cut], 2), t) if fits(a, t) else None
    if op in "/%":
        quotient = abs(a) // abs(b) * (-1 if (a < 0) != (b < 0) else 1)
        return quotient if op == "/" else a - quotient * b
    return eval(f"a {op} b")


def ripple(op, a, b, t):
    carries = [0]
    for x, y in zip(map(int, reversed(bits(a, t))), map(int, reversed(bits(b, t)))):
        carries.append(int(x + y + carries[-1] > 1 if op == "+" else x - y - carries[-1] < 0))
    return carries[::-1]


def flags(op, a, b, t):
    signed, unsigned = Type(True, t.width), Type(False, t.width)
    if op in ("+", "-"):
        carries = ripple(op, a, b, t)
        return carries[0], carries[0] ^ carries[1]
    if op == "*":
        return tuple(not fits(wrap(a, r) * wrap(b, r), r) for r in (unsigned, signed))
    if op == "/":
        return 0, t.signed and a == bounds(t)[0] and b == -1
    if op not in COUNTED:
        return 0, 0
    register, carry, overflow = bits(a, t), "0", False
    for _ in range(min(abs(b), t.width + 1 + (abs(b) - 1) % t.width)):  # More turns change nothing.
        if op == "<<":
            carry, register = register[0], register[1:] + "0"
            overflow |= carry != register[0]
        elif op == ">>":
            carry, register = register[-1], (register[0] if t.signed else "0") + register[:-1]
        elif (op == "rotl") == (b > 0):
            carry, register = register[0], register[1:] + register[0]
        else:
            carry, register = register[-1], register[-1] + register[:-1]
    return int(carry), overflow


def common(types):
    return max(types, key=lambda t: (t.width, not t.signed), default=None)


def stated(node):
    """The type that a part gets from the suffixes and casts inside it, if any."""
    if node.op in ("number", "as"):
        return node.type
    return common(filter(None, map(stated, node.operands[:1] if node.op in COUNTED else node.operands)))


class FarShift(Exception):
    """The model doesn't cover --max-shift."""


class Model:
    """Evaluates an expression, and keeps what each step should show."""

    def __init__(self, text, default_type):
        self.default_type, self.steps, self.blame = default_type, [], None
        self.answer = self.evaluate(grammar.parse(text), default_type)
        if not self.steps:
            self.convert(self.answer, self.answer.type)

    def evaluate(self, node, context):
        t, op = stated(node) or context, node.op
        if op == "number":
            value = Value(t, node.number, node.number)
            return value if fits(node.number, t) else self.convert(value, t)
        if op == "as":
            return self.convert(self.apart(node.operands[0]), t)
        x = self.evaluate(node.operands[0], t)
        if op == "neg":
            return self.binary("-", Value(t, 0, 0), x)
        if op == "~":
            return self.binary("^", x, Value(t, wrap(-1, t), wrap(-1, t)))
        if op in COUNTED:
            return self.binary(op, x, self.apart(node.operands[1]))
        y = self.evaluate(node.operands[1], t)
        return self.binary(op, *[v if v.type == t else self.convert(v, t) for v in (x, y)])

    def apart(self, node):
        """Evaluates a count or the operand of a cast."""
        return self.evaluate(node, smallest(node.number, False) if node.op == "number" else self.default_type)

    def record(self, t, rows, own, true, set_flags):
        wrapped = None if own is None else wrap(own, t)
        shown = {"rows": [row for row in rows if row[1] is not None]}
        if own is not None:
            shown["rows"].append(("=", wrapped))
            shown["flags"] = "carry %d, overflow %d" % set_flags
        if own is not None and not fits(own, t):
            needed = name(smallest(own, t.signed))
            shown["lost"] = f"doesn't fit in {name(t)}, needs {needed}"
            self.blame = self.blame or (len(self.steps) + 1, own, needed)
            if own != true:
                shown["rows"].append(("own", own))
        if true is not None and true != wrapped:
            shown["rows"].append(("true", true))
        self.steps.append(shown)
        return Value(t, wrapped, true)

    def convert(self, x, t):
        return self.record(t, [("", x.wrapped)], x.wrapped, x.true, (0, 0))

    def binary(self, op, x, y):
        if op == "<<" and max(y.wrapped or 0, y.true or 0) > 300:
            raise FarShift
        t = x.type
        own, rows = exact(op, x.wrapped, y.wrapped, t), [("", x.wrapped), (op, y.wrapped)]
        if op in ("+", "-") and own is not None:
            carries = "".join(map(str, ripple(op, x.wrapped, y.wrapped, t)))
            rows.insert(0, ("carry" if op == "+" else "borrow", carries))
        set_flags = own is not None and flags(op, x.wrapped, y.wrapped, t)
        return self.record(t, rows, own, exact(op, x.true, y.true, t), set_flags)


def read_step(text):
    """Reads a printed step, and checks that each row's three forms have the same value."""
    shown, cells = {"rows": []}, {}
    for line in text.split("\n")[1:]:
        label, rest = line[2:8].strip(), line[9:]
        if label in ("flags", "lost"):
            shown[label] = rest
        elif not re.match(r"  (bits? \d|hexadecimal|decimal)", line) and "no value" not in rest:
            cells.setdefault(label, []).extend(rest.split())
    for label, words in cells.items():
        if label in ("carry", "borrow"):
            shown["rows"].append((label, "".join(words)))
            continue
        *binary, hexadecimal, decimal, type_name = words
        t, n = Type(type_name[0] == "i", int(type_name[1:])), int(decimal)
        assert fits(n, t) and "".join(binary) == bits(n, t), text
        assert int(hexadecimal, 16) == n % 2**t.width, text
        shown["rows"].append((label, n))
    return {**shown, "rows": dict(shown["rows"])}


def check(text, model, printed):
    answer = model.answer
    *steps, summary = printed.split("\n\n")
    expected = [{**step, "rows": dict(step["rows"])} for step in model.steps]
    assert [read_step(step) for step in steps] == expected, (text, expected, printed)
    wrapped = "no value, .*" if answer.wrapped is None else rf"{answer.wrapped} \({name(answer.type)}\)"
    true = "no value, .*" if answer.true is None else answer.true
    blame = "none"
    if model.blame:
        blame = r"step %d: .*\nIts result: %d, .*\nIt needs: .* \(%s\)" % model.blame
    pattern = f"Wrapped: +{wrapped}\nTrue: +{true}\nFirst loss: {blame}"
    assert re.fullmatch(pattern, summary), (text, pattern, summary)


def is_near(text, default_type):
    try:
        Model(text, default_type)
    except FarShift:
        return False
    return True


def compare(texts, default_type=None):
    """Runs the program on a line for each text. It has to refuse just those that the model does."""
    options = ["--type", name(default_type)] if default_type else []
    lines = "".join(text + "\n" for text in texts)
    run = subprocess.run([os.environ["PROGRAM"], *options], input=lines, capture_output=True, text=True)
    reports = iter(re.findall(r"(?s)(Step 1: .*?\nFirst loss: .*?)\n\n", run.stdout))
    refused = {int(re.match(r"anywidth: line (\d+), ", line)[1]) for line in run.stderr.splitlines()}
    for line_number, text in enumerate(texts, 1):
        try:
            model = Model(text, default_type or Type(True, 32))
        except grammar.Mistake:
            assert line_number in refused, text
            continue
        assert line_number not in refused, text
        check(text, model, next(reports))
    assert next(reports, None) is None
    return len(texts)


def small_words():
    for t in itertools.starmap(Type, itertools.product((False, True), range(1, 5))):
        for op, a, b in itertools.product(PLAIN + COUNTED, range(*bounds(t)), range(*bounds(t))):
            yield f"({a}{name(t)} {op} {b}{name(t)})"


def random_types(rng):
    widths = [1, 2, 7, 8, 12, 24, 32, 36, 37, 63, 64, 65, 127, 128, 129, 200]
    return [Type(rng.random() < 0.5, rng.choice(widths)) for _ in range(rng.randint(1, 3))]


def random_tree(rng, types, depth):
    """Has numbers at the ends of their types, and counts that are near the width."""
    t = rng.choice(types)
    if depth == 0:
        low, high = bounds(t)
        return f"{rng.choice([low, high - 1, high, 0, 1, 3, rng.randrange(low, high)])}{name(t)}"
    x, op = random_tree(rng, types, depth - 1), rng.choice(PLAIN + COUNTED + ["as", "~", "neg"])
    if op == "as":
        return f"({x} as {name(t)})"
    if op == "~":
        return f"~{x}"
    if op == "neg":
        return f"-({x})"
    if op in COUNTED:
        return f"({x} {op} {rng.randint(-1, stated(grammar.parse(x)).width + 2)}i10)"
    return f"({x} {op} {random_tree(rng, types, rng.randrange(depth))})"


def short_texts(parts, longest, separator):
    """Most of these are mistakes."""
    for size in range(1, longest + 1):
        yield from map(separator.join, itertools.product(parts, repeat=size))


rng = random.Random(1)
count = compare(list(small_words()))
count += compare([random_tree(rng, random_types(rng), rng.randint(1, 4)) for _ in range(6000)])
count += compare([f"7 {a} 5 {b} 3 {c} 2" for a, b, c in itertools.product(PLAIN + COUNTED, repeat=3)
                  if is_near(f"7 {a} 5 {b} 3 {c} 2", Type(True, 32))])
count += compare(list(short_texts(["3", "-", "~", "(", ")", "*", "as u2"], 5, " ")))
count += compare(list(short_texts("019abox_ui", 4, "")))
for default_type in [None, Type(False, 1), Type(True, 4), Type(False, 12), Type(True, 65)]:
    texts = [grammar.random_text(rng, random_types(rng)) for _ in range(800)]
    count += compare([t for t in texts if is_near(t, default_type or Type(True, 32))], default_type)
print(count, "expressions agree with the model")
