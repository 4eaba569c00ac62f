#!/usr/bin/env python3
"""Compares the built program, $PROGRAM, with a plain model that uses Python's own integers.

The model starts from the text that's typed. Every heading, row, carry and flag of every step is
compared, and so are the summary and the exit code. The model works a bit at a time where it can,
and finds a width by trying each in turn.
"""
import itertools
import os
import random
import re
import subprocess
import sys
from collections import namedtuple

import grammar
from grammar import Type, name

getattr(sys, "set_int_max_str_digits", int)(0)  # Newer Pythons limit how long a decimal may be.

# Where an evaluation has no value, it has the text that says why. An unsigned ~ keeps its
# operand's true value in `inverted`.
Value = namedtuple("Value", "text type wrapped true inverted", defaults=(None,))
Options = namedtuple("Options", "type max_shift names promote", defaults=(Type(True, 32), 65536, {}, False))

# A left shift that isn't carried out.
Far = namedtuple("Far", "number count")

PLAIN = ["+", "-", "*", "/", "%", "&", "^", "|"]
COUNTED = ["<<", ">>", "rotl", "rotr"]


def bounds(t):
    return (-(2 ** (t.width - 1)), 2 ** (t.width - 1)) if t.signed else (0, 2**t.width)


def fits(n, t):
    return bounds(t)[0] <= n < bounds(t)[1]


def wrap(n, t):
    n %= 2**t.width
    return n if fits(n, t) else n - 2**t.width


def bits(n, t):
    return format(n % 2**t.width, f"0{t.width}b")


def smallest(n, signed):
    types = (Type(signed or n < 0, width) for width in itertools.count(max(n.bit_length() - 1, 1)))
    return next(t for t in types if fits(n, t))


def widened(t, n):
    needed = smallest(n, t.signed)
    return Type(needed.signed, max(needed.width, t.width))


def is_gap(value):
    return isinstance(value, str)


def exact(op, a, b, t, step, max_shift):
    gap = f"no value, as step {step} "
    if is_gap(a) or is_gap(b):
        return a if is_gap(a) else b
    if op in "/%" and b == 0:
        return gap + "divides by zero"
    if op in ("<<", ">>") and b < 0:
        return gap + "shifts by a negative count"
    if op == "<<" and a != 0 and b > max(max_shift, t.width):
        return Far(a, b)
    if op in ("rotl", "rotr"):
        if not fits(a, t):
            return gap + "rotates a number that doesn't fit its word"
        cut = (b if op == "rotl" else -b) % t.width
        return wrap(int(bits(a, t)[cut:] + bits(a, t)[:cut], 2), t)
    if op in "/%":
        quotient = abs(a) // abs(b) * (-1 if (a < 0) != (b < 0) else 1)
        return quotient if op == "/" else a - quotient * b
    return eval(f"a {op} b")


def fault(op, a, b, t, step):
    """Why a step has no wrapped value with --promote, though it has one without."""
    if is_gap(a) or is_gap(b):
        return None
    if op == ">>" and b >= t.width:
        return f"no value, as step {step} shifts by its width or more"
    if op == "%" and t.signed and (a, b) == (bounds(t)[0], -1):
        return f"no value, as step {step} divides its lowest number by -1"


def masked(x, y):
    """The true value of an & that has a mask on one side."""
    sides = [side.true if side.inverted is None else side.inverted for side in (x, y)]
    if any(map(is_gap, sides)):
        return next(filter(is_gap, sides))
    number, named = sides if x.inverted is None else reversed(sides)
    return number - (number & named)


def ripple(op, a, b, t):
    carries = [0]
    for x, y in zip(map(int, reversed(bits(a, t))), map(int, reversed(bits(b, t)))):
        carries.append(int(x + y + carries[-1] > 1 if op == "+" else x - y - carries[-1] < 0))
    return carries[::-1]


def flags(op, a, b, t):
    signed, unsigned = Type(True, t.width), Type(False, t.width)
    if op in ("+", "-"):
        carries = ripple(op, a, b, t)
        return carries[0], carries[0] ^ carries[1]
    if op == "*":
        return tuple(not fits(wrap(a, r) * wrap(b, r), r) for r in (unsigned, signed))
    if op == "/":
        return 0, t.signed and a == bounds(t)[0] and b == -1
    if op not in COUNTED:
        return 0, 0
    register, carry, overflow = bits(a, t), "0", False
    for _ in range(min(abs(b), t.width + 1 + (abs(b) - 1) % t.width)):  # More turns change nothing.
        if op == "<<":
            carry, register = register[0], register[1:] + "0"
            overflow |= carry != register[0]
        elif op == ">>":
            carry, register = register[-1], (register[0] if t.signed else "0") + register[:-1]
        elif (op == "rotl") == (b > 0):
            carry, register = register[0], register[1:] + register[0]
        else:
            carry, register = register[-1], register[-1] + register[:-1]
    return int(carry), overflow


def common(types):
    return max(types, key=lambda t: (t.width, not t.signed), default=None)


def is_narrow(t, options):
    return options.promote and t.width < options.type.width


def counted(node, int_type):
    """The type that a bare number counts as with --promote."""
    types = [int_type] + [Type(True, width) for width in (32, 64) if width > int_type.width]
    if re.search("(?i)0[xob]", node.text):
        types = [each for t in types for each in (t, Type(False, t.width))]
    return next((t for t in types if fits(node.number, t)), int_type)


def stated(node, options=Options()):
    """The type that a part counts as, from what's inside it. Without --promote, bare numbers give none."""
    if node.op == "number" and options.promote:
        return node.type or counted(node, options.type)
    if node.op in ("number", "name", "as"):
        return node.type
    operands = node.operands[:1] if node.op in COUNTED else node.operands
    t = common(filter(None, (stated(x, options) for x in operands)))
    return options.type if t and is_narrow(t, options) and node.op not in ("rotl", "rotr") else t


def takes_operators_type(node, options):
    if stated(node) is not None:
        return False
    return not options.promote or node.op == "number" or (node.op == "~" and stated(node, options).signed)


def excerpt(text):
    return " ".join((text if len(text) <= 64 else f"{text[:32]} ... {text[-32:]}").split())


class Model:
    """Evaluates an expression, and keeps what each step and the summary should show."""

    def __init__(self, text, options):
        self.options, self.steps, self.blame = options, [], None
        # For ranges.py: each step's heading, own result and type, and which of them are promotions.
        # Promotions are listed whether or not they get a step, so that all combinations line up.
        self.results, self.promotions = [], set()
        tree = grammar.parse(text, options.names)
        answer = self.evaluate(tree, stated(tree, options) or options.type)
        if not self.steps:
            self.convert(answer, answer.type, answer.text)
        wrapped = answer.wrapped if is_gap(answer.wrapped) else f"{answer.wrapped} ({name(answer.type)})"
        self.summary = f"Wrapped:    {wrapped}\nTrue:       {answer.true}\nFirst loss: {self.blame or 'none'}"
        self.exit_code = 2 if is_gap(answer.wrapped) else 1 if self.blame else 0

    def evaluate(self, node, context):
        t = context if takes_operators_type(node, self.options) else stated(node, self.options)
        op, text = node.op, excerpt(node.text)
        if op in ("number", "name"):
            return self.fit(Value(text, widened(t, node.number), node.number, node.number), t)
        if op == "as":
            return self.convert(self.apart(node.operands[0]), t, text)
        x = self.evaluate(node.operands[0], t)
        if op == "neg":
            return self.binary("-", Value("", t, 0, 0), self.fit(x, t), text)
        if op == "~":
            return self.invert(self.fit(x, t), text)
        if op in COUNTED:
            count = self.apart(node.operands[1])
            return self.binary(op, self.fit(x, t), count, text)
        y = self.evaluate(node.operands[1], t)
        return self.binary(op, self.fit(x, t), self.fit(y, t), text)

    def apart(self, node):
        """Evaluates a count or the operand of a cast."""
        if node.op == "number":
            return self.evaluate(node, smallest(node.number, False))
        return self.evaluate(node, stated(node, self.options) or self.options.type)

    def fit(self, x, t):
        if x.type == t:
            return x
        heading = f"{x.text}, converted to {name(t)}"
        if t == self.options.type and is_narrow(x.type, self.options):
            self.promotions.add(len(self.results))
            if is_gap(x.wrapped) or fits(x.wrapped, t):
                self.results.append((heading, x.wrapped, t))
                return Value(x.text, t, x.wrapped, x.true)
        return self.convert(x, t, heading)._replace(text=x.text)

    def convert(self, x, t, text):
        return self.record(text, t, [("", x.wrapped, x.type)], x.wrapped, x.true, (0, 0))

    def invert(self, x, text):
        t, step = x.type, len(self.steps) + 1
        ones = Value("", t, wrap(-1, t), wrap(-1, t))
        if t.signed:
            return self.binary("^", x, ones, text)
        true = x.true
        if not is_gap(true) and not fits(true, t):
            true = f"no value, as step {step} inverts a number that doesn't fit its word"
        return self.binary("^", x._replace(true=true), ones, text)._replace(inverted=x.true)

    def binary(self, op, x, y, text):
        t, step = x.type, len(self.steps) + 1
        own = exact(op, x.wrapped, y.wrapped, t, step, self.options.max_shift)
        if self.options.promote:
            own = fault(op, x.wrapped, y.wrapped, t, step) or own
        true = exact(op, x.true, y.true, t, step, self.options.max_shift)
        if op == "&" and (x.inverted is None) != (y.inverted is None):
            true = masked(x, y)
        if isinstance(true, Far):
            true = f"no value, as step {step} shifts further than --max-shift"
        rows = [("", x.wrapped, x.type), (op, y.wrapped, y.type)]
        if op in ("+", "-") and not is_gap(own):
            carries = "".join(map(str, ripple(op, x.wrapped, y.wrapped, t)))
            rows.insert(0, ("carry" if op == "+" else "borrow", int(carries, 2), len(carries)))
        return self.record(text, t, rows, own, true, not is_gap(own) and flags(op, x.wrapped, y.wrapped, t))

    def record(self, text, t, rows, own, true, set_flags):
        step, rows, notes = len(self.steps) + 1, [row for row in rows if not is_gap(row[1])], []
        self.results.append((text, own, t))
        wrapped, needed = own, None
        if isinstance(own, Far):
            needed = smallest(own.number, t.signed)
            wrapped, needed = 0, Type(needed.signed, needed.width + own.count)
            own = f"{own.number} * 2^{own.count}"
        elif not is_gap(own) and not fits(own, t):
            wrapped, needed = wrap(own, t), smallest(own, t.signed)

        def show(label, value):
            if isinstance(value, str):
                notes.append((label, value))
            else:
                rows.append((label, value, widened(t, value)))

        show("=", wrapped)
        if needed and own != true:
            show("own", own)
        if is_gap(true) or true != wrapped:
            show("true", true)
        if not is_gap(wrapped):
            notes.append(("flags", "carry %d, overflow %d" % set_flags))
        if needed:
            notes.append(("lost", f"doesn't fit in {name(t)}, needs {name(needed)}"))
            size = "1 bit" if needed.width == 1 else f"{needed.width} bits"
            self.blame = self.blame or (
                f"step {step}: {text}\nIts result: {own}, which doesn't fit in {name(t)}\n"
                f"It needs:   {size}{', signed' if needed.signed != t.signed else ''} ({name(needed)})"
            )
        self.steps.append((f"Step {step}: {text}", rows, notes))
        return Value(text, t, wrapped, true)


def check_columns(lines, widths):
    """Each row's bits have to end in the same column, under a heading that says which they are."""
    expected = widths
    if max(widths) > 36:
        expected = []
        for low in reversed(range(0, max(widths), 64)):
            high = min(low + 64, max(widths)) - 1
            expected.append(f"  bit {low}" if high == low else f"  bits {high} to {low}")
            expected += [min(width - low, 64) for width in widths if width > low]
    ends, group = set(), 8 if max(widths) > 36 else 4
    for line, item in zip(lines, expected):
        if isinstance(item, str):
            assert line == item, lines
            continue
        found = re.match(rf".{{9}} *([01]{{1,{group}}}( [01]{{{group}}})*)(  0x|   |$)", line)
        assert found and len(found[1].replace(" ", "")) == item, lines
        ends.add(found.end(1))
    assert len(ends) == 1, lines


def read_step(text):
    """Reads a printed step, and checks that each row's three forms have the same value."""
    heading, *lines = text.split("\n")
    cells, rows, notes = {}, [], []
    for line in lines:
        label, rest = line[2:8].strip(), line[9:]
        if label in ("flags", "lost") or "no value" in rest or "* 2^" in rest:
            notes.append((label, rest))
        elif re.match(r"  (bits? \d|hexadecimal|decimal)", line):
            continue
        else:
            # The decimals come last, and have a line for every number in its order.
            cells[label] = cells.pop(label, []) + rest.split()
    for label, words in cells.items():
        if label in ("carry", "borrow"):
            rows.append((label, int("".join(words), 2), len("".join(words))))
            continue
        *binary, hexadecimal, decimal, type_name = words
        t, n = Type(type_name[0] == "i", int(type_name[1:])), int(decimal)
        assert fits(n, t) and "".join(binary) == bits(n, t), text
        assert hexadecimal == f"0x{n % 2**t.width:0{(t.width + 3) // 4}x}", text
        rows.append((label, n, t))
    if rows:
        check_columns(lines, [size.width if isinstance(size, Type) else size for _, _, size in rows])
    return heading, rows, notes


def check(text, model, printed):
    *steps, summary = printed.split("\n\n")
    assert [read_step(step) for step in steps] == model.steps, (text, model.steps, printed)
    assert summary == model.summary, (text, model.summary, summary)


def run(options, arguments=(), lines=""):
    """Leaves out an option that has its default, so that the defaults are tested too."""
    command = [os.environ["PROGRAM"]]
    command += ["--type", name(options.type)] if options.type != Options().type else []
    command += ["--max-shift", str(options.max_shift)] if options.max_shift != Options().max_shift else []
    command += ["--promote"] if options.promote else []
    return subprocess.run([*command, *arguments], input=lines, capture_output=True, text=True)


def compare(texts, options=Options()):
    """Runs the program on a line for each text. It has to refuse just those that the model does."""
    ended = run(options, lines="".join(text + "\n" for text in texts))
    reports = iter(re.findall(r"(?s)(Step 1: .*?\nFirst loss: .*?)\n\n", ended.stdout))
    refused = {int(re.match(r"anywidth: line (\d+), ", line)[1]) for line in ended.stderr.splitlines()}
    worst = 0
    for line_number, text in enumerate(texts, 1):
        try:
            model = Model(text, options)
        except grammar.Mistake:
            assert line_number in refused, text
            worst = 2
            continue
        assert line_number not in refused, text
        check(text, model, next(reports))
        worst = max(worst, model.exit_code)

        # Only a run of its own shows an expression's exit code.
        if line_number % 40 == 0:
            alone = run(options, [text])
            assert (alone.returncode, alone.stderr) == (model.exit_code, ""), (text, alone)
            check(text, model, alone.stdout.removesuffix("\n"))
    assert next(reports, None) is None and ended.returncode == worst
    return len(texts)


def small_words():
    for t in itertools.starmap(Type, itertools.product((False, True), range(1, 5))):
        for op, a, b in itertools.product(PLAIN + COUNTED, range(*bounds(t)), range(*bounds(t))):
            yield f"({a}{name(t)} {op} {b}{name(t)})"


def random_types(rng):
    widths = [1, 2, 7, 8, 12, 24, 32, 36, 37, 63, 64, 65, 127, 128, 129, 200]
    return [Type(rng.random() < 0.5, rng.choice(widths)) for _ in range(rng.randint(1, 3))]


def random_tree(rng, types, depth):
    """Has numbers at the ends of their types, and counts that are near the width."""
    t = rng.choice(types)
    if depth == 0:
        low, high = bounds(t)
        return f"{rng.choice([low, high - 1, high, 0, 1, 3, rng.randrange(low, high)])}{name(t)}"
    x, op = random_tree(rng, types, depth - 1), rng.choice(PLAIN + COUNTED + ["as", "~", "neg"])
    if op == "as":
        return f"({x} as {name(t)})"
    if op == "~":
        return f"~{x}"
    if op == "neg":
        return f"-({x})"
    if op in COUNTED:
        return f"({x} {op} {rng.randint(-1, stated(grammar.parse(x)).width + 2)}i10)"
    return f"({x} {op} {random_tree(rng, types, rng.randrange(depth))})"


def short_texts(parts, longest, separator):
    """Most of these are mistakes."""
    for size in range(1, longest + 1):
        yield from map(separator.join, itertools.product(parts, repeat=size))


def shifts_around(limit):
    """Shifts to each side of --max-shift and of the width, and a later step that uses them."""
    for number, count in itertools.product(["0u8", "3u8", "-1i8"], {7, 8, 9, limit, limit + 1, 2**64}):
        yield f"({number} << {count}) + 1"


def masks_and_lookalikes():
    """Pairs of sides that fit, overflow or have no value, each with and without a ~ in some form."""
    values = ["6", "(13 + 14)", "(3 - 9)", "(1 / 0)", "(9 * 9 / 5)", "22"]
    forms = ["{}", "~{}", "((~{}))", "~~{}", "(~{} as u4)", "({} ^ 15)", "~({} + 0u3)", "~({} + 0i4)"]
    sides = [form.format(value) for form in forms for value in values]
    for left, op, right in itertools.product(sides, "&|", sides):
        yield f"{left} {op} {right}"


def types_around_int():
    """Each operator on types that are narrower than a 4-bit int, as wide and wider, and on none."""
    sides = ["1", "9", "1u1", "-1i1", "7u3", "9u3", "3i3", "-4i3", "15u4", "-8i4", "17u5", "-3i5"]
    sides += ["(5 rotl 1)", "(2i3 rotl 1)", "(1i3 rotr 2)", "(21 as i3)", "(1 / 0 as i3)", "~1u3", "-(1i3)"]
    yield from sides
    yield from (f"{prefix}({x})" for prefix, x in itertools.product("-~", sides))
    for left, op, right in itertools.product(sides, PLAIN + COUNTED, sides):
        yield f"{left} {op} {right}"


def bare_numbers():
    """Numbers on each side of each type that they may count as, in each place that they may stand."""
    numbers = [sign * 2**power - less for sign in (1, -1) for power in (15, 16, 31, 32, 40, 63, 64) for less in (0, 1)]
    forms = ["{}", "~{}", "~~{}", "-~{}", "~({} + 0)", "~({} + 0u8)", "~({} >> 1u8)", "({} rotl 1)"]
    places = ["{}", "{} as u8", "1u8 rotl {}", "1u8 + {}", "{} & 7u32", "7i64 | {}", "7u70 & {}", "0xffffffff & {}"]
    for number, radix, form, place in itertools.product([1] + numbers, ["{:d}", "{:#x}"], forms, places):
        yield place.format(form.format(radix.format(number)))


if __name__ == "__main__":
    rng = random.Random(1)
    count = compare(list(small_words()))
    count += compare([random_tree(rng, random_types(rng), rng.randint(1, 4)) for _ in range(6000)])
    triples = itertools.product(PLAIN + COUNTED, repeat=3)
    count += compare([f"7 {a} 5 {b} 3 {c} 2" for a, b, c in triples])
    count += compare(list(short_texts(["3", "-", "~", "(", ")", "*", "as u2"], 5, " ")))
    count += compare(list(short_texts("019abox_ui", 4, "")))
    count += compare(["1" + "".join(end) for end in itertools.product(["as", "rotl", " ", "u8", "2"], repeat=4)])
    for t in ["u4", "i4", "u70"]:
        count += compare(list(masks_and_lookalikes()), Options(grammar.read_type(t)))
    for limit in [0, 8, 20, 65536]:
        count += compare(list(shifts_around(limit)), Options(max_shift=limit))
    for t, limit in [("i32", 300), ("u1", 0), ("i4", 5), ("u12", 16), ("i65", 100)]:
        texts = [grammar.random_text(rng, random_types(rng)) for _ in range(800)]
        count += compare(texts, Options(grammar.read_type(t), limit))
    for t in ["i4", "u4"]:
        options = Options(grammar.read_type(t), promote=True)
        count += compare(list(types_around_int()), options) + compare(list(masks_and_lookalikes()), options)
    for t, limit in [("i32", 300), ("i16", 0), ("u1", 0), ("u12", 16), ("u64", 100), ("i129", 100)]:
        texts = [grammar.random_text(rng, random_types(rng)) for _ in range(400)]
        texts += [random_tree(rng, random_types(rng), rng.randint(1, 4)) for _ in range(400)]
        count += compare(texts, Options(grammar.read_type(t), limit, promote=True))
    for t in ["i16", "u16", "i40"]:
        count += compare(list(bare_numbers()), Options(grammar.read_type(t), promote=True))
    print(count, "expressions agree with the model")
