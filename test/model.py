"""A plain model of the ordinary report, which uses Python's own integers.

It starts from the text that's typed, works a bit at a time where it can, and finds a width by trying
each in turn.
"""
import itertools
import re
import sys
from collections import namedtuple

import grammar
from grammar import Type, name

getattr(sys, "set_int_max_str_digits", int)(0)  # Newer Pythons limit how long a decimal may be.

# Where an evaluation has no value, it has the text that says why. An unsigned ~ keeps its
# operand's true value in `inverted`.
Value = namedtuple("Value", "text type wrapped true inverted", defaults=(None,))
Options = namedtuple("Options", "type max_shift names promote", defaults=(Type(True, 32), 65536, {}, False))

# A left shift that isn't carried out.
Far = namedtuple("Far", "number count")

PLAIN = ["+", "-", "*", "/", "%", "&", "^", "|"]
COUNTED = ["<<", ">>", "rotl", "rotr"]


def bounds(t):
    return (-(2 ** (t.width - 1)), 2 ** (t.width - 1)) if t.signed else (0, 2**t.width)


def fits(n, t):
    return bounds(t)[0] <= n < bounds(t)[1]


def wrap(n, t):
    n %= 2**t.width
    return n if fits(n, t) else n - 2**t.width


def bits(n, t):
    return format(n % 2**t.width, f"0{t.width}b")


def smallest(n, signed):
    types = (Type(signed or n < 0, width) for width in itertools.count(max(n.bit_length() - 1, 1)))
    return next(t for t in types if fits(n, t))


def widened(t, n):
    needed = smallest(n, t.signed)
    return Type(needed.signed, max(needed.width, t.width))


def is_gap(value):
    return isinstance(value, str)


def exact(op, a, b, t, step, max_shift):
    gap = f"no value, as step {step} "
    if is_gap(a) or is_gap(b):
        return a if is_gap(a) else b
    if op in "/%" and b == 0:
        return gap + "divides by zero"
    if op in ("<<", ">>") and b < 0:
        return gap + "shifts by a negative count"
    if op == "<<" and a != 0 and b > max(max_shift, t.width):
        return Far(a, b)
    if op in ("rotl", "rotr"):
        if not fits(a, t):
            return gap + "rotates a number that doesn't fit its word"
        cut = (b if op == "rotl" else -b) % t.width
        return wrap(int(bits(a, t)[cut:] + bits(a, t)[:cut], 2), t)
    if op in "/%":
        quotient = abs(a) // abs(b) * (-1 if (a < 0) != (b < 0) else 1)
        return quotient if op == "/" else a - quotient * b
    return eval(f"a {op} b")


def fault(op, a, b, t, step):
    """Why a step has no wrapped value with --promote, though it has one without."""
    if is_gap(a) or is_gap(b):
        return None
    if op == ">>" and b >= t.width:
        return f"no value, as step {step} shifts by its width or more"
    if op == "%" and t.signed and (a, b) == (bounds(t)[0], -1):
        return f"no value, as step {step} divides its lowest number by -1"


def masked(x, y):
    """The true value of an & that has a mask on one side."""
    sides = [side.true if side.inverted is None else side.inverted for side in (x, y)]
    if any(map(is_gap, sides)):
        return next(filter(is_gap, sides))
    number, named = sides if x.inverted is None else reversed(sides)
    return number - (number & named)


def ripple(op, a, b, t):
    carries = [0]
    for x, y in zip(map(int, reversed(bits(a, t))), map(int, reversed(bits(b, t)))):
        carries.append(int(x + y + carries[-1] > 1 if op == "+" else x - y - carries[-1] < 0))
    return carries[::-1]


def flags(op, a, b, t):
    signed, unsigned = Type(True, t.width), Type(False, t.width)
    if op in ("+", "-"):
        carries = ripple(op, a, b, t)
        return carries[0], carries[0] ^ carries[1]
    if op == "*":
        return tuple(not fits(wrap(a, r) * wrap(b, r), r) for r in (unsigned, signed))
    if op == "/":
        return 0, t.signed and a == bounds(t)[0] and b == -1
    if op not in COUNTED:
        return 0, 0
    register, carry, overflow = bits(a, t), "0", False
    for _ in range(min(abs(b), t.width + 1 + (abs(b) - 1) % t.width)):  # More turns change nothing.
        if op == "<<":
            carry, register = register[0], register[1:] + "0"
            overflow |= carry != register[0]
        elif op == ">>":
            carry, register = register[-1], (register[0] if t.signed else "0") + register[:-1]
        elif (op == "rotl") == (b > 0):
            carry, register = register[0], register[1:] + register[0]
        else:
            carry, register = register[-1], register[-1] + register[:-1]
    return int(carry), overflow


def common(types):
    return max(types, key=lambda t: (t.width, not t.signed), default=None)


def is_narrow(t, options):
    return options.promote and t.width < options.type.width


def counted(node, int_type):
    """The type that a bare number counts as with --promote."""
    types = [int_type] + [Type(True, width) for width in (32, 64) if width > int_type.width]
    if re.search("(?i)0[xob]", node.text):
        types = [each for t in types for each in (t, Type(False, t.width))]
    return next((t for t in types if fits(node.number, t)), int_type)


def stated(node, options=Options()):
    """The type that a part counts as, from what's inside it. Without --promote, bare numbers give none."""
    if node.op == "number" and options.promote:
        return node.type or counted(node, options.type)
    if node.op in ("number", "name", "as"):
        return node.type
    operands = node.operands[:1] if node.op in COUNTED else node.operands
    t = common(filter(None, (stated(x, options) for x in operands)))
    return options.type if t and is_narrow(t, options) and node.op not in ("rotl", "rotr") else t


def takes_operators_type(node, options):
    if stated(node) is not None:
        return False
    return not options.promote or node.op == "number" or (node.op == "~" and stated(node, options).signed)


def excerpt(text):
    return " ".join((text if len(text) <= 64 else f"{text[:32]} ... {text[-32:]}").split())


class Model:
    """Evaluates an expression, and keeps what each step and the summary should show."""

    def __init__(self, text, options):
        self.options, self.steps, self.blame = options, [], None
        # For ranges.py: each step's heading, own result and type, and which of them are promotions.
        # Promotions are listed whether or not they get a step, so that all combinations line up.
        self.results, self.promotions = [], set()
        tree = grammar.parse(text, options.names)
        answer = self.evaluate(tree, stated(tree, options) or options.type)
        if not self.steps:
            self.convert(answer, answer.type, answer.text)
        wrapped = answer.wrapped if is_gap(answer.wrapped) else f"{answer.wrapped} ({name(answer.type)})"
        self.summary = f"Wrapped:    {wrapped}\nTrue:       {answer.true}\nFirst loss: {self.blame or 'none'}"
        self.exit_code = 2 if is_gap(answer.wrapped) else 1 if self.blame else 0

    def evaluate(self, node, context):
        t = context if takes_operators_type(node, self.options) else stated(node, self.options)
        op, text = node.op, excerpt(node.text)
        if op in ("number", "name"):
            return self.fit(Value(text, widened(t, node.number), node.number, node.number), t)
        if op == "as":
            return self.convert(self.apart(node.operands[0]), t, text)
        x = self.evaluate(node.operands[0], t)
        if op == "neg":
            return self.binary("-", Value("", t, 0, 0), self.fit(x, t), text)
        if op == "~":
            return self.invert(self.fit(x, t), text)
        if op in COUNTED:
            count = self.apart(node.operands[1])
            return self.binary(op, self.fit(x, t), count, text)
        y = self.evaluate(node.operands[1], t)
        return self.binary(op, self.fit(x, t), self.fit(y, t), text)

    def apart(self, node):
        """Evaluates a count or the operand of a cast."""
        if node.op == "number":
            return self.evaluate(node, smallest(node.number, False))
        return self.evaluate(node, stated(node, self.options) or self.options.type)

    def fit(self, x, t):
        if x.type == t:
            return x
        heading = f"{x.text}, converted to {name(t)}"
        if t == self.options.type and is_narrow(x.type, self.options):
            self.promotions.add(len(self.results))
            if is_gap(x.wrapped) or fits(x.wrapped, t):
                self.results.append((heading, x.wrapped, t))
                return Value(x.text, t, x.wrapped, x.true)
        return self.convert(x, t, heading)._replace(text=x.text)

    def convert(self, x, t, text):
        return self.record(text, t, [("", x.wrapped, x.type)], x.wrapped, x.true, (0, 0))

    def invert(self, x, text):
        t, step = x.type, len(self.steps) + 1
        ones = Value("", t, wrap(-1, t), wrap(-1, t))
        if t.signed:
            return self.binary("^", x, ones, text)
        true = x.true
        if not is_gap(true) and not fits(true, t):
            true = f"no value, as step {step} inverts a number that doesn't fit its word"
        return self.binary("^", x._replace(true=true), ones, text)._replace(inverted=x.true)

    def binary(self, op, x, y, text):
        t, step = x.type, len(self.steps) + 1
        own = exact(op, x.wrapped, y.wrapped, t, step, self.options.max_shift)
        if self.options.promote:
            own = fault(op, x.wrapped, y.wrapped, t, step) or own
        true = exact(op, x.true, y.true, t, step, self.options.max_shift)
        if op == "&" and (x.inverted is None) != (y.inverted is None):
            true = masked(x, y)
        if isinstance(true, Far):
            true = f"no value, as step {step} shifts further than --max-shift"
        rows = [("", x.wrapped, x.type), (op, y.wrapped, y.type)]
        if op in ("+", "-") and not is_gap(own):
            carries = "".join(map(str, ripple(op, x.wrapped, y.wrapped, t)))
            rows.insert(0, ("carry" if op == "+" else "borrow", int(carries, 2), len(carries)))
        return self.record(text, t, rows, own, true, not is_gap(own) and flags(op, x.wrapped, y.wrapped, t))

    def record(self, text, t, rows, own, true, set_flags):
        step, rows, notes = len(self.steps) + 1, [row for row in rows if not is_gap(row[1])], []
        self.results.append((text, own, t))
        wrapped, needed = own, None
        if isinstance(own, Far):
            needed = smallest(own.number, t.signed)
            wrapped, needed = 0, Type(needed.signed, needed.width + own.count)
            own = f"{own.number} * 2^{own.count}"
        elif not is_gap(own) and not fits(own, t):
            wrapped, needed = wrap(own, t), smallest(own, t.signed)

        def show(label, value):
            if isinstance(value, str):
                notes.append((label, value))
            else:
                rows.append((label, value, widened(t, value)))

        show("=", wrapped)
        if needed and own != true:
            show("own", own)
        if is_gap(true) or true != wrapped:
            show("true", true)
        if not is_gap(wrapped):
            notes.append(("flags", "carry %d, overflow %d" % set_flags))
        if needed:
            notes.append(("lost", f"doesn't fit in {name(t)}, needs {name(needed)}"))
            size = "1 bit" if needed.width == 1 else f"{needed.width} bits"
            self.blame = self.blame or (
                f"step {step}: {text}\nIts result: {own}, which doesn't fit in {name(t)}\n"
                f"It needs:   {size}{', signed' if needed.signed != t.signed else ''} ({name(needed)})"
            )
        self.steps.append((f"Step {step}: {text}", rows, notes))
        return Value(text, t, wrapped, true)
