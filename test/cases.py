"""Makes the texts that expressions.py tries."""
import itertools
import re

import grammar
from grammar import OPERATORS, Type, name
from model import COUNTED, PLAIN, bounds, stated


def small_words():
    for t in itertools.starmap(Type, itertools.product((False, True), range(1, 5))):
        for op, a, b in itertools.product(PLAIN + COUNTED, range(*bounds(t)), range(*bounds(t))):
            yield f"({a}{name(t)} {op} {b}{name(t)})"


def random_types(rng):
    widths = [1, 2, 7, 8, 12, 24, 32, 36, 37, 63, 64, 65, 127, 128, 129, 200]
    return [Type(rng.random() < 0.5, rng.choice(widths)) for _ in range(rng.randint(1, 3))]


def random_tree(rng, types, depth):
    """Has numbers at the ends of their types, and counts that are near the width."""
    t = rng.choice(types)
    if depth == 0:
        low, high = bounds(t)
        return f"{rng.choice([low, high - 1, high, 0, 1, 3, rng.randrange(low, high)])}{name(t)}"
    x, op = random_tree(rng, types, depth - 1), rng.choice(PLAIN + COUNTED + ["as", "~", "neg"])
    if op == "as":
        return f"({x} as {name(t)})"
    if op == "~":
        return f"~{x}"
    if op == "neg":
        return f"-({x})"
    if op in COUNTED:
        return f"({x} {op} {rng.randint(-1, stated(grammar.parse(x)).width + 2)}i10)"
    return f"({x} {op} {random_tree(rng, types, rng.randrange(depth))})"


def random_number(rng, types):
    t = rng.choice(types)
    number = rng.choice([0, 1, 2, 3, rng.randrange(20), 2**t.width - 1, rng.getrandbits(t.width)])
    forms = ["{:d}", "{:d}", "{:_d}", "{:#x}", "{:#_X}", "{:#o}", "{:#_b}", "0x_00{:x}"]
    return rng.choice(forms).format(number) + rng.choice(["", "", "", name(t), "_" + name(t)])


def random_tokens(rng, types, depth):
    """Strings operands together with no thought of how they group."""
    tokens = []
    for _ in range(rng.randint(1, 4)):
        tokens += rng.choice([[]] * 8 + [["-"], ["~"], ["-", "-"], ["-", "~"], ["~", "-"]])
        if depth > 0 and rng.random() < 0.3:
            tokens += ["(", *random_tokens(rng, types, depth - 1), ")"]
        else:
            tokens.append(random_number(rng, types))
        while rng.random() < 0.15:
            tokens += ["as", name(rng.choice(types))]
        tokens.append(rng.choice(OPERATORS))
    return tokens[:-1]


def random_spaced_tokens(rng, types):
    """Random tokens, with any blanks between them."""
    text = ""
    for token in random_tokens(rng, types, 2):
        needs_space = re.fullmatch(r"\w\w", text[-1:] + token[0])
        text += rng.choice([" ", " ", "  ", "\t"] + ([] if needs_space else ["", ""])) + token
    return text


def short_texts(parts, longest, separator):
    """Most of these are mistakes."""
    for size in range(1, longest + 1):
        yield from map(separator.join, itertools.product(parts, repeat=size))


def shifts_around(limit):
    """Shifts to each side of --max-shift and of the width, and a later step that uses them."""
    for number, count in itertools.product(["0u8", "3u8", "-1i8"], {7, 8, 9, limit, limit + 1, 2**64}):
        yield f"({number} << {count}) + 1"


def masks_and_lookalikes():
    """Pairs of sides that fit, overflow or have no value, each with and without a ~ in some form."""
    values = ["6", "(13 + 14)", "(3 - 9)", "(1 / 0)", "(9 * 9 / 5)", "22"]
    forms = ["{}", "~{}", "((~{}))", "~~{}", "(~{} as u4)", "({} ^ 15)", "~({} + 0u3)", "~({} + 0i4)"]
    sides = [form.format(value) for form in forms for value in values]
    for left, op, right in itertools.product(sides, "&|", sides):
        yield f"{left} {op} {right}"


def types_around_int():
    """Each operator on types that are narrower than a 4-bit int, as wide and wider, and on none."""
    sides = ["1", "9", "1u1", "-1i1", "7u3", "9u3", "3i3", "-4i3", "15u4", "-8i4", "17u5", "-3i5"]
    sides += ["(5 rotl 1)", "(2i3 rotl 1)", "(1i3 rotr 2)", "(21 as i3)", "(1 / 0 as i3)", "~1u3", "-(1i3)"]
    yield from sides
    yield from (f"{prefix}({x})" for prefix, x in itertools.product("-~", sides))
    for left, op, right in itertools.product(sides, PLAIN + COUNTED, sides):
        yield f"{left} {op} {right}"


def bare_numbers():
    """Numbers on each side of each type that they may count as, in each place that they may stand."""
    numbers = [sign * 2**power - less for sign in (1, -1) for power in (15, 16, 31, 32, 40, 63, 64) for less in (0, 1)]
    forms = ["{}", "~{}", "~~{}", "-~{}", "~({} + 0)", "~({} + 0u8)", "~({} >> 1u8)", "({} rotl 1)"]
    places = ["{}", "{} as u8", "1u8 rotl {}", "1u8 + {}", "{} & 7u32", "7i64 | {}", "7u70 & {}", "0xffffffff & {}"]
    for number, radix, form, place in itertools.product([1] + numbers, ["{:d}", "{:#x}"], forms, places):
        yield place.format(form.format(radix.format(number)))
