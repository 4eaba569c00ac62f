#!/usr/bin/env python3
"""Compares the built program's reports for ranges with what model.py gives for each combination.

Small ranges are tried in full. For wide ones that have to be answered, each step only rises or only
falls with any one input, so this tries their ends and finds the first trouble by halving.
"""
import itertools
import math
import random
import re
from collections import namedtuple
from fractions import Fraction

import grammar
import model
import reports
from grammar import Type, name
from model import Far, Model, Options, bounds, is_gap
from runner import run

Input = namedtuple("Input", "name type low high")
STEADY = ["+", "-", "*", "<<", ">>", "/"]


def names_in(node):
    return [node.text] if node.op == "name" else [n for x in node.operands for n in names_in(x)]


def is_prompt(node, ranged):
    """Whether the expression has to be answered however wide its ranges are."""
    used = [n for n in names_in(node) if n in ranged]
    if not used or node.op == "name":
        return True
    divisor = node.operands[-1]
    if node.op == "/" and divisor.op != "name" and ranged & set(names_in(divisor)):
        return False
    is_steady = node.op in STEADY + ["neg", "~", "as"]
    return is_steady and len(set(used)) == len(used) and all(is_prompt(x, ranged) for x in node.operands)


def order(own):
    """Sorts results without carrying out a far shift."""
    number, count = own if isinstance(own, Far) else (own, 0)
    sign, length = (number > 0) - (number < 0), number.bit_length()
    return sign, sign * (length + count), Fraction(number, 2**length)


def width_for(own, signed):
    number, count = own if isinstance(own, Far) else (own, 0)
    return model.smallest(number, signed).width + count


def trouble(own, t):
    return "no value" if is_gap(own) else "loss" if isinstance(own, Far) or not model.fits(own, t) else None


def written(own):
    return f"{own.number} * 2^{own.count}" if isinstance(own, Far) else str(own)


def fixed(inputs, values, options):
    return options._replace(names={x.name: (x.type, value) for x, value in zip(inputs, values)})


def expected(text, inputs, options, is_wide):
    """Returns the exit code, the report, and the first combination that has its trouble."""
    cache = {}

    def results(values):
        if values not in cache:
            cache[values] = Model(text, fixed(inputs, values, options)).results
        return cache[values]

    def combinations(ends):
        pick = lambda a, b: sorted({a, b, min(max(0, a), b)}) if is_wide else range(a, b + 1)
        return list(itertools.product(*itertools.starmap(pick, ends)))

    def first_with(kind, index):
        has_it = lambda values: trouble(*results(values)[index][1:]) == kind
        ends = [(x.low, x.high) for x in inputs]
        if not is_wide:
            return next(filter(has_it, combinations(ends)))
        for at, (low, high) in enumerate(ends):
            start = low
            while low < high:
                middle = (low + high) // 2
                found = any(map(has_it, combinations([*ends[:at], (start, middle), *ends[at + 1 :]])))
                low, high = (low, middle) if found else (middle + 1, high)
            ends[at] = low, low
        return tuple(low for low, _ in ends)

    out, step = "", 0
    promotions = Model(text, fixed(inputs, [x.low for x in inputs], options)).promotions
    for index, tried in enumerate(zip(*map(results, combinations([(x.low, x.high) for x in inputs])))):
        (heading, _, t), owns = tried[0], [own for _, own, _ in tried]
        troubles = {trouble(own, t) for own in owns}
        if index in promotions and troubles == {None}:
            continue
        step += 1
        out += f"Step {step}: {heading}\n  range  "
        if "no value" in troubles:
            gap, code, first = next(filter(is_gap, owns)), 2, first_with("no value", index)
            out += f"{gap}\n\nAnswer:     {gap}\n"
            break
        low, high = min(owns, key=order), max(owns, key=order)
        signed = t.signed or order(low)[0] < 0
        needed = Type(signed, max(width_for(own, signed) for own in owns))
        ends = f"{written(low)} to {written(high)}"
        out += f"{ends}, needs {name(needed)}, has {name(t)}\n\n"
        if "loss" in troubles:
            code, first = 1, first_with("loss", index)
            size = ("1 bit" if needed.width == 1 else f"{needed.width} bits") + ", signed" * (signed != t.signed)
            out += f"First loss: step {step}: {heading}\nIts range:  {ends}, which doesn't fit in {name(t)}\n"
            out += f"It needs:   {size} ({name(needed)})\n"
            break
    else:
        return 0, f"{out}Answer:     {ends} ({name(t)})\nFirst loss: none\n", None
    settings = [f"{x.name} = {value}" for x, value in zip(inputs, first) if x.low < x.high]
    return code, f"{out}First at:   {', '.join(settings)}\n", first


def declare(inputs):
    ends = lambda x: "" if (x.low, x.high + 1) == bounds(x.type) else f"={x.low:#x}..{x.high}"
    return [word for x in inputs for word in ("--input", f"{x.name}:{name(x.type)}{ends(x)}")]


def check_fixed(text, inputs, values, options):
    """Runs the program with each input at one value, which gives the ordinary report."""
    settings = [x._replace(low=value, high=value) for x, value in zip(inputs, values)]
    ended, ordinary = run(options, [*declare(settings), "--", text]), Model(text, fixed(inputs, values, options))
    assert ended.returncode == ordinary.exit_code, (text, ended)
    reports.check(text, ordinary, ended.stdout.removesuffix("\n"))
    return ended.stdout


def compare(text, declared, options, rng, is_wide=False):
    tree = grammar.parse(text, fixed(declared, [0] * len(declared), options).names)
    inputs = [x for x in declared if x.name in names_in(tree)]
    ranged = {x.name for x in inputs if x.low < x.high}
    if not ranged:
        return check_fixed(text, inputs, [x.low for x in inputs], options) and "fixed"

    count = math.prod(x.high - x.low + 1 for x in inputs)
    limit = 0 if is_wide else rng.choice([count, count, count, count - 1])
    ended = run(options, [*declare(declared), "--max-cases", str(limit), "--", text])
    if limit < count and not is_prompt(tree, ranged):
        assert (ended.returncode, ended.stdout) == (2, "") and "--max-cases" in ended.stderr, ended
        return "refused"

    code, report, first = expected(text, inputs, options, is_wide)
    assert (ended.returncode, ended.stdout, ended.stderr) == (code, report, ""), (ended, report)
    if first:
        step = report.count("\n  range  ")
        again = check_fixed(text, inputs, first, options).split("\n\n")
        sign = "\n  lost   " if code == 1 else f"\n  =      no value, as step {step} "
        assert sign in again[step - 1] and not re.search("lost|no value", "".join(again[: step - 1])), ended
    return ("intact", "lossy", "no value")[code]


def random_input(rng, label, types, is_wide):
    t = rng.choice(types)
    least, end = bounds(t)
    if is_wide and rng.random() < 0.2:
        return Input(label, t, least, end - 1)
    spread = lambda: rng.getrandbits(rng.randint(1, t.width))
    low = rng.choice([least, end - 3, 0, 0, 1, 1, 2, -1, -3, spread(), -spread()])
    low = min(max(low, least), end - 1)
    return Input(label, t, low, min(low + (spread() if is_wide else rng.randrange(5)), end - 1))


def random_tree_over(rng, leaves, types, operators):
    if len(leaves) == 1:
        text = leaves[0]
    else:
        cut = rng.randrange(1, len(leaves))
        left, right = (random_tree_over(rng, part, types, operators) for part in (leaves[:cut], leaves[cut:]))
        text = f"({left} {rng.choice(operators)} {right})"
    return rng.choice([text] * 12 + [f"-{text}", f"~{text}", f"({text} as {name(rng.choice(types))})"])


def run_batch(rng, size, widths, operators, repeats, is_wide=False, ints=None):
    """With `ints`, it promotes to one of those types."""
    seen = dict.fromkeys(["intact", "lossy", "no value", "refused", "fixed"], 0)
    for _ in range(size):
        types = [Type(rng.random() < 0.7, rng.choice(widths)) for _ in range(rng.choice([1, 1, 2]))]
        declared = [random_input(rng, label, types, is_wide) for label in rng.sample("abc", 3)]
        leaves = rng.sample("abc", rng.randint(1, 3)) + rng.choices("abc", k=rng.randint(0, repeats))
        leaves += rng.choices(["0", "1", "2", "3", "7", "-1", "-5", "100", "(7 % 4)"], k=rng.randint(0, 2))
        rng.shuffle(leaves)
        options = Options(types[0], rng.choice([0, 20, 300]))
        if ints:
            options = options._replace(type=grammar.read_type(rng.choice(ints)), promote=True)
        seen[compare(random_tree_over(rng, leaves, types, operators), declared, options, rng, is_wide)] += 1

    # A batch that never met some outcome would have checked less than it seems to.
    assert seen["intact"] and seen["lossy"] and seen["no value"], seen
    print(seen)


def run_deep(rng, size):
    """Trees of six inputs, declared in any order, whose trouble tends to be at the top."""
    t = Type(True, 12)
    for _ in range(size):
        lows = {x: rng.choice([-2, 0, 1, 1, 2, 3]) for x in rng.sample("abcdef", 6)}
        declared = [Input(x, t, low, low + rng.choice([1, 1, 2])) for x, low in lows.items()]
        text = random_tree_over(rng, rng.sample("abcdef", 6), [t], STEADY + ["+", "-", "*"] * 2)
        top = rng.choice(["{} as i3", "{} as i5", "({} + 9) as u4", "1 >> {} + 5"])
        compare(top.format(text), declared, Options(t, promote=True), rng)


def run_faults(rng, size):
    """Counts that pass either end of a 5-bit int's width, and dividends that reach its lowest number."""
    texts = ["a >> b", "a >> 2 - b", "a >> b + c", "a >> c - b", "a >> b * c", "a >> (b ^ c)", "c >> 5"]
    texts += ["a % b", "a % -b", "(a + c) % b", "a % -1", "-16 % -1 + c"]
    for _ in range(size):
        lows = {"a": rng.choice([-16, -15]), "b": rng.randint(-5, 3), "c": rng.randint(0, 3)}
        declared = [Input(x, Type(True, 5), lows[x], lows[x] + rng.randrange(7)) for x in rng.sample("abc", 3)]
        options = Options(grammar.read_type(rng.choice(["i5", "i5", "i6"])), promote=rng.random() < 0.9)
        compare(rng.choice(texts), declared, options, rng)


rng = random.Random(1)
run_batch(rng, 1500, [1, 3, 4, 5, 8], STEADY, 0)
run_batch(rng, 1200, [1, 3, 4, 5, 8, 65], STEADY + grammar.OPERATORS, 2)
run_batch(rng, 300, [8, 16, 33, 64, 65], STEADY, 0, is_wide=True)
run_batch(rng, 40, [200], STEADY, 0, is_wide=True)
run_batch(rng, 500, [1, 3, 4, 5, 8], STEADY, 0, ints=["i5", "u5", "i8", "u8"])
run_batch(rng, 500, [1, 3, 4, 5, 8], STEADY + grammar.OPERATORS, 2, ints=["i5", "u5", "i8", "u8"])
run_batch(rng, 150, [8, 16, 33, 64], STEADY, 0, is_wide=True, ints=["i32", "u32", "i65"])
run_faults(rng, 500)
run_deep(rng, 100)
