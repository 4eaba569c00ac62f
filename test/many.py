#!/usr/bin/env python3
"""Checks that $PROGRAM finds `First at` among thousands of inputs about as fast as it finds their ranges.

Each shape of expression is timed with nothing wrong, and then with each kind of trouble at its end.
"""
import itertools
import os
import re

from model import Options
from runner import run

NAMES = [f"x{at}" for at in range(4096)]


def balanced(names):
    half = len(names) // 2
    return f"({balanced(names[:half])} + {balanced(names[half:])})" if half else names[0]


SHAPES = {
    "a sum": "+".join(NAMES),
    "a balanced sum": balanced(NAMES),
    "nested differences": "-(".join(NAMES) + ")" * (len(NAMES) - 1),
    "a dot product": "+".join(f"{a} * {b}" for a, b in zip(NAMES[::2], NAMES[1::2])),
    "a sum of casts and complements": "+".join(f"-~({x} as i16)" for x in NAMES),
    "a running average": "(" * len(NAMES) + "0" + "".join(f" * 3 + {x} >> 2)" for x in NAMES),
}


def timed(text, names, exit_code):
    """Returns the report, and the processor time that it took."""
    start = os.times().children_user
    ended = run(Options(promote=True), [f"--input={x}:u8" for x in names], text)
    assert ended.returncode == exit_code and ("First at:" in ended.stdout) == (exit_code != 0), ended.stderr
    return ended.stdout, os.times().children_user - start


for (shape, text), names in itertools.product(SHAPES.items(), [NAMES, NAMES[::-1]]):
    report, intact = timed(text, names, 0)
    low, high = map(int, re.search(r"Answer: +(\S+) to (\S+)", report).groups())
    troubles = {
        "a loss at the lowest": (f"({text} - {low + 1}) as u32", 1),
        "a loss at the highest": (f"{text} + {2**31 - high}", 1),
        "a loss between them": (f"({text}) as u7", 1),
        "no value": (f"1 >> {text}", 2),
    }
    for trouble, (troubled, exit_code) in troubles.items():
        _, seconds = timed(troubled, names, exit_code)
        assert seconds < 5 * intact + 0.5, f"{shape} takes {intact:.1f} s, but {seconds:.1f} s with {trouble}"
