#!/usr/bin/env python3
"""Compares the ordinary reports of the built program, $PROGRAM, with model.py.

Every heading, row, carry and flag of every step is compared, and so are the summary and the exit
code.
"""
import itertools
import random
import re

import cases
import grammar
import reports
from model import COUNTED, PLAIN, Model, Options
from runner import run


def compare(texts, options=Options()):
    """Runs the program on a line for each text. It has to refuse just those that the model does."""
    ended = run(options, lines="".join(text + "\n" for text in texts))
    printed = iter(re.findall(r"(?s)(Step 1: .*?\nFirst loss: .*?)\n\n", ended.stdout))
    refused = {int(re.match(r"anywidth: line (\d+), ", line)[1]) for line in ended.stderr.splitlines()}
    worst = 0
    for line_number, text in enumerate(texts, 1):
        try:
            model = Model(text, options)
        except grammar.Mistake:
            assert line_number in refused, text
            worst = 2
            continue
        assert line_number not in refused, text
        reports.check(text, model, next(printed))
        worst = max(worst, model.exit_code)

        # Only a run of its own shows an expression's exit code.
        if line_number % 40 == 0:
            alone = run(options, [text])
            assert (alone.returncode, alone.stderr) == (model.exit_code, ""), (text, alone)
            reports.check(text, model, alone.stdout.removesuffix("\n"))
    assert next(printed, None) is None and ended.returncode == worst
    return len(texts)


rng = random.Random(1)
count = compare(list(cases.small_words()))
count += compare([cases.random_tree(rng, cases.random_types(rng), rng.randint(1, 4)) for _ in range(6000)])
triples = itertools.product(PLAIN + COUNTED, repeat=3)
count += compare([f"7 {a} 5 {b} 3 {c} 2" for a, b, c in triples])
count += compare(list(cases.short_texts(["3", "-", "~", "(", ")", "*", "as u2"], 5, " ")))
count += compare(list(cases.short_texts("019abox_ui", 4, "")))
count += compare(["1" + "".join(end) for end in itertools.product(["as", "rotl", " ", "u8", "2"], repeat=4)])
for t in ["u4", "i4", "u70"]:
    count += compare(list(cases.masks_and_lookalikes()), Options(grammar.read_type(t)))
for limit in [0, 8, 20, 65536]:
    count += compare(list(cases.shifts_around(limit)), Options(max_shift=limit))
for t, limit in [("i32", 300), ("u1", 0), ("i4", 5), ("u12", 16), ("i65", 100)]:
    texts = [cases.random_spaced_tokens(rng, cases.random_types(rng)) for _ in range(800)]
    count += compare(texts, Options(grammar.read_type(t), limit))
for t in ["i4", "u4"]:
    options = Options(grammar.read_type(t), promote=True)
    count += compare(list(cases.types_around_int()), options) + compare(list(cases.masks_and_lookalikes()), options)
for t, limit in [("i32", 300), ("i16", 0), ("u1", 0), ("u12", 16), ("u64", 100), ("i129", 100)]:
    texts = [cases.random_spaced_tokens(rng, cases.random_types(rng)) for _ in range(400)]
    texts += [cases.random_tree(rng, cases.random_types(rng), rng.randint(1, 4)) for _ in range(400)]
    count += compare(texts, Options(grammar.read_type(t), limit, promote=True))
for t in ["i16", "u16", "i40"]:
    count += compare(list(cases.bare_numbers()), Options(grammar.read_type(t), promote=True))
print(count, "expressions agree with the model")
