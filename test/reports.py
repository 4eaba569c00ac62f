"""Reads an ordinary report as it was printed, and checks it against the model."""
import re

from grammar import Type
from model import bits, fits


def check_columns(lines, widths):
    """Each row's bits have to end in the same column, under a heading that says which they are."""
    expected = widths
    if max(widths) > 36:
        expected = []
        for low in reversed(range(0, max(widths), 64)):
            high = min(low + 64, max(widths)) - 1
            expected.append(f"  bit {low}" if high == low else f"  bits {high} to {low}")
            expected += [min(width - low, 64) for width in widths if width > low]
    ends, group = set(), 8 if max(widths) > 36 else 4
    for line, item in zip(lines, expected):
        if isinstance(item, str):
            assert line == item, lines
            continue
        found = re.match(rf".{{9}} *([01]{{1,{group}}}( [01]{{{group}}})*)(  0x|   |$)", line)
        assert found and len(found[1].replace(" ", "")) == item, lines
        ends.add(found.end(1))
    assert len(ends) == 1, lines


def read_step(text):
    """Reads a printed step, and checks that each row's three forms have the same value."""
    heading, *lines = text.split("\n")
    cells, rows, notes = {}, [], []
    for line in lines:
        label, rest = line[2:8].strip(), line[9:]
        if label in ("flags", "lost") or "no value" in rest or "* 2^" in rest:
            notes.append((label, rest))
        elif re.match(r"  (bits? \d|hexadecimal|decimal)", line):
            continue
        else:
            # The decimals come last, and have a line for every number in its order.
            cells[label] = cells.pop(label, []) + rest.split()
    for label, words in cells.items():
        if label in ("carry", "borrow"):
            rows.append((label, int("".join(words), 2), len("".join(words))))
            continue
        *binary, hexadecimal, decimal, type_name = words
        t, n = Type(type_name[0] == "i", int(type_name[1:])), int(decimal)
        assert fits(n, t) and "".join(binary) == bits(n, t), text
        assert hexadecimal == f"0x{n % 2**t.width:0{(t.width + 3) // 4}x}", text
        rows.append((label, n, t))
    if rows:
        check_columns(lines, [size.width if isinstance(size, Type) else size for _, _, size in rows])
    return heading, rows, notes


def check(text, model, printed):
    *steps, summary = printed.split("\n\n")
    assert [read_step(step) for step in steps] == model.steps, (text, model.steps, printed)
    assert summary == model.summary, (text, model.summary, summary)
