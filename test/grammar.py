"""A plain recursive parser for the grammar in README.md."""
import re
from collections import namedtuple

Type = namedtuple("Type", "signed width")

# `op` is an operator, "number", "name", "neg" or "as". `type` is a number's suffix, a name's type or
# a cast's target.
Node = namedtuple("Node", "op text operands type number", defaults=((), None, None))

# From the loosest to the tightest.
LEVELS = [["|"], ["^"], ["&"], ["<<", ">>", "rotl", "rotr"], ["+", "-"], ["*", "/", "%"]]
OPERATORS = [op for level in LEVELS for op in level]


class Mistake(Exception):
    pass


def name(t):
    return f"{'i' if t.signed else 'u'}{t.width}"


def read_type(word):
    if not re.fullmatch(r"[ui]0*[1-9]\d*", word):
        raise Mistake
    return Type(word[0] == "i", int(word[1:]))


def read_number(word):
    digits, suffix = re.fullmatch(r"([^ui]*)(.*)", word).groups()
    if not re.fullmatch(r"(?i)0x_*[\da-f][\da-f_]*|0o_*[0-7][0-7_]*|0b_*[01][01_]*|[1-9][\d_]*|0_*", digits):
        raise Mistake
    return int(digits.replace("_", ""), 0), read_type(suffix) if suffix else None


def parse(text, names={}):
    """`names` has the type and the value of each input."""
    tokens, at = list(re.finditer(r"\w+|<<|>>|\S", text)), 0

    def peek():
        return tokens[at].group() if at < len(tokens) else ""

    def take():
        nonlocal at
        token, at = peek(), at + 1
        return token

    def since(first):
        return text[tokens[first].start() : tokens[at - 1].end()]

    def operand():
        first, token = at, take()
        if token == "(":
            inner = infix(0)
            if take() != ")":
                raise Mistake
            return inner
        if token == "-" and peek()[:1].isdigit():
            number, suffix = read_number(take())
            return Node("number", since(first), type=suffix, number=-number)
        if token in ("-", "~"):
            inner = operand()
            return Node("neg" if token == "-" else "~", since(first), (inner,))
        if token in names:
            return Node("name", token, (), *names[token])
        number, suffix = read_number(token)
        return Node("number", since(first), type=suffix, number=number)

    def cast():
        first, node = at, operand()
        while peek() == "as":
            take()
            target = read_type(take())
            node = Node("as", since(first), (node,), target)
        return node

    def infix(level):
        if level == len(LEVELS):
            return cast()
        first, node = at, infix(level + 1)
        while peek() in LEVELS[level]:
            op, right = take(), infix(level + 1)
            node = Node(op, since(first), (node, right))
        return node

    whole = infix(0)
    if at != len(tokens):
        raise Mistake
    return whole
