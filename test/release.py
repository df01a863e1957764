#!/usr/bin/env python3
"""Releases programs that import the package, as its users would, and checks what they print.

A release may prove a package's claims again for the program's own symbols, which no test does.
"""
import os
import random
import re
import subprocess
import sys
import tempfile
from pathlib import Path

TREES = """import local/mosaic { Panel }

data Tree { value: Int, branches: List<Tree> }
Tree is Ordered

data Setting { name: Text, parts: List<Setting> }
Setting is Ordered

fn tree(value: Int, branches: [Int]) -> Tree {
  Tree { value, branches: branches.map(leaf => Tree { value: leaf, branches: [] }) }
}

fn main() {
  trees = Panel<Tree>.new([
    [tree(1, []), tree(1, [0]), tree(0, [])],
    [tree(0, []), tree(1, [0]), tree(1, [1])],
  ])

  Console.print("{trees.explain([tree(1, []), tree(1, [0]), tree(1, [1])])}")

  inner = Setting { name: "a", parts: [] }
  outer = Setting { name: "a", parts: [inner] }
  Console.print("{Panel<Setting>.new([[inner], [outer]]).explain([outer])}")
}
"""

# README.md's way round for a program that has claims of its own about trees.
TREES_AS_TEXT = """import local/mosaic { Panel, Piece }

data Tree { value: Int, branches: List<Tree> }

fn tree(value: Int, branches: [Int]) -> Text {
  "{Tree { value, branches: branches.map(leaf => Tree { value: leaf, branches: [] }) }}"
}

fn explain(panel: Panel<Text>, query: [Text]) -> List<Piece> {
  claim if succeeds and query.size > 0 { result.size > 0 }

  panel.explain(query)
}

fn main() {
  trees = Panel<Text>.new([
    [tree(1, []), tree(1, [0]), tree(0, [])],
    [tree(0, []), tree(1, [0]), tree(1, [1])],
  ])

  Console.print("{explain(trees, [tree(1, []), tree(1, [0]), tree(1, [1])])}")
}
"""

# Each kind of plain symbol, with two different values.
LEAVES = [
    ("Int", "0", "1"),
    ("u8", "u8(0)", "u8(1)"),
    ("i128", "i128(0)", "i128(1)"),
    ("Bool", "false", "true"),
    ("Char", "Char('a')", "Char('b')"),
    ("Text", '"a"', '"b"'),
    ("Price", "Price.units(0)", "Price.units(1)"),
]

# Each way to make a symbol from another, as its type, its value and any record's fields. T and x
# stand for the inner type and value, and R for a new record.
WRAPPERS = [
    ("List<T>", "[x]", None),
    ("[T; 2]", "[x, x]", None),
    ("(Int, T)", "(0, x)", None),
    ("Box<T>", "Box<T>.of(x)", None),
    ("Frozen<T>", "Frozen<T>.of(x)", None),
    ("R", "R { value: x }", "value: T"),
    ("R", "R { value: x, parts: [] }", "value: T, parts: List<R>"),
    ("R", "R { parts: [], value: x }", "parts: List<Frozen<R>>, value: T"),
    ("R", "R { value: x, parts: [] }", "value: T, parts: List<(Text, Box<R>)>"),
]

EVERY_CALL = """import local/mosaic { Panel, Unknown }

fn ask<Symbol: Ordered + Key + Copy + Owned>(a: Symbol, b: Symbol) {
  panel = Panel<Symbol>.new([[a, b], [b, b], [b, a]])
  holed = Panel<Symbol>.new([[a, a], [a, b]], Unknown { symbol: b, gap_limit: 1 })
  query: List<Symbol> = [a, a]
  Console.print("{panel.explain(query)} {panel.without([0]).longest_matches(query)}")
  Console.print("{holed.longest_matches(query)} {holed.without([0]).explain(query)}")
  Console.print("{holed.fill([a, b]) == query} {holed.without([0]).fill([a, b]) == query}")
}
"""

EVERY_ANSWER = [
    "[0..1 copied from [0], 1..2 copied from [2]] [1..2 shared with [2]]",
    "[0..2 shared with [0, 1]] [0..1 copied from [1], 1..2 copied from []]",
    "true false",
]


def every_kind_of_symbol():
    """Returns a program that uses each plain kind, and each wrapper inside and outside others."""
    declarations = ["type Price = Decimal(2)\n"]

    def wrap(symbol, wrapper):
        kind, *values = symbol
        outer, value, fields = wrapper
        record = f"Record{len(declarations)}"

        def spell(text, x=""):
            names = {"T": kind, "R": record, "x": x}
            return re.sub(r"\b[TRx]\b", lambda found: names[found[0]], text)

        if fields:
            declarations.append(f"data {record} {{ {spell(fields)} }}\n{record} is Ordered\n")
        return spell(outer), *(spell(value, x) for x in values)

    rng = random.Random(1)
    once = [wrap(rng.choice(LEAVES), wrapper) for wrapper in WRAPPERS]
    twice = [wrap(*pair) for pair in zip(once, rng.sample(WRAPPERS, len(WRAPPERS)))]
    calls = [f"  ask<{kind}>({a}, {b})" for kind, a, b in LEAVES + once + twice]
    return "\n".join([EVERY_CALL, *declarations, "fn main() {", *calls, "}\n"]), EVERY_ANSWER * len(calls)


def check(name, source, expected):
    package = os.getcwd()
    with tempfile.TemporaryDirectory() as folder:

        def run(*command):
            done = subprocess.run(command, cwd=folder, capture_output=True, text=True)
            if done.returncode != 0:
                sys.exit(f"FAILED: {name}: {' '.join(command)}\n{done.stdout}{done.stderr}")
            return done.stdout

        run("stet", "new", ".", "tool", "empty")
        run("stet", "add", package, "local/mosaic")
        Path(folder, "src/main.stet").write_text(source)
        run("stet", "check", "--fix")
        run("stet", "release")
        printed = run("out/main").splitlines()

    if printed != expected:
        sys.exit(f"FAILED: {name} printed {printed}, and not {expected}")
    print(f"ok: {name}")


def main():
    check("every kind of symbol", *every_kind_of_symbol())
    pieces = ["[0..1 copied from [0], 1..3 copied from [1]]", "[0..1 copied from [1]]"]
    check("trees", TREES, pieces)

    # These do prove some of the package again, so they take longer.
    check("trees as text", TREES_AS_TEXT, pieces[:1])
    strict = f'must not panic\n\n{EVERY_CALL}\nfn main() {{ ask<Text>("a", "b") }}\n'
    check("must not panic", strict, EVERY_ANSWER)


main()
