#!/usr/bin/env python3
"""Releases programs that import the package, as its users would, and checks what they print.

A release may prove a package's claims again for the program's own symbols, which no test does.
"""
import os
import subprocess
import sys
import tempfile
from pathlib import Path

TREES = """import local/mosaic { Panel }

data Tree { value: Int, branches: List<Tree> }
Tree is Ordered

data Setting { name: Text, parts: List<Setting> }
Setting is Ordered

fn tree(value: Int, branches: [Int]) -> Tree {
  Tree { value, branches: branches.map(leaf => Tree { value: leaf, branches: [] }) }
}

fn main() {
  trees = Panel<Tree>.new([
    [tree(1, []), tree(1, [0]), tree(0, [])],
    [tree(0, []), tree(1, [0]), tree(1, [1])],
  ])

  Console.print("{trees.explain([tree(1, []), tree(1, [0]), tree(1, [1])])}")

  inner = Setting { name: "a", parts: [] }
  outer = Setting { name: "a", parts: [inner] }
  Console.print("{Panel<Setting>.new([[inner], [outer]]).explain([outer])}")
}
"""


def check(name, source, expected):
    package = os.getcwd()
    with tempfile.TemporaryDirectory() as folder:

        def run(*command):
            done = subprocess.run(command, cwd=folder, capture_output=True, text=True)
            if done.returncode != 0:
                sys.exit(f"FAILED: {name}: {' '.join(command)}\n{done.stdout}{done.stderr}")
            return done.stdout

        run("stet", "new", ".", "tool", "empty")
        run("stet", "add", package, "local/mosaic")
        Path(folder, "src/main.stet").write_text(source)
        run("stet", "release", "--fix")
        printed = run("out/main").splitlines()

    if printed != expected:
        sys.exit(f"FAILED: {name} printed {printed}, and not {expected}")
    print(f"ok: {name}")


def main():
    check("trees", TREES, ["[0..1 copied from [0], 1..3 copied from [1]]", "[0..1 copied from [1]]"])


main()
