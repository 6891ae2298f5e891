#!/usr/bin/env python3
"""Checks that one huge message among many small ones doesn't make a case slow."""
from harness import MILLION, numbered_messages, run

# A long paragraph with a million short replies takes about a second, or minutes if it's scanned for each.
case = numbered_messages(MILLION, lambda n: "m0" if n else "", lambda n: "OK" if n else "x" * 8_000_000)
assert run("rebuild", "--show", "list", case=case, timeout=30).stdout.count("\n") == MILLION

# Nor may any other part of a huge message be scanned for each small one, wherever it is in the tree.
LONG, SMALL_COUNT = "x" * 8_000_000, 200_000
HUGE_PARTS = [
    f"text {LONG}\n",
    f"text OK\ntext {LONG}\n",
    f"attachment {LONG} name\n",
    f"attachment 01 {LONG}\n",
    "".join(f"text {n}\n" for n in range(MILLION)),
    "text OK\n" * MILLION + "text Bye\n",
]
for parent in [lambda _: 0, lambda n: n - 1, lambda n: n // 2]:
    small = numbered_messages(SMALL_COUNT, lambda n: f"m{parent(n)}", lambda n: f"OK\ntext {n}")
    for place in [0, SMALL_COUNT // 2, SMALL_COUNT - 1]:
        line = f"message m{place}\n"
        for part in HUGE_PARTS:
            listed = run("rebuild", "--show", "list", case=small.replace(line, line + part), timeout=30).stdout
            assert f"m{place}" in listed.split()
