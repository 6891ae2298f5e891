#!/usr/bin/env python3
"""Runs `rebuild --copies` on large cases, with real threads."""
import os
import random
import re
import shutil

from harness import LIST_HEADING, MILLION, alerts, make_up, rebuild_every_way, run, write_file


def check_counts(messages, to_read, copies):
    _, summary = run("rebuild", "--copies", "--show", "list", case="".join(messages))
    assert f": {to_read:,} to read" in summary and f", {copies:,} copies" in summary, summary


# A million messages share one identifier, or one sent text.
for different in [1, MILLION]:
    check_counts((f"message a\ntext {n % different}\n" for n in range(MILLION)), different, MILLION - 1)
    same_sent = (f"message m{n}\nsent ann\ntext {n % different}\n" for n in range(MILLION))
    check_counts(same_sent, different, MILLION - different)

# A broken mailer gives all its alerts one identifier. None has a paragraph of its own.
drawn = list(alerts(MILLION, random.Random(1)))
check_counts((f"message a\n{text}{banner}" for text, banner in drawn), len({text for text, _ in drawn}), MILLION - 1)

# Nor does any of these have a rare one: each paragraph is in a tenth of them.
halves = [["".join(f"text {half} {k} {digit}\n" for k, digit in enumerate(f"{n:03}")) for n in range(1000)] for half in "ab"]
check_counts((f"message a\n{first}{second}" for first in halves[0] for second in halves[1]), MILLION, MILLION - 1)


def write_cases(count, shape):
    """Writes a made-up case to `once`, and to `copied` with a third of it copies. Half have new identifiers."""
    messages = make_up(count, shape).split("\n\n")[:-1]
    write_file("once", (f"{message}\nsent ann {n}\n" for n, message in enumerate(messages)))
    shutil.copy("once", "copied")
    for n in range(2, count, 4):
        messages[n] = messages[n].replace("message m", "message c")
    write_file("copied", (f"{messages[n]}\nsent ann {n}\n" for n in range(0, count, 2)), mode="a")


def names_in(case):
    seen = set()
    for number, line in enumerate(case.splitlines(), 1):
        word, _, name = line.partition(" ")
        if word == "message":
            yield f"{name} at line {number}" if name in seen else name
            seen.add(name)


for shape in ["mixed", "ring"]:
    write_cases(100_000, shape)
    plain, plain_summary = run("rebuild", "once")
    assert run("rebuild", "--copies", "once") == (plain, plain_summary.replace("\n", ", 0 copies\n"))

    with open("copied") as file:
        case = file.read()
    output, _ = rebuild_every_way(case, "--copies")
    trees, reading_list = output.split(LIST_HEADING)
    assert reading_list == plain.split(LIST_HEADING)[1]
    assert sorted(re.findall(r"(?:read|skip) (\S+(?: at line \d+)?)", trees)) == sorted(names_in(case))
    assert trees.count(" (same email as above)\n") == 50_000

# Five million messages, a third of them copies.
write_cases(3_333_333, "mixed")
reading_list, summary = run("rebuild", "--copies", "--show", "list", "copied")
assert reading_list == run("rebuild", "--show", "list", "once").stdout
assert summary.startswith("5,000,000 messages") and summary.endswith(", 1,666,667 copies\n"), summary
os.remove("once")
os.remove("copied")
