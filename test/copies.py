#!/usr/bin/env python3
"""Runs `rebuild --copies` on large cases, with real threads."""
import os
import random
import re
import shutil
import subprocess

PROGRAM = os.environ["PROGRAM"]
MILLION = 1_000_000
rng = random.Random(1)


def rebuild(*arguments, case=b""):
    """Returns the output and the summary. Each case takes seconds, or minutes if it's quadratic."""
    command = [PROGRAM, "rebuild", *arguments]
    ended = subprocess.run(command, input=case, capture_output=True, check=True, timeout=45)
    return ended.stdout.decode(), ended.stderr.decode()


def check_counts(messages, to_read, copies):
    _, summary = rebuild("--copies", "--show", "list", case="".join(messages).encode())
    assert f": {to_read:,} to read" in summary and f", {copies:,} copies" in summary, summary


# A million messages share one identifier, or one sent text.
for different in [1, MILLION]:
    check_counts((f"message a\ntext {n % different}\n" for n in range(MILLION)), different, MILLION - 1)
    same_sent = (f"message m{n}\nsent ann\ntext {n % different}\n" for n in range(MILLION))
    check_counts(same_sent, different, MILLION - different)

# A broken mailer gives all its alerts one identifier. None has a paragraph of its own.
alerts = [
    f"message a\ntext host {rng.randrange(200)}\ntext check {rng.randrange(50)}\ntext load {rng.randrange(100)}\n"
    for _ in range(MILLION)
]
check_counts((alert + rng.choice(["", "text Banner\n"]) for alert in alerts), len(set(alerts)), MILLION - 1)

# Nor does any of these have a rare one: each paragraph is in a tenth of them.
halves = [["".join(f"text {half} {k} {digit}\n" for k, digit in enumerate(f"{n:03}")) for n in range(1000)] for half in "ab"]
check_counts((f"message a\n{first}{second}" for first in halves[0] for second in halves[1]), MILLION, MILLION - 1)


def write_cases(count, shape):
    """Writes a made-up case to `once`, and to `copied` with a third of it copies. Half have new identifiers."""
    made_up = subprocess.run([PROGRAM, "make-up", str(count), "--shape", shape], capture_output=True, check=True)
    messages = made_up.stdout.split(b"\n\n")[:-1]
    with open("once", "wb") as file:
        file.writelines(b"%s\nsent ann %d\n" % (message, n) for n, message in enumerate(messages))
    shutil.copy("once", "copied")
    with open("copied", "ab") as file:
        for n in range(0, count, 2):
            copy = messages[n].replace(b"message m", b"message c") if n % 4 else messages[n]
            file.write(b"%s\nsent ann %d\n" % (copy, n))


def names_in(case):
    seen = set()
    for number, line in enumerate(case.decode().splitlines(), 1):
        word, _, name = line.partition(" ")
        if word == "message":
            yield f"{name} at line {number}" if name in seen else name
            seen.add(name)


for shape in ["mixed", "ring"]:
    write_cases(100_000, shape)
    plain, plain_summary = rebuild("once")
    assert rebuild("--copies", "once") == (plain, plain_summary.replace("\n", ", 0 copies\n"))

    with open("copied", "rb") as file:
        case = file.read()
    output, summary = rebuild("--copies", "copied")
    for threads in ["1", "3", "64"]:
        assert rebuild("--copies", "copied", "--threads", threads) == (output, summary), f"{threads} threads differ"
        assert rebuild("--copies", "--threads", threads, case=case) == (output, summary), "a file and a pipe differ"

    trees, reading_list = output.split("\nReading list\n")
    assert reading_list == plain.split("\nReading list\n")[1]
    assert sorted(re.findall(r"(?:read|skip) (\S+(?: at line \d+)?)", trees)) == sorted(names_in(case))
    assert trees.count(" (same email as above)\n") == 50_000

# Five million messages, a third of them copies.
write_cases(3_333_333, "mixed")
reading_list, summary = rebuild("--copies", "--show", "list", "copied")
assert reading_list == rebuild("--show", "list", "once")[0]
assert summary.startswith("5,000,000 messages") and summary.endswith(", 1,666,667 copies\n"), summary
os.remove("once")
os.remove("copied")
