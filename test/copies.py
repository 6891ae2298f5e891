#!/usr/bin/env python3
"""Runs `rebuild --copies` on large cases, with real threads."""
import os
import random
import subprocess

PROGRAM = os.environ["PROGRAM"]
MILLION = 1_000_000
rng = random.Random(1)


def rebuild(*arguments, case=b""):
    """Returns the output and the summary. Each case takes seconds, or minutes if it's quadratic."""
    command = [PROGRAM, "rebuild", *arguments]
    ended = subprocess.run(command, input=case, capture_output=True, check=True, timeout=45)
    return ended.stdout.decode(), ended.stderr.decode()


def check_counts(messages, to_read, copies):
    _, summary = rebuild("--copies", "--show", "list", case="".join(messages).encode())
    assert f": {to_read:,} to read" in summary and f", {copies:,} copies" in summary, summary


# A million messages share one identifier, or one sent text.
for different in [1, MILLION]:
    check_counts((f"message a\ntext {n % different}\n" for n in range(MILLION)), different, MILLION - 1)
    same_sent = (f"message m{n}\nsent ann\ntext {n % different}\n" for n in range(MILLION))
    check_counts(same_sent, different, MILLION - different)

# A broken mailer gives all its alerts one identifier. None has a paragraph of its own.
alerts = [
    f"message a\ntext host {rng.randrange(200)}\ntext check {rng.randrange(50)}\ntext load {rng.randrange(100)}\n"
    for _ in range(MILLION)
]
check_counts((alert + rng.choice(["", "text Banner\n"]) for alert in alerts), len(set(alerts)), MILLION - 1)

# Nor does any of these have a rare one: each paragraph is in a tenth of them.
halves = [["".join(f"text {half} {k} {digit}\n" for k, digit in enumerate(f"{n:03}")) for n in range(1000)] for half in "ab"]
check_counts((f"message a\n{first}{second}" for first in halves[0] for second in halves[1]), MILLION, MILLION - 1)
