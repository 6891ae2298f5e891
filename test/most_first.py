#!/usr/bin/env python3
"""Runs `rebuild --most-first` on large cases, with real threads, and checks its list against its trees."""
import collections
import os
import re
import subprocess

PROGRAM = os.environ["PROGRAM"]
HEADING = b"\nReading list\n"


def run(*arguments, case=b""):
    """Returns the output and the summary. Each case takes seconds, or minutes if it's quadratic."""
    ended = subprocess.run([PROGRAM, *arguments], input=case, capture_output=True, check=True, timeout=45)
    return ended.stdout, ended.stderr


def sorted_output(*options):
    """Returns what --most-first should give for the file `case`, from what's printed without it."""
    output, summary = run("rebuild", "case", *options)
    trees, reading_list = output.split(HEADING)
    counts = collections.Counter(re.findall(rb"\(covered by ([^)]+)\)", trees))
    names = sorted(reading_list.splitlines(), key=lambda name: -counts.get(name, 0))
    return trees + HEADING + b"\n".join(names) + b"\n", summary


def write_case(case):
    with open("case", "wb") as file:
        file.write(case)


def check(case, *options):
    write_case(case)
    expected = sorted_output(*options)
    for threads in ["1", "3", "64"]:
        command = ["rebuild", "--most-first", "--threads", threads, *options]
        assert run(*command, "case") == expected, f"a file is wrong on {threads} threads"
        assert run(*command, case=case) == expected, f"a pipe is wrong on {threads} threads"


def list_with_copies(case):
    return run("rebuild", "--copies", "--most-first", "--show", "list", case=case)[0]


for shape in ["mixed", "ring"]:
    once, _ = run("make-up", "100000", "--shape", shape)
    check(once)

    # A copy counts unless it's word for word, wherever it stands.
    copied = once.split(b"\n\n")[:-1:2]
    check(once + b"".join(message + b"\nsent again\n" for message in copied), "--copies")
    copies = b"".join(message + b"\n" for message in copied)
    assert list_with_copies(once + copies) == list_with_copies(once)
    assert list_with_copies(once + copies + b"message new\n") == list_with_copies(once + b"message new\n")

# A million messages share one identifier, and half are word-for-word copies.
namesakes = b"".join(b"message a\ntext %d\n" % n for n in range(500_000))
assert list_with_copies(namesakes * 2) == list_with_copies(namesakes)

# Five million messages, of which nine in ten are listed and have to be sorted.
pair = b"message m%d\ntext Hi\nmessage r%d\nreferences m%d\n> Hi\n"
write_case(b"".join(b"message s%d\n" % n if n % 9 else pair % (n, n, n) for n in range(4_500_000)))
expected = b"".join(b"r%d\n" % n for n in range(0, 4_500_000, 9))
expected += b"".join(b"s%d\n" % n for n in range(4_500_000) if n % 9)
reading_list, summary = run("rebuild", "case", "--most-first", "--show", "list")
assert reading_list == expected and summary.startswith(b"5,000,000 messages"), summary
os.remove("case")
