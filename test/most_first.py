#!/usr/bin/env python3
"""Runs `rebuild --most-first` on large cases, with real threads, and checks its list against its trees."""
import collections
import os
import re

from harness import LIST_HEADING, make_up, rebuild_every_way, run, write_file


def check_order(case, *options):
    """Works out what --most-first should give from what's printed without it."""
    output, summary = run("rebuild", *options, case=case)
    trees, reading_list = output.split(LIST_HEADING)
    counts = collections.Counter(re.findall(r"\(covered by ([^)]+)\)", trees))
    names = sorted(reading_list.splitlines(), key=lambda name: -counts.get(name, 0))
    expected = trees + LIST_HEADING + "\n".join(names) + "\n"
    assert rebuild_every_way(case, "--most-first", *options) == (expected, summary)


def list_with_copies(case):
    return run("rebuild", "--copies", "--most-first", "--show", "list", case=case).stdout


for shape in ["mixed", "ring"]:
    once = make_up(100_000, shape)
    check_order(once)

    # A copy counts unless it's word for word, wherever it stands.
    copied = once.split("\n\n")[:-1:2]
    check_order(once + "".join(message + "\nsent again\n" for message in copied), "--copies")
    copies = "".join(message + "\n" for message in copied)
    assert list_with_copies(once + copies) == list_with_copies(once)
    assert list_with_copies(once + copies + "message new\n") == list_with_copies(once + "message new\n")

# A million messages share one identifier, and half are word-for-word copies.
namesakes = "".join("message a\ntext %d\n" % n for n in range(500_000))
assert list_with_copies(namesakes * 2) == list_with_copies(namesakes)

# Five million messages, of which nine in ten are listed and have to be sorted.
pair = "message m%d\ntext Hi\nmessage r%d\nreferences m%d\n> Hi\n"
write_file("case", ("message s%d\n" % n if n % 9 else pair % (n, n, n) for n in range(4_500_000)))
expected = "".join("r%d\n" % n for n in range(0, 4_500_000, 9))
expected += "".join("s%d\n" % n for n in range(4_500_000) if n % 9)
reading_list, summary = run("rebuild", "case", "--most-first", "--show", "list")
assert reading_list == expected and summary.startswith("5,000,000 messages"), summary
os.remove("case")
