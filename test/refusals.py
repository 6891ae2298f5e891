#!/usr/bin/env python3
"""Damages a large case near where it's divided among threads, and checks that it's refused."""
from harness import make_up, rebuild_every_way


def check_refused(case, line, words):
    """Checks that a file and a pipe are both refused at this line, at any thread count."""
    output, error = rebuild_every_way(case, exit_code=1)
    assert output == "" and f": line {line}: " in error and words in error, error


# A case is divided among threads in stretches of 8 MB, so these places are around their ends.
office = make_up(100_000, "office")
PLACES = [5, *((count << 23) + step for count in [1, 3] for step in [-1, 0, 1, 2]), len(office) - 3]
for place in PLACES:
    cut = office[:place].rstrip()
    check_refused(cut, cut.count("\n") + 1, "cut short")
    check_refused(cut + "\rmessage b" + office[len(cut):], cut.count("\n") + 1, "carriage return")
