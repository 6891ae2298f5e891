#!/usr/bin/env python3
"""Times cases whose messages share a footer, against the same with that footer joined up."""
import os
import random

from harness import MILLION, alerts, run, write_file

rng = random.Random(1)


def chain(count):
    for n in range(count):
        yield f"message m{n}\nreferences m{n - 1}\n", "".join(f"text {k}\n" for k in range(60) if rng.random() < 0.5)


def footer(name, size):
    """Returns a footer's paragraphs, and the same joined into two, on as many lines.

    An email's rows are in order of size, so a footer has to stay larger than a banner.
    """
    first, *others = [f"{name} {k}" for k in range(size)]
    split = "".join(f"text {one}\n" for one in [first, *others])
    return split, f"text {first}\ntext {' '.join(others)}" + "\n" * len(others)


NO_FOOTER = ("", "")


def timed(messages):
    """Returns what's printed and the processor's time, which the scripts beside this one affect less."""
    write_file("case", messages)
    before = os.times()
    printed = run("rebuild", "--copies", "case", timeout=None)
    after = os.times()
    os.remove("case")
    seconds = after.children_user + after.children_system - before.children_user - before.children_system
    return printed, seconds


def check_footer(name, messages, footer_of, limit, usual, leads=False):
    """The joined case takes `usual` seconds. On a machine where it takes longer, `limit` grows to match."""
    parts = [(head, text, footer_of(n)) for n, (head, text) in enumerate(messages)]
    (output, seconds), (expected, joined_seconds) = (
        timed(head + (forms[k] + text if leads else text + forms[k]) for head, text, forms in parts) for k in [0, 1]
    )
    print(f"{name}: {seconds:.2f} s, and {joined_seconds:.2f} s joined", flush=True)
    assert output == expected, f"{name}: the answer depends on how the footer is divided"
    assert seconds < limit * max(1, joined_seconds / usual), f"{name}: too slow"


def nearly_always(one):
    return lambda _: one if rng.randrange(1000) else NO_FOOTER


def ways_to_share(count, size):
    """Returns some ways to choose each message's footer."""
    ours, theirs = footer("ours", size), footer("theirs", size)
    change = rng.randrange(count // 4, 3 * count // 4)
    return {
        "in all": lambda _: ours,
        "in nearly all": nearly_always(ours),
        "in half": lambda _: rng.choice([ours, NO_FOOTER]),
        "one of two": lambda _: rng.choice([ours, theirs]),
        "changed partway": lambda n: ours if n < change else theirs,
        "added partway": lambda n: NO_FOOTER if n < change else ours,
        "dropped partway": lambda n: ours if n < change else NO_FOOTER,
    }


for size in [rng.randrange(50, 64), rng.randrange(65, 130)]:
    for way, footer_of in ways_to_share(20_000, size).items():
        leads = rng.random() < 0.5
        check_footer(f"a chain, {size} paragraphs {way}", chain(20_000), footer_of, limit=2, usual=0.1, leads=leads)

check_footer("a chain", chain(20_000), nearly_always(footer("footer", 64)), limit=2, usual=0.1)
namesakes = (("message a\n", text + banner) for text, banner in alerts(MILLION, rng))
check_footer("a million alerts", namesakes, nearly_always(footer("footer", 30)), limit=15, usual=3)
