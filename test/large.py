#!/usr/bin/env python3
"""Runs the built program on real threads, and checks its output against its input.

The checks share nothing with the program, and only know what README.md says.
"""
import re

from harness import LIST_HEADING, make_up, numbered_messages, rebuild_every_way

ROW = re.compile(
    r"((?:│  )*)(├─ )?(read|skip|missing) (\S+)"
    r"(?: \(covered by (\S+)\))?(?: \(loop cut, replies to (\S+)\))?"
)


def read_case(case):
    """Returns each message's last reference, and its set of paragraphs and attachments."""
    parents, items = {}, {}
    for line in case.splitlines():
        word, _, rest = line.partition(" ")
        if word == "message":
            name = rest
            parents[name], items[name] = None, set()
        elif word == "references":
            parents[name] = rest.split()[-1]
        elif word:
            items[name].add((word == "attachment", rest))
    return parents, items


def check_against_input(case):
    output, _ = rebuild_every_way(case)
    parents, items = read_case(case)
    trees, reading_list = output.split(LIST_HEADING)
    drawn, listed, covers = {}, [], {}
    for line in filter(None, trees.splitlines()):
        if line.startswith("Conversation "):
            latest = [None]  # The last row at each level of indentation.
            continue
        bars, branch, verdict, name, cover, cut = ROW.fullmatch(line).groups()
        parent = latest[len(bars) // 3]
        latest[len(bars) // 3 + bool(branch):] = [name]
        assert name not in drawn, f"{name} appears twice"
        assert (verdict == "missing") == (name not in parents), line
        assert verdict == "missing" or parents[name] == (parent or cut), line
        drawn[name] = parent
        if verdict == "read":
            listed.append(name)
        elif verdict == "skip":
            covers[name] = cover

    assert drawn.keys() >= parents.keys(), "a message is in no tree"
    assert reading_list.splitlines() == listed
    on_list = set(listed)
    for name, cover in covers.items():
        assert cover in on_list and items[name] <= items[cover], f"{cover} doesn't cover {name}"
    for name in parents:
        assert drawn[name] not in on_list or not items[drawn[name]] <= items[name], f"{name} was missed"


for shape in ["office", "mixed", "chain", "ring"]:
    check_against_input(make_up(100_000, shape))

for references, text in [
    (lambda n: "m0", lambda n: n),  # Everyone replies to one message.
    (lambda n: f"m{n // 2}", lambda n: n % 50),  # Every message forks.
    (lambda n: f"y{n % 999} x{n // 2}", lambda n: n),  # No parent is present.
    (lambda n: f"m{n // 3 * 3 + (n + 1) % 3}", lambda n: "Hi"),  # All are in loops.
]:
    check_against_input(numbered_messages(60_000, references, text))

# One message has a long line of missing ancestors.
check_against_input(numbered_messages(1, lambda _: " ".join(f"x{n}" for n in range(60_000)), lambda _: "Hi"))
