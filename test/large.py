#!/usr/bin/env python3
"""Runs the built program on real threads, and checks its output against its input.

The checks share nothing with the program, and only know what README.md says.
"""
import re

from harness import LIST_HEADING, make_up, rebuild_every_way, run

ROW = re.compile(
    r"((?:│  )*)(├─ )?(read|skip|missing) (\S+)"
    r"(?: \(covered by (\S+)\))?(?: \(loop cut, replies to (\S+)\))?"
)


def read_case(case):
    """Returns each message's last reference, and its set of paragraphs and attachments."""
    parents, items = {}, {}
    for line in case.splitlines():
        word, _, rest = line.partition(" ")
        if word == "message":
            name = rest
            parents[name], items[name] = None, set()
        elif word == "references":
            parents[name] = rest.split()[-1]
        elif word:
            items[name].add((word == "attachment", rest))
    return parents, items


def check_against_input(case):
    output, _ = rebuild_every_way(case)
    parents, items = read_case(case)
    trees, reading_list = output.split(LIST_HEADING)
    drawn, listed, covers = {}, [], {}
    for line in filter(None, trees.splitlines()):
        if line.startswith("Conversation "):
            latest = [None]  # The last row at each level of indentation.
            continue
        bars, branch, verdict, name, cover, cut = ROW.fullmatch(line).groups()
        parent = latest[len(bars) // 3]
        latest[len(bars) // 3 + bool(branch):] = [name]
        assert name not in drawn, f"{name} appears twice"
        assert (verdict == "missing") == (name not in parents), line
        assert verdict == "missing" or parents[name] == (parent or cut), line
        drawn[name] = parent
        if verdict == "read":
            listed.append(name)
        elif verdict == "skip":
            covers[name] = cover

    assert drawn.keys() >= parents.keys(), "a message is in no tree"
    assert reading_list.splitlines() == listed
    on_list = set(listed)
    for name, cover in covers.items():
        assert cover in on_list and items[name] <= items[cover], f"{cover} doesn't cover {name}"
    for name in parents:
        assert drawn[name] not in on_list or not items[drawn[name]] <= items[name], f"{name} was missed"


def check_refused(case, line, words):
    """Checks that a file and a pipe are both refused at this line, at any thread count."""
    output, error = rebuild_every_way(case, exit_code=1)
    assert output == "" and f": line {line}: " in error and words in error, error


def messages(count, references, text):
    return "".join(
        f"message m{n}\nreferences {references(n)}\ntext {text(n)}\n" for n in range(count)
    )


for shape in ["office", "mixed", "chain", "ring"]:
    check_against_input(make_up(100_000, shape))

# A case is divided among threads in stretches of 8 MB, so these places are around their ends.
office = make_up(100_000, "office")
PLACES = [5, *((count << 23) + step for count in [1, 3] for step in [-1, 0, 1, 2]), len(office) - 3]
for place in PLACES:
    cut = office[:place].rstrip()
    check_refused(cut, cut.count("\n") + 1, "cut short")
    check_refused(cut + "\rmessage b" + office[len(cut):], cut.count("\n") + 1, "carriage return")

COUNT = 60_000
check_against_input(messages(COUNT, lambda n: "m0", lambda n: n))  # Everyone replies to one message.
check_against_input(messages(COUNT, lambda n: f"m{n // 2}", lambda n: n % 50))  # Every message forks.
check_against_input(messages(COUNT, lambda n: f"y{n % 999} x{n // 2}", lambda n: n))  # No parent is present.
check_against_input(messages(COUNT, lambda n: f"m{n // 3 * 3 + (n + 1) % 3}", lambda n: "Hi"))  # All are in loops.
check_against_input(messages(1, lambda _: " ".join(f"x{n}" for n in range(COUNT)), lambda _: "Hi"))

# A line of a million references is quick, however many of them are repeats.
for distinct in [1, 1000, 500_000, 1_000_000]:
    line = " ".join(f"x{n % distinct}" for n in range(1_000_000))
    case = messages(2, lambda n: f"m0 {line}" if n else "", lambda _: "Hi")
    missing = "".join(f"missing x{n}\n" for n in range(distinct))
    trees = run("rebuild", "--show", "trees", case=case, timeout=30).stdout
    assert trees == f"Conversation 1\nskip m0 (covered by m1)\n{missing}read m1\n"

# A long paragraph with a million short replies takes about a second, or minutes if it's scanned for each.
case = messages(1_000_000, lambda n: "m0" if n else "", lambda n: "OK" if n else "x" * 8_000_000)
assert run("rebuild", "--show", "list", case=case, timeout=30).stdout.count("\n") == 1_000_000

# Nor may any other part of a huge message be scanned for each small one, wherever it is in the tree.
LONG, SMALL_COUNT = "x" * 8_000_000, 200_000
HUGE_PARTS = [
    f"text {LONG}\n",
    f"text OK\ntext {LONG}\n",
    f"attachment {LONG} name\n",
    f"attachment 01 {LONG}\n",
    "".join(f"text {n}\n" for n in range(1_000_000)),
    "text OK\n" * 1_000_000 + "text Bye\n",
]
for parent in [lambda _: 0, lambda n: n - 1, lambda n: n // 2]:
    small = messages(SMALL_COUNT, lambda n: f"m{parent(n)}", lambda n: f"OK\ntext {n}")
    for place in [0, SMALL_COUNT // 2, SMALL_COUNT - 1]:
        line = f"message m{place}\n"
        for part in HUGE_PARTS:
            listed = run("rebuild", "--show", "list", case=small.replace(line, line + part), timeout=30).stdout
            assert f"m{place}" in listed.split()
