#!/usr/bin/env python3
"""Runs the built program on real threads, and checks its output against its input.

The checks share nothing with the program, and only know what README.md says.
"""
import os
import re
import subprocess

PROGRAM = os.environ["PROGRAM"]
ROW = re.compile(
    r"((?:│  )*)(├─ )?(read|skip|missing) (\S+)"
    r"(?: \(covered by (\S+)\))?(?: \(loop cut, replies to (\S+)\))?"
)


def run(*arguments, case=b"", timeout=None):
    command = [PROGRAM, *arguments]
    return subprocess.run(command, input=case, capture_output=True, check=True, timeout=timeout).stdout


def read_case(case):
    """Returns each message's last reference, and its set of paragraphs and attachments."""
    parents, items = {}, {}
    for line in case.decode().splitlines():
        word, _, rest = line.partition(" ")
        if word == "message":
            name = rest
            parents[name], items[name] = None, set()
        elif word == "references":
            parents[name] = rest.split()[-1]
        elif word:
            items[name].add((word == "attachment", rest))
    return parents, items


def check(case):
    output = run("rebuild", "--threads", "1", case=case)
    for threads in ["2", "3", "64"]:
        assert run("rebuild", "--threads", threads, case=case) == output, f"{threads} threads differ"

    with open("case", "wb") as file:
        file.write(case)
    for threads in ["1", "3", "64"]:
        assert run("rebuild", "case", "--threads", threads) == output, "a file and a pipe differ"
    with open("case", "rb") as file:
        redirected = subprocess.run([PROGRAM, "rebuild"], stdin=file, capture_output=True, check=True)
    assert redirected.stdout == output, "redirected input and a pipe differ"

    parents, items = read_case(case)
    trees, reading_list = output.decode().split("\nReading list\n")
    drawn, listed, covers = {}, [], {}
    for line in filter(None, trees.splitlines()):
        if line.startswith("Conversation "):
            latest = [None]  # The last row at each level of indentation.
            continue
        bars, branch, verdict, name, cover, cut = ROW.fullmatch(line).groups()
        parent = latest[len(bars) // 3]
        latest[len(bars) // 3 + bool(branch):] = [name]
        assert name not in drawn, f"{name} appears twice"
        assert (verdict == "missing") == (name not in parents), line
        assert verdict == "missing" or parents[name] == (parent or cut), line
        drawn[name] = parent
        if verdict == "read":
            listed.append(name)
        elif verdict == "skip":
            covers[name] = cover

    assert drawn.keys() >= parents.keys(), "a message is in no tree"
    assert reading_list.splitlines() == listed
    on_list = set(listed)
    for name, cover in covers.items():
        assert cover in on_list and items[name] <= items[cover], f"{cover} doesn't cover {name}"
    for name in parents:
        assert drawn[name] not in on_list or not items[drawn[name]] <= items[name], f"{name} was missed"


def check_refused(case, line, words):
    """Checks that a file and a pipe are both refused at this line, at any thread count."""
    with open("case", "wb") as file:
        file.write(case)
    for threads in ["1", "3", "64"]:
        for name, piped in [("case", b""), ("-", case)]:
            command = [PROGRAM, "rebuild", name, "--threads", threads]
            ended = subprocess.run(command, input=piped, capture_output=True)
            assert (ended.returncode, ended.stdout) == (1, b""), f"line {line} was accepted"
            assert f": line {line}: ".encode() in ended.stderr and words in ended.stderr, ended.stderr


def messages(count, references, text):
    return "".join(
        f"message m{n}\nreferences {references(n)}\ntext {text(n)}\n" for n in range(count)
    ).encode()


for shape in ["office", "mixed", "chain", "ring"]:
    check(run("make-up", "100000", "--shape", shape))

# A case is divided among threads in stretches of 8 MB, so these places are around their ends.
office = run("make-up", "100000")
PLACES = [5, *((count << 23) + step for count in [1, 3] for step in [-1, 0, 1, 2]), len(office) - 3]
for place in PLACES:
    cut = office[:place].rstrip()
    check_refused(cut, cut.count(b"\n") + 1, b"cut short")
    check_refused(cut + b"\rmessage b" + office[len(cut):], cut.count(b"\n") + 1, b"carriage return")

COUNT = 60_000
check(messages(COUNT, lambda n: "m0", lambda n: n))  # Everyone replies to one message.
check(messages(COUNT, lambda n: f"m{n // 2}", lambda n: n % 50))  # Every message forks.
check(messages(COUNT, lambda n: f"y{n % 999} x{n // 2}", lambda n: n))  # No parent is present.
check(messages(COUNT, lambda n: f"m{n // 3 * 3 + (n + 1) % 3}", lambda n: "Hi"))  # All are in loops.
check(messages(1, lambda _: " ".join(f"x{n}" for n in range(COUNT)), lambda _: "Hi"))

# A line of a million references is quick, however many of them are repeats.
for distinct in [1, 1000, 500_000, 1_000_000]:
    line = " ".join(f"x{n % distinct}" for n in range(1_000_000))
    case = messages(2, lambda n: f"m0 {line}" if n else "", lambda _: "Hi")
    missing = "".join(f"missing x{n}\n" for n in range(distinct))
    trees = run("rebuild", "--show", "trees", case=case, timeout=30)
    assert trees.decode() == f"Conversation 1\nskip m0 (covered by m1)\n{missing}read m1\n"

# A long paragraph with a million short replies takes about a second, or minutes if it's scanned for each.
case = messages(1_000_000, lambda n: "m0" if n else "", lambda n: "OK" if n else "x" * 8_000_000)
assert run("rebuild", "--show", "list", case=case, timeout=30).count(b"\n") == 1_000_000

# Nor may any other part of a huge message be scanned for each small one, wherever it is in the tree.
LONG, SMALL_COUNT = "x" * 8_000_000, 200_000
HUGE_PARTS = [
    f"text {LONG}\n",
    f"text OK\ntext {LONG}\n",
    f"attachment {LONG} name\n",
    f"attachment 01 {LONG}\n",
    "".join(f"text {n}\n" for n in range(1_000_000)),
    "text OK\n" * 1_000_000 + "text Bye\n",
]
for parent in [lambda _: 0, lambda n: n - 1, lambda n: n // 2]:
    small = messages(SMALL_COUNT, lambda n: f"m{parent(n)}", lambda n: f"OK\ntext {n}")
    for place in [0, SMALL_COUNT // 2, SMALL_COUNT - 1]:
        line = f"message m{place}\n".encode()
        for part in HUGE_PARTS:
            listed = run("rebuild", "--show", "list", case=small.replace(line, line + part.encode()), timeout=30)
            assert f"m{place}".encode() in listed.split()
