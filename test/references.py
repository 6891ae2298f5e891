#!/usr/bin/env python3
"""Runs the rules about references on a million messages, or on lines of a million."""
from harness import MILLION, numbered_messages, run


def check_summary(messages, ending, *options):
    _, summary = run("rebuild", "--show", "list", *options, case="".join(messages))
    assert summary.endswith(f" in {ending}\n"), summary


# One answer is given to half a million questions, and each is held twice.
answers = (f"message m{n}\nreferences q{n // 2}\nsent ann\ntext Yes\n" for n in range(MILLION))
check_summary(answers, "500,000 conversations: 500,000 to read, 500,000 missing, 0 loops cut, 500,000 copies", "--copies")

# A line of a million references is quick, however many of them are repeated.
for distinct in [1, 1000, 500_000, MILLION]:
    line = " ".join(f"x{n % distinct}" for n in range(MILLION))
    case = numbered_messages(2, lambda n: f"m0 {line}" if n else "", lambda _: "Hi")
    missing = "".join(f"missing x{n}\n" for n in range(distinct))
    trees = run("rebuild", "--show", "trees", case=case, timeout=30).stdout
    assert trees == f"Conversation 1\nskip m0 (covered by m1)\n{missing}read m1\n"

# A line agrees with an earlier one all along, and then goes one further.
line = " ".join(f"m{n}" for n in range(MILLION))
lines = ["message a\n", f"message b\nreferences {line}\n", f"message c\nreferences a {line}\n"]
check_summary(lines, "1 conversation: 2 to read, 1,000,000 missing, 0 loops cut")

# Every reply names itself last, or one does so again and again.
replies = (f"message m{n}\nreferences m{n - 1} m{n}\n" for n in range(MILLION))
check_summary(replies, "1 conversation: 1 to read, 1 missing, 0 loops cut")
check_summary(["message a\nmessage b\nreferences a", " b" * MILLION, "\n"], "1 conversation: 1 to read, 0 missing, 0 loops cut")

# An email names all its identifiers, both before and after a missing message.
copies = [f"message m{n}\nsent ann\n" for n in range(MILLION)]
email = [f"message a\nmessage b\nsent ann\nreferences a {line} x {line}\n", *copies]
check_summary(email, "1 conversation: 1 to read, 1 missing, 0 loops cut, 1,000,000 copies", "--copies")
