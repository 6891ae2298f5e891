#!/usr/bin/env python3
"""Runs the rules about references on a million messages, or on lines of a million."""
import os
import subprocess

PROGRAM = os.environ["PROGRAM"]
MILLION = 1_000_000


def check(messages, summary, *options):
    """Each case takes a second or two, or many minutes if it's quadratic."""
    command = [PROGRAM, "rebuild", "--show", "list", *options]
    ended = subprocess.run(command, input="".join(messages).encode(), capture_output=True, check=True, timeout=45)
    assert ended.stderr.decode().endswith(f" in {summary}\n"), ended.stderr


# One answer is given to half a million questions, and each is held twice.
answers = (f"message m{n}\nreferences q{n // 2}\nsent ann\ntext Yes\n" for n in range(MILLION))
check(answers, "500,000 conversations: 500,000 to read, 500,000 missing, 0 loops cut, 500,000 copies", "--copies")

# A line agrees with an earlier one all along, and then goes one further.
line = " ".join(f"m{n}" for n in range(MILLION))
lines = ["message a\n", f"message b\nreferences {line}\n", f"message c\nreferences a {line}\n"]
check(lines, "1 conversation: 2 to read, 1,000,000 missing, 0 loops cut")

# Every reply names itself last, or one does so again and again.
replies = (f"message m{n}\nreferences m{n - 1} m{n}\n" for n in range(MILLION))
check(replies, "1 conversation: 1 to read, 1 missing, 0 loops cut")
check(["message a\nmessage b\nreferences a", " b" * MILLION, "\n"], "1 conversation: 1 to read, 0 missing, 0 loops cut")

# An email names all its identifiers, both before and after a missing message.
copies = [f"message m{n}\nsent ann\n" for n in range(MILLION)]
email = [f"message a\nmessage b\nsent ann\nreferences a {line} x {line}\n", *copies]
check(email, "1 conversation: 1 to read, 1 missing, 0 loops cut, 1,000,000 copies", "--copies")
