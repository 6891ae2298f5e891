"""What the Python scripts share: running the built program, and making up cases for it."""
import collections
import os
import subprocess

MILLION = 1_000_000
LIST_HEADING = "\nReading list\n"

# The largest cases take seconds, or many minutes if the program is quadratic on them.
TIME_LIMIT = 45

Printed = collections.namedtuple("Printed", "stdout stderr")


def run(*arguments, case="", stdin=None, exit_code=0, timeout=TIME_LIMIT):
    """Pipes `case` to the program, or gives it the open file `stdin`. Returns what it prints on each stream."""
    source = {"stdin": stdin} if stdin else {"input": case.encode()}
    ended = subprocess.run([os.environ["PROGRAM"], *arguments], capture_output=True, timeout=timeout, **source)
    assert ended.returncode == exit_code, f"{arguments} exited with {ended.returncode}: {ended.stderr}"
    return Printed(ended.stdout.decode(), ended.stderr.decode())


def write_file(name, pieces, mode="w"):
    with open(name, mode, encoding="utf-8", newline="") as file:
        file.writelines(pieces)


def rebuild_every_way(case, *options, exit_code=0):
    """Returns what `rebuild` prints, which has to be the same from a file and a pipe at any thread count."""
    command = ["rebuild", *options]
    write_file("case", [case])
    expected = run(*command, "case", exit_code=exit_code)
    for threads in ["1", "2", "3", "64"]:
        for source, piped in [("case", ""), ("-", case)]:
            printed = run(*command, source, "--threads", threads, case=piped, exit_code=exit_code)
            assert printed == expected, f"reading {source} on {threads} threads differs"
    with open("case", "rb") as file:
        assert run(*command, stdin=file, exit_code=exit_code) == expected, "redirected input differs"
    os.remove("case")
    return expected


def make_up(count, shape):
    return run("make-up", str(count), "--shape", shape).stdout


def numbered_messages(count, references, text):
    """Returns a case of the messages m0, m1 and so on. `references` and `text` are functions of that number."""
    return "".join(f"message m{n}\nreferences {references(n)}\ntext {text(n)}\n" for n in range(count))


def alerts(count, rng):
    """Yields each automatic alert's text, and its banner if it has one. None has a paragraph of its own."""
    for _ in range(count):
        text = f"text host {rng.randrange(200)}\ntext check {rng.randrange(50)}\ntext load {rng.randrange(100)}\n"
        yield text, rng.choice(["", "text Banner\n"])
