"""The calls and checks that fuzz_where.py and fuzz_repair.py share. Their argument is the path of
the caller."""

import os
import random
import re
import subprocess
import sys
import tempfile
from pathlib import Path

from maps import tally, working_among

WHERE = Path(sys.argv[1]).resolve()
EXAMPLE = Path(__file__).resolve().with_name("example.map")
OBJECTS = range(8)


def run(tests):
    """Runs them in a temporary folder. Each draws the same on every run."""
    with tempfile.TemporaryDirectory() as folder:
        os.chdir(folder)
        for test in tests:
            test(random.Random(1))


# ---- Calling, and reading the answers ----


def call(text, *arguments):
    return subprocess.run([WHERE, *arguments], input=text, capture_output=True)


def where(text, *arguments):
    """Returns the caller's exit status, and the lines that it printed."""
    done = call(text, *arguments)
    return done.returncode, done.stdout.decode().splitlines()


def text_of(lines):
    return b"".join(line + b"\n" for line in lines)


def ask(*command, objects=OBJECTS):
    """Returns the exit status, and what's printed after each object's number, if anything."""
    status, lines = where(b"".join(b"%d\n" % object for object in objects), *command)
    answers = dict(line.split(":") for line in lines)
    return status, [answers.get(str(object), "") for object in objects]


def list_after(label, answer):
    found = re.search(label + r"((?: \d+)+)", answer)
    return list(map(int, found[1].split())) if found else []


def disks_after(label, answer):
    return set(list_after(label, answer))


# ---- What no steps may do ----


def check_no_harm(map, held, left, context):
    """Going from the copies in `held` to those in `left` costs no working one that the rule asks
    for, and crowds none."""
    had, has = len(working_among(held, map)), len(working_among(left, map))
    assert has >= min(had, map.copies), f"{context}: leaves {has} of {had} copies"
    for level, limit in map.limits.items():
        before = tally(held, map, level)
        for number, count in tally(left, map, level).items():
            assert count <= max(limit, before[number]), f"{context}: crowds {level} {number}"


# ---- Input that's damaged or cut ----


def damaged_versions(text, rng):
    """Puts each byte into the text somewhere, and those that might end a word in many places."""
    for byte in bytes(range(256)) + b"\0 \t\r\n#" * 20:
        at, size = rng.randrange(len(text)), rng.choice([1, 1, 8])
        yield text[:at] + bytes([byte]) * size + text[at + rng.choice([0, size]) :]


def tidy_lines(text):
    """Returns the lines without their comments and spare blanks."""
    words = [re.findall(rb"[^ \t\r]+", line.partition(b"#")[0]) for line in text.split(b"\n")]
    return [b" ".join(line) for line in words if line]


def with_padding(lines, rng):
    """Returns a file of these lines, with some blanks, comments and CRs among them."""
    endings = [b"", b"", b" ", b"\r", b" # note", b"#", b"\n", b"\n\t ", b"\n# at 12:30"]
    return text_of(line + rng.choice(endings) for line in lines)


def check_cut(text, name, done):
    """Checks a run that read this much of a good file."""
    if text.endswith(b"\n"):
        assert done.returncode != 2, f"{text}: {done}"
    else:
        line = text.count(b"\n") + 1
        error = f"where: {name}:{line}: the line's newline is missing\n".encode()
        assert (done.returncode, done.stdout, done.stderr) == (2, b"", error), f"{text}: {done}"
