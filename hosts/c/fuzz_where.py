"""Tests the caller, whose path is the argument, on generated input. Every run draws the same."""

import collections
import itertools
import os
import random
import re
import subprocess
import sys
import tempfile
from pathlib import Path

WHERE = Path(sys.argv[1]).resolve()
EXAMPLE = Path(__file__).resolve().with_name("example.map")


def where(objects, *arguments):
    """Returns the caller's exit status, and the lines that it printed."""
    done = subprocess.run([WHERE, *arguments], input=objects, capture_output=True)
    return done.returncode, done.stdout.decode().splitlines()


# ---- Damaged input is either refused or read in full ----

RULE_LINE = rb"copies \d+( max_per_room \d+)?( max_per_rack \d+)?( max_per_machine \d+)?"
DISK_LINE = rb"room \d+ rack \d+ machine \d+ disk \d+ weight \d+( failed)?"


def damaged_versions(text, rng):
    """Puts each byte into the text somewhere, and those that might end a word in many places."""
    for byte in bytes(range(256)) + b"\0 \t\r\n#" * 20:
        at, size = rng.randrange(len(text)), rng.choice([1, 1, 8])
        yield text[:at] + bytes([byte]) * size + text[at + rng.choice([0, size]) :]


def tidy_lines(text):
    """Returns the lines without their comments and spare blanks."""
    words = [re.findall(rb"[^ \t\r]+", line.partition(b"#")[0]) for line in text.split(b"\n")]
    return [b" ".join(line) for line in words if line]


def test_damaged_maps(rng):
    objects = b"1\n2\n3\n4\n5\n"
    for text in damaged_versions(EXAMPLE.read_bytes(), rng):
        Path("damaged.map").write_bytes(text)
        got = where(objects, "place", "damaged.map")

        rule, *disks = tidy_lines(text)
        is_map = re.fullmatch(RULE_LINE, rule) and all(re.fullmatch(DISK_LINE, d) for d in disks)
        wanted = (2, [])
        # Zeros that begin in a comment may have wiped out the lines after it.
        if is_map and b"\0" not in text:
            Path("tidy.map").write_bytes(b"\n".join([rule, *disks]))
            wanted = where(objects, "place", "tidy.map")
        assert got == wanted, f"{text}\nwanted {wanted}, got {got}"


def test_damaged_objects(rng):
    """The objects before the first bad line get their answers, and no others do."""
    Path("new.map").write_bytes(EXAMPLE.read_bytes().replace(b"copies 3", b"copies 2"))
    for text in damaged_versions(b"1234\n56\n789012\n3\n", rng):
        command = rng.choice([("place", EXAMPLE), ("moves", EXAMPLE, "new.map")])
        got = where(text, *command)

        lines = tidy_lines(text)
        good = list(itertools.takewhile(bytes.isdigit, lines))
        _, answers = where(b"\n".join(good), *command)
        assert [int(answer.partition(":")[0]) for answer in answers] == list(map(int, good))
        wanted = (0 if good == lines else 2, answers)
        assert got == wanted, f"{text}: wanted {wanted}, got {got}"


# ---- Changes to a map ----

Disk = collections.namedtuple("Disk", "rack weight is_failed")
OBJECTS = range(8)


def draw_disk(rack, rng):
    return Disk(rack, weight=rng.choice([0, 1, 1, 2, 9]), is_failed=rng.random() < 0.15)


def draw_change(rng):
    """Writes old.map and new.map, which keep copies on separate racks. Returns the new copies and
    disks. A disk's id is its position."""
    old = [draw_disk(rng.randrange(4), rng) for _ in range(rng.randrange(9))]
    new = [draw_disk(disk.rack, rng) if rng.random() < 0.3 else disk for disk in old]
    old_copies = rng.randint(1, 4)
    new_copies = rng.choice([old_copies, rng.randint(1, 4)])
    for path, copies, disks in [("old.map", old_copies, old), ("new.map", new_copies, new)]:
        with open(path, "w") as file:
            print(f"copies {copies} max_per_rack 1", file=file)
            for id, disk in enumerate(disks):
                line = f"room 0 rack {disk.rack} machine {id} disk {id} weight {disk.weight}"
                print(line, "failed" if disk.is_failed else "", file=file)
    return new_copies, new


def ask(*command):
    """Returns the exit status, and what's printed after each object's number, if anything."""
    status, lines = where(b"".join(b"%d\n" % object for object in OBJECTS), *command)
    answers = dict(line.split(":") for line in lines)
    return status, [answers.get(str(object), "") for object in OBJECTS]


def test_any_shortfall_is_reported(rng):
    for _ in range(300):
        copies, disks = draw_change(rng)
        racks = {disk.rack for disk in disks if disk.weight > 0 and not disk.is_failed}
        wanted = [f"({copies - len(racks)} short)"] if len(racks) < copies else []
        for command in [("place", "new.map"), ("moves", "old.map", "new.map")]:
            status, answers = ask(*command)
            for answer in answers:
                got = re.findall(r"\(\d+ short\)", answer)
                assert got == wanted, f"{disks}\n{command[0]}: wanted {wanted}, got {got}"
            is_any_lost = any("(no working copy)" in answer for answer in answers)
            assert status == (1 if wanted or is_any_lost else 0), f"{answers}: got {status}"


def disks_after(label, answer):
    found = re.search(label + r"((?: \d+)+)", answer)
    return set(map(int, found[1].split())) if found else set()


def test_following_the_steps_does_no_harm(rng):
    for _ in range(500):
        copies, disks = draw_change(rng)
        working = {id for id, disk in enumerate(disks) if not disk.is_failed}
        usable_racks = {disks[id].rack for id in working if disks[id].weight > 0}
        _, placements = ask("place", "old.map")
        _, moves = ask("moves", "old.map", "new.map")
        for placement, steps in zip(placements, moves):
            held, deleted = disks_after("^", placement), disks_after("delete", steps)
            if not held & working or len(usable_racks) < min(len(held), copies):
                assert not deleted, f"{disks}\n{steps}: deletes when copies can't be replaced"
                continue

            left = (held | disks_after("write", steps)) - deleted
            racks = {disks[id].rack for id in left}
            assert len(racks) == len(left), f"{disks}\n{steps}: leaves two copies in one rack"
            assert left <= working, f"{disks}\n{steps}: leaves a copy on a failed disk"
            wanted = min(len(usable_racks), copies)
            assert len(left) == wanted, f"{disks}\n{steps}: doesn't leave {wanted} copies"


# ---- Output that fails ----


def test_it_stops_when_output_fails(_rng):
    """Whatever it's printing, it gives up long before the end of its objects."""
    Path("objects").write_bytes(b"1\n" * 500_000)
    Path("short.map").write_bytes(EXAMPLE.read_bytes().replace(b"copies 3", b"copies 5"))
    reader, closed_pipe = os.pipe()
    os.close(reader)
    outputs = [closed_pipe, os.open("/dev/full", os.O_WRONLY), os.open(os.devnull, os.O_RDONLY)]
    commands = [
        ("place", EXAMPLE),
        ("moves", EXAMPLE, "short.map"),
        ("moves", "short.map", "short.map"),
    ]
    for output, command in itertools.product(outputs, commands):
        with open("objects", "rb", buffering=0) as objects:
            # The caller inherits Python's setting, which is to ignore SIGPIPE.
            done = subprocess.run([WHERE, *command], stdin=objects, stdout=output,
                                  stderr=subprocess.PIPE, restore_signals=False)
            assert done.returncode == 2 and b"couldn't write" in done.stderr, done
            assert objects.tell() < 500_000, f"{command[0]}: read {objects.tell()} bytes"


TESTS = [
    test_damaged_maps,
    test_damaged_objects,
    test_any_shortfall_is_reported,
    test_following_the_steps_does_no_harm,
    test_it_stops_when_output_fails,
]

with tempfile.TemporaryDirectory() as folder:
    os.chdir(folder)
    for test in TESTS:
        test(random.Random(1))
