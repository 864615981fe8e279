"""Tests the caller, whose path is the argument, on generated input. Every run draws the same."""

import itertools
import os
import re
import subprocess
from pathlib import Path

from harness import EXAMPLE, OBJECTS, WHERE, ask, call, check_cut, check_no_harm, damaged_versions
from harness import disks_after, list_after, run, text_of, tidy_lines, where, with_padding
from maps import Disk, Map, draw_any_change, draw_rack_change, with_marks, working_among
from maps import write_change, write_map
from plain import plain_steps

# ---- Damaged input is either refused or read in full ----

RULE_LINE = rb"copies \d+( max_per_room \d+)?( max_per_rack \d+)?( max_per_machine \d+)?"
MARKS = rb"( failed| full| failed full| full failed)?"
DISK_LINE = rb"room \d+ rack \d+ machine \d+ disk \d+ weight \d+" + MARKS


def test_damaged_maps(rng):
    objects = b"1\n2\n3\n4\n5\n"
    for text in damaged_versions(EXAMPLE.read_bytes(), rng):
        Path("damaged.map").write_bytes(text)
        got = where(objects, "place", "damaged.map")

        rule, *disks = tidy_lines(text)
        is_map = re.fullmatch(RULE_LINE, rule) and all(re.fullmatch(DISK_LINE, d) for d in disks)
        wanted = (2, [])
        # Zeros that begin in a comment may have wiped out the lines after it.
        if is_map and b"\0" not in text and text.endswith(b"\n"):
            Path("tidy.map").write_bytes(text_of([rule, *disks]))
            wanted = where(objects, "place", "tidy.map")
        assert got == wanted, f"{text}\nwanted {wanted}, got {got}"


def test_damaged_objects(rng):
    """The objects before the first bad line get their answers, and no others do."""
    Path("new.map").write_bytes(EXAMPLE.read_bytes().replace(b"copies 3", b"copies 2"))
    for text in damaged_versions(b"1234\n56\n789012\n3\n", rng):
        command = rng.choice([("place", EXAMPLE), ("moves", EXAMPLE, "new.map")])
        got = where(text, *command)

        lines = tidy_lines(text)
        good = list(itertools.takewhile(bytes.isdigit, lines))
        _, answers = where(b"\n".join(good), *command)
        assert [int(answer.partition(":")[0]) for answer in answers] == list(map(int, good))
        wanted = (0 if good == lines else 2, answers)
        assert got == wanted, f"{text}: wanted {wanted}, got {got}"


# ---- Small changes to a map that keeps copies on separate racks ----


def usable_racks(map):
    return {disk.rack for disk in map.disks.values() if disk.weight > 0 and not disk.is_failed}


def test_any_shortfall_is_reported(rng):
    for _ in range(300):
        old, new = draw_rack_change(rng)
        write_change(old, new)
        shortfall = new.copies - len(usable_racks(new))
        wanted = [f"({shortfall} short)"] if shortfall > 0 else []
        for command in [("place", "new.map"), ("moves", "old.map", "new.map")]:
            status, answers = ask(*command)
            for answer in answers:
                got = re.findall(r"\(\d+ short\)", answer)
                assert got == wanted, f"{new}\n{command[0]}: wanted {wanted}, got {got}"
            is_any_lost = any("(no working copy)" in answer for answer in answers)
            assert status == (1 if wanted or is_any_lost else 0), f"{answers}: got {status}"


def test_following_the_steps_does_no_harm(rng):
    for _ in range(500):
        old, new = draw_rack_change(rng)
        write_change(old, new)
        working = set(working_among(new.disks, new))
        _, placements = ask("place", "old.map")
        _, moves = ask("moves", "old.map", "new.map")
        for placement, steps in zip(placements, moves):
            held, deleted = disks_after("^", placement), disks_after("delete", steps)
            if not held & working or len(usable_racks(new)) < min(len(held), new.copies):
                new_racks = {new.disks[id].rack for id in disks_after("write", steps)}
                replaced = {id for id in held & working if new.disks[id].rack in new_racks}
                assert deleted == replaced, f"{new}\n{steps}: should delete just {replaced}"
                continue

            left = (held | disks_after("write", steps)) - deleted
            racks = {new.disks[id].rack for id in left}
            assert len(racks) == len(left), f"{new}\n{steps}: leaves two copies in one rack"
            assert left <= working, f"{new}\n{steps}: leaves a copy on a failed disk"
            wanted = min(len(usable_racks(new)), new.copies)
            assert len(left) == wanted, f"{new}\n{steps}: doesn't leave {wanted} copies"


# ---- Changes of every kind, to the tree and to the rule's limits too ----


def check_steps_do_no_harm(old, new, objects):
    write_change(old, new)
    _, placements = ask("place", "old.map", objects=objects)
    _, moves = ask("moves", "old.map", "new.map", objects=objects)
    change = f"{old}\n{new}"
    for placement, steps in zip(placements, moves):
        held = disks_after("^", placement)
        left = (held | disks_after("write", steps)) - disks_after("delete", steps)
        context = f"{change}\n{steps}"
        assert working_among(held, new) or held <= left, f"{context}: deletes what can't be read"
        check_no_harm(new, held, left, context)


def test_no_change_crowds_or_loses_copies(rng):
    for _ in range(2000):
        check_steps_do_no_harm(*draw_any_change(rng), OBJECTS)


def test_a_rack_fails_while_the_others_grow(_rng):
    disks = {id: Disk(1, id // 20, id, 4000) for id in range(60)}
    later = {id: disk._replace(is_failed=disk.rack == 2) for id, disk in disks.items()}
    later.update({id: Disk(1, id % 2, id, 4000) for id in range(60, 80)})
    check_steps_do_no_harm(Map(3, {"rack": 1}, disks), Map(3, {"rack": 1}, later), range(100_000))


def test_steps_match_a_plain_version(rng):
    mixed_lines = 0
    for _ in range(500):
        old, new = draw_any_change(rng)
        write_change(old, new)
        (_, was), (_, now) = ask("place", "old.map"), ask("place", "new.map")
        for held, placed, got in zip(was, now, ask("moves", "old.map", "new.map")[1]):
            wanted = plain_steps(list_after("^", held), list_after("^", placed), new)
            assert got == wanted, f"{old}\n{new}\nwanted {wanted}, got {got}"
            mixed_lines += "delete" in got and "keep" in got
    assert mixed_lines > 50, f"only {mixed_lines} lines both delete and keep"


def test_marks_change_no_placement_or_steps(rng):
    def answers(old, new):
        write_change(old, new)
        return ask("place", "new.map"), ask("moves", "old.map", "new.map")

    for _ in range(100):
        old, new = draw_any_change(rng)
        marked = with_marks(old, rng), with_marks(new, rng)
        assert answers(*marked) == answers(old, new), marked


# ---- Input that's cut is refused, unless the cut is just after a newline ----


def test_cut_maps(rng):
    commands = [
        (b"3\n", "place", "cut.map"),
        (b"3\n", "moves", "cut.map", EXAMPLE),
        (b"3\n", "moves", EXAMPLE, "cut.map"),
        (b"3: 1\n", "repair", "cut.map"),
    ]
    for _ in range(8):
        write_map("new.map", with_marks(draw_any_change(rng)[1], rng))
        text = with_padding(Path("new.map").read_bytes().splitlines(), rng)
        for size in range(1, len(text) + 1):
            Path("cut.map").write_bytes(text[:size])
            check_cut(text[:size], "cut.map", call(*rng.choice(commands)))


# ---- Output that fails ----


def test_it_stops_when_output_fails(_rng):
    """Whatever it's printing, it gives up long before the end of its objects."""
    Path("objects").write_bytes(b"1\n" * 500_000)
    Path("short.map").write_bytes(EXAMPLE.read_bytes().replace(b"copies 3", b"copies 5"))
    reader, closed_pipe = os.pipe()
    os.close(reader)
    outputs = [closed_pipe, os.open("/dev/full", os.O_WRONLY), os.open(os.devnull, os.O_RDONLY)]
    commands = [
        ("place", EXAMPLE),
        ("moves", EXAMPLE, "short.map"),
        ("moves", "short.map", "short.map"),
    ]
    for output, command in itertools.product(outputs, commands):
        with open("objects", "rb", buffering=0) as objects:
            # The caller inherits Python's setting, which is to ignore SIGPIPE.
            done = subprocess.run([WHERE, *command], stdin=objects, stdout=output,
                                  stderr=subprocess.PIPE, restore_signals=False)
            assert done.returncode == 2 and b"couldn't write" in done.stderr, done
            assert objects.tell() < 500_000, f"{command[0]}: read {objects.tell()} bytes"


TESTS = [
    test_damaged_maps,
    test_damaged_objects,
    test_any_shortfall_is_reported,
    test_following_the_steps_does_no_harm,
    test_no_change_crowds_or_loses_copies,
    test_a_rack_fails_while_the_others_grow,
    test_steps_match_a_plain_version,
    test_marks_change_no_placement_or_steps,
    test_cut_maps,
    test_it_stops_when_output_fails,
]

run(TESTS)
