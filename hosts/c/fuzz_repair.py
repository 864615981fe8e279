"""Tests the repairs of the caller, whose path is the argument, on generated input. Every run draws
the same."""

import collections
import hashlib
import itertools
import re
import resource

from harness import EXAMPLE, ask, call, check_cut, check_no_harm, damaged_versions, disks_after
from harness import list_after, run, text_of, tidy_lines, where, with_padding
from maps import LEVELS, Disk, Map, draw_any_change, failed_among, with_marks, without_marks
from maps import working_among, write_map
from plain import plain_repair, plain_spread

# All that's reported of one object. The two sets of disks don't overlap.
Copies = collections.namedtuple("Copies", "good damaged")


def report_line(object, good, damaged):
    return " ".join(map(str, [f"{object}:", *good, *(["damaged", *damaged] if damaged else [])]))


def whole_lines(objects):
    return [report_line(object, *copies) for object, copies in objects.items()]


def scattered_lines(objects, rng):
    """Splits, repeats and shuffles the reports. A damaged copy may be called good too."""
    lines = []
    for object, (good, damaged) in objects.items():
        parts = [([], []) for _ in range(rng.randint(1, 4))]
        for id in [*good, *(id for id in damaged if rng.random() < 0.5)] * rng.randint(1, 2):
            rng.choice(parts)[0].append(id)
        for id in [*damaged] * rng.randint(1, 2):
            rng.choice(parts)[1].append(id)
        lines += [report_line(object, *(rng.sample(ids, len(ids)) for ids in it)) for it in parts]
    return rng.sample(lines, len(lines))


def repair(lines):
    """Returns the exit status and the printed lines, for these reports against new.map."""
    return where(text_of(map(str.encode, lines)), "repair", "new.map")


def steps_by_object(lines):
    """Returns what's printed after each object's number, or "" for one that's left out."""
    steps = collections.defaultdict(str)
    steps.update((int(line.partition(":")[0]), line.partition(":")[2]) for line in lines)
    return steps


def followed(copies, steps):
    written, deleted = disks_after("write", steps), disks_after("delete", steps)
    return Copies((copies.good | written) - deleted, copies.damaged - written - deleted)


def placements_of(objects):
    _, answers = ask("place", "new.map", objects=objects)
    return {object: list_after("^", answer) for object, answer in zip(objects, answers)}


def draw_copies(map, placed, rng):
    """The copies are in or near the placement, or anywhere. Disks 24 and 25 are in no map."""
    kept_share, damaged_share = rng.choice([0, 0.5, 1]), rng.choice([0, 0, 0.2, 0.6])
    others = [*map.disks, 24, 25]
    held = {id for id in placed if rng.random() < kept_share}
    held.update(rng.sample(others, min(len(others), rng.choice([0, 1, 2, 4, 7]))))
    damaged = {id for id in sorted(held) if rng.random() < damaged_share}
    return Copies(held - damaged, damaged)


# Half of the surveys are of maps that have full disks.
MARKINGS = [False] * 500 + [True] * 500


def draw_survey(rng, is_marked):
    """Writes new.map. Returns it, and some objects' placements and copies."""
    map = rng.choice(draw_any_change(rng))
    map = with_marks(map, rng) if is_marked else map
    write_map("new.map", map)
    placements = placements_of(rng.sample(range(120), rng.choice([1, 20, 20])))
    return map, placements, {key: draw_copies(map, ids, rng) for key, ids in placements.items()}


# ---- Comparing with plain.py ----


def test_repairs_match_a_plain_version(rng):
    mixed_lines, whole_runs = [0, 0], [0, 0]
    for is_marked in MARKINGS:
        map, placements, objects = draw_survey(rng, is_marked)
        order = sorted(objects, key=lambda it: (plain_spread(objects[it].good, map), it))
        steps = {object: plain_repair(objects[object], placements[object], map) for object in order}
        lines = [f"{object}:{line}" for object, line in steps.items() if line]
        wanted = (int(any(re.search("short|no working|wait", line) for line in lines)), lines)
        for reports in [whole_lines(objects), scattered_lines(objects, rng)]:
            got = repair(reports)
            assert got == wanted, f"{map}\n{reports}\nwanted {wanted}, got {got}"
        mixed_lines[is_marked] += sum("delete" in line and "keep" in line for line in lines)
        whole_runs[is_marked] += wanted[0] == 0
    assert min(mixed_lines) > 200, f"only {mixed_lines} lines both delete and keep"
    assert whole_runs[False] > 10, f"only {whole_runs} runs exit with 0"


# ---- Following the steps ----


def check_repair_does_no_harm(map, copies, steps, rng):
    context = f"{map}\n{copies}\n{steps}"
    assert not any(map.disks[id].is_full for id in disks_after("write", steps)), context
    left = followed(copies, steps).good
    check_no_harm(map, copies.good, left, context)
    if not working_among(copies.good, map):
        assert followed(copies, steps) == copies, f"{context}: touches what can't be read"

    # An object that's left waiting is no worse off once its failed disks are back.
    if "wait" in steps:
        had, has = len(copies.good & map.disks.keys()), len(left & map.disks.keys())
        assert has >= min(had, map.copies), f"{context}: {has} of {had} copies would come back"

    # A write can't lower the spread, so this stops after each delete.
    spread, good = plain_spread(copies.good, map), copies.good | disks_after("write", steps)
    deleted = list_after("delete", steps)
    for id in rng.sample(deleted, len(deleted)):
        good.discard(id)
        assert plain_spread(good, map) >= spread, f"{context}: leaves just {good}"


def test_one_repair_is_enough_and_does_no_harm(rng):
    for is_marked in MARKINGS:
        map, placements, objects = draw_survey(rng, is_marked)
        steps = steps_by_object(repair(whole_lines(objects))[1])
        later = {object: followed(copies, steps[object]) for object, copies in objects.items()}
        _, again = repair(whole_lines(later))
        assert not re.search("write|delete", " ".join(again)), f"{map}\n{objects}\n{again}"
        for object, copies in objects.items():
            check_repair_does_no_harm(map, copies, steps[object], rng)

        # One that waits needs just one more, once the marks are gone.
        waiting = {object: later[object] for object in objects if "wait" in steps[object]}
        write_map("new.map", without_marks(map))
        last_steps = steps_by_object(repair(whole_lines(waiting))[1])
        for object, copies in objects.items():
            if working_among(copies.good, map) and len(placements[object]) == map.copies:
                last = followed(later[object], last_steps[object])
                assert last == (set(placements[object]), set()), f"{map}\n{copies}"


def test_no_more_copies_are_kept_than_are_needed(rng):
    """Compares each repair that waits with the one that the unmarked map gives."""
    stand_ins = unchanged = 0
    for _ in range(500):
        map, placements, objects = draw_survey(rng, is_marked=True)
        marked = steps_by_object(repair(whole_lines(objects))[1])
        write_map("new.map", without_marks(map))
        unmarked = steps_by_object(repair(whole_lines(objects))[1])
        for object, copies in objects.items():
            steps, context = marked[object], f"{map}\n{copies}\n{marked[object]}"
            deleted, planned = disks_after("delete", steps), disks_after("delete", unmarked[object])
            had = working_among(copies.good, map)
            if "wait" in steps:
                planned -= failed_among(copies.good, map)
            assert deleted <= planned and planned - deleted <= set(had), context
            if "short" in steps and "write" not in steps:
                assert not deleted & set(had), context
                continue

            left = set(working_among(followed(copies, steps).good, map))
            for id in planned - deleted:
                is_spread = plain_spread(left - {id}, map) >= plain_spread(had, map)
                assert not is_spread or len(left) <= min(len(had), map.copies), context
            stand_ins += planned != deleted
            unchanged += "wait" in steps and len(deleted & set(had)) > 0 and planned == deleted
    assert min(stand_ins, unchanged) > 100, f"only {stand_ins} keep more, and {unchanged} don't"


# ---- Damaged input is either refused or read in full ----

REPORT_LINE = rb"\d+:( \d+)*( damaged( \d+)+)?"


def is_report(line):
    if not re.fullmatch(REPORT_LINE, line):
        return False
    object, *ids = map(int, re.findall(rb"\d+", line))
    return object < 2**64 and all(id < 2**32 for id in ids)


def has_bad_comment(text):
    return re.search(rb"#.*\d:(?!\d)", text) is not None


def test_damaged_reports(rng):
    for text in damaged_versions(b"12: 1 9 8\n3:\n12: 4 damaged 9 7\n456: damaged 2\n", rng):
        got = where(text, "repair", EXAMPLE)

        lines = tidy_lines(text)
        wanted = (2, [])
        is_whole = b"\0" not in text and text.endswith(b"\n") and not has_bad_comment(text)
        if is_whole and all(map(is_report, lines)):
            wanted = where(text_of(lines), "repair", EXAMPLE)
            assert wanted[0] != 2, f"{text}: is refused"
        assert got == wanted, f"{text}: wanted {wanted}, got {got}"


def test_cut_reports(rng):
    for _ in range(20):
        _, _, objects = draw_survey(rng, is_marked=True)
        text = with_padding(map(str.encode, scattered_lines(objects, rng)[:8]), rng)
        for size in range(1, len(text) + 1):
            check_cut(text[:size], "standard input", call(text[:size], "repair", "new.map"))


def test_every_short_comment(_rng):
    """Just those that the rule names are refused, and the others change nothing."""
    wanted = where(b"3: 1\n", "repair", EXAMPLE)
    for size in range(5):
        for comment in itertools.product(b"09: #x", repeat=size):
            text = b"3: 1#" + bytes(comment) + b"\n"
            got = where(text, "repair", EXAMPLE)
            assert got == ((2, []) if has_bad_comment(text) else wanted), f"{text}: got {got}"


def draw_file(object, rng):
    """Returns a node's file, which may lack its last newline. Its report always needs a repair."""
    start = rng.choice(["", "", "", " ", "\n", "# node 1\n"])
    report = rng.choice(["", f"{object}:", f"{object}:\t25", f"{object}: 1 damaged 24"])
    end = rng.choice(["", " ", "\r", "#", " # at 12:30", "\n# end of node 1", "\n# rack:"])
    return (start + report + end + rng.choice(["", "\n"])).encode()


def test_joining_files_hides_no_report(rng):
    """Joined files are refused, or else say all that they would with a newline after each."""
    refused = spliced = 0
    for _ in range(2000):
        files = [draw_file(object, rng) for object in rng.sample(range(30), rng.randint(2, 4))]
        wanted = where(text_of(files), "repair", EXAMPLE)
        got = where(b"".join(files) + b"\n", "repair", EXAMPLE)
        is_spliced = not all(file.endswith(b"\n") for file in files[:-1])
        assert wanted[0] != 2, f"{files}: are refused"
        assert got == wanted or (is_spliced and got == (2, [])), f"{files}: got {got}"
        refused += got != wanted
        spliced += is_spliced and got == wanted
    assert min(refused, spliced) > 200, f"only {refused} are refused, and {spliced} are read"


# ---- Real sizes ----


def write_racks(count, failed=None, full=()):
    """Writes new.map, in which rack K has the 20 disks that are numbered from 100 * K."""
    ids = [100 * rack + at for rack in range(1, count + 1) for at in range(20)]
    disks = {id: Disk(1, id // 100, id, 4000, id == failed, id in full) for id in ids}
    write_map("new.map", Map(3, {"rack": 1}, disks))


def test_a_disk_fails_half_way_through_an_expansion(_rng):
    write_racks(8)
    placements = placements_of(range(50_000))
    write_racks(6)
    placements |= placements_of(range(50_000, 100_000))
    objects = {object: Copies(set(ids), set()) for object, ids in placements.items()}

    write_racks(8, failed=105)
    status, lines = repair(whole_lines(objects))
    assert status == 0 and len(lines) > 2131
    assert all(line.endswith("(spread 2)") for line in lines[:2131])
    assert all(line.endswith("(spread 3)") for line in lines[2131:])

    steps = steps_by_object(lines)
    later = {object: followed(copies, steps[object]) for object, copies in objects.items()}
    assert repair(whole_lines(later)) == (0, [])


def test_a_disk_fails_while_another_is_full(_rng):
    write_racks(8)
    objects = {key: Copies(set(ids), set()) for key, ids in placements_of(range(100_000)).items()}

    write_racks(8, failed=105, full=[106])
    status, lines = repair(whole_lines(objects))
    waiting = [line for line in lines if "wait" in line]
    assert (status, len(lines), len(waiting)) == (1, 1856, 23)
    assert waiting[0] == "4640: wait 106 keep 105 (spread 2)"

    steps = steps_by_object(lines)
    later = {object: followed(copies, steps[object]) for object, copies in objects.items()}
    write_racks(8, failed=105)
    status, lines = repair(whole_lines(later))
    assert (status, len(lines)) == (0, 23)
    assert lines[0] == "4640: read 412 518 write 106 delete 105 (spread 2)"


def test_a_million_objects_on_a_thousand_disks(_rng):
    """Each copy has a line of its own, far from the object's others."""
    write_racks(50)
    _, placements = ask("place", "new.map", objects=range(1_000_000))
    lines = [f"{key}: {ids.split()[at]}" for at in range(3) for key, ids in enumerate(placements)]

    write_racks(50, failed=105)
    status, lines = repair(lines)
    hit = [object for object, ids in enumerate(placements) if "105" in ids.split()]
    assert status == 0 and list(steps_by_object(lines)) == hit
    assert all(line.endswith(" delete 105 (spread 2)") for line in lines)


def test_a_million_copies_of_one_object(_rng):
    """This would take many minutes if each disk were looked for among the others."""
    write_racks(50)
    placed = placements_of([3])[3]
    status, [line] = repair([report_line(3, range(1_000_000), range(500_000, 1_000_000))])
    assert status == 0 and line.endswith("(spread 3)")
    assert list_after("delete", line) == [id for id in range(1_000_000) if id not in placed]

    # With its whole placement waiting, it keeps the first copy in each of the first three racks.
    write_racks(50, full=placed)
    status, [line] = repair([report_line(3, range(1_000_000), placed)])
    assert status == 1 and list_after("wait", line) == placed
    assert list_after("keep", line) == [100, 200, 300]
    assert len(list_after("delete", line)) == 1_000_000 - 6


# ---- Light equipment doesn't slow repairs much ----


def processor_seconds():
    usage = resource.getrusage(resource.RUSAGE_CHILDREN)
    return usage.ru_utime + usage.ru_stime


def timed_repairs(maps, count):
    """Repairs objects that are all on disks 1 and 334. Returns each map's best time and its output.
    The maps take turns, so that a busy machine slows them alike."""
    reports = text_of(b"%d: 1 334" % object for object in range(count))
    runs = [[] for _ in maps]
    for _, (at, map) in itertools.product(range(3), enumerate(maps)):
        write_map("new.map", map)
        start = processor_seconds()
        done = call(reports, "repair", "new.map")
        assert done.returncode == 0, done.stderr
        runs[at].append((processor_seconds() - start, done.stdout))
    return zip(*(min(tries) for tries in runs))


def test_a_rack_is_brought_in_at_a_low_weight(_rng):
    def with_third_rack(ids, weight):
        disks = {id: Disk(1, 1 + id // 334, id, 4000) for id in range(1, 667)}
        return Map(3, {"rack": 1}, disks | {id: Disk(1, 3, id, weight) for id in ids})

    rack = range(667, 1000)
    maps = [with_third_rack(rack, 4000), with_third_rack(rack, 1), with_third_rack([667], 1)]
    times, outputs = timed_repairs(maps, 100_000)
    assert [output.partition(b"\n")[0] for output in outputs] == [
        b"0: read 1 334 write 836 200 524 delete 1 334 (spread 2)",
        b"0: read 1 334 write 200 524 836 delete 1 334 (spread 2)",
        b"0: read 1 334 write 200 524 667 delete 1 334 (spread 2)",
    ]
    assert [output.count(b"\n") for output in outputs] == [100_000] * 3
    assert [hashlib.sha256(output).hexdigest()[:16] for output in outputs] == [
        "3ad5badf06b3608a",
        "e879996dedf69aaa",
        "a75b8df37ff68461",
    ]
    assert max(times) <= 4 * times[0], f"the maps take {times} seconds"


def draw_lopsided_maps(level, rng):
    """Returns an even map, and one whose heavy rooms, racks or machines can't hold every copy."""
    limit, heavy_count, light_count = rng.choice([(1, 2, 1), (1, 1, 2), (1, 3, 1), (2, 1, 1)])
    rule = (limit * heavy_count + light_count, {level: limit})

    def map_of(sizes_and_weights):
        slots = [(at, it[1]) for at, it in enumerate(sizes_and_weights) for _ in range(it[0])]
        disks = []
        for id, (branch, weight) in enumerate(slots):
            places = {"room": (branch, id, id), "rack": (0, branch, id), "machine": (0, 0, branch)}
            disks.append((id, Disk(*places[level], weight)))
        return Map(*rule, dict(rng.choice([disks, rng.sample(disks, len(disks))])))

    size = 1000 // (heavy_count + light_count)
    heavy = [(size, 4000)] * heavy_count
    kinds = [(size, 1), (size, 40), (10, 1), (1, 4000), (1, 1)]
    light = rng.sample(kinds, light_count)
    return map_of(heavy + [(size, 4000)] * light_count), map_of(heavy + light)


def test_no_light_branch_makes_repairs_crawl(rng):
    for level in LEVELS * 6:
        even, lopsided = draw_lopsided_maps(level, rng)
        (usual, time), _ = timed_repairs([even, lopsided], 10_000)
        kinds = collections.Counter(disk.weight for disk in lopsided.disks.values())
        assert time <= 4 * usual, f"{lopsided.limits}, {kinds}: {time / usual:.1f} times as slow"


TESTS = [
    test_repairs_match_a_plain_version,
    test_one_repair_is_enough_and_does_no_harm,
    test_no_more_copies_are_kept_than_are_needed,
    test_damaged_reports,
    test_cut_reports,
    test_every_short_comment,
    test_joining_files_hides_no_report,
    test_a_disk_fails_half_way_through_an_expansion,
    test_a_disk_fails_while_another_is_full,
    test_a_million_objects_on_a_thousand_disks,
    test_a_million_copies_of_one_object,
    test_a_rack_is_brought_in_at_a_low_weight,
    test_no_light_branch_makes_repairs_crawl,
]

run(TESTS)
