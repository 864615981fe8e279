"""Maps for the tests in Python: how they're described, written and drawn."""

import collections

LEVELS = ["room", "rack", "machine"]
Disk = collections.namedtuple(
    "Disk", "room rack machine weight is_failed is_full", defaults=[False, False]
)
# `limits` has just the levels that have one, and `disks` is by id.
Map = collections.namedtuple("Map", "copies limits disks")


def working_among(ids, map):
    return [id for id in ids if id in map.disks and not map.disks[id].is_failed]


def failed_among(ids, map):
    return {id for id in ids if id in map.disks and map.disks[id].is_failed}


def tally(ids, map, level):
    """Counts the working copies in each room, rack or machine."""
    return collections.Counter(getattr(map.disks[id], level) for id in working_among(ids, map))


def without_marks(map):
    return map._replace(disks={id: disk._replace(is_full=False) for id, disk in map.disks.items()})


# ---- Writing ----


def write_map(path, map):
    with open(path, "w") as file:
        limits = [f"max_per_{level} {limit}" for level, limit in map.limits.items()]
        print("copies", map.copies, *limits, file=file)
        for id, disk in map.disks.items():
            line = "room {} rack {} machine {} disk {id} weight {}".format(*disk, id=id)
            print(line, *["failed"] * disk.is_failed, *["full"] * disk.is_full, file=file)


def write_change(old, new):
    write_map("old.map", old)
    write_map("new.map", new)


# ---- Drawing ----


def draw_rack_change(rng):
    """Returns an old map and a new one, which keep copies on separate racks. Only the number of
    copies, the weights and the failures differ."""

    def draw_disk_in(rack, machine):
        return Disk(0, rack, machine, rng.choice([0, 1, 1, 2, 9]), rng.random() < 0.15)

    old = {id: draw_disk_in(rng.randrange(4), id) for id in range(rng.randrange(9))}
    new = old | {id: draw_disk_in(disk.rack, id) for id, disk in old.items() if rng.random() < 0.3}
    old_copies = rng.randint(1, 4)
    new_copies = rng.choice([old_copies, rng.randint(1, 4)])
    return Map(old_copies, {"rack": 1}, old), Map(new_copies, {"rack": 1}, new)


def draw_disk(rng):
    machine = rng.randrange(12)
    return Disk(machine // 4, machine // 2, machine, rng.choice([0, 1, 1, 9]), rng.random() < 0.1)


def draw_limits(rng):
    return {level: rng.choice([1, 1, 2, 3]) for level in LEVELS if rng.random() < 0.5}


def draw_any_change(rng):
    """Returns an old map and a new one, in which some rooms may have failed or be draining, disks
    may have come, gone or moved, and the rule may have other limits."""
    disks = {id: draw_disk(rng) for id in range(rng.randrange(14))}
    old = Map(rng.randint(1, 7), draw_limits(rng), disks)

    fates = [rng.choice([{}, {}, {"weight": 0}, {"is_failed": True}]) for _ in range(3)]
    disks = {id: disk._replace(**fates[disk.room]) for id, disk in disks.items()}
    disks = {id: disk for id, disk in disks.items() if rng.random() < 0.9}
    disks.update({rng.randrange(24): draw_disk(rng) for _ in range(rng.randrange(6))})
    copies = rng.choice([old.copies, rng.randint(1, 7)])
    return old, Map(copies, rng.choice([old.limits, draw_limits(rng)]), disks)


def with_marks(map, rng):
    """Returns the map with a few or many of its disks marked as full."""
    share = rng.choice([0.2, 0.6])
    disks = {id: disk._replace(is_full=rng.random() < share) for id, disk in map.disks.items()}
    return map._replace(disks=disks)
