"""Maps for the tests in Python: how they're described, drawn and written."""

import collections

LEVELS = ["room", "rack", "machine"]
Drive = collections.namedtuple(
    "Drive", "room rack machine weight is_failed is_full", defaults=[False]
)
# `limits` has just the levels that have one, and `drives` is by id.
Map = collections.namedtuple("Map", "copies limits drives")


def draw_drive(rng):
    machine = rng.randrange(12)
    return Drive(machine // 4, machine // 2, machine, rng.choice([0, 1, 1, 9]), rng.random() < 0.1)


def draw_limits(rng):
    return {level: rng.choice([1, 1, 2, 3]) for level in LEVELS if rng.random() < 0.5}


def draw_maps(rng):
    """Returns an old map and a new one, in which some rooms may have failed or be draining."""
    drives = {id: draw_drive(rng) for id in range(rng.randrange(14))}
    old = Map(rng.randint(1, 7), draw_limits(rng), drives)

    fates = [rng.choice([{}, {}, {"weight": 0}, {"is_failed": True}]) for _ in range(3)]
    drives = {id: drive._replace(**fates[drive.room]) for id, drive in drives.items()}
    drives = {id: drive for id, drive in drives.items() if rng.random() < 0.9}
    drives.update({rng.randrange(24): draw_drive(rng) for _ in range(rng.randrange(6))})
    copies = rng.choice([old.copies, rng.randint(1, 7)])
    return old, Map(copies, rng.choice([old.limits, draw_limits(rng)]), drives)


def write_map(path, map):
    with open(path, "w") as file:
        limits = [f"max_per_{level} {limit}" for level, limit in map.limits.items()]
        print("copies", map.copies, *limits, file=file)
        for id, drive in map.drives.items():
            line = "room {} rack {} machine {} disk {id} weight {}".format(*drive, id=id)
            print(line, *["failed"] * drive.is_failed, *["full"] * drive.is_full, file=file)


def with_marks(map, rng):
    """Returns the map with a few or many of its disks marked as full."""
    share = rng.choice([0.2, 0.6])
    drives = {id: drive._replace(is_full=rng.random() < share) for id, drive in map.drives.items()}
    return map._replace(drives=drives)


def without_marks(map):
    return map._replace(drives={id: it._replace(is_full=False) for id, it in map.drives.items()})


def working_among(ids, map):
    return [id for id in ids if id in map.drives and not map.drives[id].is_failed]


def failed_among(ids, map):
    return {id for id in ids if id in map.drives and map.drives[id].is_failed}


def tally(ids, map, level):
    """Counts the working copies in each room, rack or machine."""
    return collections.Counter(getattr(map.drives[id], level) for id in working_among(ids, map))
