"""A slow and plain version of moves and repairs, from the rules in NOTES.md. It's given the
placements, and works out the lines that the caller should print."""

import itertools

from maps import failed_among, tally, working_among


def plain_steps(held, placed, map):
    """Returns what should be printed after an object's number, given its two placements."""
    working = working_among(held, map)
    written = [id for id in placed if id not in held]
    spare = [id for id in held if id not in placed]
    kept = kept_if_short(spare, written, placed, working, map) if working else spare

    deleted = [id for id in spare if id not in kept]
    line = labeled(read=working if written else [], write=written, delete=deleted, keep=kept)
    line += " (no working copy)" if (written or spare) and not working else ""
    return line + shortfall_note(placed, map)


def plain_repair(copies, placed, map):
    """Returns what should be printed after an object's number, or "" if it's left out."""
    held = sorted(copies.good | copies.damaged)
    working = sorted(working_among(copies.good, map))
    if not working:
        return labeled(keep=held) + " (no working copy)" + shortfall_note(placed, map)
    if len(placed) == map.copies and held == working == sorted(placed):
        return ""

    lacking = [id for id in placed if id not in working]
    waiting = [id for id in lacking if map.disks[id].is_full]
    written = [id for id in lacking if id not in waiting]
    spare = [id for id in held if id not in placed]
    kept = set(kept_if_short(spare, lacking, placed, working, map))
    if waiting:
        staying = written + [id for id in working if id in placed or id in kept]
        is_stuck = len(placed) < map.copies and not written
        count = len(working) if is_stuck else min(len(working), map.copies)
        kept |= stand_ins(staying, working, count, map) | failed_among(copies.good, map)

    deleted = [id for id in spare if id not in kept]
    read = working if written else []
    line = labeled(read=read, write=written, wait=waiting, delete=deleted, keep=sorted(kept))
    return line + f" (spread {plain_spread(working, map)})" + shortfall_note(placed, map)


def plain_spread(good, map):
    """Tries every choice of working copies, largest first."""
    working = working_among(good, map)
    for size in range(min(len(working), map.copies), 0, -1):
        for ids in itertools.combinations(working, size):
            if all(max(tally(ids, map, at).values()) <= map.limits[at] for at in map.limits):
                return size
    return 0


# ---- Which old copies are kept ----


def crowds(id, left, working, map):
    """Whether a copy on this disk, beside those in `left`, would put its room, rack or machine over
    both its limit and the working copies that it held."""
    for level, limit in map.limits.items():
        number = getattr(map.disks[id], level)
        if tally([*left, id], map, level)[number] > max(limit, tally(working, map, level)[number]):
            return True
    return False


def kept_if_short(spare, lacking, placed, working, map):
    """Judges the spare copies in turn, if the object is short and would lose more than it gains."""
    kept = []
    if len(placed) < map.copies and len(spare) > len(lacking):
        for id in spare:
            left = placed + [other for other in kept if other in working]
            if id not in working or not crowds(id, left, working, map):
                kept.append(id)
    return kept


def stand_ins(staying, working, count, map):
    """Returns the working copies that bring the spread back, and then make up the count."""
    left = list(staying)
    for id in working:
        if id not in left and not crowds(id, left, working, map):
            spread = plain_spread(left, map)
            if spread < plain_spread(working, map) and spread < plain_spread(left + [id], map):
                left.append(id)

    for id in working:
        if id not in left and len(left) < count and not crowds(id, left, working, map):
            left.append(id)
    return set(left) - set(staying)


# ---- Printing ----


def labeled(**lists):
    """Gives each list after its label, and leaves out those that are empty."""
    return "".join(f" {word}" for label, ids in lists.items() if ids for word in [label, *ids])


def shortfall_note(placed, map):
    return f" ({map.copies - len(placed)} short)" if len(placed) < map.copies else ""
