// Lemmas about keeping old copies. Keeping each one that crowds nothing loses none of an object's
// count, and none of its spread.

part of rules

proof fn keeping_adds_no_crowding(
  rule: Rule,
  had: [Disk],
  placed: [Disk],
  left: [Disk],
  kept: Disk,
) {
  require rule.adds_no_crowding(had, placed, left)
  require not rule.crowds(had, left, kept)
  claim rule.adds_no_crowding(had, placed, left + [kept])

  prove every disk: Disk, level: Level {
    if are_together(kept, disk, level) { not rule.is_crowded(had, left + [kept], disk, level) }
  } by {
    same_branch(left + [kept], kept, disk, level)
    same_branch(had, kept, disk, level)
  }
}

proof fn one_more_may_follow(rule: Rule, had: [Disk], left: [Disk], kept: Disk) {
  require had.has(kept), not left.has(kept), not rule.crowds(had, left, kept)
  claim if rule.may_follow(had, left) { rule.may_follow(had, left + [kept]) }
  claim every disk: Disk {
    if rule.crowds(had, left, disk) { rule.crowds(had, left + [kept], disk) }
  }

  if rule.may_follow(had, left) { keeping_adds_no_crowding(rule, had, [], left, kept) }
}

proof fn none_is_lost(had: [Disk], left: [Disk]) {
  require every disk in had { left.has(disk) or is_made_up(had, left, disk) }
  claim if had.all_distinct(disk => disk.id) { left.size >= had.size }

  if had.all_distinct(disk => disk.id) {
    prove every disk in had { is_made_up(had, left, disk) } by {
      pigeonhole(inside(had, disk, :disk), other => other.id, [disk.id])
    }

    made_up_is_no_smaller(had, left)
  }
}

// Only a new copy can make up for one that's given up.
proof fn part_is_not_made_up(had: [Disk], left: [Disk]) {
  spec is_part = left.all_distinct(disk => disk) and every disk in left { had.has(disk) }
  claim if is_part {
    every disk in had { left.has(disk) or not is_made_up(had, left, disk) }
  }

  if is_part {
    prove every disk: Disk, level: Level {
      if had.has(disk) and not left.has(disk) { not has_as_many(had, left, disk, level) }
    } by {
      pigeonhole(inside(left, disk, level) + [disk], other => other, inside(had, disk, level))
    }
  }
}

// The widest branch of this disk's that's left with as many copies as it had.
spec fn widest_made_up(had: [Disk], left: [Disk], disk: Disk) -> Level {
  claim has_as_many(had, left, disk, result) == is_made_up(had, left, disk)
  claim every level: Level {
    if has_as_many(had, left, disk, level) { Int(result) <= Int(level) }
  }

  if has_as_many(had, left, disk, :map) { return :map }
  if has_as_many(had, left, disk, :room) { return :room }
  if has_as_many(had, left, disk, :rack) { return :rack }
  if has_as_many(had, left, disk, :machine) { :machine } else { :disk }
}

// If every old copy is in a branch that has lost nothing, then neither has the whole map.
proof fn made_up_is_no_smaller(had: [Disk], left: [Disk]) {
  require every disk in had { is_made_up(had, left, disk) }
  claim left.size >= had.size
  decreases had.size

  if had.size > 0 {
    // The widest such branches don't overlap, so one of them is left out of both lists.
    first = had[0]
    level = widest_made_up(had, left, first)
    prove every disk in outside(had, first, level) {
      is_made_up(outside(had, first, level), outside(left, first, level), disk)
    } by {
      widest = widest_made_up(had, left, disk)
      if are_together(first, disk, widest) {
        same_branch(had, first, disk, widest)
        same_branch(left, first, disk, widest)
      }

      counts_in_branches(had, first, level, disk, widest)
      counts_in_branches(left, first, level, disk, widest)
    }

    made_up_is_no_smaller(outside(had, first, level), outside(left, first, level))
    both_sides(had, first, level)
    both_sides(left, first, level)
  }
}

// `before` is a choice among `had`, and `after` has no room for any of `left`. If `left` is as long
// as `had` and no more crowded, then `after` is as long as `before`.
pub proof fn uncrowded_is_no_less_spread(
  rule: Rule,
  had: [Disk],
  left: [Disk],
  before: [Disk],
  after: [Disk],
) {
  require rule.allows(before), left.size >= had.size
  require every disk: Disk, level: Level { has_as_many(before, had, disk, level) }
  require every disk in before { left.has(disk) or inside(left, disk, :disk).size == 0 }
  require every disk in left {
    inside(left, disk, :disk).size <= 1 and not rule.admits(after, disk)
  }

  require every disk in left, level: Level { not rule.is_crowded(had, left, disk, level) }

  claim after.size >= before.size

  if after.size < rule.copies {
    // In a branch that's closed, `after` passes over no more of `left` than `before` did of `had`.
    prove every disk in left { is_made_up(left + before, had + after, disk) } by {
      level = widest_closed(rule, after, disk)
      prove inside(before, disk, level).size <= rule.limit(level)
      prove has_as_many(before, had, disk, level)
    }

    prove every disk in before { is_made_up(left + before, had + after, disk) } by {
      prove left.has(disk) or has_as_many(left + before, had + after, disk, :disk)
    }

    made_up_is_no_smaller(left + before, had + after)
  }
}

// A copy on this disk would add nothing to the spread, or would crowd the others.
spec fn Rule.is_no_help(self, had: [Disk], left: [Disk], apart: [Disk], disk: Disk) -> Bool {
  not @admits(apart, disk) or @crowds(had, left, disk)
}

// If no old copy could add to the spread without crowding, then the spread is as it was. To see
// that, keep all that crowd nothing. They add nothing to the spread, and make up the count.
proof fn no_help_is_as_spread(
  rule: Rule,
  had: [Disk],
  left: [Disk],
  before: [Disk],
  apart: [Disk],
) {
  require rule.may_follow(had, left), rule.allows(before), every disk in before { had.has(disk) }
  require every disk in left { not rule.admits(apart, disk) }
  require every disk in had { rule.is_no_help(had, left, apart, disk) }
  claim apart.size >= before.size
  decreases max(0, had.size - left.size)

  if left.size >= had.size {
    follower_is_as_spread(rule, had, left, before, apart)
  } else if had.first_where(disk => not left.has(disk) and not rule.crowds(had, left, disk))
      is some(kept) {
    one_more_may_follow(rule, had, left, kept)
    no_help_is_as_spread(rule, had, left + [kept], before, apart)
  } else {
    none_is_lost(had, left)
  }
}

proof fn follower_is_as_spread(
  rule: Rule,
  had: [Disk],
  left: [Disk],
  before: [Disk],
  apart: [Disk],
) {
  require rule.may_follow(had, left), rule.allows(before), every disk in before { had.has(disk) }
  require left.size >= had.size, every disk in left { not rule.admits(apart, disk) }
  claim apart.size >= before.size

  prove before.all_distinct(disk => disk)
  prove every disk: Disk, level: Level { has_as_many(before, had, disk, level) } by {
    pigeonhole(inside(before, disk, level), other => other, inside(had, disk, level))
  }

  prove every disk in left { inside(left, disk, :disk).size <= 1 } by {
    pigeonhole(inside(left, disk, :disk), other => other.id, [disk.id])
  }

  uncrowded_is_no_less_spread(rule, had, left, before, apart)
}
