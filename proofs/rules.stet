// Lemmas about rules. Since a rule's limits nest, the choices that it allows form a matroid, and
// that's why taking disks one at a time never leads to a dead end.

part of rules

pub proof fn adding_stays_allowed(rule: Rule, chosen: [Disk], disk: Disk) {
  require rule.allows(chosen), rule.admits(chosen, disk)
  claim rule.allows(chosen + [disk])

  prove every other: Disk, level: Level {
    inside(chosen + [disk], other, level).size <= rule.limit(level)
  } by {
    if are_together(disk, other, level) { same_branch(chosen, disk, other, level) }
  }
}

pub proof fn adding_makes_no_room(rule: Rule, chosen: [Disk], added: Disk) {
  claim not rule.admits(chosen + [added], added)
  claim every disk: Disk {
    if rule.admits(chosen + [added], disk) { rule.admits(chosen, disk) }
  }
}

spec fn outside(disks: [Disk], disk: Disk, level: Level) -> [Disk] {
  disks.filter(other => not are_together(other, disk, level))
}

// Branches nest, so of two that overlap, one is inside the other.
proof fn counts_in_branches(disks: [Disk], a: Disk, a_level: Level, b: Disk, b_level: Level) {
  spec all = inside(disks, b, b_level).size
  spec within = inside(inside(disks, a, a_level), b, b_level).size
  spec beyond = inside(outside(disks, a, a_level), b, b_level).size
  claim within + beyond == all
  claim if are_together(a, b, a_level) and Int(a_level) <= Int(b_level) { within == all }
  claim if not are_together(a, b, a_level) and not are_together(a, b, b_level) { beyond == all }
}

proof fn parts_are_allowed(rule: Rule, chosen: [Disk], disk: Disk, level: Level) {
  require rule.allows(chosen)
  claim rule.allows(inside(chosen, disk, level)), rule.allows(outside(chosen, disk, level))

  prove every other: Disk, at: Level {
    inside(inside(chosen, disk, level), other, at).size <= rule.limit(at)
      and inside(outside(chosen, disk, level), other, at).size <= rule.limit(at)
  } by {
    counts_in_branches(chosen, disk, level, other, at)
  }
}

// The widest branch of this disk's that's closed.
spec fn widest_closed(rule: Rule, chosen: [Disk], disk: Disk) -> Level {
  claim rule.is_closed(chosen, disk, result) == not rule.admits(chosen, disk)
  claim every level: Level {
    if rule.is_closed(chosen, disk, level) { Int(result) <= Int(level) }
  }

  if rule.is_closed(chosen, disk, :map) { return :map }
  if rule.is_closed(chosen, disk, :room) { return :room }
  if rule.is_closed(chosen, disk, :rack) { return :rack }
  if rule.is_closed(chosen, disk, :machine) { :machine } else { :disk }
}

pub proof fn same_branch(disks: [Disk], a: Disk, b: Disk, level: Level) {
  require are_together(a, b, level)
  claim inside(disks, a, level).size == inside(disks, b, level).size
}

// In a tree, a number is enough to tell which branch a disk is in.
pub proof fn closed_has_no_room(rule: Rule, chosen: [Disk], closed: Branches, disk: Disk) {
  require rule.has_no_room_in(chosen, closed), every other in chosen { equipment.nest(other, disk) }
  claim if closed.has(disk) or chosen.has(disk) { not rule.admits(chosen, disk) }

  prove every other in chosen, level: Level {
    if are_together(other, disk, level) and rule.is_closed(chosen, other, level) {
      rule.is_closed(chosen, disk, level)
    }
  } by {
    if are_together(other, disk, level) { same_branch(chosen, other, disk, level) }
  }
}

// A rule sees only where a disk stands, and not its weight.
pub proof fn admits_ignores_weight(rule: Rule, chosen: [Disk], a: Disk, b: Disk) {
  require are_together(a, b, :disk)
  claim rule.admits(chosen, a) == rule.admits(chosen, b)
}

// A choice that has no room for any disk of a rival choice is at least as large as the rival.
pub proof fn no_rival_is_larger(rule: Rule, chosen: [Disk], rival: [Disk]) {
  require rule.allows(rival), every disk in rival { not rule.admits(chosen, disk) }
  claim rival.size <= chosen.size
  decreases rival.size

  if rival.size > 0 {
    // The rival can't have more in a branch that's closed, so that branch is left out of both.
    first = rival[0]
    level = widest_closed(rule, chosen, first)
    prove rule.is_closed(chosen, first, level)
    prove inside(rival, first, level).size <= rule.limit(level)
    prove inside(rival, first, level).size <= inside(chosen, first, level).size
    prove every disk in outside(rival, first, level) {
      not rule.admits(outside(chosen, first, level), disk)
    } by {
      widest = widest_closed(rule, chosen, disk)
      if are_together(first, disk, widest) { same_branch(chosen, first, disk, widest) }
      prove not are_together(first, disk, widest)
      counts_in_branches(chosen, first, level, disk, widest)
      prove rule.is_closed(outside(chosen, first, level), disk, widest)
    }

    parts_are_allowed(rule, rival, first, level)
    no_rival_is_larger(rule, outside(chosen, first, level), outside(rival, first, level))
  }
}

// Such a choice has no room for any disk that the rival has no room for.
pub proof fn rival_has_room_too(rule: Rule, chosen: [Disk], rival: [Disk], disk: Disk) {
  require rule.allows(rival), every other in rival { not rule.admits(chosen, other) }
  require rule.admits(chosen, disk)
  claim rule.admits(rival, disk)

  level = widest_closed(rule, rival, disk)
  prove every other in inside(rival, disk, level) {
    not rule.admits(inside(chosen, disk, level), other)
  } by {
    widest = widest_closed(rule, chosen, other)
    if are_together(disk, other, widest) { same_branch(chosen, disk, other, widest) }
    counts_in_branches(chosen, disk, level, other, widest)
  }

  parts_are_allowed(rule, rival, disk, level)
  no_rival_is_larger(rule, inside(chosen, disk, level), inside(rival, disk, level))
}

proof fn keeping_adds_no_crowding(
  rule: Rule,
  had: [Disk],
  placed: [Disk],
  left: [Disk],
  kept: Disk,
) {
  require rule.adds_no_crowding(had, placed, left)
  require not rule.crowds(had, left, kept)
  claim rule.adds_no_crowding(had, placed, left + [kept])

  prove every disk: Disk, level: Level {
    if are_together(kept, disk, level) { not rule.is_crowded(had, left + [kept], disk, level) }
  } by {
    same_branch(left + [kept], kept, disk, level)
    same_branch(had, kept, disk, level)
  }
}

proof fn none_is_lost(had: [Disk], left: [Disk]) {
  require every disk in had { left.has(disk) or is_made_up(had, left, disk) }
  claim if had.all_distinct(disk => disk.id) { left.size >= had.size }

  if had.all_distinct(disk => disk.id) {
    prove every disk in had { is_made_up(had, left, disk) } by {
      pigeonhole(inside(had, disk, :disk), other => other.id, [disk.id])
    }

    made_up_is_no_smaller(had, left)
  }
}

// Only a new copy can make up for one that's given up.
proof fn part_is_not_made_up(had: [Disk], left: [Disk]) {
  spec is_part = left.all_distinct(disk => disk) and every disk in left { had.has(disk) }
  claim if is_part {
    every disk in had { left.has(disk) or not is_made_up(had, left, disk) }
  }

  if is_part {
    prove every disk: Disk, level: Level {
      if had.has(disk) and not left.has(disk) { not has_as_many(had, left, disk, level) }
    } by {
      pigeonhole(inside(left, disk, level) + [disk], other => other, inside(had, disk, level))
    }
  }
}

// The widest branch of this disk's that's left with as many copies as it had.
spec fn widest_made_up(had: [Disk], left: [Disk], disk: Disk) -> Level {
  claim has_as_many(had, left, disk, result) == is_made_up(had, left, disk)
  claim every level: Level {
    if has_as_many(had, left, disk, level) { Int(result) <= Int(level) }
  }

  if has_as_many(had, left, disk, :map) { return :map }
  if has_as_many(had, left, disk, :room) { return :room }
  if has_as_many(had, left, disk, :rack) { return :rack }
  if has_as_many(had, left, disk, :machine) { :machine } else { :disk }
}

// If every old copy is in a branch that has lost nothing, then neither has the whole map.
proof fn made_up_is_no_smaller(had: [Disk], left: [Disk]) {
  require every disk in had { is_made_up(had, left, disk) }
  claim left.size >= had.size
  decreases had.size

  if had.size > 0 {
    // The widest such branches don't overlap, so one of them is left out of both lists.
    first = had[0]
    level = widest_made_up(had, left, first)
    prove every disk in outside(had, first, level) {
      is_made_up(outside(had, first, level), outside(left, first, level), disk)
    } by {
      widest = widest_made_up(had, left, disk)
      if are_together(first, disk, widest) {
        same_branch(had, first, disk, widest)
        same_branch(left, first, disk, widest)
      }

      counts_in_branches(had, first, level, disk, widest)
      counts_in_branches(left, first, level, disk, widest)
    }

    made_up_is_no_smaller(outside(had, first, level), outside(left, first, level))
    both_sides(had, first, level)
    both_sides(left, first, level)
  }
}

proof fn both_sides(disks: [Disk], disk: Disk, level: Level) {
  claim inside(disks, disk, level).size + outside(disks, disk, level).size == disks.size
}

// `before` is a choice among `had`, and `after` has no room for any of `left`. If `left` is as long
// as `had` and no more crowded, then `after` is as long as `before`.
pub proof fn uncrowded_is_no_less_spread(
  rule: Rule,
  had: [Disk],
  left: [Disk],
  before: [Disk],
  after: [Disk],
) {
  require rule.allows(before), left.size >= had.size
  require every disk: Disk, level: Level { has_as_many(before, had, disk, level) }
  require every disk in before { left.has(disk) or inside(left, disk, :disk).size == 0 }
  require every disk in left {
    inside(left, disk, :disk).size <= 1 and not rule.admits(after, disk)
  }

  require every disk in left, level: Level { not rule.is_crowded(had, left, disk, level) }

  claim after.size >= before.size

  if after.size < rule.copies {
    // In a branch that's closed, `after` passes over no more of `left` than `before` did of `had`.
    prove every disk in left { is_made_up(left + before, had + after, disk) } by {
      level = widest_closed(rule, after, disk)
      prove inside(before, disk, level).size <= rule.limit(level)
      prove has_as_many(before, had, disk, level)
    }

    prove every disk in before { is_made_up(left + before, had + after, disk) } by {
      prove left.has(disk) or has_as_many(left + before, had + after, disk, :disk)
    }

    made_up_is_no_smaller(left + before, had + after)
  }
}

pub proof fn allowed_is_few(rule: Rule, chosen: [Disk]) {
  require rule.allows(chosen)
  claim chosen.size <= rule.copies
}

// A copy on this disk would add nothing to the spread, or would crowd the others.
spec fn Rule.is_no_help(self, had: [Disk], left: [Disk], apart: [Disk], disk: Disk) -> Bool {
  not @admits(apart, disk) or @crowds(had, left, disk)
}

proof fn one_more_may_follow(rule: Rule, had: [Disk], left: [Disk], kept: Disk) {
  require had.has(kept), not left.has(kept), not rule.crowds(had, left, kept)
  claim if rule.may_follow(had, left) { rule.may_follow(had, left + [kept]) }
  claim every disk: Disk {
    if rule.crowds(had, left, disk) { rule.crowds(had, left + [kept], disk) }
  }

  if rule.may_follow(had, left) { keeping_adds_no_crowding(rule, had, [], left, kept) }
}

// If no old copy could add to the spread without crowding, then the spread is as it was. To see
// that, keep all that crowd nothing. They add nothing to the spread, and make up the count.
proof fn no_help_is_as_spread(
  rule: Rule,
  had: [Disk],
  left: [Disk],
  before: [Disk],
  apart: [Disk],
) {
  require rule.may_follow(had, left), rule.allows(before), every disk in before { had.has(disk) }
  require every disk in left { not rule.admits(apart, disk) }
  require every disk in had { rule.is_no_help(had, left, apart, disk) }
  claim apart.size >= before.size
  decreases max(0, had.size - left.size)

  if left.size >= had.size {
    follower_is_as_spread(rule, had, left, before, apart)
  } else if had.first_where(disk => not left.has(disk) and not rule.crowds(had, left, disk))
      is some(kept) {
    one_more_may_follow(rule, had, left, kept)
    no_help_is_as_spread(rule, had, left + [kept], before, apart)
  } else {
    none_is_lost(had, left)
  }
}

proof fn follower_is_as_spread(
  rule: Rule,
  had: [Disk],
  left: [Disk],
  before: [Disk],
  apart: [Disk],
) {
  require rule.may_follow(had, left), rule.allows(before), every disk in before { had.has(disk) }
  require left.size >= had.size, every disk in left { not rule.admits(apart, disk) }
  claim apart.size >= before.size

  prove before.all_distinct(disk => disk)
  prove every disk: Disk, level: Level { has_as_many(before, had, disk, level) } by {
    pigeonhole(inside(before, disk, level), other => other, inside(had, disk, level))
  }

  prove every disk in left { inside(left, disk, :disk).size <= 1 } by {
    pigeonhole(inside(left, disk, :disk), other => other.id, [disk.id])
  }

  uncrowded_is_no_less_spread(rule, had, left, before, apart)
}

pub proof fn spread_is_no_larger(rule: Rule, disks: [Disk], spread: Int, chosen: [Disk]) {
  require rule.has_spread(disks, spread), every disk in disks { not rule.admits(chosen, disk) }
  claim spread <= chosen.size

  prove every apart: List<Disk> {
    if rule.allows(apart) and every disk in apart { disks.has(disk) } { apart.size <= chosen.size }
  } by {
    no_rival_is_larger(rule, chosen, apart)
  }
}

pub proof fn part_has_no_more(disks: [Disk], part: [Disk]) {
  require part.all_distinct(disk => disk), every disk in part { disks.has(disk) }
  claim every disk: Disk, level: Level {
    inside(part, disk, level).size <= inside(disks, disk, level).size
  } by {
    pigeonhole(inside(part, disk, level), other => other, inside(disks, disk, level))
  }
}
