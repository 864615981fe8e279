// Lemmas about rules. Since a rule's limits nest, the choices that it allows form a matroid, and
// that's why taking disks one at a time never leads to a dead end.

part of rules

spec fn outside(disks: [Disk], disk: Disk, level: Level) -> [Disk] {
  disks.filter(other => not are_together(other, disk, level))
}

pub proof fn same_branch(disks: [Disk], a: Disk, b: Disk, level: Level) {
  require are_together(a, b, level)
  claim inside(disks, a, level).size == inside(disks, b, level).size
}

proof fn both_sides(disks: [Disk], disk: Disk, level: Level) {
  claim inside(disks, disk, level).size + outside(disks, disk, level).size == disks.size
}

// Branches nest, so of two that overlap, one is inside the other.
proof fn counts_in_branches(disks: [Disk], a: Disk, a_level: Level, b: Disk, b_level: Level) {
  spec all = inside(disks, b, b_level).size
  spec within = inside(inside(disks, a, a_level), b, b_level).size
  spec beyond = inside(outside(disks, a, a_level), b, b_level).size
  claim within + beyond == all
  claim if are_together(a, b, a_level) and Int(a_level) <= Int(b_level) { within == all }
  claim if not are_together(a, b, a_level) and not are_together(a, b, b_level) { beyond == all }
}

pub proof fn part_has_no_more(disks: [Disk], part: [Disk]) {
  require part.all_distinct(disk => disk), every disk in part { disks.has(disk) }
  claim every disk: Disk, level: Level {
    inside(part, disk, level).size <= inside(disks, disk, level).size
  } by {
    pigeonhole(inside(part, disk, level), other => other, inside(disks, disk, level))
  }
}

pub proof fn allowed_is_few(rule: Rule, chosen: [Disk]) {
  require rule.allows(chosen)
  claim chosen.size <= rule.copies
}

pub proof fn adding_stays_allowed(rule: Rule, chosen: [Disk], disk: Disk) {
  require rule.allows(chosen), rule.admits(chosen, disk)
  claim rule.allows(chosen + [disk])

  prove every other: Disk, level: Level {
    inside(chosen + [disk], other, level).size <= rule.limit(level)
  } by {
    if are_together(disk, other, level) { same_branch(chosen, disk, other, level) }
  }
}

pub proof fn adding_makes_no_room(rule: Rule, chosen: [Disk], added: Disk) {
  claim not rule.admits(chosen + [added], added)
  claim every disk: Disk {
    if rule.admits(chosen + [added], disk) { rule.admits(chosen, disk) }
  }
}

proof fn parts_are_allowed(rule: Rule, chosen: [Disk], disk: Disk, level: Level) {
  require rule.allows(chosen)
  claim rule.allows(inside(chosen, disk, level)), rule.allows(outside(chosen, disk, level))

  prove every other: Disk, at: Level {
    inside(inside(chosen, disk, level), other, at).size <= rule.limit(at)
      and inside(outside(chosen, disk, level), other, at).size <= rule.limit(at)
  } by {
    counts_in_branches(chosen, disk, level, other, at)
  }
}

// The widest branch of this disk's that's closed.
spec fn widest_closed(rule: Rule, chosen: [Disk], disk: Disk) -> Level {
  claim rule.is_closed(chosen, disk, result) == not rule.admits(chosen, disk)
  claim every level: Level {
    if rule.is_closed(chosen, disk, level) { Int(result) <= Int(level) }
  }

  if rule.is_closed(chosen, disk, :map) { return :map }
  if rule.is_closed(chosen, disk, :room) { return :room }
  if rule.is_closed(chosen, disk, :rack) { return :rack }
  if rule.is_closed(chosen, disk, :machine) { :machine } else { :disk }
}

// In a tree, a number is enough to tell which branch a disk is in.
pub proof fn closed_has_no_room(rule: Rule, chosen: [Disk], closed: Branches, disk: Disk) {
  require rule.has_no_room_in(chosen, closed), every other in chosen { equipment.nest(other, disk) }
  claim if closed.has(disk) or chosen.has(disk) { not rule.admits(chosen, disk) }

  prove every other in chosen, level: Level {
    if are_together(other, disk, level) and rule.is_closed(chosen, other, level) {
      rule.is_closed(chosen, disk, level)
    }
  } by {
    if are_together(other, disk, level) { same_branch(chosen, other, disk, level) }
  }
}

// A rule sees only where a disk stands, and not its weight.
pub proof fn admits_ignores_weight(rule: Rule, chosen: [Disk], a: Disk, b: Disk) {
  require are_together(a, b, :disk)
  claim rule.admits(chosen, a) == rule.admits(chosen, b)
}

// A choice that has no room for any disk of a rival choice is at least as large as the rival.
pub proof fn no_rival_is_larger(rule: Rule, chosen: [Disk], rival: [Disk]) {
  require rule.allows(rival), every disk in rival { not rule.admits(chosen, disk) }
  claim rival.size <= chosen.size
  decreases rival.size

  if rival.size > 0 {
    // The rival can't have more in a branch that's closed, so that branch is left out of both.
    first = rival[0]
    level = widest_closed(rule, chosen, first)
    prove rule.is_closed(chosen, first, level)
    prove inside(rival, first, level).size <= rule.limit(level)
    prove inside(rival, first, level).size <= inside(chosen, first, level).size
    prove every disk in outside(rival, first, level) {
      not rule.admits(outside(chosen, first, level), disk)
    } by {
      widest = widest_closed(rule, chosen, disk)
      if are_together(first, disk, widest) { same_branch(chosen, first, disk, widest) }
      prove not are_together(first, disk, widest)
      counts_in_branches(chosen, first, level, disk, widest)
      prove rule.is_closed(outside(chosen, first, level), disk, widest)
    }

    parts_are_allowed(rule, rival, first, level)
    no_rival_is_larger(rule, outside(chosen, first, level), outside(rival, first, level))
  }
}

// Such a choice has no room for any disk that the rival has no room for.
pub proof fn rival_has_room_too(rule: Rule, chosen: [Disk], rival: [Disk], disk: Disk) {
  require rule.allows(rival), every other in rival { not rule.admits(chosen, other) }
  require rule.admits(chosen, disk)
  claim rule.admits(rival, disk)

  level = widest_closed(rule, rival, disk)
  prove every other in inside(rival, disk, level) {
    not rule.admits(inside(chosen, disk, level), other)
  } by {
    widest = widest_closed(rule, chosen, other)
    if are_together(disk, other, widest) { same_branch(chosen, disk, other, widest) }
    counts_in_branches(chosen, disk, level, other, widest)
  }

  parts_are_allowed(rule, rival, disk, level)
  no_rival_is_larger(rule, inside(chosen, disk, level), inside(rival, disk, level))
}

pub proof fn spread_is_no_larger(rule: Rule, disks: [Disk], spread: Int, chosen: [Disk]) {
  require rule.has_spread(disks, spread), every disk in disks { not rule.admits(chosen, disk) }
  claim spread <= chosen.size

  prove every apart: List<Disk> {
    if rule.allows(apart) and every disk in apart { disks.has(disk) } { apart.size <= chosen.size }
  } by {
    no_rival_is_larger(rule, chosen, apart)
  }
}
