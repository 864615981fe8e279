// Lemmas about placements. They tie the rules, in the spec's words, to what a race claims.

part of proved

// In a tree, one number is enough to name a branch.
proof fn branch_counts(map: [Disk], held: [Disk], disk: Disk) {
  require equipment.is_tree(map), map.has(disk), every other in held { map.has(other) }
  claim rules.inside(held, disk, :map).size == held.size
  claim rules.inside(held, disk, :room).size == held.count(other => other.room == disk.room)
  claim rules.inside(held, disk, :rack).size == held.count(other => other.rack == disk.rack)
  claim rules.inside(held, disk, :machine).size
    == held.count(other => other.machine == disk.machine)
  claim rules.inside(held, disk, :disk).size == held.count(other => other.id == disk.id)
}

proof fn reordered_tree(map: [Disk], reordered: [Disk]) {
  require is_permutation(map, reordered), equipment.is_tree(map)
  claim equipment.is_tree(reordered)
}

proof fn allowed_is_obeying(map: [Disk], rule: Rule, held: [Disk]) {
  require equipment.is_tree(map), rule.allows(held)
  require every disk in held { map.has(disk) and disk.takes_copies() }
  claim obeys(map, rule, held)

  allowed_is_apart(map, rule, held)
}

proof fn allowed_is_apart(map: [Disk], rule: Rule, held: [Disk]) {
  require equipment.is_tree(map), rule.allows(held), every disk in held { map.has(disk) }
  claim are_apart(rule, held)

  prove every disk in held {
    held.size <= rule.copies
      and held.count(other => other.id == disk.id) == 1
      and is_within(held.count(other => other.room == disk.room), rule.max_per_room)
      and is_within(held.count(other => other.rack == disk.rack), rule.max_per_rack)
      and is_within(held.count(other => other.machine == disk.machine), rule.max_per_machine)
  } by {
    branch_counts(map, held, disk)
  }
}

proof fn obeying_is_allowed(map: [Disk], rule: Rule, held: [Disk]) {
  require equipment.is_tree(map), obeys(map, rule, held)
  claim rule.allows(held)

  apart_is_allowed(map, rule, held)
}

proof fn apart_is_allowed(map: [Disk], rule: Rule, held: [Disk]) {
  require equipment.is_tree(map), are_apart(rule, held), every disk in held { map.has(disk) }
  claim rule.allows(held)

  prove every disk: Disk, level: Level {
    rules.inside(held, disk, level).size <= rule.limit(level)
  } by {
    if rules.inside(held, disk, level).first() is some(member) {
      rules.same_branch(held, member, disk, level)
      branch_counts(map, held, member)
    }
  }
}

proof fn obeying_is_admitted(map: [Disk], rule: Rule, held: [Disk], disk: Disk) {
  require equipment.is_tree(map), obeys(map, rule, held + [disk])
  claim disk.takes_copies(), rule.admits(held, disk)

  obeying_is_allowed(map, rule, held + [disk])
}

// A placement names only disks of the map that take copies, and each just once.
proof fn placed_disks(map: [Disk], rule: Rule, layout: Layout, object: u64) {
  require layout.is_for(map, rule)
  claim if layout.place(object) returns placement {
    placement.disks.all_distinct(id => id)
      and every id in placement.disks { map.any(disk => disk.id == id and not disk.is_failed) }
  }

  claim if layout.place(object) returns placement {
    every disk in map {
      if placement.disks.has(disk.id) { layout.race.disks.has(disk) }
    }
  }

  if layout.race.winners(scoring.seed_of(object)) returns held {
    prove every disk in held { map.has(disk) and layout.race.disks.has(disk) }
    allowed_is_obeying(map, rule, held)
    counted_once(held)
  }
}

proof fn shortfall_is_not_negative(layout: Layout, object: u64) {
  claim layout.place(object).shortfall >= 0

  if layout.race.winners(scoring.seed_of(object)) returns winners {
    rules.allowed_is_few(layout.race.rule, winners)
  }
}

// Compares two layouts of a rule, where each disk that the second can choose is in the first, with
// at least as much weight.
proof fn compare_layouts(map: [Disk], reduced: [Disk], before: Layout, after: Layout, object: u64) {
  require equipment.is_tree(map), equipment.is_tree(reduced), before.race.rule == after.race.rule
  require before.race.disks == map.filter(disk => disk.takes_copies())
  require after.race.disks == reduced.filter(disk => disk.takes_copies())
  require every disk in after.race.disks {
    any original in before.race.disks { race.is_no_lighter(original, disk) }
  }

  claim if before.place(object) returns held and after.place(object) returns wanted {
    wanted.disks.size <= held.disks.size
  }

  claim if before.place(object) returns held and after.place(object) returns wanted {
    every disk in after.race.disks {
      if before.race.disks.has(disk) and held.disks.has(disk.id) { wanted.disks.has(disk.id) }
    }
  }

  claim if before.place(object) returns held and after.place(object) returns wanted {
    if every disk in before.race.disks {
      after.race.disks.has(disk) or not held.disks.has(disk.id)
    } {
      wanted == held
    }
  }

  seed = scoring.seed_of(object)
  if before.race.winners(seed) returns winners and after.race.winners(seed) returns new_winners {
    rerun = race.Rerun {
      rule: before.race.rule,
      seed,
      disks: before.race.disks,
      winners,
      remaining: after.race.disks,
      new_winners,
    }

    prove every a in before.race.disks, b in before.race.disks { a.id != b.id or a == b }
    prove every disk in winners { before.race.disks.has(disk) }

    race.no_more_winners(rerun)
    race.remaining_winners_win_again(rerun)
    if every disk in winners { after.race.disks.has(disk) } {
      race.same_winners_if_all_remain(rerun)
    }
  }
}

proof fn winners_are_the_placement(map: [Disk], rule: Rule, object: u64, held: [Disk]) {
  spec disks = map.filter(disk => disk.takes_copies())

  require equipment.is_tree(map), race.are_winners(disks, rule, scoring.seed_of(object), held)

  claim is_the_placement(map, rule, object, held)

  allowed_is_obeying(map, rule, held)
  prove every disk in map { not obeys(map, rule, held + [disk]) } by {
    if obeys(map, rule, held + [disk]) { obeying_is_admitted(map, rule, held, disk) }
  }

  prove every disk in map {
    every at, chosen in held {
      if obeys(map, rule, held[..at] + [disk]) { not formula.is_ahead(object, disk, chosen) }
    }
  } by {
    race.none_is_ahead(disks, rule, object, held, at, disk)
  }
}

proof fn start_obeys(map: [Disk], rule: Rule, held: [Disk], at: Int) {
  require equipment.is_tree(map), obeys(map, rule, held), 0 <= at < held.size
  claim obeys(map, rule, held[..at] + [held[at]]), map.has(held[at]), held[at].weight > 0

  obeying_is_allowed(map, rule, held)
  allowed_is_obeying(map, rule, held[..at + 1])
}

proof fn placements_start_alike(
  map: [Disk],
  rule: Rule,
  object: u64,
  one: [Disk],
  other: [Disk],
  count: Int,
) {
  require equipment.is_tree(map), 0 <= count <= one.size, count <= other.size
  require is_the_placement(map, rule, object, one), is_the_placement(map, rule, object, other)
  claim one[..count] == other[..count]
  decreases count

  if count > 0 {
    at = count - 1
    placements_start_alike(map, rule, object, one, other, at)

    // Either next disk could have been the other's, so neither is ahead, and they're the same.
    start_obeys(map, rule, one, at)
    start_obeys(map, rule, other, at)
  }
}
