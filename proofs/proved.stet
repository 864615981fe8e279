// Lemmas that tie the rules, in the spec's words, to what the modules claim.

part of proved

// In a tree, one number is enough to name a branch.
proof fn branch_counts(map: [Disk], held: [Disk], disk: Disk) {
  require equipment.is_tree(map), map.has(disk), every other in held { map.has(other) }
  claim rules.inside(held, disk, :map).size == held.size
  claim rules.inside(held, disk, :room).size == held.count(other => other.room == disk.room)
  claim rules.inside(held, disk, :rack).size == held.count(other => other.rack == disk.rack)
  claim rules.inside(held, disk, :machine).size
    == held.count(other => other.machine == disk.machine)
  claim rules.inside(held, disk, :disk).size == held.count(other => other.id == disk.id)
}

proof fn allowed_is_obeying(map: [Disk], rule: Rule, held: [Disk]) {
  require equipment.is_tree(map), rule.allows(held)
  require every disk in held { map.has(disk) and disk.takes_copies() }
  claim obeys(map, rule, held)

  allowed_is_apart(map, rule, held)
}

proof fn allowed_is_apart(map: [Disk], rule: Rule, held: [Disk]) {
  require equipment.is_tree(map), rule.allows(held), every disk in held { map.has(disk) }
  claim are_apart(rule, held)

  prove every disk in held {
    held.size <= rule.copies
      and held.count(other => other.id == disk.id) == 1
      and is_within(held.count(other => other.room == disk.room), rule.max_per_room)
      and is_within(held.count(other => other.rack == disk.rack), rule.max_per_rack)
      and is_within(held.count(other => other.machine == disk.machine), rule.max_per_machine)
  } by {
    branch_counts(map, held, disk)
  }
}

proof fn obeying_is_allowed(map: [Disk], rule: Rule, held: [Disk]) {
  require equipment.is_tree(map), obeys(map, rule, held)
  claim rule.allows(held)

  apart_is_allowed(map, rule, held)
}

proof fn apart_is_allowed(map: [Disk], rule: Rule, held: [Disk]) {
  require equipment.is_tree(map), are_apart(rule, held), every disk in held { map.has(disk) }
  claim rule.allows(held)

  prove every disk: Disk, level: Level {
    rules.inside(held, disk, level).size <= rule.limit(level)
  } by {
    if rules.inside(held, disk, level).first() is some(member) {
      rules.same_branch(held, member, disk, level)
      branch_counts(map, held, member)
    }
  }
}

// Compares two layouts of a rule, where each disk that the second can choose is in the first, with
// at least as much weight.
proof fn compare_layouts(map: [Disk], reduced: [Disk], before: Layout, after: Layout, object: u64) {
  require equipment.is_tree(map), equipment.is_tree(reduced), before.race.rule == after.race.rule
  require before.race.disks == map.filter(disk => disk.takes_copies())
  require after.race.disks == reduced.filter(disk => disk.takes_copies())
  require every disk in after.race.disks {
    any original in before.race.disks { race.is_no_lighter(original, disk) }
  }

  claim if before.place(object) returns held and after.place(object) returns wanted {
    wanted.disks.size <= held.disks.size
  }

  claim if before.place(object) returns held and after.place(object) returns wanted {
    every disk in after.race.disks {
      if before.race.disks.has(disk) and held.disks.has(disk.id) { wanted.disks.has(disk.id) }
    }
  }

  claim if before.place(object) returns held and after.place(object) returns wanted {
    if every disk in before.race.disks {
      after.race.disks.has(disk) or not held.disks.has(disk.id)
    } {
      wanted == held
    }
  }

  seed = scoring.seed_of(object)
  if before.race.winners(seed) returns winners and after.race.winners(seed) returns new_winners {
    rerun = race.Rerun {
      rule: before.race.rule,
      seed,
      disks: before.race.disks,
      winners,
      remaining: after.race.disks,
      new_winners,
    }

    prove every a in before.race.disks, b in before.race.disks { a.id != b.id or a == b }
    prove every disk in winners { before.race.disks.has(disk) }

    race.no_more_winners(rerun)
    race.remaining_winners_win_again(rerun)
    if every disk in winners { after.race.disks.has(disk) } {
      race.same_winners_if_all_remain(rerun)
    }
  }
}

proof fn reordered_tree(map: [Disk], reordered: [Disk]) {
  require is_permutation(map, reordered), equipment.is_tree(map)
  claim equipment.is_tree(reordered)
}

proof fn obeying_is_admitted(map: [Disk], rule: Rule, held: [Disk], disk: Disk) {
  require equipment.is_tree(map), obeys(map, rule, held + [disk])
  claim disk.takes_copies(), rule.admits(held, disk)

  obeying_is_allowed(map, rule, held + [disk])
}

proof fn winners_are_the_placement(map: [Disk], rule: Rule, object: u64, held: [Disk]) {
  spec disks = map.filter(disk => disk.takes_copies())

  require equipment.is_tree(map), race.are_winners(disks, rule, scoring.seed_of(object), held)

  claim is_the_placement(map, rule, object, held)

  allowed_is_obeying(map, rule, held)
  prove every disk in map { not obeys(map, rule, held + [disk]) } by {
    if obeys(map, rule, held + [disk]) { obeying_is_admitted(map, rule, held, disk) }
  }

  prove every disk in map {
    every at, chosen in held {
      if obeys(map, rule, held[..at] + [disk]) { not formula.is_ahead(object, disk, chosen) }
    }
  } by {
    race.none_is_ahead(disks, rule, object, held, at, disk)
  }
}

proof fn start_obeys(map: [Disk], rule: Rule, held: [Disk], at: Int) {
  require equipment.is_tree(map), obeys(map, rule, held), 0 <= at < held.size
  claim obeys(map, rule, held[..at] + [held[at]]), map.has(held[at]), held[at].weight > 0

  obeying_is_allowed(map, rule, held)
  allowed_is_obeying(map, rule, held[..at + 1])
}

proof fn placements_start_alike(
  map: [Disk],
  rule: Rule,
  object: u64,
  one: [Disk],
  other: [Disk],
  count: Int,
) {
  require equipment.is_tree(map), 0 <= count <= one.size, count <= other.size
  require is_the_placement(map, rule, object, one), is_the_placement(map, rule, object, other)
  claim one[..count] == other[..count]
  decreases count

  if count > 0 {
    at = count - 1
    placements_start_alike(map, rule, object, one, other, at)

    // Either next disk could have been the other's, so neither is ahead, and they're the same.
    start_obeys(map, rule, one, at)
    start_obeys(map, rule, other, at)
  }
}

// A placement names only disks of the map that take copies, and each just once.
proof fn placed_disks(map: [Disk], rule: Rule, layout: Layout, object: u64) {
  require layout.is_for(map, rule)
  claim if layout.place(object) returns placement {
    placement.disks.all_distinct(id => id)
      and every id in placement.disks { map.any(disk => disk.id == id and not disk.is_failed) }
  }

  claim if layout.place(object) returns placement {
    every disk in map {
      if placement.disks.has(disk.id) { layout.race.disks.has(disk) }
    }
  }

  if layout.race.winners(scoring.seed_of(object)) returns held {
    prove every disk in held { map.has(disk) and layout.race.disks.has(disk) }
    allowed_is_obeying(map, rule, held)
    counted_once(held)
  }
}

proof fn counted_once(held: [Disk]) {
  require every disk in held { held.count(other => other.id == disk.id) == 1 }
  claim held.map(disk => disk.id).all_distinct(id => id)
}

// If a list doesn't shrink, it can't lose more ids than it gains.
proof fn one_arrival(was: [u32], now: [u32], id: u32) {
  spec left = was.filter(other => not now.has(other))
  spec arrived = now.filter(other => not was.has(other))

  require now.all_distinct(other => other), was.size <= now.size
  require every other in now { other == id or was.has(other) }

  claim left.size <= arrived.size, arrived.size == 0 or arrived == [id]

  pigeonhole(
    now.filter(other => was.has(other)),
    other => other,
    was.filter(other => now.has(other)),
  )
  pigeonhole(arrived, other => other, [id])
}

// The disks are the working ones among these ids, each once and in any order.
spec fn are_copies(map: [Disk], ids: [u32], disks: [Disk]) -> Bool {
  disks.all_distinct(disk => disk)
    and (every disk in disks { map.has(disk) and not disk.is_failed and ids.has(disk.id) })
    and every disk in map { disk.is_failed or not ids.has(disk.id) or disks.has(disk) }
}

proof fn same_counts(map: [Disk], ids: [u32], disks: [Disk]) {
  spec working = working_copies(map, ids)

  require equipment.is_tree(map), are_copies(map, ids, disks)

  claim disks.size == working.size
  claim every disk: Disk, level: Level {
    rules.inside(disks, disk, level).size == rules.inside(working, disk, level).size
  }

  same_size(disks, working)
  prove every disk: Disk, level: Level {
    rules.inside(disks, disk, level).size == rules.inside(working, disk, level).size
  } by {
    same_size(rules.inside(disks, disk, level), rules.inside(working, disk, level))
  }
}

proof fn same_size<T: Exact>(a: [T], b: [T]) {
  require a.all_distinct(item => item), b.all_distinct(item => item)
  require every item in a { b.has(item) }
  require every item in b { a.has(item) }
  claim a.size == b.size

  pigeonhole(a, item => item, b)
  pigeonhole(b, item => item, a)
}

proof fn replaced_is_no_smaller(was: [u32], now: [u32]) {
  require was.all_distinct(id => id)
  claim if now.filter(id => not was.has(id)).size >= was.filter(id => not now.has(id)).size {
    now.size >= was.size
  }

  pigeonhole(was.filter(id => now.has(id)), id => id, now.filter(id => was.has(id)))
}

proof fn found_disks(map: [Disk], rule: Rule, layout: Layout, ids: [u32]) {
  require layout.is_for(map, rule)
  require ids.all_distinct(id => id)
  claim if layout.disks_of(ids) returns disks {
    are_copies(map, ids, disks) and disks.all_distinct(disk => disk.id)
  }
}

proof fn winners_are_copies(map: [Disk], ids: [u32], winners: [Disk]) {
  require equipment.is_tree(map), every disk in winners { map.has(disk) and not disk.is_failed }
  require ids == winners.map(disk => disk.id), ids.all_distinct(id => id)
  claim are_copies(map, ids, winners)
}

// The move goes from the disks in `was` to those in `now`. It may give up other disks too, as a
// repair does those whose copies aren't working.
spec fn is_move(map: [Disk], was: [u32], now: [u32], move: Move) -> Bool {
  (every id in was { now.has(id) or move.from.has(id) })
    and (every id in move.from { not now.has(id) })
    and move.from.size >= was.filter(id => not now.has(id)).size
    and move.to == now.filter(id => not was.has(id))
    and move.sources.all_distinct(id => id)
    and (every id in move.sources { was.has(id) })
    and every disk in map {
      disk.is_failed or move.sources.has(disk.id) == was.has(disk.id)
    }
}

// The two lists name the same working disks.
spec fn work_alike(map: [Disk], a: [u32], b: [u32]) -> Bool {
  every disk in map { disk.is_failed or a.has(disk.id) == b.has(disk.id) }
}

proof fn copies_by_other_ids(map: [Disk], a: [u32], b: [u32], disks: [Disk]) {
  require are_copies(map, a, disks), work_alike(map, a, b)
  claim are_copies(map, b, disks)
}

// It does no harm to be left with just a placement that's whole, or as large as the old one, or
// that follows one with no working copy.
proof fn placement_is_harmless(
  map: [Disk],
  rule: Rule,
  was: [u32],
  now: [u32],
  ids: [u32],
  winners: [Disk],
) {
  spec had = working_copies(map, was)
  spec left = working_copies(map, ids)

  require equipment.is_tree(map), rule.allows(winners), are_copies(map, now, winners)
  require work_alike(map, now, ids)
  require winners.size == rule.copies or winners.size >= was.size or had.size == 0

  claim is_harmless(map, rule, was, ids), winners.size == rule.copies or left.size >= had.size

  same_counts(map, ids, winners)
  pigeonhole(had, disk => disk.id, was)
  prove every disk in left { is_uncrowded(rule, had, left, disk) } by {
    branch_counts(map, left, disk)
  }
}

spec fn loses_none(map: [Disk], was: [u32], ids: [u32]) -> Bool {
  working_copies(map, ids).size >= working_copies(map, was).size
}

proof fn move_is_harmless(
  map: [Disk],
  rule: Rule,
  layout: Layout,
  was: [u32],
  now: [u32],
  winners: [Disk],
  steps: Steps,
) {
  spec move = steps.move
  spec ids = finished(was, steps)

  require layout.is_for(map, rule)
  require was.all_distinct(id => id), now.all_distinct(id => id), is_move(map, was, now, move)
  require rule.allows(winners), are_copies(map, now, winners), winners.size == now.size
  require move.shortfall == rule.copies - now.size

  claim if layout.move_deletions(move) returns deleted and deleted == steps.to_delete {
    is_harmless(map, rule, was, ids) and (move.shortfall == 0 or loses_none(map, was, ids))
  }

  if layout.move_deletions(move) returns deleted and deleted == steps.to_delete {
    if move.sources.is_empty() or move.shortfall == 0 or move.to.size >= move.from.size {
      replaced_is_no_smaller(was, now)
      prove work_alike(map, now, ids)
      placement_is_harmless(map, rule, was, now, ids, winners)
    } else {
      wanted = move.sources.filter(id => not move.from.has(id)) + move.to
      staying_and_new(map, was, now, move)
      found_disks(map, rule, layout, move.sources)
      found_disks(map, rule, layout, wanted)
      if layout.disks_of(move.sources) returns had
          and layout.disks_of(wanted) returns placed
          and layout.race.rule.survivors(had, placed) returns left {
        copies_by_other_ids(map, move.sources, was, had)
        copies_by_other_ids(map, wanted, now, placed)
        deletes_all_but_survivors(map, rule, layout, move, left)
        survivors_are_what_is_left(map, was, now, steps, had, placed, left)
        survivors_are_harmless(map, rule, was, now, ids, had, placed, winners, left)
      }
    }
  }
}

proof fn deletes_all_but_survivors(
  map: [Disk],
  rule: Rule,
  layout: Layout,
  move: Move,
  left: [Disk],
) {
  spec wanted = move.sources.filter(id => not move.from.has(id)) + move.to

  require layout.is_for(map, rule)
  require not move.sources.is_empty(), move.shortfall != 0, move.to.size < move.from.size
  require left == layout.race.rule.survivors(layout.disks_of(move.sources), layout.disks_of(wanted))

  claim if layout.move_deletions(move) returns deleted {
    every disk in map {
      disk.is_failed
        or deleted.has(disk.id)
          == (move.from.has(disk.id) and move.sources.has(disk.id) and not left.has(disk))
    }
  }
}

proof fn staying_and_new(map: [Disk], was: [u32], now: [u32], move: Move) {
  spec wanted = move.sources.filter(id => not move.from.has(id)) + move.to

  require now.all_distinct(id => id), is_move(map, was, now, move)

  claim wanted.all_distinct(id => id), work_alike(map, wanted, now)
}

proof fn survivors_are_what_is_left(
  map: [Disk],
  was: [u32],
  now: [u32],
  steps: Steps,
  had: [Disk],
  placed: [Disk],
  left: [Disk],
) {
  require is_move(map, was, now, steps.move),
    are_copies(map, was, had),
    are_copies(map, now, placed)
  require left.all_distinct(disk => disk), every disk in placed { left.has(disk) }
  require every disk in left { placed.has(disk) or had.has(disk) }
  require every disk in map {
    disk.is_failed
      or steps.to_delete.has(disk.id)
        == (was.has(disk.id) and not now.has(disk.id) and not left.has(disk))
  }

  claim are_copies(map, finished(was, steps), left)
}

proof fn survivors_are_harmless(
  map: [Disk],
  rule: Rule,
  was: [u32],
  now: [u32],
  ids: [u32],
  old_disks: [Disk],
  placed: [Disk],
  winners: [Disk],
  survivors: [Disk],
) {
  spec had = working_copies(map, was)
  spec left = working_copies(map, ids)

  require equipment.is_tree(map), rule.allows(winners)
  require are_copies(map, was, old_disks), are_copies(map, ids, survivors)
  require are_copies(map, now, placed), are_copies(map, now, winners)
  require rule.adds_no_crowding(old_disks, placed, survivors), survivors.size >= old_disks.size

  claim is_harmless(map, rule, was, ids), left.size >= had.size

  same_counts(map, was, old_disks)
  same_counts(map, ids, survivors)
  same_counts(map, now, placed)
  same_counts(map, now, winners)
  prove every disk in left { is_uncrowded(rule, had, left, disk) } by {
    branch_counts(map, left, disk)
    branch_counts(map, had, disk)
  }
}
