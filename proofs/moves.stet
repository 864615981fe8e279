// Lemmas about a move's steps, which show that they do no harm.

part of proved

// The move goes from the disks in `was` to those in `now`. It may give up other disks too, as a
// repair does those whose copies aren't working.
spec fn is_move(map: [Disk], was: [u32], now: [u32], move: Move) -> Bool {
  (every id in was { now.has(id) or move.from.has(id) })
    and (every id in move.from { not now.has(id) })
    and move.from.size >= was.filter(id => not now.has(id)).size
    and move.to == now.filter(id => not was.has(id))
    and move.sources.all_distinct(id => id)
    and (every id in move.sources { was.has(id) })
    and every disk in map {
      disk.is_failed or move.sources.has(disk.id) == was.has(disk.id)
    }
}

// It does no harm to be left with just a placement that's whole, or as large as the old one, or
// that follows one with no working copy.
proof fn placement_is_harmless(
  map: [Disk],
  rule: Rule,
  was: [u32],
  now: [u32],
  ids: [u32],
  winners: [Disk],
) {
  spec had = working_copies(map, was)
  spec left = working_copies(map, ids)

  require equipment.is_tree(map), rule.allows(winners), are_copies(map, now, winners)
  require work_alike(map, now, ids)
  require winners.size == rule.copies or winners.size >= was.size or had.size == 0

  claim is_harmless(map, rule, was, ids), winners.size == rule.copies or left.size >= had.size

  same_counts(map, ids, winners)
  pigeonhole(had, disk => disk.id, was)
  prove every disk in left { is_uncrowded(rule, had, left, disk) } by {
    branch_counts(map, left, disk)
  }
}

proof fn move_is_harmless(
  map: [Disk],
  rule: Rule,
  layout: Layout,
  was: [u32],
  now: [u32],
  winners: [Disk],
  steps: Steps,
) {
  spec move = steps.move
  spec ids = finished(was, steps)

  require layout.is_for(map, rule)
  require was.all_distinct(id => id), now.all_distinct(id => id), is_move(map, was, now, move)
  require rule.allows(winners), are_copies(map, now, winners), winners.size == now.size
  require move.shortfall == rule.copies - now.size

  claim if layout.move_deletions(move) returns deleted and deleted == steps.to_delete {
    is_harmless(map, rule, was, ids) and (move.shortfall == 0 or loses_none(map, was, ids))
  }

  if layout.move_deletions(move) returns deleted and deleted == steps.to_delete {
    if move.sources.is_empty() or move.shortfall == 0 or move.to.size >= move.from.size {
      replaced_is_no_smaller(was, now)
      prove work_alike(map, now, ids)
      placement_is_harmless(map, rule, was, now, ids, winners)
    } else {
      wanted = move.sources.filter(id => not move.from.has(id)) + move.to
      staying_and_new(map, was, now, move)
      found_disks(map, rule, layout, move.sources)
      found_disks(map, rule, layout, wanted)
      if layout.disks_of(move.sources) returns had
          and layout.disks_of(wanted) returns placed
          and layout.race.rule.survivors(had, placed) returns left {
        copies_by_other_ids(map, move.sources, was, had)
        copies_by_other_ids(map, wanted, now, placed)
        deletes_all_but_survivors(map, rule, layout, move, left)
        survivors_are_what_is_left(map, was, now, steps, had, placed, left)
        survivors_are_harmless(map, rule, was, now, ids, had, placed, winners, left)
      }
    }
  }
}

proof fn deletes_all_but_survivors(
  map: [Disk],
  rule: Rule,
  layout: Layout,
  move: Move,
  left: [Disk],
) {
  spec wanted = move.sources.filter(id => not move.from.has(id)) + move.to

  require layout.is_for(map, rule)
  require not move.sources.is_empty(), move.shortfall != 0, move.to.size < move.from.size
  require left == layout.race.rule.survivors(layout.disks_of(move.sources), layout.disks_of(wanted))

  claim if layout.move_deletions(move) returns deleted {
    every disk in map {
      disk.is_failed
        or deleted.has(disk.id)
          == (move.from.has(disk.id) and move.sources.has(disk.id) and not left.has(disk))
    }
  }
}

proof fn staying_and_new(map: [Disk], was: [u32], now: [u32], move: Move) {
  spec wanted = move.sources.filter(id => not move.from.has(id)) + move.to

  require now.all_distinct(id => id), is_move(map, was, now, move)

  claim wanted.all_distinct(id => id), work_alike(map, wanted, now)
}

proof fn survivors_are_what_is_left(
  map: [Disk],
  was: [u32],
  now: [u32],
  steps: Steps,
  had: [Disk],
  placed: [Disk],
  left: [Disk],
) {
  require is_move(map, was, now, steps.move),
    are_copies(map, was, had),
    are_copies(map, now, placed)
  require left.all_distinct(disk => disk), every disk in placed { left.has(disk) }
  require every disk in left { placed.has(disk) or had.has(disk) }
  require every disk in map {
    disk.is_failed
      or steps.to_delete.has(disk.id)
        == (was.has(disk.id) and not now.has(disk.id) and not left.has(disk))
  }

  claim are_copies(map, finished(was, steps), left)
}

proof fn survivors_are_harmless(
  map: [Disk],
  rule: Rule,
  was: [u32],
  now: [u32],
  ids: [u32],
  old_disks: [Disk],
  placed: [Disk],
  winners: [Disk],
  survivors: [Disk],
) {
  spec had = working_copies(map, was)
  spec left = working_copies(map, ids)

  require equipment.is_tree(map), rule.allows(winners)
  require are_copies(map, was, old_disks), are_copies(map, ids, survivors)
  require are_copies(map, now, placed), are_copies(map, now, winners)
  require rule.adds_no_crowding(old_disks, placed, survivors), survivors.size >= old_disks.size

  claim is_harmless(map, rule, was, ids), left.size >= had.size

  same_counts(map, was, old_disks)
  same_counts(map, ids, survivors)
  same_counts(map, now, placed)
  same_counts(map, now, winners)
  prove every disk in left { is_uncrowded(rule, had, left, disk) } by {
    branch_counts(map, left, disk)
    branch_counts(map, had, disk)
  }
}

proof fn no_write_no_deletion(map: [Disk], rule: Rule, layout: Layout, move: Move) {
  require layout.is_for(map, rule)
  require move.to.is_empty(), move.shortfall != 0, move.sources.all_distinct(id => id)
  claim if layout.move_deletions(move) returns deleted { deleted.is_empty() }

  staying = move.sources.filter(id => not move.from.has(id)) + move.to
  prove staying.all_distinct(id => id)
  found_disks(map, rule, layout, move.sources)
  found_disks(map, rule, layout, staying)
  if layout.disks_of(move.sources) returns had
      and layout.disks_of(staying) returns placed
      and layout.race.rule.survivors(had, placed) returns left {
    prove every disk in placed { had.has(disk) }
    prove every disk in had { left.has(disk) }
    if layout.move_deletions(move) returns deleted and deleted.first() is some(id) {
      prove move.to.size < move.from.size and not move.sources.is_empty()
      prove move.sources.has(id)
      prove any disk in map { disk.id == id and not disk.is_failed and not left.has(disk) }
    }
  }
}
