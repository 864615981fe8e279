// Lemmas about repairs that wait. One starts from some of the copies that the whole move would
// leave, which crowd nothing, and keeps others until it has the count and the spread.

part of proved

proof fn deletes_while_waiting(layout: Layout, report: Report, repair: Repair) {
  spec move = layout.move_from(report)
  spec planned = layout.move_deletions(move)

  require repair_of(layout, report) returns _, repair_of(layout, report) == repair
  require not repair.to_wait.is_empty()

  claim not layout.sources_of(report).is_empty()
  claim layout.move_deletions(move) returns _
  claim layout.needed_while_waiting(move, planned, repair.to_write) returns _
  claim every id: u32 {
    repair.to_delete.has(id)
      == (planned.has(id)
        and not layout.needed_while_waiting(move, planned, repair.to_write).has(id)
        and not layout.is_stranded(report, id))
  }

  claim move.to.filter(id => not layout.is_full(id)) == repair.to_write
}

// Some of the copies that are left by harmless steps may follow those that there were.
proof fn part_may_follow(
  map: [Disk],
  rule: Rule,
  was: [u32],
  ids: [u32],
  had: [Disk],
  part: [Disk],
) {
  spec left = working_copies(map, ids)

  require equipment.is_tree(map), is_harmless(map, rule, was, ids), are_copies(map, was, had)
  require part.all_distinct(disk => disk), every disk in part { left.has(disk) }

  claim rule.may_follow(had, part)

  same_counts(map, was, had)
  rules.part_has_no_more(left, part)
  prove every disk: Disk, level: Level {
    rules.inside(part, disk, level).size <= rules.inside(had, disk, level).size
      or level is :map | :disk
      or is_within(rules.inside(part, disk, level).size, rule.stated_limit(level))
  } by {
    if rules.inside(part, disk, level).first() is some(member) {
      rules.same_branch(part, member, disk, level)
      rules.same_branch(had, member, disk, level)
      branch_counts(map, left, member)
      branch_counts(map, working_copies(map, was), member)
    }
  }
}

proof fn follower_is_harmless(
  map: [Disk],
  rule: Rule,
  was: [u32],
  ids: [u32],
  had: [Disk],
  kept: [Disk],
) {
  spec left = working_copies(map, ids)

  require equipment.is_tree(map), are_copies(map, was, had), are_copies(map, ids, kept)
  require rule.may_follow(had, kept), kept.size >= min(had.size, Int(rule.copies))

  claim is_harmless(map, rule, was, ids)

  same_counts(map, was, had)
  same_counts(map, ids, kept)
  prove every disk in left { is_uncrowded(rule, working_copies(map, was), left, disk) } by {
    branch_counts(map, left, disk)
    branch_counts(map, working_copies(map, was), disk)
  }
}

// The disks that would hold a good copy if these were written to and these deleted from.
spec fn after_steps(sources: [u32], written: [u32], deleted: [u32]) -> [u32] {
  sources.filter(id => not deleted.has(id)) + written
}

proof fn stand_ins_are_what_is_left(
  map: [Disk],
  sources: [u32],
  written: [u32],
  planned: [u32],
  deleted: [u32],
  had: [Disk],
  staying: [Disk],
  kept: [Disk],
) {
  require equipment.is_tree(map), are_copies(map, sources, had)
  require are_copies(map, after_steps(sources, written, planned), staying)
  require kept.all_distinct(disk => disk.id), every disk in staying { kept.has(disk) }
  require every disk in kept { staying.has(disk) or had.has(disk) }
  require every id: u32 {
    deleted.has(id) == (planned.has(id) and not kept.any(disk => disk.id == id))
  }

  claim are_copies(map, after_steps(sources, written, deleted), kept)
}

proof fn staying_may_follow(
  map: [Disk],
  rule: Rule,
  layout: Layout,
  now: [u32],
  winners: [Disk],
  move: Move,
  written: [u32],
  planned: [u32],
  had: [Disk],
  staying: [Disk],
) {
  require layout.is_for(map, rule),
    is_move(map, move.sources, now, move),
    now.all_distinct(id => id)
  require rule.allows(winners), are_copies(map, now, winners), winners.size == now.size
  require move.shortfall == rule.copies - now.size, not move.sources.is_empty()
  require layout.move_deletions(move) returns _, layout.move_deletions(move) == planned
  require every id in written { move.to.has(id) }
  require are_copies(map, move.sources, had)
  require are_copies(map, after_steps(move.sources, written, planned), staying)
  claim rule.may_follow(had, staying), move.shortfall != 0 or rule.allows(staying)

  steps = Steps { move, to_delete: planned, to_keep: [] }
  move_is_harmless(map, rule, layout, move.sources, now, winners, steps)
  prove every disk in staying { finished(move.sources, steps).has(disk.id) }
  part_may_follow(map, rule, move.sources, finished(move.sources, steps), had, staying)
  if move.shortfall == 0 {
    prove every disk in staying { now.has(disk.id) }
    rules.part_has_no_more(winners, staying)
  }
}

// What's left does no harm, and has this spread. Unless the map is short, it has none to spare, and
// if it's short, a copy is only lost when another is written.
spec fn is_safe_wait(
  map: [Disk],
  rule: Rule,
  was: [u32],
  ids: [u32],
  written: [u32],
  spread: Int,
  shortfall: Int,
) -> Bool {
  is_harmless(map, rule, was, ids)
    and rule.has_spread(working_copies(map, ids), spread)
    and (shortfall != 0 or working_copies(map, ids).size <= rule.copies)
    and (shortfall == 0 or not written.is_empty() or loses_none(map, was, ids))
}

proof fn needed_copies_are_safe(
  map: [Disk],
  rule: Rule,
  layout: Layout,
  now: [u32],
  winners: [Disk],
  move: Move,
  written: [u32],
  planned: [u32],
  needed: [u32],
  spread: Int,
) {
  spec deleted = planned.filter(id => not needed.has(id))
  spec ids = after_steps(move.sources, written, deleted)

  require layout.is_for(map, rule),
    is_move(map, move.sources, now, move),
    now.all_distinct(id => id)
  require rule.allows(winners), are_copies(map, now, winners), winners.size == now.size
  require move.shortfall == rule.copies - now.size, not move.sources.is_empty()
  require written.all_distinct(id => id), every id in written { move.to.has(id) }
  require layout.move_deletions(move) returns _, layout.move_deletions(move) == planned
  require layout.needed_while_waiting(move, planned, written) returns _
  require layout.needed_while_waiting(move, planned, written) == needed
  require rule.most_of(layout.disks_of(move.sources)).size == spread

  claim is_safe_wait(map, rule, move.sources, ids, written, spread, move.shortfall)

  found_disks(map, rule, layout, move.sources)
  if layout.disks_of(move.sources) returns had
      and layout.disks_of(id_lists.without(move.sources, planned) + written) returns staying {
    prove after_steps(move.sources, written, planned).all_distinct(id => id)
    staying_may_follow(map, rule, layout, now, winners, move, written, planned, had, staying)
    count = if move.shortfall != 0 and written.is_empty() {
      had.size
    } else {
      min(had.size, Int(rule.copies))
    }

    if layout.race.rule.with_stand_ins(had, staying, count) returns kept {
      stand_ins_are_what_is_left(map, move.sources, written, planned, deleted, had, staying, kept)
      follower_is_harmless(map, rule, move.sources, ids, had, kept)
      same_counts(map, move.sources, had)
      same_counts(map, ids, kept)
      prove every disk in kept { working_copies(map, ids).has(disk) }
    }
  }
}

proof fn waiting_repair_is_safe(
  map: [Disk],
  rule: Rule,
  layout: Layout,
  report: Report,
  repair: Repair,
) {
  require layout.is_for(map, rule), not repair.to_wait.is_empty()
  require repair_of(layout, report) returns _, repair_of(layout, report) == repair
  claim is_safe_wait(
    map,
    rule,
    undamaged(report),
    repaired(report, repair),
    repair.to_write,
    repair.spread,
    repair.shortfall,
  )

  found_sources(map, rule, layout, report)
  placed_disks(map, rule, layout, report.object)
  reported_move(map, rule, layout, report)
  deletes_while_waiting(layout, report, repair)
  splits_the_move(layout, report, repair)
  if layout.move_from(report) returns move
      and layout.place(report.object) returns wanted
      and layout.race.winners(scoring.seed_of(report.object)) returns winners
      and layout.move_deletions(move) returns planned
      and layout.needed_while_waiting(move, planned, repair.to_write) returns needed {
    winners_are_copies(map, wanted.disks, winners)
    needed_copies_are_safe(
      map, rule, layout, wanted.disks, winners, move, repair.to_write, planned, needed,
      repair.spread,
    )
    same_working_copies(map, move.sources, undamaged(report))
    prove every id in repair.to_write { not repair.to_delete.has(id) }

    // The stranded copies that are kept as well aren't working, so they change nothing.
    prove every disk in map { disk.is_failed or not layout.has_failed(disk.id) }
    same_working_copies(
      map,
      after_steps(move.sources, repair.to_write, planned.filter(id => not needed.has(id))),
      repaired(report, repair),
    )
  }
}

// A repair that has nothing to write deletes no working copy, unless it has some to spare.
proof fn no_write_keeps_sources(
  map: [Disk],
  rule: Rule,
  layout: Layout,
  report: Report,
  repair: Repair,
) {
  spec had = working_copies(map, undamaged(report))
  spec left = working_copies(map, repaired(report, repair))

  require layout.is_for(map, rule), not repair.to_wait.is_empty(), repair.to_write.is_empty()
  require repair_of(layout, report) returns _, repair_of(layout, report) == repair
  require repair.shortfall != 0 or had.size <= rule.copies

  claim every disk in had { not repair.to_delete.has(disk.id) }

  waiting_repair_is_safe(map, rule, layout, report, repair)
  prove left.size >= had.size
  prove every disk in left { had.has(disk) }
  prove every disk in had { left.has(disk) } by {
    if not left.has(disk) { pigeonhole(left + [disk], other => other, had) }
  }
}

// Once a repair that waits is finished, the writes that waited and the copies that it kept are
// left.
spec fn is_next_move(move: Move, repair: Repair, next: Move) -> Bool {
  (every id: u32 { next.to.has(id) == repair.to_wait.has(id) }) and every id: u32 {
    broken(next).has(id) == (broken(move).has(id) and not repair.to_delete.has(id))
  }
}

proof fn later_move(
  map: [Disk],
  rule: Rule,
  layout: Layout,
  report: Report,
  repair: Repair,
  later: Report,
) {
  require layout.is_for(map, rule), not repair.to_wait.is_empty()
  require repair_of(layout, report) returns _, repair_of(layout, report) == repair
  require is_later_report(report, repair.to_write, repair.to_delete, later)
  claim if layout.move_from(report) returns move and layout.move_from(later) returns next {
    is_next_move(move, repair, next)
  }

  placed_disks(map, rule, layout, report.object)
  deletes_while_waiting(layout, report, repair)
  splits_the_move(layout, report, repair)
  found_sources(map, rule, layout, report)
  found_sources(map, rule, layout, later)
  reported_members(layout, report)
  reported_members(layout, later)
  if layout.move_from(report) returns move
      and layout.move_from(later) returns next
      and layout.place(report.object) returns wanted {
    later_members(map, wanted.disks, report, repair, later, move, next)
  }
}

proof fn later_members(
  map: [Disk],
  now: [u32],
  report: Report,
  repair: Repair,
  later: Report,
  move: Move,
  next: Move,
) {
  require is_later_report(report, repair.to_write, repair.to_delete, later)
  require is_reported(now, report, move), are_sources(map, report, move.sources)
  require is_reported(now, later, next), are_sources(map, later, next.sources)
  require every id in now { map.any(disk => disk.id == id and not disk.is_failed) }
  require every id: u32 {
    repair.to_wait.has(id) == (move.to.has(id) and not repair.to_write.has(id))
  }

  require every id in repair.to_write { move.to.has(id) }
  require every id in repair.to_delete { move.from.has(id) }
  claim is_next_move(move, repair, next)
}

// Apart from the stranded ones, a repair that waits deletes all of the broken copies or none,
// according to whether it judges the spare ones.
proof fn broken_go_together(layout: Layout, report: Report, repair: Repair) {
  require repair_of(layout, report) returns _, repair_of(layout, report) == repair
  require not repair.to_wait.is_empty()

  claim if layout.move_from(report) returns move {
    every id in broken(move) {
      repair.to_delete.has(id)
        == (not layout.is_stranded(report, id)
          and (repair.shortfall == 0 or move.from.size <= move.to.size))
    }
  }

  deletes_while_waiting(layout, report, repair)
  splits_the_move(layout, report, repair)
}

proof fn waiting_needs_no_more_steps(
  map: [Disk],
  rule: Rule,
  layout: Layout,
  report: Report,
  repair: Repair,
  later: Report,
) {
  require layout.is_for(map, rule), not repair.to_wait.is_empty()
  require repair_of(layout, report) returns _, repair_of(layout, report) == repair
  require is_later_report(report, repair.to_write, repair.to_delete, later)
  claim if repair_of(layout, later) returns some(next) {
    next.to_write.is_empty() and next.to_delete.is_empty()
  }

  if repair_of(layout, later) returns some(next)
      and layout.move_from(report) returns move
      and layout.move_from(later) returns later_steps
      and layout.place(report.object) returns wanted
      and not later_steps.sources.is_empty() {
    later_move(map, rule, layout, report, repair, later)
    deletes_while_waiting(layout, report, repair)
    splits_the_move(layout, report, repair)
    splits_the_move(layout, later, next)
    prove every id: u32 { not next.to_write.has(id) }
    prove next.to_write.is_empty() and next.to_wait.has(repair.to_wait[0])

    // No working copy is deleted.
    waiting_repair_is_safe(map, rule, layout, report, repair)
    same_working_copies(map, repaired(report, repair), undamaged(later))
    no_write_keeps_sources(map, rule, layout, later, next)
    found_sources(map, rule, layout, later)
    prove every id in next.to_delete { not later_steps.sources.has(id) }

    // If a broken one is left, it's still stranded, or else it was judged and there are still
    // enough spare ones to be judged.
    broken_go_together(layout, report, repair)
    broken_go_together(layout, later, next)
    if next.to_delete.first() is some(id) {
      prove broken(later_steps).has(id)
      prove repair.shortfall != 0 and move.from.size > move.to.size
      placed_disks(map, rule, layout, report.object)
      counted_sources(map, rule, layout, report)
      counted_sources(map, rule, layout, later)
      prove later_steps.sources.size >= min(move.sources.size, Int(rule.copies))
      shortfall_is_not_negative(layout, report.object)
      prove wanted.disks.size < rule.copies
      move_sizes(wanted.disks, move)
      move_sizes(wanted.disks, later_steps)
      same_size(broken(move), broken(later_steps))
      prove broken(move).size + move.sources.size > wanted.disks.size
      prove broken(later_steps).size + later_steps.sources.size > wanted.disks.size
      prove later_steps.from.size > later_steps.to.size
    }
  }
}
