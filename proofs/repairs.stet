// Lemmas about repairs. One that has a working copy is a move from those copies, so most of the
// work is done by the lemmas about moves.

part of proved

// The ids are those of the report's working copies, in rising order.
spec fn are_sources(map: [Disk], report: Report, ids: [u32]) -> Bool {
  id_lists.is_rising(ids) and every id: u32 {
    ids.has(id)
      == (undamaged(report).has(id) and map.any(disk => disk.id == id and not disk.is_failed))
  }
}

proof fn found_sources(map: [Disk], rule: Rule, layout: Layout, report: Report) {
  require layout.is_for(map, rule)
  claim if layout.sources_of(report) returns sources {
    are_sources(map, report, sources)
      and sources.all_distinct(id => id)
      and work_alike(map, sources, undamaged(report))
  }
}

proof fn reported_move(map: [Disk], rule: Rule, layout: Layout, report: Report) {
  require layout.is_for(map, rule)
  claim if layout.move_from(report) returns move and layout.place(report.object) returns wanted {
    is_move(map, move.sources, wanted.disks, move)
  }

  if layout.move_from(report) returns move and layout.place(report.object) returns wanted {
    spare = move.sources.filter(id => not wanted.disks.has(id))
    prove move.sources.all_distinct(id => id)
    prove spare.all_distinct(id => id)
    prove every id in spare { move.from.has(id) }
    pigeonhole(spare, id => id, move.from)
  }
}

proof fn deletes_as_a_move(layout: Layout, report: Report, repair: Repair) {
  require repair_of(layout, report) returns _, repair_of(layout, report) == repair
  require not layout.sources_of(report).is_empty(), repair.to_wait.is_empty()
  claim layout.move_deletions(layout.move_from(report)) returns _
  claim layout.move_deletions(layout.move_from(report)) == repair.to_delete
  claim layout.move_from(report).to == repair.to_write

  if layout.move_from(report) returns move {
    prove move.to.filter(id => layout.is_full(id)) == repair.to_wait
    prove move.to.filter(id => not layout.is_full(id)) == repair.to_write
    prove every id in move.to { not layout.is_full(id) }
  }
}

proof fn repair_is_harmless(
  map: [Disk],
  rule: Rule,
  layout: Layout,
  report: Report,
  repair: Repair,
) {
  spec was = undamaged(report)
  spec ids = repaired(report, repair)

  require layout.is_for(map, rule)
  require repair_of(layout, report) returns _, repair_of(layout, report) == repair

  claim is_harmless(map, rule, was, ids)
  claim if repair.shortfall != 0 and repair.to_wait.is_empty() { loses_none(map, was, ids) }

  found_sources(map, rule, layout, report)
  placed_disks(map, rule, layout, report.object)
  if layout.sources_of(report) returns sources
      and layout.move_from(report) returns move
      and layout.place(report.object) returns wanted
      and layout.race.winners(scoring.seed_of(report.object)) returns winners {
    if sources.is_empty() {
      same_working_copies(map, was, ids)
    } else if not repair.to_wait.is_empty() {
      waiting_repair_is_safe(map, rule, layout, report, repair)
    } else {
      steps = Steps { move, to_delete: repair.to_delete, to_keep: repair.to_keep }
      winners_are_copies(map, wanted.disks, winners)
      reported_move(map, rule, layout, report)
      deletes_as_a_move(layout, report, repair)
      move_is_harmless(map, rule, layout, sources, wanted.disks, winners, steps)
      same_working_copies(map, sources, was)
      same_working_copies(map, finished(sources, steps), ids)
    }
  }
}

// The rule allows the chosen copies, and has no room beside them for any other that's working.
spec fn are_most(map: [Disk], rule: Rule, ids: [u32], chosen: [Disk]) -> Bool {
  rule.allows(chosen)
    and (every disk in chosen { working_copies(map, ids).has(disk) })
    and every disk in working_copies(map, ids) { not rule.admits(chosen, disk) }
}

proof fn one_copy_is_spread(map: [Disk], rule: Rule, ids: [u32], chosen: [Disk]) {
  spec working = working_copies(map, ids)

  require rule.copies > 0, are_most(map, rule, ids, chosen)

  claim (chosen.size == 0) == (working.size == 0)
}

proof fn found_spread(map: [Disk], rule: Rule, layout: Layout, report: Report, chosen: [Disk]) {
  require layout.is_for(map, rule)
  require rule.most_of(layout.disks_of(layout.sources_of(report))) returns _
  require chosen == rule.most_of(layout.disks_of(layout.sources_of(report)))
  claim are_most(map, rule, undamaged(report), chosen)
  claim if repair_of(layout, report) returns some(repair) { repair.spread == chosen.size }

  found_sources(map, rule, layout, report)
  if layout.sources_of(report) returns sources { found_disks(map, rule, layout, sources) }
}

proof fn fewer_have_no_room(map: [Disk], rule: Rule, fewer: [u32], ids: [u32], chosen: [Disk]) {
  require are_most(map, rule, ids, chosen), every id in fewer { ids.has(id) }
  claim every disk in working_copies(map, fewer) { not rule.admits(chosen, disk) }
}

proof fn placement_is_left(layout: Layout, report: Report, repair: Repair) {
  require repair_of(layout, report) returns _, repair_of(layout, report) == repair
  require not layout.sources_of(report).is_empty()
  claim if layout.place(report.object) returns wanted {
    every id in wanted.disks { repaired(report, repair).has(id) or repair.to_wait.has(id) }
  }

  if layout.place(report.object) returns wanted and layout.sources_of(report) returns sources {
    prove every id in wanted.disks {
      sources.has(id) or repair.to_write.has(id) or repair.to_wait.has(id)
    }

    prove every id in sources { undamaged(report).has(id) }
    prove every id in repair.to_delete { not wanted.disks.has(id) }
  }
}

proof fn repair_is_no_less_spread(
  map: [Disk],
  rule: Rule,
  layout: Layout,
  report: Report,
  repair: Repair,
  before: [Disk],
  after: [Disk],
) {
  spec left = working_copies(map, repaired(report, repair))

  require layout.is_for(map, rule)
  require repair_of(layout, report) returns _, repair_of(layout, report) == repair
  require are_most(map, rule, undamaged(report), before)
  require every disk in left { not rule.admits(after, disk) }

  claim after.size >= before.size

  if not repair.to_wait.is_empty() {
    waiting_repair_is_safe(map, rule, layout, report, repair)
    if rule.most_of(layout.disks_of(layout.sources_of(report))) returns most {
      found_spread(map, rule, layout, report, most)
      rules.no_rival_is_larger(rule, most, before)
      rules.spread_is_no_larger(rule, left, repair.spread, after)
    }
  } else if repair.shortfall != 0 {
    repair_is_harmless(map, rule, layout, report, repair)
    harmless_is_no_less_spread(
      map,
      rule,
      undamaged(report),
      repaired(report, repair),
      before,
      after,
    )
  } else if before.size > 0
      and layout.race.winners(scoring.seed_of(report.object)) returns winners {
    // The whole placement is left.
    found_sources(map, rule, layout, report)
    prove undamaged(report).has(before[0].id) and map.has(before[0]) and not before[0].is_failed
    placement_is_left(layout, report, repair)
    prove every disk in winners { map.has(disk) and not disk.is_failed }
    rules.no_rival_is_larger(rule, after, winners)
    prove rules.inside(before, before[0], :map).size <= rule.copies
  }
}

proof fn harmless_is_no_less_spread(
  map: [Disk],
  rule: Rule,
  was: [u32],
  ids: [u32],
  before: [Disk],
  after: [Disk],
) {
  spec had = working_copies(map, was)
  spec left = working_copies(map, ids)

  require equipment.is_tree(map), is_harmless(map, rule, was, ids), loses_none(map, was, ids)
  require are_most(map, rule, was, before), every disk in left { not rule.admits(after, disk) }

  claim after.size >= before.size

  allowed_is_apart(map, rule, before)
  prove every disk: Disk, level: Level {
    rules.inside(before, disk, level).size <= rules.inside(had, disk, level).size
  } by {
    pigeonhole(rules.inside(before, disk, level), other => other, rules.inside(had, disk, level))
  }

  prove every disk in left, level: Level { not rule.is_crowded(had, left, disk, level) } by {
    branch_counts(map, left, disk)
    branch_counts(map, had, disk)
  }

  prove every disk in left { rules.inside(left, disk, :disk).size <= 1 } by {
    listed_once(map, ids, disk)
  }

  prove every disk in before { left.has(disk) or rules.inside(left, disk, :disk).size == 0 } by {
    listed_once(map, ids, disk)
  }

  rules.uncrowded_is_no_less_spread(rule, had, left, before, after)
}

proof fn only_placement_is_left(layout: Layout, report: Report, repair: Repair, later: Report) {
  require repair_of(layout, report) returns _, repair_of(layout, report) == repair
  require not layout.sources_of(report).is_empty(), repair.shortfall == 0, repair.to_wait.is_empty()
  require is_later_report(report, repair.to_write, repair.to_delete, later)
  claim later.damaged.is_empty()
  claim if layout.place(report.object) returns wanted {
    every id in later.good { wanted.disks.has(id) }
  }

  if layout.place(report.object) returns wanted
      and layout.sources_of(report) returns sources
      and report.held() returns held {
    prove repair.to_keep.is_empty()
    prove every id in held { wanted.disks.has(id) or repair.to_delete.has(id) }
    prove every id in wanted.disks { sources.has(id) or repair.to_write.has(id) }
    prove every id in repair.to_write { wanted.disks.has(id) }
    prove every id: u32 { not later.damaged.has(id) }
    prove every id in later.good { undamaged(later).has(id) }
  }
}

proof fn placement_needs_no_repair(map: [Disk], rule: Rule, layout: Layout, report: Report) {
  require layout.is_for(map, rule)
  require report.damaged.is_empty()
  claim if layout.sources_of(report) returns sources
      and layout.place(report.object) returns placement
      and repair_of(layout, report) returns next {
    if placement.shortfall == 0
        and (every id in report.good { placement.disks.has(id) })
        and every id in placement.disks { sources.has(id) } {
      next is none
    }
  }

  if layout.place(report.object) returns placement and report.held() returns held {
    prove every id in held { report.good.has(id) }
    prove placement.shortfall != 0 or placement.disks.has(placement.disks[0])
  }
}

proof fn short_placement_needs_no_steps(map: [Disk], rule: Rule, layout: Layout, report: Report) {
  require layout.is_for(map, rule)
  require layout.place(report.object).shortfall != 0
  require every id in layout.place(report.object).disks { layout.sources_of(report).has(id) }
  claim if repair_of(layout, report) returns some(repair) {
    repair.to_write.is_empty() and repair.to_delete.is_empty()
  }

  if repair_of(layout, report) returns some(repair)
      and layout.sources_of(report) returns sources
      and layout.move_from(report) returns move
      and not sources.is_empty() {
    deletes_as_a_move(layout, report, repair)
    no_write_no_deletion(map, rule, layout, move)
  }
}

proof fn same_repair(layout: Layout, one: Report, other: Report) {
  require one.object == other.object
  require every id: u32 {
    (one.good.has(id) or one.damaged.has(id)) == (other.good.has(id) or other.damaged.has(id))
      and one.damaged.has(id) == other.damaged.has(id)
  }

  claim if repair_of(layout, one) returns first and repair_of(layout, other) returns second {
    first == second
  }

  if one.held() returns first and other.held() returns second { same_rising(first, second) }
  if one.undamaged() returns first and other.undamaged() returns second {
    same_rising(first, second)
  }

  if layout.sources_of(one) returns first and layout.sources_of(other) returns second {
    same_rising(first, second)
  }
}

proof fn merged_is_alone(layout: Layout, group: [Report], whole: Report) {
  require reports.is_merger(group, whole)
  claim if layout.merged_repair(whole.object, group) returns merged
      and repair_of(layout, whole) returns alone {
    merged == alone
  }

  prove every other: Report {
    if other.object == whole.object and reports.is_merger(group, other) {
      if repair_of(layout, other) returns merged and repair_of(layout, whole) returns alone {
        merged == alone
      }
    }
  } by {
    same_repair(layout, other, whole)
  }
}

proof fn same_merged_repair(layout: Layout, object: u64, one: [Report], other: [Report]) {
  require name_the_same(one, other)
  claim if layout.merged_repair(object, one) returns first
      and layout.merged_repair(object, other) returns second {
    first == second
  }

  prove every whole: Report {
    if whole.object == object and reports.is_merger(one, whole) {
      if layout.merged_repair(object, other) returns merged
          and repair_of(layout, whole) returns alone {
        merged == alone
      }
    }
  } by {
    merged_is_alone(layout, other, whole)
  }
}

proof fn is_listed_too(layout: Layout, one: [Report], other: [Report], repair: Repair) {
  require say_the_same(one, other)
  claim if repairs(layout, one) returns first and repairs(layout, other) returns second {
    if first.has(repair) { second.has(repair) }
  }

  same_merged_repair(
    layout,
    repair.object,
    reports.about(one, repair.object),
    reports.about(other, repair.object),
  )
}
