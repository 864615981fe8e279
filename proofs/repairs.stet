// Lemmas about repairs. One that has a working copy is a move from those copies, so most of the
// work is done by the lemmas about moves.

part of proved

// A repair's writes and waits are the move's writes, and it deletes only what the move gives up.
spec fn is_split(layout: Layout, move: Move, repair: Repair) -> Bool {
  (every id: u32 {
    repair.to_write.has(id) == (move.to.has(id) and not layout.is_full(id))
  })
    and (every id: u32 {
      repair.to_wait.has(id) == (move.to.has(id) and layout.is_full(id))
    })
    and every id in repair.to_delete { move.from.has(id) and not move.to.has(id) }
}

proof fn splits_the_move(layout: Layout, report: Report, repair: Repair) {
  require repair_of(layout, report) returns _, repair_of(layout, report) == repair
  require not layout.sources_of(report).is_empty()
  claim if layout.move_from(report) returns move { is_split(layout, move, repair) }
}

proof fn deletes_as_a_move(layout: Layout, report: Report, repair: Repair) {
  require repair_of(layout, report) returns _, repair_of(layout, report) == repair
  require not layout.sources_of(report).is_empty(), repair.to_wait.is_empty()
  claim layout.move_deletions(layout.move_from(report)) returns _
  claim layout.move_deletions(layout.move_from(report)) == repair.to_delete
  claim layout.move_from(report).to == repair.to_write

  if layout.move_from(report) returns move {
    prove move.to.filter(id => layout.is_full(id)) == repair.to_wait
    prove move.to.filter(id => not layout.is_full(id)) == repair.to_write
    prove every id in move.to { not layout.is_full(id) }
  }
}

proof fn repair_is_harmless(
  map: [Disk],
  rule: Rule,
  layout: Layout,
  report: Report,
  repair: Repair,
) {
  spec was = undamaged(report)
  spec ids = repaired(report, repair)

  require layout.is_for(map, rule)
  require repair_of(layout, report) returns _, repair_of(layout, report) == repair

  claim is_harmless(map, rule, was, ids)
  claim if repair.shortfall != 0 and repair.to_wait.is_empty() { loses_none(map, was, ids) }

  found_sources(map, rule, layout, report)
  placed_disks(map, rule, layout, report.object)
  if layout.sources_of(report) returns sources
      and layout.move_from(report) returns move
      and layout.place(report.object) returns wanted
      and layout.race.winners(scoring.seed_of(report.object)) returns winners {
    if sources.is_empty() {
      same_working_copies(map, was, ids)
    } else if not repair.to_wait.is_empty() {
      waiting_repair_is_safe(map, rule, layout, report, repair)
    } else {
      steps = Steps { move, to_delete: repair.to_delete, to_keep: repair.to_keep }
      winners_are_copies(map, wanted.disks, winners)
      reported_move(map, rule, layout, report)
      deletes_as_a_move(layout, report, repair)
      move_is_harmless(map, rule, layout, sources, wanted.disks, winners, steps)
      same_working_copies(map, finished(sources, steps), ids)
    }
  }
}

proof fn placement_is_left(layout: Layout, report: Report, repair: Repair) {
  require repair_of(layout, report) returns _, repair_of(layout, report) == repair
  require not layout.sources_of(report).is_empty()
  claim if layout.place(report.object) returns wanted {
    every id in wanted.disks { repaired(report, repair).has(id) or repair.to_wait.has(id) }
  }

  if layout.place(report.object) returns wanted and layout.sources_of(report) returns sources {
    prove every id in wanted.disks {
      sources.has(id) or repair.to_write.has(id) or repair.to_wait.has(id)
    }

    prove every id in sources { undamaged(report).has(id) }
    prove every id in repair.to_delete { not wanted.disks.has(id) }
  }
}

proof fn only_placement_is_left(layout: Layout, report: Report, repair: Repair, later: Report) {
  require repair_of(layout, report) returns _, repair_of(layout, report) == repair
  require not layout.sources_of(report).is_empty(), repair.shortfall == 0, repair.to_wait.is_empty()
  require is_later_report(report, repair.to_write, repair.to_delete, later)
  claim later.damaged.is_empty()
  claim if layout.place(report.object) returns wanted {
    every id in later.good { wanted.disks.has(id) }
  }

  if layout.place(report.object) returns wanted
      and layout.sources_of(report) returns sources
      and report.held() returns held {
    prove repair.to_keep.is_empty()
    prove every id in held { wanted.disks.has(id) or repair.to_delete.has(id) }
    prove every id in wanted.disks { sources.has(id) or repair.to_write.has(id) }
    prove every id in repair.to_write { wanted.disks.has(id) }
    prove every id: u32 { not later.damaged.has(id) }
    prove every id in later.good { undamaged(later).has(id) }
  }
}

proof fn placement_needs_no_repair(map: [Disk], rule: Rule, layout: Layout, report: Report) {
  require layout.is_for(map, rule)
  require report.damaged.is_empty()
  claim if layout.sources_of(report) returns sources
      and layout.place(report.object) returns placement
      and repair_of(layout, report) returns next {
    if placement.shortfall == 0
        and (every id in report.good { placement.disks.has(id) })
        and every id in placement.disks { sources.has(id) } {
      next is none
    }
  }

  if layout.place(report.object) returns placement and report.held() returns held {
    prove every id in held { report.good.has(id) }
    prove placement.shortfall != 0 or placement.disks.has(placement.disks[0])
  }
}

proof fn short_placement_needs_no_steps(map: [Disk], rule: Rule, layout: Layout, report: Report) {
  require layout.is_for(map, rule)
  require layout.place(report.object).shortfall != 0
  require every id in layout.place(report.object).disks { layout.sources_of(report).has(id) }
  claim if repair_of(layout, report) returns some(repair) {
    repair.to_write.is_empty() and repair.to_delete.is_empty()
  }

  if repair_of(layout, report) returns some(repair)
      and layout.sources_of(report) returns sources
      and layout.move_from(report) returns move
      and not sources.is_empty() {
    deletes_as_a_move(layout, report, repair)
    no_write_no_deletion(map, rule, layout, move)
  }
}
