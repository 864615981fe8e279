// Lemmas about the move from an object's reported copies to its placement, which a repair makes.

part of proved

// The ids are those of the report's working copies, in rising order.
spec fn are_sources(map: [Disk], report: Report, ids: [u32]) -> Bool {
  id_lists.is_rising(ids) and every id: u32 {
    ids.has(id)
      == (undamaged(report).has(id) and map.any(disk => disk.id == id and not disk.is_failed))
  }
}

proof fn found_sources(map: [Disk], rule: Rule, layout: Layout, report: Report) {
  require layout.is_for(map, rule)
  claim if layout.sources_of(report) returns sources {
    are_sources(map, report, sources)
      and sources.all_distinct(id => id)
      and work_alike(map, sources, undamaged(report))
  }
}

proof fn counted_sources(map: [Disk], rule: Rule, layout: Layout, report: Report) {
  require layout.is_for(map, rule)
  claim if layout.sources_of(report) returns sources {
    sources.size == working_copies(map, undamaged(report)).size
  }

  found_sources(map, rule, layout, report)
  if layout.sources_of(report) returns sources {
    working = working_copies(map, undamaged(report))
    prove every id in sources {
      any disk in working { disk.id == id }
    }

    same_size(sources, working.map(disk => disk.id))
  }
}

spec fn is_reported(now: [u32], report: Report, move: Move) -> Bool {
  (every id: u32 {
    move.to.has(id) == (now.has(id) and not move.sources.has(id))
  })
    and every id: u32 {
      move.from.has(id)
        == ((undamaged(report).has(id) or report.damaged.has(id)) and not now.has(id))
    }
}

proof fn reported_members(layout: Layout, report: Report) {
  claim if layout.move_from(report) returns move and layout.place(report.object) returns wanted {
    is_reported(wanted.disks, report, move)
  }
}

proof fn reported_move(map: [Disk], rule: Rule, layout: Layout, report: Report) {
  require layout.is_for(map, rule)
  claim if layout.move_from(report) returns move and layout.place(report.object) returns wanted {
    is_move(map, move.sources, wanted.disks, move)
  }

  if layout.move_from(report) returns move and layout.place(report.object) returns wanted {
    spare = move.sources.filter(id => not wanted.disks.has(id))
    prove move.sources.all_distinct(id => id)
    prove spare.all_distinct(id => id)
    prove every id in spare { move.from.has(id) }
    pigeonhole(spare, id => id, move.from)
  }
}

// The copies outside the placement that aren't working.
spec fn broken(move: Move) -> [u32] { move.from.filter(id => not move.sources.has(id)) }

proof fn move_sizes(now: [u32], move: Move) {
  require now.all_distinct(id => id),
    id_lists.is_rising(move.from),
    id_lists.is_rising(move.sources)
  require every id in move.sources { move.from.has(id) != now.has(id) }
  require move.to == now.filter(id => not move.sources.has(id))
  claim move.from.size - move.to.size == broken(move).size + move.sources.size - now.size

  same_size(
    move.from.filter(id => move.sources.has(id)),
    move.sources.filter(id => not now.has(id)),
  )
  same_size(now.filter(id => move.sources.has(id)), move.sources.filter(id => now.has(id)))
}
