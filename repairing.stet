// Repairs, which take an object from where its copies are reported to be to its placement.

part of copies

// What to do about an object, given where its copies really are. Copy it from one of `to_read` to
// each disk in `to_write`, and only then delete it from each disk in `to_delete`. `to_write` and
// `to_wait` are best first, and the other lists are in rising order.
pub data Repair {
  object: u64,
  // The working copies, if there's anything to write.
  to_read: List<u32>,
  // The disks of the placement that lack a working copy and aren't full. A write replaces a damaged
  // copy there.
  to_write: List<u32>,
  // Those that lack one and are full. If there are any, the object needs another repair once their
  // marks are gone.
  to_wait: List<u32> = [],
  to_delete: List<u32>,
  // The copies outside the placement that aren't to be deleted, or every copy if none is working.
  to_keep: List<u32>,
  // The most of the working copies that the rule allows together. It's 0 just when there are none.
  spread: Int,
  // How many of the rule's copies have nowhere to go.
  shortfall: Int,
}

// Returns the disks that hold a working copy, in rising order.
pub fn Layout.sources_of(self, report: Report) -> List<u32> {
  claim id_lists.is_rising(result)
  claim every id: u32 {
    result.has(id)
      == (report.good.has(id) and not report.damaged.has(id) and @working_disks.has(id))
  }

  report.undamaged().filter(id => @working_disks.has(id))
}

// A copy is stranded if it's undamaged, but on a disk that's marked as failed. It isn't working,
// but it will be if the disk comes back.
pub spec fn Layout.is_stranded(self, report: Report, id: u32) -> Bool {
  report.good.has(id) and not report.damaged.has(id) and @has_failed(id)
}

// Returns the move from an object's reported copies to its placement, even if it's empty. Its
// `from` and `sources` are in rising order, so that's the order in which the copies are judged.
pub fn Layout.move_from(self, report: Report) -> Move {
  claim id_lists.is_rising(result.from), id_lists.is_rising(result.sources)
  claim every id in result.sources { result.from.has(id) != @place(report.object).disks.has(id) }

  wanted = @place(report.object)
  sources = @sources_of(report)
  from = report.held().filter(id => not wanted.disks.has(id))
  to = wanted.disks.filter(id => not sources.has(id))
  Move { object: report.object, from, to, sources, shortfall: wanted.shortfall }
}

// Returns the steps that take an object from its reported copies to its placement, or none if it
// isn't short and has just those copies, all working. The report has to name all of its copies. A
// working one is undamaged, and on a disk that the map lists and doesn't mark as failed. A write to
// a full disk waits, and an old copy is kept if the object would be worse off without it meanwhile.
// A repair that waits also keeps every stranded copy, which is an undamaged one on a failed disk.
export fn repair_of(layout: Layout, report: Report) -> Repair? {
  spec held = report.held()
  spec working = layout.sources_of(report)
  spec now = layout.place(report.object).disks
  spec spare = held.filter(id => not now.has(id))
  spec lacking = now.filter(id => not working.has(id))
  claim terminates
  claim (result is none)
    == (layout.place(report.object).shortfall == 0
      and not working.is_empty()
      and held.all(id => now.has(id))
      and now.all(id => working.has(id)))
  claim if result is some(repair) {
    repair.object == report.object and repair.shortfall == layout.place(report.object).shortfall
  }

  claim if result is some(repair) and working.is_empty() {
    repair.to_read.is_empty()
      and repair.to_write.is_empty()
      and repair.to_wait.is_empty()
      and repair.to_delete.is_empty()
      and repair.to_keep == held
  }

  claim if result is some(repair) and not working.is_empty() {
    repair.to_write == lacking.filter(id => not layout.is_full(id))
      and repair.to_wait == lacking.filter(id => layout.is_full(id))
  }

  claim if result is some(repair) and not working.is_empty() {
    (if repair.to_write.is_empty() { repair.to_read.is_empty() } else { repair.to_read == working })
      and repair.to_delete == spare.filter(id => repair.to_delete.has(id))
      and repair.to_keep == spare.filter(id => not repair.to_delete.has(id))
  }

  // A write that waits may keep working and stranded copies. Apart from that, a spare copy is only
  // kept in a short map, and then so is every one that isn't working.
  claim if result is some(repair) and not working.is_empty() {
    if repair.shortfall == 0 or spare.size <= lacking.size {
      repair.to_keep.is_empty()
        or (not repair.to_wait.is_empty()
          and repair.to_keep.all(id => working.has(id) or layout.is_stranded(report, id)))
    } else {
      repair.to_delete.all(id => working.has(id))
    }
  }

  move = layout.move_from(report)
  Move { object, from, to, sources, shortfall } = move
  spread = layout.race.rule.most_of(layout.disks_of(sources)).size
  if sources.is_empty() {
    to_keep = report.held()
    return Repair { object, to_read: [], to_write: [], to_delete: [], to_keep, spread, shortfall }
  }

  if from.is_empty() and to.is_empty() and shortfall == 0 { return none }

  prove sources == working and from == spare and to == lacking
  to_write = to.filter(id => not layout.is_full(id))
  to_wait = to.filter(id => layout.is_full(id))
  prove to_write == lacking.filter(id => not layout.is_full(id))
  prove to_wait == lacking.filter(id => layout.is_full(id))
  to_delete = layout.repair_deletions(report, move, to_write, to_wait)
  prove every id in to_write { not from.has(id) }
  prove if shortfall == 0 or from.size <= to.size {
    every id in from {
      to_delete.has(id)
        or (not to_wait.is_empty() and (sources.has(id) or layout.is_stranded(report, id)))
    }
  }

  to_keep = id_lists.without(from, to_delete)
  to_read: List<u32> = if to_write.is_empty() { [] } else { sources }
  Repair { object, to_read, to_write, to_wait, to_delete, to_keep, spread, shortfall }
}

// Merges each object's reports, and lists the repairs of those objects that have any. The lowest
// spread is first, and ties go by rising object number. All of an object's reports have to be in
// one call, but they may come anywhere in it.
export fn repairs(layout: Layout, reported: [Report]) -> List<Repair> {
  claim terminates
  claim every repair in result {
    reported.any(report => report.object == repair.object)
      and layout.merged_repair(repair.object, reports.about(reported, repair.object)) == repair
  }

  claim every report in reported {
    layout.merged_repair(report.object, reports.about(reported, report.object)) returns _
      and if layout.merged_repair(report.object, reports.about(reported, report.object))
          is some(repair) {
            result.has(repair)
          }
  }

  claim every j, later in result {
    every i in 0..j { is_more_urgent(result[i], later) }
  }

  groups = reported.group_by(report => report.object)
  prove every object, group in groups {
    identical(group, reports.about(reported, object)) and group.size > 0
  }

  prove every object, _ in groups { reported.any(report => report.object == object) }
  var listed = groups.filter_map((object, group) => layout.merged_repair(object, group))
  prove every repair in listed {
    groups.get(repair.object) is some(group)
      and layout.merged_repair(repair.object, group) == repair
  }

  prove every object, group in groups {
    if layout.merged_repair(object, group) is some(repair) { listed.has(repair) }
  }

  prove listed.all_distinct(repair => repair.object)
  listed.sort_by(repair => (repair.spread, repair.object))
  listed
}

pub spec fn is_more_urgent(a: Repair, b: Repair) -> Bool {
  a.spread < b.spread or (a.spread == b.spread and a.object < b.object)
}

// Returns an object's repair, given all of its reports.
pub fn Layout.merged_repair(self, object: u64, group: [Report]) -> Repair? {
  claim if result is some(repair) { repair.object == object }
  claim any whole: Report {
    whole.object == object
      and reports.is_merger(group, whole)
      and repair_of(self, whole) returns _
      and repair_of(self, whole) == result
  }

  good = group.flat_map(report => copy report.good)
  damaged = group.flat_map(report => copy report.damaged)
  repair_of(self, Report { object, good, damaged })
}
