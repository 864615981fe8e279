// Computes which disks should hold an object's copies, with no table of objects.

// A panic would end the storage node that called.
must not panic

import ./equipment { Disk, MapError }
import ./race { Race }
import ./reports { Report }
import ./rules { Rule }
import ./scoring
import ./id_lists

// One version of the map, compiled with one rule. It never changes, so any number of threads may
// use it at once.
pub type Layout {
  pub readonly race: Race,
  working_disks: Map<u32, Disk>,
  failed_ids: Set<u32>,
  full_ids: Set<u32>,
}
  claim every id, disk in @working_disks { disk.id == id }

// Where an object's copies belong.
pub data Placement {
  // The disks' ids, best first.
  disks: List<u32>,
  // How many of the rule's copies have nowhere to go.
  shortfall: Int,
}

// How one object's copies have to move. Copy it from one of `sources` to each disk in `to`, and
// only then delete it from each disk in `from`. If it has a shortfall or no source, `steps_of` says
// which of those to keep. Each list has disks' ids, best first.
pub data Move {
  object: u64,
  // The disks that held a copy and no longer should, including any that failed.
  from: List<u32>,
  // The disks that need a copy. There may be more or fewer than in `from`.
  to: List<u32>,
  // The disks that held a copy, and that the new map lists as working. If there are none, the
  // object can't be read.
  sources: List<u32>,
  // The object's shortfall in the new layout. Unless it's 0, deleting leaves too few copies. If
  // `to` is also shorter than `from`, it leaves fewer than before, and perhaps none.
  shortfall: Int,
}

// A move, and what to do about each disk in its `from` once the new copies are written. Both lists
// are best first.
pub data Steps { move: Move, to_delete: List<u32>, to_keep: List<u32> }

// What to do about an object, given where its copies really are. Copy it from one of `to_read` to
// each disk in `to_write`, and only then delete it from each disk in `to_delete`. `to_write` and
// `to_wait` are best first, and the other lists are in rising order.
pub data Repair {
  object: u64,
  // The working copies, if there's anything to write.
  to_read: List<u32>,
  // The disks of the placement that lack a working copy and aren't full. A write replaces a damaged
  // copy there.
  to_write: List<u32>,
  // Those that lack one and are full. If there are any, the object needs another repair once their
  // marks are gone.
  to_wait: List<u32> = [],
  to_delete: List<u32>,
  // The copies outside the placement that aren't to be deleted, or every copy if none is working.
  to_keep: List<u32>,
  // The most of the working copies that the rule allows together. It's 0 just when there are none.
  spread: Int,
  // How many of the rule's copies have nowhere to go.
  shortfall: Int,
}

// Compiles a map and a rule. The disks may be in any order, and aren't needed after the call. A map
// that's too small for the rule is accepted, and its placements report the shortfall.
export fn Layout.compile(disks: [Disk], rule: Rule) -> Layout fails MapError {
  claim terminates
  claim succeeds == (rule.copies > 0 and equipment.is_tree(disks))
  claim if fails error {
    if error is :no_copies { rule.copies == 0 } else { equipment.has_fault(disks, error) }
  }

  claim if succeeds {
    result.is_for(disks, rule) and every id: u32 { not result.is_full(id) }
  }

  if rule.copies == 0 { fail :no_copies }
  equipment.check_tree(disks)
  var working_disks = Map<u32, Disk>(), failed_ids = Set<u32>()
  working_disks.reserve(disks.size)
  for at, disk in disks {
    invariant every seen in disks[..at] { not seen.is_failed or failed_ids.has(seen.id) }

    if disk.is_failed { failed_ids.add(disk.id) } else { working_disks[disk.id] = disk }
  }

  Layout { race: Race.new(disks, rule), working_disks, failed_ids, full_ids: Set() }
}

// Compiles a map in which some disks are marked as full, so that repairs wait for them and don't
// write to them. Placements and moves take no notice. The ids may be in any order or repeated, and
// one is ignored if its disk has failed or isn't in the map.
export fn Layout.compile_with_full(disks: [Disk], rule: Rule, full_ids: [u32]) -> Layout
    fails MapError {
  claim terminates
  claim succeeds == (rule.copies > 0 and equipment.is_tree(disks))
  claim if fails error {
    if error is :no_copies { rule.copies == 0 } else { equipment.has_fault(disks, error) }
  }

  claim if succeeds { result.is_for(disks, rule) }
  claim if succeeds {
    every id: u32 { result.is_full(id) == full_ids.has(id) }
  }

  Layout { ..Layout.compile(disks, rule), full_ids: Set.of(full_ids) }
}

// The layout was compiled from this map and rule, with any disks marked as full.
pub spec fn Layout.is_for(self, disks: [Disk], rule: Rule) -> Bool {
  rule.copies > 0
    and equipment.is_tree(disks)
    and @race.rule == rule
    and @race.disks == disks.filter(disk => disk.takes_copies())
    and (every id: u32 {
      @working_disks.has(id) == disks.any(disk => disk.id == id and not disk.is_failed)
    })
    and (every id: u32 {
      @has_failed(id) == disks.any(disk => disk.id == id and disk.is_failed)
    })
    and every disk in disks { disk.is_failed or @working_disks.get(disk.id) == disk }
}

pub fn Layout.has_failed(self, id: u32) -> Bool { @failed_ids.has(id) }

pub fn Layout.is_full(self, id: u32) -> Bool { @full_ids.has(id) }

// Returns the disks that should hold an object's copies.
export fn Layout.place(self, object: u64) -> Placement {
  claim terminates
  claim result.disks == @race.winners(scoring.seed_of(object)).map(disk => disk.id)
  claim result.shortfall == @race.rule.copies - result.disks.size

  winners = @race.winners(scoring.seed_of(object))
  Placement {
    disks: winners.map(disk => disk.id),
    shortfall: Int(@race.rule.copies) - winners.size,
  }
}

// Returns how an object has to move from one layout to another, or none if its disks are the same.
// An object that has no move may still be short of copies, which placing it in `after` reports.
export fn move_of(before: Layout, after: Layout, object: u64) -> Move? {
  spec was = before.place(object).disks
  spec now = after.place(object).disks
  claim terminates
  claim (result is none) == (was.all(id => now.has(id)) and now.all(id => was.has(id)))
  claim if result is some(move) {
    move.object == object and move.shortfall == after.place(object).shortfall
  }

  // Each list keeps its placement's order, and names no disk more often than that does.
  claim if result is some(move) {
    move.from == was.filter(id => not now.has(id))
      and move.to == now.filter(id => not was.has(id))
      and move.sources == was.filter(id => after.working_disks.has(id))
  }

  held = before.place(object).disks
  wanted = after.place(object)
  from = held.filter(id => not wanted.disks.has(id))
  to = wanted.disks.filter(id => not held.has(id))
  if from.is_empty() and to.is_empty() { return none }

  sources = held.filter(id => after.working_disks.has(id))
  Move { object, from, to, sources, shortfall: wanted.shortfall }
}

// Lists the moves of those objects that have any, in the order given. The result takes memory for
// each one, so pass a very long list in batches. An empty result doesn't rule out a shortfall, so
// place any one object in `after` to learn of that.
export fn moves(before: Layout, after: Layout, objects: [u64]) -> List<Move> {
  claim terminates
  claim every object in objects {
    if move_of(before, after, object) is some(move) { result.has(move) }
  }

  claim every move in result {
    objects.has(move.object) and move_of(before, after, move.object) == move
  }

  // The moves are in their objects' order, and one is listed as often as its object was given.
  claim result.map(move => move.object)
    == objects.filter(object => move_of(before, after, object) is not none)

  objects.filter_map(object => move_of(before, after, object))
}

// Returns an object's move, if it has one, and which of its old copies to delete. All are kept if
// none can be read. If the object is short and they aren't all replaced, a working one is deleted
// only if it would put a room, rack or machine over both its limit and what it held before.
export fn steps_of(before: Layout, after: Layout, object: u64) -> Steps? {
  claim terminates
  claim result?.move == move_of(before, after, object)
  claim if result is some(steps) {
    steps.to_delete == steps.move.from.filter(id => steps.to_delete.has(id))
      and steps.to_keep == steps.move.from.filter(id => not steps.to_delete.has(id))
  }

  claim if result is some(steps) {
    if steps.move.sources.is_empty() {
      steps.to_delete.is_empty()
    } else {
      steps.move.shortfall != 0 or steps.to_keep.is_empty()
    }
  }

  move = try move_of(before, after, object)
  to_delete = after.move_deletions(move)
  to_keep = move.from.filter(id => not to_delete.has(id))
  Steps { move, to_delete, to_keep }
}

// A copy is stranded if it's undamaged, but on a disk that's marked as failed. It isn't working,
// but it will be if the disk comes back.
pub spec fn Layout.is_stranded(self, report: Report, id: u32) -> Bool {
  report.good.has(id) and not report.damaged.has(id) and @has_failed(id)
}

// Returns the steps that take an object from its reported copies to its placement, or none if it
// isn't short and has just those copies, all working. The report has to name all of its copies. A
// working one is undamaged, and on a disk that the map lists and doesn't mark as failed. A write to
// a full disk waits, and an old copy is kept if the object would be worse off without it meanwhile.
// A repair that waits also keeps every undamaged copy on a failed disk, which may yet come back.
export fn repair_of(layout: Layout, report: Report) -> Repair? {
  spec held = report.held()
  spec working = layout.sources_of(report)
  spec now = layout.place(report.object).disks
  spec spare = held.filter(id => not now.has(id))
  spec lacking = now.filter(id => not working.has(id))
  claim terminates
  claim (result is none)
    == (layout.place(report.object).shortfall == 0
      and not working.is_empty()
      and held.all(id => now.has(id))
      and now.all(id => working.has(id)))
  claim if result is some(repair) {
    repair.object == report.object and repair.shortfall == layout.place(report.object).shortfall
  }

  claim if result is some(repair) and working.is_empty() {
    repair.to_read.is_empty()
      and repair.to_write.is_empty()
      and repair.to_wait.is_empty()
      and repair.to_delete.is_empty()
      and repair.to_keep == held
  }

  claim if result is some(repair) and not working.is_empty() {
    repair.to_write == lacking.filter(id => not layout.is_full(id))
      and repair.to_wait == lacking.filter(id => layout.is_full(id))
  }

  claim if result is some(repair) and not working.is_empty() {
    (if repair.to_write.is_empty() { repair.to_read.is_empty() } else { repair.to_read == working })
      and repair.to_delete == spare.filter(id => repair.to_delete.has(id))
      and repair.to_keep == spare.filter(id => not repair.to_delete.has(id))
  }

  // A write that waits may keep working and stranded copies. Apart from that, a spare copy is only
  // kept in a short map, and then so is every one that isn't working.
  claim if result is some(repair) and not working.is_empty() {
    if repair.shortfall == 0 or spare.size <= lacking.size {
      repair.to_keep.is_empty()
        or (not repair.to_wait.is_empty()
          and repair.to_keep.all(id => working.has(id) or layout.is_stranded(report, id)))
    } else {
      repair.to_delete.all(id => working.has(id))
    }
  }

  move = layout.move_from(report)
  Move { object, from, to, sources, shortfall } = move
  spread = layout.race.rule.most_of(layout.disks_of(sources)).size
  if sources.is_empty() {
    to_keep = report.held()
    return Repair { object, to_read: [], to_write: [], to_delete: [], to_keep, spread, shortfall }
  }

  if from.is_empty() and to.is_empty() and shortfall == 0 { return none }

  prove sources == working and from == spare and to == lacking
  to_write = to.filter(id => not layout.is_full(id))
  to_wait = to.filter(id => layout.is_full(id))
  prove to_write == lacking.filter(id => not layout.is_full(id))
  prove to_wait == lacking.filter(id => layout.is_full(id))
  to_delete = layout.repair_deletions(report, move, to_write, to_wait)
  prove every id in to_write { not from.has(id) }
  prove if shortfall == 0 or from.size <= to.size {
    every id in from {
      to_delete.has(id)
        or (not to_wait.is_empty() and (sources.has(id) or layout.is_stranded(report, id)))
    }
  }

  to_keep = id_lists.without(from, to_delete)
  to_read: List<u32> = if to_write.is_empty() { [] } else { sources }
  Repair { object, to_read, to_write, to_wait, to_delete, to_keep, spread, shortfall }
}

// Merges each object's reports, and lists the repairs of those objects that have any. The lowest
// spread is first, and ties go by rising object number. All of an object's reports have to be in
// one call, but they may come anywhere in it.
export fn repairs(layout: Layout, reported: [Report]) -> List<Repair> {
  claim terminates
  claim every repair in result {
    reported.any(report => report.object == repair.object)
      and layout.merged_repair(repair.object, reports.about(reported, repair.object)) == repair
  }

  claim every report in reported {
    layout.merged_repair(report.object, reports.about(reported, report.object)) returns _
      and if layout.merged_repair(report.object, reports.about(reported, report.object))
          is some(repair) {
            result.has(repair)
          }
  }

  claim every j, later in result {
    every i in 0..j { is_more_urgent(result[i], later) }
  }

  groups = reported.group_by(report => report.object)
  prove every object, group in groups {
    identical(group, reports.about(reported, object)) and group.size > 0
  }

  prove every object, _ in groups { reported.any(report => report.object == object) }
  var listed = groups.filter_map((object, group) => layout.merged_repair(object, group))
  prove every repair in listed {
    groups.get(repair.object) is some(group)
      and layout.merged_repair(repair.object, group) == repair
  }

  prove every object, group in groups {
    if layout.merged_repair(object, group) is some(repair) { listed.has(repair) }
  }

  prove listed.all_distinct(repair => repair.object)
  listed.sort_by(repair => (repair.spread, repair.object))
  listed
}

pub spec fn is_more_urgent(a: Repair, b: Repair) -> Bool {
  a.spread < b.spread or (a.spread == b.spread and a.object < b.object)
}

// Returns an object's repair, given all of its reports.
pub fn Layout.merged_repair(self, object: u64, group: [Report]) -> Repair? {
  claim if result is some(repair) { repair.object == object }
  claim any whole: Report {
    whole.object == object
      and reports.is_merger(group, whole)
      and repair_of(self, whole) returns _
      and repair_of(self, whole) == result
  }

  good = group.flat_map(report => copy report.good)
  damaged = group.flat_map(report => copy report.damaged)
  repair_of(self, Report { object, good, damaged })
}

// Returns the move from an object's reported copies to its placement, even if it's empty. Its
// `from` and `sources` are in rising order, so that's the order in which the copies are judged.
pub fn Layout.move_from(self, report: Report) -> Move {
  claim id_lists.is_rising(result.from), id_lists.is_rising(result.sources)
  claim every id in result.sources { result.from.has(id) != @place(report.object).disks.has(id) }

  wanted = @place(report.object)
  sources = @sources_of(report)
  from = report.held().filter(id => not wanted.disks.has(id))
  to = wanted.disks.filter(id => not sources.has(id))
  Move { object: report.object, from, to, sources, shortfall: wanted.shortfall }
}

// Returns the disks that hold a working copy, in rising order.
pub fn Layout.sources_of(self, report: Report) -> List<u32> {
  claim id_lists.is_rising(result)
  claim every id: u32 {
    result.has(id)
      == (report.good.has(id) and not report.damaged.has(id) and @working_disks.has(id))
  }

  report.undamaged().filter(id => @working_disks.has(id))
}

// Returns the old copies to delete in a move to this layout. A damaged copy isn't among the move's
// sources, though its disk may be working.
pub fn Layout.move_deletions(self, move: Move) -> List<u32> {
  claim result == move.from.filter(id => result.has(id))
  claim if not move.sources.is_empty() and (move.shortfall == 0 or move.to.size >= move.from.size) {
    result == move.from
  } else {
    every id in result { move.sources.has(id) }
  }

  if move.sources.is_empty() { return [] }
  if move.shortfall == 0 or move.to.size >= move.from.size { return move.from }

  had = @disks_of(move.sources)
  placed = @disks_of(move.sources.filter(id => not move.from.has(id)) + move.to)
  left = @race.rule.survivors(had, placed)
  move.from.filter(id => {
    move.sources.has(id) and @working_disks.get(id) is some(disk) and not left.has(disk)
  })
}

// Returns the old copies to delete in a repair, which makes this move from the reported copies.
// They're the move's, but if a write waits, any that are needed meanwhile or stranded are kept.
pub fn Layout.repair_deletions(
  self,
  report: Report,
  move: Move,
  to_write: [u32],
  to_wait: [u32],
) -> List<u32> {
  claim result == move.from.filter(id => result.has(id))
  claim if to_wait.is_empty() { result == @move_deletions(move) }
  claim if not to_wait.is_empty() {
    every id: u32 {
      result.has(id)
        == (@move_deletions(move).has(id)
          and not @needed_while_waiting(move, @move_deletions(move), to_write).has(id)
          and not @is_stranded(report, id))
    }
  }

  planned = @move_deletions(move)
  if to_wait.is_empty() { return planned }

  stranded = report.undamaged().filter(id => @has_failed(id))
  kept = @needed_while_waiting(move, planned, to_write) + stranded
  deleted = id_lists.without(planned, kept)
  proof id_lists.order_is_kept(move.from, planned, kept, deleted)
  deleted
}

// Returns the disks that have to hold a working copy when only some of a move's writes are made.
// Those are the written ones, the ones that it never planned to delete, and the fewest stand-ins.
pub fn Layout.needed_while_waiting(self, move: Move, planned: [u32], written: [u32]) -> List<u32> {
  claim every id in result { move.sources.has(id) or written.has(id) }

  had = @disks_of(move.sources)
  staying = @disks_of(id_lists.without(move.sources, planned) + written)

  // A short object that gains no copy gives up none, or each repair could take one more from it.
  count = if move.shortfall != 0 and written.is_empty() {
    had.size
  } else {
    min(had.size, Int(@race.rule.copies))
  }

  @race.rule.with_stand_ins(had, staying, count).map(disk => disk.id)
}

// Returns those of the disks that are working.
pub fn Layout.disks_of(self, ids: [u32]) -> List<Disk> {
  claim every disk in result { ids.has(disk.id) }

  ids.filter_map(id => @working_disks.get(id))
}
