// Moves, which take an object from where one layout puts it to where another does.

part of copies

// How one object's copies have to move. Copy it from one of `sources` to each disk in `to`, and
// only then delete it from each disk in `from`. If it has a shortfall or no source, `steps_of` says
// which of those to keep. Each list has disks' ids, best first.
pub data Move {
  object: u64,
  // The disks that held a copy and no longer should, including any that failed.
  from: List<u32>,
  // The disks that need a copy. There may be more or fewer than in `from`.
  to: List<u32>,
  // The disks that held a copy, and that the new map lists as working. If there are none, the
  // object can't be read.
  sources: List<u32>,
  // The object's shortfall in the new layout. Unless it's 0, deleting leaves too few copies. If
  // `to` is also shorter than `from`, it leaves fewer than before, and perhaps none.
  shortfall: Int,
}

// A move, and what to do about each disk in its `from` once the new copies are written. Both lists
// are best first.
pub data Steps { move: Move, to_delete: List<u32>, to_keep: List<u32> }

// Returns how an object has to move from one layout to another, or none if its disks are the same.
// An object that has no move may still be short of copies, which placing it in `after` reports.
export fn move_of(before: Layout, after: Layout, object: u64) -> Move? {
  spec was = before.place(object).disks
  spec now = after.place(object).disks
  claim terminates
  claim (result is none) == (was.all(id => now.has(id)) and now.all(id => was.has(id)))
  claim if result is some(move) {
    move.object == object and move.shortfall == after.place(object).shortfall
  }

  // Each list keeps its placement's order, and names no disk more often than that does.
  claim if result is some(move) {
    move.from == was.filter(id => not now.has(id))
      and move.to == now.filter(id => not was.has(id))
      and move.sources == was.filter(id => after.working_disks.has(id))
  }

  held = before.place(object).disks
  wanted = after.place(object)
  from = held.filter(id => not wanted.disks.has(id))
  to = wanted.disks.filter(id => not held.has(id))
  if from.is_empty() and to.is_empty() { return none }

  sources = held.filter(id => after.working_disks.has(id))
  Move { object, from, to, sources, shortfall: wanted.shortfall }
}

// Lists the moves of those objects that have any, in the order given. The result takes memory for
// each one, so pass a very long list in batches. An empty result doesn't rule out a shortfall, so
// place any one object in `after` to learn of that.
export fn moves(before: Layout, after: Layout, objects: [u64]) -> List<Move> {
  claim terminates
  claim every object in objects {
    if move_of(before, after, object) is some(move) { result.has(move) }
  }

  claim every move in result {
    objects.has(move.object) and move_of(before, after, move.object) == move
  }

  // The moves are in their objects' order, and one is listed as often as its object was given.
  claim result.map(move => move.object)
    == objects.filter(object => move_of(before, after, object) is not none)

  objects.filter_map(object => move_of(before, after, object))
}

// Returns an object's move, if it has one, and which of its old copies to delete. All are kept if
// none can be read. If the object is short and they aren't all replaced, a working one is deleted
// only if it would put a room, rack or machine over both its limit and what it held before.
export fn steps_of(before: Layout, after: Layout, object: u64) -> Steps? {
  claim terminates
  claim result?.move == move_of(before, after, object)
  claim if result is some(steps) {
    steps.to_delete == steps.move.from.filter(id => steps.to_delete.has(id))
      and steps.to_keep == steps.move.from.filter(id => not steps.to_delete.has(id))
  }

  claim if result is some(steps) {
    if steps.move.sources.is_empty() {
      steps.to_delete.is_empty()
    } else {
      steps.move.shortfall != 0 or steps.to_keep.is_empty()
    }
  }

  move = try move_of(before, after, object)
  to_delete = after.move_deletions(move)
  to_keep = move.from.filter(id => not to_delete.has(id))
  Steps { move, to_delete, to_keep }
}
