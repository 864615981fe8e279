// Judges the old copies that a move or a repair gives up, and says which of them to delete.

part of copies

// Returns the old copies to delete in a move to this layout. A damaged copy isn't among the move's
// sources, though its disk may be working.
pub fn Layout.move_deletions(self, move: Move) -> List<u32> {
  claim result == move.from.filter(id => result.has(id))
  claim if not move.sources.is_empty() and (move.shortfall == 0 or move.to.size >= move.from.size) {
    result == move.from
  } else {
    every id in result { move.sources.has(id) }
  }

  if move.sources.is_empty() { return [] }
  if move.shortfall == 0 or move.to.size >= move.from.size { return move.from }

  had = @disks_of(move.sources)
  placed = @disks_of(move.sources.filter(id => not move.from.has(id)) + move.to)
  left = @race.rule.survivors(had, placed)
  move.from.filter(id => {
    move.sources.has(id) and @working_disks.get(id) is some(disk) and not left.has(disk)
  })
}

// Returns the old copies to delete in a repair, which makes this move from the reported copies.
// They're the move's, but if a write waits, any that are needed meanwhile or stranded are kept.
pub fn Layout.repair_deletions(
  self,
  report: Report,
  move: Move,
  to_write: [u32],
  to_wait: [u32],
) -> List<u32> {
  claim result == move.from.filter(id => result.has(id))
  claim if to_wait.is_empty() { result == @move_deletions(move) }
  claim if not to_wait.is_empty() {
    every id: u32 {
      result.has(id)
        == (@move_deletions(move).has(id)
          and not @needed_while_waiting(move, @move_deletions(move), to_write).has(id)
          and not @is_stranded(report, id))
    }
  }

  planned = @move_deletions(move)
  if to_wait.is_empty() { return planned }

  stranded = report.undamaged().filter(id => @has_failed(id))
  kept = @needed_while_waiting(move, planned, to_write) + stranded
  deleted = id_lists.without(planned, kept)
  proof id_lists.order_is_kept(move.from, planned, kept, deleted)
  deleted
}

// Returns the disks that have to hold a working copy when only some of a move's writes are made.
// They're the written ones and those that stay, and the fewest of its `planned` deletions that make
// up the object's spread and count.
pub fn Layout.needed_while_waiting(self, move: Move, planned: [u32], written: [u32]) -> List<u32> {
  claim every id in result { move.sources.has(id) or written.has(id) }

  had = @disks_of(move.sources)
  staying = @disks_of(id_lists.without(move.sources, planned) + written)

  // A short object that gains no copy gives up none, or each repair could take one more from it.
  count = if move.shortfall != 0 and written.is_empty() {
    had.size
  } else {
    min(had.size, Int(@race.rule.copies))
  }

  @race.rule.with_stand_ins(had, staying, count).map(disk => disk.id)
}
