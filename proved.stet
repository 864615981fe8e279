// The rules of NOTES.md, stated of the exported functions for every map, rule and object.

part proofs/counting, proofs/placements, proofs/working_copies, proofs/moves
part proofs/reported_moves, proofs/repairs, proofs/waiting, proofs/spread, proofs/merging

import ./copies { Layout, Move, Repair, Steps, move_of, repair_of, repairs, steps_of }
import ./equipment { Disk }
import ./formula
import ./id_lists
import ./race
import ./reports { Report }
import ./rules { Level, Rule }
import ./scoring

// An object's copies may be on the disks in `held`. This is written from the spec, and shares
// nothing with the code that places them.
pub spec fn obeys(map: [Disk], rule: Rule, held: [Disk]) -> Bool {
  held.size <= rule.copies and every disk in held {
    map.has(disk)
      and not disk.is_failed
      and disk.weight > 0
      and held.count(other => other.id == disk.id) == 1
      and is_within(held.count(other => other.room == disk.room), rule.max_per_room)
      and is_within(held.count(other => other.rack == disk.rack), rule.max_per_rack)
      and is_within(held.count(other => other.machine == disk.machine), rule.max_per_machine)
  }
}

spec fn is_within(count: Int, limit: Int) -> Bool { limit == 0 or count <= limit }

// **Copies are kept apart,** and none is on a failed disk.
pub proof fn placement_obeys_the_rule(map: [Disk], rule: Rule, layout: Layout, object: u64) {
  require Layout.compile(map, rule) returns compiled and identical(compiled, layout)
  claim if layout.place(object) returns placement {
    any held: List<Disk> {
      placement.disks == held.map(disk => disk.id) and obeys(map, rule, held)
    }
  }

  if layout.race.winners(scoring.seed_of(object)) returns held {
    allowed_is_obeying(map, rule, held)
  }
}

// **Any shortfall is reported,** and no other choice of disks would have a smaller one.
pub proof fn shortfall_is_unavoidable(
  map: [Disk],
  rule: Rule,
  layout: Layout,
  object: u64,
  rival: [Disk],
) {
  require Layout.compile(map, rule) returns compiled and identical(compiled, layout)
  claim layout.place(object).disks.size + layout.place(object).shortfall == rule.copies
  claim if obeys(map, rule, rival) { rival.size <= layout.place(object).disks.size }

  if obeys(map, rule, rival) and layout.race.winners(scoring.seed_of(object)) returns held {
    obeying_is_allowed(map, rule, rival)
    rules.no_rival_is_larger(rule, held, rival)
  }
}

// **A failure moves only the copies that were on the failed disks.** In `damaged`, any number of
// the map's disks are marked as failed, given no weight or left out.
pub proof fn failure_moves_only_its_copies(
  map: [Disk],
  damaged: [Disk],
  rule: Rule,
  before: Layout,
  after: Layout,
  object: u64,
) {
  require every disk in damaged { disk.is_failed or disk.weight == 0 or map.has(disk) }
  require Layout.compile(map, rule) returns compiled and identical(compiled, before)
  require Layout.compile(damaged, rule) returns compiled and identical(compiled, after)

  // A copy on any other disk stays there.
  claim if before.place(object) returns held and after.place(object) returns wanted {
    every disk in damaged {
      if not disk.is_failed and disk.weight > 0 and held.disks.has(disk.id) {
        wanted.disks.has(disk.id)
      }
    }
  }

  // An object that lost no copy has just the placement that it had.
  claim if before.place(object) returns held and after.place(object) returns wanted {
    if every disk in map { damaged.has(disk) or not held.disks.has(disk.id) } { wanted == held }
  }

  compare_layouts(map, damaged, before, after, object)
}

// Each disk that takes copies in `map` is in `grown` too, in the same place and with at least as
// much weight. There may be any number of new or repaired disks.
pub spec fn is_growth(map: [Disk], grown: [Disk]) -> Bool {
  every disk in map {
    disk.is_failed or disk.weight == 0 or any later in grown {
      later.weight >= disk.weight and later == Disk { ..disk, weight: later.weight }
    }
  }
}

// **An expansion moves copies only to the disks that are new or heavier,** and loses none. Read
// backward, making disks lighter moves copies only from them.
pub proof fn growth_moves_copies_only_to_its_disks(
  map: [Disk],
  grown: [Disk],
  rule: Rule,
  before: Layout,
  after: Layout,
  object: u64,
) {
  require is_growth(map, grown)
  require Layout.compile(map, rule) returns compiled and identical(compiled, before)
  require Layout.compile(grown, rule) returns compiled and identical(compiled, after)
  claim if before.place(object) returns held and after.place(object) returns wanted {
    wanted.disks.size >= held.disks.size and every disk in grown {
      if map.has(disk) and wanted.disks.has(disk.id) { held.disks.has(disk.id) }
    }
  }

  prove every disk in before.race.disks {
    any later in after.race.disks { race.is_no_lighter(later, disk) }
  }

  compare_layouts(grown, map, after, before, object)
  placed_disks(grown, rule, after, object)
}

// **A change to one disk moves at most one copy of an object.** It moves to the disk if that's
// added, repaired or made heavier, and from the disk if it's removed, marked as failed or made
// lighter.
pub proof fn one_disk_moves_one_copy(
  map: [Disk],
  grown: [Disk],
  id: u32,
  rule: Rule,
  before: Layout,
  after: Layout,
  object: u64,
) {
  require is_growth(map, grown), every disk in grown { disk.id == id or map.has(disk) }
  require Layout.compile(map, rule) returns compiled and identical(compiled, before)
  require Layout.compile(grown, rule) returns compiled and identical(compiled, after)
  claim if move_of(before, after, object) returns some(move) {
    move.to == [id] and move.from.size <= 1
  }

  claim if move_of(after, before, object) returns some(move) {
    move.from == [id] and move.to.size <= 1
  }

  growth_moves_copies_only_to_its_disks(map, grown, rule, before, after, object)
  placed_disks(grown, rule, after, object)
  if before.place(object) returns held and after.place(object) returns wanted {
    one_arrival(held.disks, wanted.disks, id)
  }
}

// The disks among `ids` that the map lists and doesn't mark as failed, whatever their weight.
pub spec fn working_copies(map: [Disk], ids: [u32]) -> [Disk] {
  map.filter(disk => not disk.is_failed and ids.has(disk.id))
}

// The disks that hold an object once its steps, if it has any, are finished.
pub spec fn finished(held: [u32], steps: Steps?) -> [u32] {
  some(done) = steps else return held
  (held + done.move.to).filter(id => not done.to_delete.has(id))
}

// This disk's room, rack and machine each hold no more of `left` than the rule allows, or else no
// more than they held of `had`.
pub spec fn is_uncrowded(rule: Rule, had: [Disk], left: [Disk], disk: Disk) -> Bool {
  in_room = left.count(other => other.room == disk.room)
  in_rack = left.count(other => other.rack == disk.rack)
  in_machine = left.count(other => other.machine == disk.machine)
  (is_within(in_room, rule.max_per_room) or in_room <= had.count(other => other.room == disk.room))
    and (is_within(in_rack, rule.max_per_rack)
      or in_rack <= had.count(other => other.rack == disk.rack))
    and (is_within(in_machine, rule.max_per_machine)
      or in_machine <= had.count(other => other.machine == disk.machine))
}

// Going from the disks in `held` to those in `ids` costs no working copy that the rule asks for,
// and crowds none.
pub spec fn is_harmless(map: [Disk], rule: Rule, held: [u32], ids: [u32]) -> Bool {
  had = working_copies(map, held)
  left = working_copies(map, ids)
  left.size >= min(had.size, Int(rule.copies))
    and every disk in left { is_uncrowded(rule, had, left, disk) }
}

// **An object's steps never crowd its copies, or cost it one that it needs,** however the map and
// the rule have changed.
pub proof fn steps_do_no_harm(
  old_map: [Disk],
  old_rule: Rule,
  map: [Disk],
  rule: Rule,
  before: Layout,
  after: Layout,
  object: u64,
) {
  require Layout.compile(old_map, old_rule) returns compiled and identical(compiled, before)
  require Layout.compile(map, rule) returns compiled and identical(compiled, after)
  claim if before.place(object) returns held and steps_of(before, after, object) returns steps {
    is_harmless(map, rule, held.disks, finished(held.disks, steps))
  }

  placed_disks(old_map, old_rule, before, object)
  placed_disks(map, rule, after, object)
  if before.place(object) returns held
      and after.place(object) returns wanted
      and after.race.winners(scoring.seed_of(object)) returns winners
      and steps_of(before, after, object) returns steps {
    winners_are_copies(map, wanted.disks, winners)
    if steps is some(done) {
      prove is_move(map, held.disks, wanted.disks, done.move)
      move_is_harmless(map, rule, after, held.disks, wanted.disks, winners, done)
    } else {
      same_size(held.disks, wanted.disks)
      placement_is_harmless(map, rule, held.disks, wanted.disks, held.disks, winners)
    }
  }
}

// **The order of the list never changes a placement,** or whether the map is accepted.
pub proof fn order_changes_nothing(map: [Disk], reordered: [Disk], rule: Rule, object: u64) {
  require is_permutation(map, reordered)
  claim (Layout.compile(map, rule) succeeds) == (Layout.compile(reordered, rule) succeeds)
  claim if Layout.compile(map, rule) returns one and Layout.compile(reordered, rule) returns other {
    one.place(object) == other.place(object)
  }

  if equipment.is_tree(map) { reordered_tree(map, reordered) }
  if equipment.is_tree(reordered) { reordered_tree(reordered, map) }
  if Layout.compile(map, rule) returns one and Layout.compile(reordered, rule) returns other {
    prove every disk in map { reordered.has(disk) }
    prove every disk in reordered { map.has(disk) }
    compare_layouts(map, reordered, one, other, object)
  }
}

// Each of `held` is the best disk that could join those before it, and no disk could join them all.
// Stored data was placed by this definition, so it may never change.
pub spec fn is_the_placement(map: [Disk], rule: Rule, object: u64, held: [Disk]) -> Bool {
  obeys(map, rule, held) and every disk in map {
    not obeys(map, rule, held + [disk]) and every at, chosen in held {
      if obeys(map, rule, held[..at] + [disk]) { not formula.is_ahead(object, disk, chosen) }
    }
  }
}

// **Every version gives the same answer,** since it has to give the one that's defined above.
pub proof fn placement_never_changes(map: [Disk], rule: Rule, layout: Layout, object: u64) {
  require Layout.compile(map, rule) returns compiled and identical(compiled, layout)
  claim if layout.place(object) returns placement {
    any held: List<Disk> {
      placement.disks == held.map(disk => disk.id) and is_the_placement(map, rule, object, held)
    }
  }

  if layout.race.winners(scoring.seed_of(object)) returns held {
    winners_are_the_placement(map, rule, object, held)
  }
}

// The definition leaves a later version no choice.
pub proof fn only_one_placement(map: [Disk], rule: Rule, object: u64, one: [Disk], other: [Disk]) {
  require equipment.is_tree(map)
  require is_the_placement(map, rule, object, one), is_the_placement(map, rule, object, other)
  claim one == other

  count = min(one.size, other.size)
  placements_start_alike(map, rule, object, one, other, count)

  // Neither can go on, since the other has no room for its next disk.
  if count < one.size { start_obeys(map, rule, one, count) }
  if count < other.size { start_obeys(map, rule, other, count) }
}

// The disks that a report says hold a good copy, and doesn't call damaged.
pub spec fn undamaged(report: Report) -> [u32] {
  report.good.filter(id => not report.damaged.has(id))
}

// The disks that hold an undamaged copy once a repair is finished.
pub spec fn repaired(report: Report, repair: Repair) -> [u32] {
  (undamaged(report) + repair.to_write).filter(id => not repair.to_delete.has(id))
}

// **A repair never crowds an object's copies, or costs it one that it needs,** wherever they are.
pub proof fn repair_does_no_harm(map: [Disk], rule: Rule, layout: Layout, report: Report) {
  require layout.is_for(map, rule)
  claim if repair_of(layout, report) returns some(repair) {
    is_harmless(map, rule, undamaged(report), repaired(report, repair))
  }

  if repair_of(layout, report) returns some(repair) {
    repair_is_harmless(map, rule, layout, report, repair)
  }
}

// These of the working copies can be taken together without breaking the rule.
pub spec fn are_spread(working: [Disk], rule: Rule, chosen: [Disk]) -> Bool {
  (every disk in chosen { working.has(disk) }) and are_apart(rule, chosen)
}

pub spec fn are_apart(rule: Rule, held: [Disk]) -> Bool {
  held.size <= rule.copies and every disk in held {
    held.count(other => other.id == disk.id) == 1
      and is_within(held.count(other => other.room == disk.room), rule.max_per_room)
      and is_within(held.count(other => other.rack == disk.rack), rule.max_per_rack)
      and is_within(held.count(other => other.machine == disk.machine), rule.max_per_machine)
  }
}

// **A repair's spread is the most of the working copies that can be taken together,** and it's 0
// just when there are none.
pub proof fn spread_is_the_most(
  map: [Disk],
  rule: Rule,
  layout: Layout,
  report: Report,
  rival: [Disk],
) {
  spec working = working_copies(map, undamaged(report))

  require layout.is_for(map, rule)

  claim if repair_of(layout, report) returns some(repair) {
    (any chosen: List<Disk> {
      are_spread(working, rule, chosen) and chosen.size == repair.spread
    })
      and (if are_spread(working, rule, rival) { rival.size <= repair.spread })
      and (repair.spread == 0) == (working.size == 0)
  }

  if rule.most_of(layout.disks_of(layout.sources_of(report))) returns chosen {
    found_spread(map, rule, layout, report, chosen)
    allowed_is_apart(map, rule, chosen)
    one_copy_is_spread(map, rule, undamaged(report), chosen)
    if are_spread(working, rule, rival) {
      apart_is_allowed(map, rule, rival)
      rules.no_rival_is_larger(rule, chosen, rival)
    }
  }
}

// `later` reports the same object after these disks were written to, and these deleted from.
pub spec fn is_later_report(report: Report, written: [u32], deleted: [u32], later: Report) -> Bool {
  later.object == report.object and every id: u32 {
    undamaged(later).has(id)
        == ((undamaged(report).has(id) or written.has(id)) and not deleted.has(id))
      and later.damaged.has(id)
        == (report.damaged.has(id) and not written.has(id) and not deleted.has(id))
  }
}

// **Stopping a repair never lowers the spread,** so long as nothing is deleted until all is
// written. If the later report has no repair, its copies are a whole placement, which has the
// highest spread.
pub proof fn stopping_never_lowers_the_spread(
  map: [Disk],
  rule: Rule,
  layout: Layout,
  report: Report,
  written: [u32],
  deleted: [u32],
  later: Report,
) {
  require layout.is_for(map, rule)
  require is_later_report(report, written, deleted, later)
  claim if repair_of(layout, report) returns some(repair)
      and repair_of(layout, later) returns some(next) {
    if deleted.is_empty()
        or (written == repair.to_write and deleted.all(id => repair.to_delete.has(id))) {
      next.spread >= repair.spread
    }
  }

  if repair_of(layout, report) returns some(repair)
      and rule.most_of(layout.disks_of(layout.sources_of(report))) returns before
      and rule.most_of(layout.disks_of(layout.sources_of(later))) returns after {
    found_spread(map, rule, layout, report, before)
    found_spread(map, rule, layout, later, after)
    if deleted.is_empty() {
      fewer_have_no_room(map, rule, undamaged(report), undamaged(later), after)
      rules.no_rival_is_larger(rule, after, before)
    } else if written == repair.to_write and deleted.all(id => repair.to_delete.has(id)) {
      fewer_have_no_room(map, rule, repaired(report, repair), undamaged(later), after)
      repair_is_no_less_spread(map, rule, layout, report, repair, before, after)
    }
  }
}

// **One repair is enough.**
pub proof fn one_repair_is_enough(
  map: [Disk],
  rule: Rule,
  layout: Layout,
  report: Report,
  repair: Repair,
  later: Report,
) {
  require layout.is_for(map, rule)
  require repair_of(layout, report) returns _, repair_of(layout, report) == repair
  require is_later_report(report, repair.to_write, repair.to_delete, later)

  // Asking again gives nothing to write or delete.
  claim if repair_of(layout, later) returns some(next) {
    next.to_write.is_empty() and next.to_delete.is_empty()
  }

  // An object that had a working copy, isn't short and doesn't wait has just its placement, and no
  // repair at all.
  claim if repair.spread > 0
      and repair.shortfall == 0
      and repair.to_wait.is_empty()
      and layout.place(report.object) returns wanted
      and repair_of(layout, later) returns next {
    next is none
      and later.damaged.is_empty()
      and every id: u32 { later.good.has(id) == wanted.disks.has(id) }
  }

  if layout.sources_of(report) returns sources
      and layout.sources_of(later) returns later_sources
      and layout.place(report.object) returns wanted {
    if sources.is_empty() {
      prove repair.spread == 0
      prove every id: u32 { later_sources.has(id) == sources.has(id) }
      prove later_sources.is_empty()
    } else if not repair.to_wait.is_empty() {
      waiting_needs_no_more_steps(map, rule, layout, report, repair, later)
    } else {
      placement_is_left(layout, report, repair)
      found_sources(map, rule, layout, later)
      placed_disks(map, rule, layout, report.object)
      prove every id in wanted.disks { later_sources.has(id) }
      if repair.shortfall == 0 {
        only_placement_is_left(layout, report, repair, later)
        placement_needs_no_repair(map, rule, layout, later)
      } else {
        short_placement_needs_no_steps(map, rule, layout, later)
      }
    }
  }
}

// **A repair never writes to a full disk,** and only waits for one that's full.
pub proof fn full_disk_gets_no_write(
  map: [Disk],
  rule: Rule,
  full_ids: [u32],
  layout: Layout,
  report: Report,
) {
  require Layout.compile_with_full(map, rule, full_ids) returns compiled
    and identical(compiled, layout)
  claim if repair_of(layout, report) returns some(repair) {
    (every id in repair.to_write { not full_ids.has(id) })
      and every id in repair.to_wait { full_ids.has(id) }
  }
}

// **A repair that waits never deletes an undamaged copy on a failed disk,** and lists it as kept.
pub proof fn waiting_keeps_copies_on_failed_disks(
  map: [Disk],
  rule: Rule,
  layout: Layout,
  report: Report,
) {
  require layout.is_for(map, rule)
  claim if repair_of(layout, report) returns some(repair) and not repair.to_wait.is_empty() {
    every disk in map {
      if disk.is_failed and undamaged(report).has(disk.id) {
        repair.to_keep.has(disk.id) and not repair.to_delete.has(disk.id)
      }
    }
  }

  if repair_of(layout, report) returns some(repair)
      and layout.move_from(report) returns move
      and not repair.to_wait.is_empty() {
    // A stranded copy is outside the placement, so it's kept unless it's deleted.
    placed_disks(map, rule, layout, report.object)
    reported_members(layout, report)
    deletes_while_waiting(layout, report, repair)
    prove every disk in map {
      if disk.is_failed and undamaged(report).has(disk.id) {
        layout.is_stranded(report, disk.id) and move.from.has(disk.id)
      }
    }

    prove every id in move.from { repair.to_keep.has(id) or repair.to_delete.has(id) }
  }
}

// **Marks only hold a repair back.** It has the same spread and shortfall, and writes to or waits
// for the same disks. It deletes no more, keeps no more apart from undamaged copies on the map's
// disks, and is just the same if it waits for none.
pub proof fn marks_only_hold_a_repair_back(
  map: [Disk],
  rule: Rule,
  full_ids: [u32],
  plain: Layout,
  marked: Layout,
  report: Report,
) {
  require Layout.compile(map, rule) returns compiled and identical(compiled, plain)
  require Layout.compile_with_full(map, rule, full_ids) returns compiled
    and identical(compiled, marked)
  claim (repair_of(marked, report) is none) == (repair_of(plain, report) is none)
  claim if repair_of(marked, report) returns some(repair)
      and repair_of(plain, report) returns some(whole) {
    repair.spread == whole.spread and repair.shortfall == whole.shortfall and every id: u32 {
      whole.to_write.has(id) == (repair.to_write.has(id) or repair.to_wait.has(id))
    }
  }

  claim if repair_of(marked, report) returns some(repair)
      and repair_of(plain, report) returns some(whole) {
    (every id in repair.to_delete { whole.to_delete.has(id) })
      and (every id in whole.to_delete {
        repair.to_delete.has(id) or (undamaged(report).has(id) and map.any(disk => disk.id == id))
      })
      and (not repair.to_wait.is_empty() or repair == whole)
  }

  if repair_of(marked, report) returns some(repair)
      and repair_of(plain, report) returns some(whole)
      and plain.move_from(report) returns move
      and not move.sources.is_empty() {
    prove marked.move_from(report) == move
    splits_the_move(plain, report, whole)
    splits_the_move(marked, report, repair)
    prove whole.to_wait.is_empty()
    deletes_as_a_move(plain, report, whole)
    if repair.to_wait.is_empty() {
      deletes_as_a_move(marked, report, repair)
    } else {
      deletes_while_waiting(marked, report, repair)
      prove marked.move_deletions(move) == whole.to_delete
      prove every id in whole.to_delete { not repair.to_write.has(id) }
      prove every id in whole.to_delete {
        repair.to_delete.has(id) or move.sources.has(id) or marked.is_stranded(report, id)
      }

      // Either kind of copy is undamaged and on one of the map's disks.
      found_sources(map, rule, marked, report)
      prove every id in whole.to_delete {
        repair.to_delete.has(id) or (undamaged(report).has(id) and map.any(disk => disk.id == id))
      }
    }
  }
}

// **Marking disks as full never changes a placement, a move or a move's steps,** whether the marks
// are in the old map or the new one. Use it twice if they're in both.
pub proof fn marks_change_no_placement_or_move(
  map: [Disk],
  rule: Rule,
  full_ids: [u32],
  plain: Layout,
  marked: Layout,
  other: Layout,
  object: u64,
) {
  require Layout.compile(map, rule) returns compiled and identical(compiled, plain)
  require Layout.compile_with_full(map, rule, full_ids) returns compiled
    and identical(compiled, marked)
  claim marked.place(object) == plain.place(object)
  claim move_of(marked, other, object) == move_of(plain, other, object)
  claim move_of(other, marked, object) == move_of(other, plain, object)
  claim steps_of(marked, other, object) == steps_of(plain, other, object)
  claim steps_of(other, marked, object) == steps_of(other, plain, object)
}

// **An object gets the same repair in a list as it would alone,** from one report that says it all.
pub proof fn listing_changes_no_repair(layout: Layout, reported: [Report], whole: Report) {
  spec group = reports.about(reported, whole.object)

  require group.size > 0, reports.is_merger(group, whole)

  claim if repairs(layout, reported) returns listed and repair_of(layout, whole) returns alone {
    every repair: Repair {
      (listed.has(repair) and repair.object == whole.object) == (alone == repair)
    }
  }

  merged_is_alone(layout, group, whole)
}

// The two lists report the same objects, with the same copies and the same damage.
pub spec fn say_the_same(one: [Report], other: [Report]) -> Bool {
  every object: u64 {
    one.any(report => report.object == object) == other.any(report => report.object == object)
      and name_the_same(reports.about(one, object), reports.about(other, object))
  }
}

pub spec fn name_the_same(one: [Report], other: [Report]) -> Bool {
  every id: u32 {
    reports.is_named(one, id) == reports.is_named(other, id)
      and reports.is_damaged(one, id) == reports.is_damaged(other, id)
  }
}

// **The order of the reports never changes the answer,** and nor does repeating or splitting them.
pub proof fn reporting_order_changes_nothing(layout: Layout, one: [Report], other: [Report]) {
  require say_the_same(one, other)
  claim if repairs(layout, one) returns first and repairs(layout, other) returns second {
    first == second
  }

  if repairs(layout, one) returns first and repairs(layout, other) returns second {
    // Each list has the other's repairs, and those can be put in only one order.
    prove every repair in first { second.has(repair) } by {
      // The two lists merge this object's reports alike.
      is_listed_too(layout, one, other, repair)
    }

    prove every repair in second { first.has(repair) } by {
      is_listed_too(layout, other, one, repair)
    }

    same_members_sorted(first, second, (a, b) => copies.is_more_urgent(a, b))
  }
}
