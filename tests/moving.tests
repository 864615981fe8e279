// Tests the moves between two versions of a map.

import ../copies { Layout, Move, move_of, moves, steps_of }
import ../equipment { Disk }
import ../rules { Rule }
import ../samples { MapSketch, RuleSketch, even_map, sketched_map, sketched_rule }
import ../samples { three_racks, with_failed }

fn objects(count: Size) -> List<u64> { List.filled_by(count, at => u64(at)) }

fn layout(disks: [Disk]) -> Layout { Layout.compile(disks, three_racks) }

fn with_weight(disks: [Disk], id: u32, weight: u32) -> List<Disk> {
  disks.map(disk => if disk.id == id { Disk { ..disk, weight } } else { disk })
}

test "nothing moves between equal maps" {
  disks = even_map(1, 4, 2, 2)
  expect moves(layout(disks), layout(disks.reversed()), objects(100)) == []
}

test "a failed disk's copies are rebuilt from the other two, and no others move" {
  disks = even_map(1, 4, 2, 2)
  before = layout(disks)
  listed = moves(before, layout(with_failed(disks, disk => disk.id == 5)), objects(200))
  expect listed.size > 20
  expect listed.map(move => move.object)
    == objects(200).filter(object => before.place(object).disks.has(5))
  for move in listed {
    expect move.from == [5] and move.to.size == 1 and move.shortfall == 0
    expect move.sources == before.place(move.object).disks.filter(id => id != 5)
  }
}

test "moves are listed in the order given, and as often as their objects are" {
  disks = even_map(1, 4, 2, 2)
  (before, after) = (layout(disks), layout(with_failed(disks, disk => disk.id == 5)))
  [a, b, c, ..] =
    objects(200).filter(object => before.place(object).disks.has(5)) else panic("too few")
  still =
    objects(200).first_where(object => not before.place(object).disks.has(5)) else panic("none")
  expect moves(before, after, [b, still, c, c, a, still, b]).map(move => move.object)
    == [b, c, c, a, b]
}

test "a move lists its disks best first" (object: u64) {
  disks = even_map(2, 4, 2, 2)
  before = layout(disks.filter(disk => disk.room == 0))
  after = layout(disks.map(disk => Disk { ..disk, weight: disk.room }))
  (held, wanted) = (before.place(object).disks, after.place(object).disks)
  expect move_of(before, after, object)
    == Move { object, from: held, to: wanted, sources: held, shortfall: 0 }
}

test "a disk that's being emptied is a source, and one that failed or is gone isn't" {
  disk = Disk { id: 1, room: 0, rack: 0, machine: 0, weight: 1 }
  (remains, sources): (List<Disk>, List<u32>) =
    each(([Disk { ..disk, weight: 0 }], [1]), ([Disk { ..disk, is_failed: true }], []), ([], []))
  before = Layout.compile([disk], Rule { copies: 1 })
  after = Layout.compile(remains + [Disk { ..disk, id: 2 }], Rule { copies: 1 })
  expect move_of(before, after, 9) == Move { object: 9, from: [1], to: [2], sources, shortfall: 0 }
}

test "a copy with nowhere to go is reported, and is made again when its rack returns" {
  disks = even_map(1, 3, 1, 1)
  (whole, damaged) = (layout(disks), layout(with_failed(disks, disk => disk.rack == 2)))
  sources = damaged.place(9).disks
  expect move_of(whole, damaged, 9) == Move { object: 9, from: [2], to: [], sources, shortfall: 1 }
  expect move_of(damaged, whole, 9) == Move { object: 9, from: [], to: [2], sources, shortfall: 0 }
}

test "a new rack takes its share, and nothing moves between the old ones" {
  listed = moves(layout(even_map(1, 5, 2, 2)), layout(even_map(1, 6, 2, 2)), objects(2000))
  expect listed.all(move => move.from.size == 1 and move.to.size == 1 and move.to[0] >= 20)

  // Half of the objects should use it, give or take four standard deviations.
  expect (listed.size - 1000).abs() < 90
}

test "in a large map, one disk's new weight moves one copy, to it or from it" {
  disks = even_map(2, 5, 5, 4)
  rule = each(three_racks, Rule { copies: 6, max_per_room: 3, max_per_machine: 1 })
  weight: u32 = each(0, 1000)
  light = Layout.compile(with_weight(disks, 77, weight), rule)
  heavy = Layout.compile(with_weight(disks, 77, 30_000), rule)
  (gains, losses) = (moves(light, heavy, objects(200)), moves(heavy, light, objects(200)))
  expect gains.size > 20 and losses.size == gains.size
  expect gains.all(move => move.to == [77] and move.from.size == 1)
  expect losses.all(move => move.from == [77] and move.to.size == 1)
}

test "an expansion moves copies only to the disks that are new, repaired or heavier" {
  disks = with_failed(even_map(2, 5, 5, 4), disk => disk.id == 7)
  grown =
    even_map(3, 5, 5, 4).map(disk => Disk { ..disk, weight: if disk.id < 4 { 3000 } else { 1000 } })
  rule = each(three_racks, Rule { copies: 6, max_per_room: 2, max_per_machine: 1 })
  listed = moves(Layout.compile(disks, rule), Layout.compile(grown, rule), objects(300))
  arrivals = listed.flat_map(move => move.to)
  expect arrivals.all(id => id < 4 or id == 7 or id >= 200)
  expect arrivals.any(id => id < 4) and arrivals.has(7) and arrivals.any(id => id >= 200)
  expect listed.all(move => move.from.size <= move.to.size)
}

test "the moves lead from any layout to any other" (
  old_map: MapSketch,
  old_rule: RuleSketch,
  new_map: MapSketch,
  new_rule: RuleSketch,
  object: u64,
) {
  new_disks = sketched_map(new_map)
  before = Layout.compile(sketched_map(old_map), sketched_rule(old_rule))
  after = Layout.compile(new_disks, sketched_rule(new_rule))
  var held = before.place(object).disks
  for move in moves(before, after, [object]) {
    expect move.sources == held.filter(id => new_disks.get(id) is some(disk) and not disk.is_failed)
    expect move.shortfall == after.place(object).shortfall
    expect move.from.size + move.to.size > 0
    expect move.from.all(id => held.has(id)) and not move.to.any(id => held.has(id))
    held.extend(move.to)
    held.retain(id => not move.from.has(id))
  }

  expect held.sorted() == after.place(object).disks.sorted()
}

test "a short object's steps delete the old copy beside its new one, and keep the other" {
  old_disks = even_map(1, 3, 1, 1)
  added = Disk { id: 3, room: 0, rack: 0, machine: 3, weight: 1000 }
  before = layout(old_disks)
  after = layout(with_weight(with_weight(old_disks, 0, 0), 2, 0) + [added])
  steps = steps_of(before, after, 9) else panic("no move")
  expect steps.move == move_of(before, after, 9)
  expect steps.move.to == [3] and steps.to_delete == [0] and steps.to_keep == [2]
  expect steps_of(after, after, 9) is none
}
