import ./samples { even_map, three_racks, with_failed }

// These were worked out by a separate program. If one changes, stored data can't be found.
test "placements never change" {
  disks = even_map(3, 4, 5, 4).map(disk => Disk { ..disk, weight: 1000 * (1 + disk.id % 3) })
  layout = Layout.compile(disks, three_racks)
  expect layout.place(0).disks == [200, 8, 95]
  expect layout.place(1).disks == [232, 18, 62]
  expect layout.place(42).disks == [124, 42, 185]
  expect layout.place(123_456_789).disks == [3, 212, 224]
  expect layout.place(18_446_744_073_709_551_615).disks == [116, 93, 146]
}

// These disks really tie for object 1. The lower id is the heavier disk in one pair and the lighter
// in the other, so a tie that went by weight would be noticed too.
test "a tie goes to the lower id, whichever disk is listed first" {
  first = Disk { id: 0, room: 0, rack: 0, machine: 0, weight: 0 }
  (lower, higher) = each(
    (Disk { ..first, id: 130_987, weight: 2 }, Disk { ..first, id: 186_435, weight: 1 }),
    (Disk { ..first, id: 141_291, weight: 1 }, Disk { ..first, id: 187_330, weight: 2 }),
  )
  seed = scoring.seed_of(1)
  expect scoring.score_of(seed, lower.id, lower.weight)
    == scoring.score_of(seed, higher.id, higher.weight)

  disks = each([lower, higher], [higher, lower])
  expect Layout.compile(disks, Rule { copies: 1 }).place(1).disks == [lower.id]
  expect Layout.compile(disks, Rule { copies: 2 }).place(1).disks == [lower.id, higher.id]
  expect Layout.compile(disks, three_racks).place(1).disks == [lower.id]
}

test "a bad map or a rule of no copies is refused" {
  disks = even_map(1, 3, 1, 1)
  expect Layout.compile(disks + disks, three_racks) fails :disk_listed_twice(0)
  expect Layout.compile(disks, Rule { copies: 0 }) fails :no_copies
}

test "two racks get two of three copies, and the third is reported" (object: u64) {
  placement = Layout.compile(even_map(1, 2, 2, 2), three_racks).place(object)
  expect placement.disks.map(id => id / 4).sorted() == [0, 1]
  expect placement.shortfall == 1
}

test "with no disk to take a copy, all of them are reported" {
  disks = even_map(1, 3, 1, 1)
  drained = disks.map(disk => Disk { ..disk, weight: 0 })
  layout = Layout.compile(each([], with_failed(disks, _ => true), drained), three_racks)
  expect layout.place(7) == Placement { disks: [], shortfall: 3 }
}

test "the only disk in a third rack is found, however light it is" (object: u64) {
  heavy = even_map(1, 2, 4, 4).map(disk => Disk { ..disk, weight: 4_294_967_295 })
  light = Disk { id: 99, room: 0, rack: 99, machine: 99, weight: 1 }
  placement = Layout.compile(heavy + [light], three_racks).place(object)
  expect placement.disks.has(99) and placement.shortfall == 0
}

test "a rule may ask for any number of copies" {
  placement = Layout.compile(even_map(1, 1, 2, 2), Rule { copies: 4_294_967_295 }).place(7)
  expect placement.disks.sorted() == [0, 1, 2, 3] and placement.shortfall == 4_294_967_291
}

test "first copies follow the weights, in any unit" {
  unit: u32 = each(1, 1 << 29)
  disks = even_map(1, 2, 1, 2).map(disk => Disk { ..disk, weight: unit * (disk.id + 1) })
  layout = Layout.compile(disks, Rule { copies: 2, max_per_rack: 1 })
  var counts = [0; 4]
  for object in 0..20_000 { counts[layout.place(u64(object)).disks[0]] += 1 }

  // The margin is four standard deviations of the largest count.
  expect every id in 0..4 { (counts[id] - 2000 * (id + 1)).abs() < 280 }
}
