// The id's digits are the path to the disk, so disk 1234 is in machine 123, rack 12 and room 1.
fn disk(id: u32) -> Disk {
  Disk { id, room: id / 1000, rack: id / 100, machine: id / 10, weight: 1 }
}

test "with no limits, any other disk will do until there are enough copies" {
  rule = Rule { copies: 2 }
  expect rule.has_room([disk(1111)], disk(1112))
  expect not rule.has_room([disk(1111)], disk(1111))
  expect not rule.has_room([disk(1111), disk(1112)], disk(2111))
}

test "each limit keeps copies apart at its own level, and no further" {
  (rule, too_near, far_enough) = each(
    (Rule { copies: 3, max_per_machine: 1 }, u32(1112), u32(1121)),
    (Rule { copies: 3, max_per_rack: 1 }, u32(1121), u32(1211)),
    (Rule { copies: 3, max_per_room: 1 }, u32(1211), u32(2111)),
  )
  expect not rule.has_room([disk(1111)], disk(too_near))
  expect rule.has_room([disk(1111)], disk(far_enough))
}

test "a branch is closed at its limit, and only the widest is named" {
  rule = Rule { copies: 9, max_per_room: 4, max_per_rack: 2, max_per_machine: 1 }
  chosen = [u32(1111), 1121, 1211, 1311, 2111, 2121, 2211].map(disk)
  expect rule.closed_by(chosen) == Branches { rooms: [1], racks: [21], machines: [221] }
  expect Rule { copies: 9 }.closed_by(chosen) == Branches {}
}

test "limits at several levels all apply" {
  rule = Rule { copies: 4, max_per_room: 2, max_per_rack: 1 }
  chosen = [disk(1111), disk(1211), disk(2111)]
  expect not rule.has_room(chosen, disk(1311))
  expect not rule.has_room(chosen, disk(2121))
  expect rule.has_room(chosen, disk(2211))
}

test "as many disks are taken as every limit allows, whichever comes first" {
  disks = [disk(1111), disk(1112), disk(1121), disk(1211), disk(2111)]
  (rule, count) = each(
    (Rule { copies: 3 }, 3),
    (Rule { copies: 9 }, 5),
    (Rule { copies: 9, max_per_machine: 1 }, 4),
    (Rule { copies: 9, max_per_rack: 1 }, 3),
    (Rule { copies: 9, max_per_room: 1, max_per_rack: 2 }, 2),
  )
  expect rule.most_of(disks).size == count and rule.most_of(disks.reversed()).size == count
}

test "of two old copies that there's room for one of, the better survives" {
  rule = Rule { copies: 4, max_per_rack: 2 }
  expect rule.survivors([disk(1112), disk(1111), disk(1211)], [disk(1121)])
    == [disk(1121), disk(1112), disk(1211)]
}

test "a level with no limit may be left with more copies than the rule asks for" {
  rule = Rule { copies: 2, max_per_rack: 1 }
  expect rule.survivors([disk(1111), disk(1211)], [disk(1311)])
    == [disk(1311), disk(1111), disk(1211)]
}

test "no copy stands in if those that are staying are enough" {
  rule = Rule { copies: 3, max_per_rack: 1 }
  staying = [disk(1311), disk(1411)]
  expect rule.with_stand_ins([disk(1111), disk(1211)], staying, 2) == staying
}

test "a copy that brings the spread back stands in before one that only adds to the count" {
  rule = Rule { copies: 3, max_per_rack: 1 }
  had = [disk(1111), disk(1112), disk(1113), disk(1211)]
  expect rule.with_stand_ins(had, [disk(1113)], each(0, 2)) == [disk(1113), disk(1211)]
  expect rule.with_stand_ins(had, [disk(1113)], 3) == [disk(1113), disk(1211), disk(1111)]
}

test "a copy that would crowd a new one doesn't stand in, even to add to the spread" {
  rule = Rule { copies: 3, max_per_room: 2, max_per_rack: 1 }
  staying = [disk(1111), disk(1112)]
  expect rule.with_stand_ins([disk(1111), disk(1211), disk(2111)], staying, 3)
    == [disk(1111), disk(1112), disk(2111)]
  expect rule.with_stand_ins([disk(1111), disk(2111), disk(2112)], [disk(1112), disk(2111)], 3)
    == [disk(1112), disk(2111), disk(2112)]
}
