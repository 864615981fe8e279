const first = Disk { id: 1, room: 10, rack: 20, machine: 30, weight: 4 }

test "a tree is accepted, even an empty one" {
  expect check_tree([]) succeeds
  expect check_tree([first, Disk { ..first, id: 2 }, Disk { ..first, id: 3, machine: 31 }]) succeeds
}

test "a room, a rack, a machine and a disk may have the same number" {
  expect check_tree([Disk { id: 0, room: 0, rack: 0, machine: 0, weight: 1 }]) succeeds
}

test "a disk can't be listed twice, even as failed" {
  expect check_tree([
    first,
    Disk { ..first, is_failed: each(false, true) },
  ]) fails :disk_listed_twice(1)
}

test "a machine can't be in two racks" {
  expect check_tree([first, Disk { ..first, id: 2, rack: 21 }]) fails :machine_in_two_racks(30)
}

test "a rack can't be in two rooms" {
  expect check_tree([
    first,
    Disk { ..first, id: 2, room: 11, machine: each(30, 31) },
  ]) fails :rack_in_two_rooms(20)
}

test "only a working disk that has some weight takes copies" {
  expect first.takes_copies()
  expect not Disk { ..first, weight: 0 }.takes_copies()
  expect not Disk { ..first, is_failed: true }.takes_copies()
}
