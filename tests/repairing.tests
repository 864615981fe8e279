// Tests the repairs that start from reports of where the copies are.

import ../copies { Layout, Repair, repair_of, repairs }
import ../equipment { Disk }
import ../reports { Report }
import ../rules { Rule }
import ../samples { three_racks, with_failed }

// Disks 1 and 4 share a rack, and so do 2 and 5. Object 3 is placed on 4 5 3.
fn five_disks() -> List<Disk> {
  ids: List<u32> = [1, 2, 3, 4, 5]
  ids.map(id => Disk { id, room: 1, rack: (id - 1) % 3, machine: id, weight: 4000 })
}

fn whole() -> Layout { Layout.compile(five_disks(), three_racks) }

// This places object 3 on 4 5, and so does the next.
fn disk_3_failed() -> Layout {
  Layout.compile(with_failed(five_disks(), disk => disk.id == 3), three_racks)
}

fn disk_3_emptied() -> Layout {
  disks = five_disks().map(disk => if disk.id == 3 { Disk { ..disk, weight: 0 } } else { disk })
  Layout.compile(disks, three_racks)
}

fn full(ids: [u32]) -> Layout { Layout.compile_with_full(five_disks(), three_racks, ids) }

fn repair(layout: Layout, good: [u32], damaged: [u32] = []) -> Repair? {
  repair_of(layout, Report { object: 3, good, damaged })
}

fn steps(
  spread: Int,
  short: Int = 0,
  read: [u32] = [],
  write: [u32] = [],
  wait: [u32] = [],
  delete: [u32] = [],
  keep: [u32] = [],
) -> Repair {
  Repair {
    object: 3,
    to_read: read,
    to_write: write,
    to_wait: wait,
    to_delete: delete,
    to_keep: keep,
    spread,
    shortfall: short,
  }
}

test "copies that are in place need no repair, however they're listed" {
  expect repair(whole(), [3, 5, 4]) is none
  expect repair(whole(), [4, 4, 5, 3, 5]) is none
}

test "missing copies are written, and those left over are deleted" {
  expect repair(whole(), [5, 4, 3, 2, 1]) == steps(3, delete: [1, 2])
  expect repair(whole(), [1, 4, 2]) == steps(2, read: [1, 2, 4], write: [5, 3], delete: [1, 2])
  expect repair(whole(), [9, 1]) == steps(1, read: [1], write: [4, 5, 3], delete: [1, 9])
}

test "a damaged copy is replaced if it's in the placement, and else deleted" {
  expect repair(whole(), [4, 5, 3], [4]) == steps(2, read: [3, 5], write: [4])
  expect repair(whole(), [4, 5, 3], [1]) == steps(3, delete: [1])
}

test "with no working copy, nothing is written and every copy is kept" {
  expect repair(whole(), [9], [4, 2]) == steps(0, keep: [2, 4, 9])
  expect repair(whole(), []) == steps(0)
  expect repair(disk_3_failed(), [3]) == steps(0, short: 1, keep: [3])
}

test "in a short map, spare copies are judged only if they outnumber the writes" {
  layout = disk_3_failed()
  expect repair(layout, [4, 5]) == steps(2, short: 1)
  expect repair(layout, [1, 2, 3])
    == steps(2, short: 1, read: [1, 2], write: [4, 5], delete: [1, 2], keep: [3])
  expect repair(layout, [1, 2, 4])
    == steps(2, short: 1, read: [1, 2, 4], write: [5], delete: [2], keep: [1])
  expect repair(layout, [1, 3]) == steps(1, short: 1, read: [1], write: [4, 5], delete: [1, 3])
}

test "a copy on a disk of no weight is working" {
  layout = disk_3_emptied()
  expect repair(layout, [1, 2, 3])
    == steps(3, short: 1, read: [1, 2, 3], write: [4, 5], delete: [1, 2], keep: [3])
  expect repair(layout, [3, 4, 5]) == steps(3, short: 1, keep: [3])
}

test "spare copies are judged in rising order" {
  layout = Layout.compile(five_disks(), Rule { copies: 3, max_per_room: 1 })
  expect repair(layout, [5, 3, 2])
    == steps(1, short: 2, read: [2, 3, 5], write: [4], delete: [5], keep: [2, 3])
}

test "a damaged copy that's judged is kept, and isn't counted" {
  expect repair(disk_3_failed(), [4, 5], [1]) == steps(2, short: 1, keep: [1])

  // The room held two working copies, so it may keep one beside the new one on disk 4.
  layout = Layout.compile(five_disks(), Rule { copies: 3, max_per_room: 1 })
  expect repair(layout, [3, 5], [1, 4])
    == steps(1, short: 2, read: [3, 5], write: [4], delete: [5], keep: [1, 3])
}

test "an object's reports are merged, and the most urgent repair is first" {
  var reported: List<Report> = [
    Report { object: 1, good: [1, 2, 3, 4], damaged: [] },
    Report { object: 10, good: [2], damaged: [] },
    Report { object: 3, good: [4], damaged: [] },
    Report { object: 6, good: [2, 3], damaged: [] },
    Report { object: 5, good: [], damaged: [] },
    Report { object: 2, good: [3], damaged: [] },
    Report { object: 3, good: [2], damaged: [] },
    Report { object: 6, good: [4], damaged: [] },
    Report { object: 3, good: [2], damaged: [] },
  ]
  reported.swap(each(0..9), each(0..9))
  expect repairs(whole(), reported) == [
    Repair { ..steps(0), object: 5 },
    Repair { ..steps(1, read: [3], write: [1, 5]), object: 2 },
    Repair { ..steps(1, read: [2], write: [3, 4]), object: 10 },
    steps(2, read: [2, 4], write: [5, 3], delete: [2]),
    Repair { ..steps(3, delete: [4]), object: 1 },
  ]
}

test "a copy is damaged if any report says so" {
  good = Report { object: 3, good: [4, 5, 3], damaged: [] }
  bad = Report { object: 3, good: [], damaged: [4] }
  expect repairs(whole(), each([good, bad, good], [bad, good, bad]))
    == [steps(2, read: [3, 5], write: [4])]
}

test "no reports give no repairs, even in a short map" { expect repairs(disk_3_failed(), []) == [] }

test "a copy on a full disk works, and can be read and deleted" {
  expect repair(full([4]), [3, 5, 4]) is none
  expect repair_of(full([4]), Report { object: 1, good: [4, 3, 2], damaged: [] })
    == Repair { ..steps(3, read: [2, 3, 4], write: [1], delete: [4]), object: 1 }
}

test "a write to a full disk waits, and the rest goes ahead" {
  layout = full(each([4], [9, 4, 4]))
  expect repair(layout, [3, 5]) == steps(2, wait: [4])
  expect repair(layout, [3]) == steps(1, read: [3], write: [5], wait: [4])
  expect repair(layout, [2, 3]) == steps(2, read: [2, 3], write: [5], wait: [4], delete: [2])
  expect repair(layout, [3, 5], [4]) == steps(2, wait: [4])
  expect repair(layout, [3, 5, 9], [1]) == steps(2, wait: [4], delete: [1, 9])
  expect repair(layout, [], [1]) == steps(0, keep: [1])
  expect repair(full([3, 4]), [5]) == steps(1, wait: [4, 3])
}

test "a full disk that has failed is simply failed" {
  disks = with_failed(five_disks(), disk => disk.id == 3)
  layout = Layout.compile_with_full(disks, three_racks, [3, 4])
  expect repair(layout, [5]) == steps(1, short: 1, wait: [4])
  expect repair(layout, [5], [1]) == steps(1, short: 1, wait: [4], delete: [1])
  expect repair(layout, [3, 5]) == steps(1, short: 1, wait: [4], keep: [3])
}

test "while a write waits, just the copies that the object needs are kept" {
  expect repair(full([4]), [1, 3, 5]) == steps(3, wait: [4], keep: [1])
  expect repair(full([3, 4, 5]), [1]) == steps(1, wait: [4, 5, 3], keep: [1])
  expect repair(full([4]), [1, 2, 3])
    == steps(3, read: [1, 2, 3], write: [5], wait: [4], delete: [2], keep: [1])

  // Disk 2 adds nothing to the spread, but it's the third copy.
  expect repair(full([4]), [2, 3, 5]) == steps(2, wait: [4], keep: [2])
  expect repair(full([5]), [1, 2, 3, 4]) == steps(3, wait: [5], delete: [1], keep: [2])
}

test "a repair that waits keeps the undamaged copies on failed disks" {
  disks = with_failed(five_disks(), disk => disk.id <= 2)
  expect repair(Layout.compile_with_full(disks, three_racks, [4, 5]), [1, 2, 3])
    == steps(1, wait: [4, 5], keep: [1, 2])

  layout = Layout.compile_with_full(disks, three_racks, [4])
  expect repair(layout, [1, 2, 3]) == steps(1, read: [3], write: [5], wait: [4], keep: [1, 2])
  expect repair(layout, each([1, 3, 9, 9], [1, 2, 3, 9]), [2])
    == steps(1, read: [3], write: [5], wait: [4], delete: [2, 9], keep: [1])

  // One that doesn't wait deletes them, even if another disk is full.
  expect repair(Layout.compile_with_full(disks, three_racks, [3]), [1, 2, 3])
    == steps(1, read: [3], write: [4, 5], delete: [1, 2])
}

test "a short object that only waits isn't whittled away" {
  ids: List<u32> = [1, 2, 3, 4]
  old_disks = ids.map(id => Disk { id, room: 1, rack: 1, machine: id, weight: 0 })
  disks = old_disks + [Disk { id: 5, room: 1, rack: 1, machine: 5, weight: 1 }]
  rule = Rule { copies: 2, max_per_rack: 1 }
  expect repair(Layout.compile(disks, rule), ids)
    == steps(1, short: 1, read: ids, write: [5], delete: [4], keep: [1, 2, 3])
  expect repair(Layout.compile_with_full(disks, rule, [5]), ids)
    == steps(1, short: 1, wait: [5], keep: ids)
}
