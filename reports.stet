// What the nodes say that their disks hold.

import ./id_lists { is_rising, rising, without }

// Some or all of the disks that hold a copy of an object, by their ids and in any order. A disk
// that's named twice counts once, and as damaged if it's in both lists. The lists are only
// borrowed for the call.
pub data Report { object: u64, good: [u32], damaged: [u32] }

// Returns the disks that hold a copy, good or bad, in rising order.
pub fn Report.held(self) -> List<u32> {
  claim is_rising(result), every id: u32 { result.has(id) == (@good.has(id) or @damaged.has(id)) }

  var ids = copy @good
  ids.extend(@damaged)
  rising(ids)
}

// Returns the disks that hold an undamaged copy, in rising order.
pub fn Report.undamaged(self) -> List<u32> {
  claim is_rising(result)
  claim every id: u32 { result.has(id) == (@good.has(id) and not @damaged.has(id)) }

  rising(without(@good, @damaged))
}

pub spec fn about(reported: [Report], object: u64) -> [Report] {
  reported.filter(report => report.object == object)
}

// One of the reports names this disk, as holding either kind of copy.
pub spec fn is_named(group: [Report], id: u32) -> Bool {
  any report in group { report.good.has(id) or report.damaged.has(id) }
}

pub spec fn is_damaged(group: [Report], id: u32) -> Bool {
  any report in group { report.damaged.has(id) }
}

// One report says all that the group does, and no more.
pub spec fn is_merger(group: [Report], whole: Report) -> Bool {
  every id: u32 {
    (whole.good.has(id) or whole.damaged.has(id)) == is_named(group, id)
      and whole.damaged.has(id) == is_damaged(group, id)
  }
}
