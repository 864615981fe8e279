// What the nodes say that their disks hold.

// Some or all of the disks that hold a copy of an object, by their ids and in any order. A disk
// that's named twice counts once, and as damaged if it's in both lists. The lists are only
// borrowed for the call.
pub data Report { object: u64, good: [u32], damaged: [u32] }

// Returns the disks that hold a copy, good or bad, in rising order.
pub fn Report.held(self) -> List<u32> {
  claim is_rising(result), every id: u32 { result.has(id) == (@good.has(id) or @damaged.has(id)) }

  var ids = copy @good
  ids.extend(@damaged)
  rising(ids)
}

// Returns the disks that hold an undamaged copy, in rising order.
pub fn Report.undamaged(self) -> List<u32> {
  claim is_rising(result)
  claim every id: u32 { result.has(id) == (@good.has(id) and not @damaged.has(id)) }

  rising(without(@good, @damaged))
}

// Returns the ids that aren't among the others. A report may make both lists very long.
pub fn without(ids: [u32], others: [u32]) -> List<u32> {
  claim result == ids.filter(id => not others.has(id))

  excluded = Set.of(others)
  ids.filter(id => not excluded.has(id))
}

// Taking some of the ids, and then leaving out others, keeps their order.
pub proof fn order_is_kept(ids: [u32], taken: [u32], others: [u32], rest: [u32]) {
  require every id in ids { rest.has(id) == (taken.has(id) and not others.has(id)) }
  claim ids.filter(id => taken.has(id)).filter(id => not others.has(id))
    == ids.filter(id => rest.has(id))
  decreases ids.size

  if ids.size > 0 { order_is_kept(ids[..ids.size - 1], taken, others, rest) }
}

pub spec fn about(reported: [Report], object: u64) -> [Report] {
  reported.filter(report => report.object == object)
}

// One of the reports names this disk, as holding either kind of copy.
pub spec fn is_named(group: [Report], id: u32) -> Bool {
  any report in group { report.good.has(id) or report.damaged.has(id) }
}

pub spec fn is_damaged(group: [Report], id: u32) -> Bool {
  any report in group { report.damaged.has(id) }
}

// One report says all that the group does, and no more.
pub spec fn is_merger(group: [Report], whole: Report) -> Bool {
  every id: u32 {
    (whole.good.has(id) or whole.damaged.has(id)) == is_named(group, id)
      and whole.damaged.has(id) == is_damaged(group, id)
  }
}

pub spec fn is_rising(ids: [u32]) -> Bool {
  every j, later in ids {
    every i in 0..j { ids[i] < later }
  }
}

fn rising(take ids: List<u32>) -> List<u32> {
  claim is_rising(result), every id: u32 { result.has(id) == (old ids).has(id) }

  ids.sort()
  ids.dedup()
  ids
}
