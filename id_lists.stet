// Lists of disks' ids.

pub spec fn is_rising(ids: [u32]) -> Bool {
  every j, later in ids {
    every i in 0..j { ids[i] < later }
  }
}

// Returns the ids in rising order, each once.
pub fn rising(take ids: List<u32>) -> List<u32> {
  claim is_rising(result), every id: u32 { result.has(id) == (old ids).has(id) }

  ids.sort()
  ids.dedup()
  ids
}

// Returns the ids that aren't among the others. A report may make both lists very long.
pub fn without(ids: [u32], others: [u32]) -> List<u32> {
  claim result == ids.filter(id => not others.has(id))

  excluded = Set.of(others)
  ids.filter(id => not excluded.has(id))
}

// Taking some of the ids, and then leaving out others, keeps their order.
pub proof fn order_is_kept(ids: [u32], taken: [u32], others: [u32], rest: [u32]) {
  require every id in ids { rest.has(id) == (taken.has(id) and not others.has(id)) }
  claim ids.filter(id => taken.has(id)).filter(id => not others.has(id))
    == ids.filter(id => rest.has(id))
  decreases ids.size

  if ids.size > 0 { order_is_kept(ids[..ids.size - 1], taken, others, rest) }
}
