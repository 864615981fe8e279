// What the nodes say that their disks hold.

// Some or all of the disks that hold a copy of an object, by their ids and in any order. A disk
// that's named twice counts once, and as damaged if it's in both lists. The lists are only
// borrowed for the call.
pub data Report { object: u64, good: [u32], damaged: [u32] }

// Returns the disks that hold a copy, good or bad, in rising order.
pub fn Report.held(self) -> List<u32> {
  var ids = copy @good
  ids.extend(@damaged)
  rising(ids)
}

// Returns the disks that hold an undamaged copy, in rising order.
pub fn Report.undamaged(self) -> List<u32> { rising(without(@good, @damaged)) }

// Returns the ids that aren't among the others. A report may make both lists very long.
pub fn without(ids: [u32], others: [u32]) -> List<u32> {
  excluded = Set.of(others)
  ids.filter(id => not excluded.has(id))
}

fn rising(take ids: List<u32>) -> List<u32> {
  ids.sort()
  ids.dedup()
  ids
}
