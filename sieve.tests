import ./samples { even_map }

// The sizes are around those at which the vectors leave some disks over.
test "no disk that makes the deadline is left off the shortlist" (
  object: u64,
  doublings: Doublings,
) {
  disks = even_map(1, 1, 1, each(1, 63, 64, 65, 200))
    .map(disk => Disk { ..disk, weight: u32(1) << (disk.id % 32) })
  seed = scoring.seed_of(object)
  scores = disks.map(disk => scoring.score_of(seed, disk.id, disk.weight) >> doublings)

  // One disk only just makes it.
  deadline = scores[Int(object % u64(disks.size))] + 1
  shortlist = Sieve.new(disks, deadline).shortlist(seed, doublings, Branches {})
  expect every at, score in scores { score >= deadline or shortlist.has(at) }
}

test "a shortlist is about as long as was asked for" {
  disks = even_map(1, 10, 10, 10)
  sieve = Sieve.new(disks, scoring.deadline_for(8, disks.sum(disk => Int(disk.weight))))
  var total = 0
  for object in 0..100 {
    total += sieve.shortlist(scoring.seed_of(u64(object)), 0, Branches {}).size
  }

  expect 700 < total < 900
}

test "a shortlist leaves out just the disks in closed branches" (object: u64) {
  disks = even_map(4, 4, 4, 2).first_items(each(20, 63, 64, 65, 127, 128))
  closed = Branches { rooms: [1], racks: [0, 9], machines: [5, 40, 63] }

  // Every disk passes at this deadline.
  sieve = Sieve.new(disks, 1 << 100)
  shortlist = sieve.shortlist(scoring.seed_of(object), 0, closed)
  expect shortlist.map(at => disks[at]) == disks.filter(disk => not closed.has(disk))
  expect disks.size < 128 or shortlist.size == 128 - 32 - 2 * 8 - 3 * 2
  expect sieve.all_open(closed) == shortlist
}
