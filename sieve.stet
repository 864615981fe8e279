// Finds the few disks that might finish an object's race by a deadline, without scoring any. This
// is the only work that a lookup does for every disk, so it's done in vectors.

import masks
import ./equipment { Disk }
import ./scoring { Score, Seed }

// How many times the first deadline has been doubled.
pub type Doublings = Int where 0 <= it < 32

// Each disk's key, and the highest draw with which it might make the first deadline.
pub type Sieve { keys: List<u32>, cutoffs: List<u32> } where keys.size == cutoffs.size

pub fn Sieve.new(disks: [Disk], deadline: Score) -> Sieve {
  Sieve {
    keys: disks.map(disk => scoring.key_of(disk.id)),
    cutoffs: disks.map(disk => scoring.cutoff_of(disk.weight, deadline)),
  }
}

inline fn Sieve.passes(self, at: Size, seed: Seed, doublings: Doublings) -> Bool {
  scoring.draw_of(seed, @keys[at]) >> doublings <= @cutoffs[at]
}

// Returns the positions of all the disks that make the deadline, and perhaps of some others.
pub simd fn Sieve.shortlist(self, seed: Seed, doublings: Doublings) -> List<Size> {
  var found = List<Size>(), start: Size = 0
  while start + 64 <= @keys.size {
    var mask = masks.bitmask_x64(lane => @passes(start + lane, seed, doublings))
    while mask != 0 {
      found.push(start + masks.first_set_bit(mask))
      mask = masks.clear_first_set_bit(mask)
    }

    start += 64
  }

  for at in start..@keys.size {
    if @passes(at, seed, doublings) { found.push(at) }
  }

  found
}
