// Finds the few disks that might finish an object's race by a deadline, without scoring any. This
// is the only work that a lookup does for every disk, so it's done in vectors.

import masks
import ./equipment { Disk }
import ./scoring { Score, Seed }

// How many times the first deadline has been doubled.
pub type Doublings = Int where 0 <= it < 32

// Each disk's key, and the highest draw with which it might make the first deadline.
pub type Sieve { keys: List<u32>, cutoffs: List<u32> } where keys.size == cutoffs.size

pub fn Sieve.new(disks: [Disk], deadline: Score) -> Sieve {
  proved require every disk in disks { disk.weight > 0 }
  claim result.is_for(disks, deadline)

  Sieve {
    keys: disks.map(disk => scoring.key_of(disk.id)),
    cutoffs: disks.map(disk => scoring.cutoff_of(disk.weight, deadline)),
  }
}

pub spec fn Sieve.is_for(self, disks: [Disk], deadline: Score) -> Bool {
  @keys.size == disks.size and every at, disk in disks {
    disk.weight > 0
      and @keys[at] == scoring.key_of(disk.id)
      and @cutoffs[at] == scoring.cutoff_of(disk.weight, deadline)
  }
}

// The shortlist has positions of these disks, and has each one that makes the deadline.
pub proof fn Sieve.misses_none(
  self,
  disks: [Disk],
  deadline: Score,
  seed: Seed,
  doublings: Doublings,
  found: [Size],
) {
  require @is_for(disks, deadline), @lets_through(seed, doublings, found)
  claim every at in found { at < disks.size }
  claim every at, disk in disks {
    if scoring.score_of(seed, disk.id, disk.weight) >> doublings < deadline { found.has(at) }
  } by {
    scoring.cutoff_is_safe(seed, disk.id, disk.weight, deadline, doublings)
  }
}

pub spec fn Sieve.lets_through(self, seed: Seed, doublings: Doublings, found: [Size]) -> Bool {
  (every at in found { at < @keys.size })
    and every at in 0..@keys.size { not @passes(at, seed, doublings) or found.has(at) }
}

inline fn Sieve.passes(self, at: Size, seed: Seed, doublings: Doublings) -> Bool {
  require at < @keys.size

  scoring.draw_of(seed, @keys[at]) >> doublings <= @cutoffs[at]
}

// Returns the positions of all the disks that make the deadline, and perhaps of some others.
pub simd fn Sieve.shortlist(self, seed: Seed, doublings: Doublings) -> List<Size> {
  claim @lets_through(seed, doublings, result)

  var found = List<Size>(), start: Size = 0
  while start + 64 <= @keys.size {
    invariant start <= @keys.size and every at in found { at < @keys.size }
    invariant every at in 0..start { not @passes(at, seed, doublings) or found.has(at) }

    var mask = masks.bitmask_x64(lane => @passes(start + lane, seed, doublings))
    while mask != 0 {
      invariant every at in 0..start + 64 {
        not @passes(at, seed, doublings)
          or found.has(at)
          or (at >= start and has_bit(mask, at - start))
      }

      found.push(start + masks.first_set_bit(mask))
      mask = masks.clear_first_set_bit(mask)
    }

    start += 64
  }

  for at in start..@keys.size {
    invariant every other in 0..at { not @passes(other, seed, doublings) or found.has(other) }

    if @passes(at, seed, doublings) { found.push(at) }
  }

  found
}
