// Finds the few disks that might finish an object's race by a deadline, without scoring any. This
// is the only work that a lookup does for every disk, so it's done in vectors.
//
// This is also the one place where the disks in closed branches are left out. A room, rack or
// machine is closed once it has all the copies that the rule allows, and a disk in none is open.

import masks
import ./equipment { Branches, Disk }
import ./scoring { Score, Seed }

// How many times the first deadline has been doubled.
pub type Doublings = Int where 0 <= it < 32

// Each disk's key, the highest draw with which it might make the first deadline, and where it is.
pub type Sieve {
  keys: List<u32>,
  cutoffs: List<u32>,
  rooms: List<u32>,
  racks: List<u32>,
  machines: List<u32>,
} where keys.size == cutoffs.size == rooms.size == racks.size == machines.size

pub fn Sieve.new(disks: [Disk], deadline: Score) -> Sieve {
  proved require every disk in disks { disk.weight > 0 }
  claim result.is_for(disks, deadline)

  Sieve {
    keys: disks.map(disk => scoring.key_of(disk.id)),
    cutoffs: disks.map(disk => scoring.cutoff_of(disk.weight, deadline)),
    rooms: disks.map(disk => disk.room),
    racks: disks.map(disk => disk.rack),
    machines: disks.map(disk => disk.machine),
  }
}

pub spec fn Sieve.is_for(self, disks: [Disk], deadline: Score) -> Bool {
  @keys.size == disks.size and every at, disk in disks {
    disk.weight > 0
      and @keys[at] == scoring.key_of(disk.id)
      and @cutoffs[at] == scoring.cutoff_of(disk.weight, deadline)
      and @rooms[at] == disk.room
      and @racks[at] == disk.rack
      and @machines[at] == disk.machine
  }
}

// The shortlist has positions of these disks, and has each open one that makes the deadline.
pub proof fn Sieve.misses_none(
  self,
  disks: [Disk],
  deadline: Score,
  seed: Seed,
  doublings: Doublings,
  closed: Branches,
  found: [Size],
) {
  require @is_for(disks, deadline), @lets_through(seed, doublings, closed, found)
  claim every at in found { at < disks.size }
  claim every at, disk in disks {
    if scoring.score_of(seed, disk.id, disk.weight) >> doublings < deadline {
      closed.has(disk) or found.has(at)
    }
  } by {
    scoring.cutoff_is_safe(seed, disk.id, disk.weight, deadline, doublings)
  }
}

pub spec fn Sieve.lets_through(
  self,
  seed: Seed,
  doublings: Doublings,
  closed: Branches,
  found: [Size],
) -> Bool {
  (every at in found { at < @keys.size })
    and every at in 0..@keys.size { not @is_due(at, seed, doublings, closed) or found.has(at) }
}

// This disk passes, and is open.
spec fn Sieve.is_due(self, at: Size, seed: Seed, doublings: Doublings, closed: Branches) -> Bool {
  @is_open(at, closed) and @passes(at, seed, doublings)
}

spec fn Sieve.is_open(self, at: Size, closed: Branches) -> Bool {
  at < @keys.size
    and not closed.rooms.has(@rooms[at])
    and not closed.racks.has(@racks[at])
    and not closed.machines.has(@machines[at])
}

inline fn Sieve.passes(self, at: Size, seed: Seed, doublings: Doublings) -> Bool {
  require at < @keys.size

  scoring.draw_of(seed, @keys[at]) >> doublings <= @cutoffs[at]
}

// Returns the positions of all the open disks that make the deadline, and perhaps of some open ones
// that don't.
pub simd fn Sieve.shortlist(
  self,
  seed: Seed,
  doublings: Doublings,
  closed: Branches,
) -> List<Size> {
  claim @lets_through(seed, doublings, closed, result)

  @sift(closed, at => @passes(at, seed, doublings))
}

// Returns the positions of all the open disks.
pub simd fn Sieve.all_open(self, closed: Branches) -> List<Size> {
  claim every at in result { at < @keys.size }
  claim every at in 0..@keys.size { not @is_open(at, closed) or result.has(at) }

  @sift(closed, _ => true)
}

// Returns the positions of the open disks that are wanted. At a late deadline, nearly every disk
// that's wanted may be in a closed branch.
inline fn Sieve.sift(self, closed: Branches, is_wanted: pure fn(Size) -> Bool) -> List<Size> {
  claim every at in result { at < @keys.size }
  claim every at in 0..@keys.size {
    not (is_wanted(at) and @is_open(at, closed)) or result.has(at)
  }

  var found = List<Size>(), start: Size = 0
  while start + 64 <= @keys.size {
    invariant every at in 0..start {
      not (is_wanted(at) and @is_open(at, closed)) or found.has(at)
    }

    var mask = masks.bitmask_x64(lane => is_wanted(start + lane))
    if mask != 0 {
      mask = clear_closed(mask, @rooms, start, closed.rooms)
      mask = clear_closed(mask, @racks, start, closed.racks)
      mask = clear_closed(mask, @machines, start, closed.machines)
    }

    while mask != 0 {
      invariant every at in 0..start + 64 {
        not (is_wanted(at) and @is_open(at, closed))
          or found.has(at)
          or (at >= start and has_bit(mask, at - start))
      }

      found.push(start + masks.first_set_bit(mask))
      mask = masks.clear_first_set_bit(mask)
    }

    start += 64
  }

  // The last few disks don't fill a mask, so they get the same tests one at a time.
  for at in start..@keys.size {
    if is_wanted(at) and not @is_in(at, closed) { found.push(at) }
  }

  found
}

inline fn Sieve.is_in(self, at: Size, branches: Branches) -> Bool {
  require at < @keys.size

  branches.rooms.has(@rooms[at])
    or branches.racks.has(@racks[at])
    or branches.machines.has(@machines[at])
}

// The mask has a bit for each of 64 numbers from `start` on. Clears those of the closed ones.
inline fn clear_closed(mask: u64, numbers: [u32], start: Size, closed: [u32]) -> u64 {
  require start + 64 <= numbers.size
  claim every lane in 0..64 {
    has_bit(result, lane) == (has_bit(mask, lane) and not closed.has(numbers[start + lane]))
  }

  var open = mask
  for number in closed {
    open &= masks.bitmask_x64(lane => numbers[start + lane] != number)
  }

  open
}
