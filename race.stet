// Chooses an object's disks. They're taken in the order that they finish the object's race, passing
// over any that the rule has no room for.
//
// Only the first few finishers matter, so a lookup scores just the disks that make a deadline. If
// those leave a copy without a disk, it puts the deadline back, and sifts out the rooms, racks and
// machines that are closed by then. The deadlines and the sifting only affect speed.

part proofs/race

import ./equipment { Branches, Disk }
import ./formula
import ./rules { Rule }
import ./scoring { Score, Seed }
import ./sieve { Doublings, Sieve }

// The disks that take copies, and the rule for choosing among them.
pub type Race {
  pub readonly disks: List<Disk>,
  pub readonly rule: Rule,
  // The most copies that the disks can hold under the rule. Every object gets this many.
  capacity: Size,
  first_deadline: Score,
  sieve: Sieve,
}
  claim @sieve.is_for(@disks, @first_deadline)
  claim holds_at_most(@disks, @rule, @capacity)
  claim every a in @disks, b in @disks { equipment.nest(a, b) }

type Finisher { score: Score, disk: Disk }

// The winners are picked one at a time, until the rule has room for no more.
pub spec fn are_winners(disks: [Disk], rule: Rule, seed: Seed, chosen: [Disk]) -> Bool {
  are_leaders(disks, rule, seed, chosen) and every disk in disks { not rule.admits(chosen, disk) }
}

spec fn are_leaders(disks: [Disk], rule: Rule, seed: Seed, chosen: [Disk]) -> Bool {
  rule.allows(chosen)
    and every at, next in chosen { is_next(disks, rule, seed, chosen[..at], next) }
}

// Each pick is the best disk that the rule has room for.
spec fn is_next(disks: [Disk], rule: Rule, seed: Seed, chosen: [Disk], next: Disk) -> Bool {
  disks.has(next)
    and rule.admits(chosen, next)
    and every disk in disks { not rule.admits(chosen, disk) or not beats(seed, disk, next) }
}

spec fn beats(seed: Seed, a: Disk, b: Disk) -> Bool {
  time_of(seed, a) < time_of(seed, b) or (time_of(seed, a) == time_of(seed, b) and a.id < b.id)
}

spec fn time_of(seed: Seed, disk: Disk) -> Int {
  opaque

  if disk.weight > 0 { scoring.score_of(seed, disk.id, disk.weight) } else { 0 }
}

spec fn holds_at_most(disks: [Disk], rule: Rule, count: Int) -> Bool {
  any most: List<Disk> {
    most.size == count and every disk in disks { not rule.admits(most, disk) }
  }
}

pub fn Race.new(listed: [Disk], rule: Rule) -> Race {
  proved require equipment.is_tree(listed)
  claim result.disks == listed.filter(disk => disk.takes_copies()), result.rule == rule

  disks = listed.filter(disk => disk.takes_copies())
  capacity = rule.most_of(disks).size
  first_deadline = first_deadline_for(disks, capacity)
  Race { disks, rule, capacity, first_deadline, sieve: Sieve.new(disks, first_deadline) }
}

// Each spare finisher has to be scored, but too few of them cost another pass over the disks.
fn first_deadline_for(disks: [Disk], capacity: Size) -> Score {
  proved require capacity <= disks.size, every disk in disks { disk.weight > 0 }

  if disks.is_empty() { return 0 }
  scoring.deadline_for(2 * capacity + 2, disks.sum(disk => i128(disk.weight)))
}

// Returns the object's disks, best first.
pub fn Race.winners(self, seed: Seed) -> List<Disk> {
  claim never panics
  claim terminates
  claim are_winners(@disks, @rule, seed, result)

  var chosen = List<Disk>()
  for doublings in 0..32 by 2 {
    @choose(edit chosen, @finishers(seed, doublings, chosen), seed)
    if chosen.size == @capacity {
      proof closed_at_capacity(@disks, @rule, seed, chosen)
      return chosen
    }
  }

  // The rule needs a disk that has about a billionth of the map's weight.
  closed = @rule.closed_by(chosen)
  proof @closed_are_out(seed, chosen, closed)
  open = @sieve.all_open(closed)
  prove every at, disk in @disks { closed.has(disk) or open.has(at) }
  @choose(edit chosen, open.map(at => finisher_of(seed, @disks[at])), seed)
  chosen
}

fn finisher_of(seed: Seed, disk: Disk) -> Finisher {
  proved require disk.weight > 0
  claim result.disk == disk, result.score == time_of(seed, disk)

  Finisher { score: scoring.score_of(seed, disk.id, disk.weight), disk }
}

// Returns the disks that make a deadline, apart from those that the rule already has no room for.
fn Race.finishers(self, seed: Seed, doublings: Doublings, chosen: [Disk]) -> List<Finisher> {
  proved require are_leaders(@disks, @rule, seed, chosen)
  claim @are_first(seed, chosen, result)

  closed = @rule.closed_by(chosen)
  proof @closed_are_out(seed, chosen, closed)
  shortlist = @sieve.shortlist(seed, doublings, closed)
  proof @sieve.misses_none(@disks, @first_deadline, seed, doublings, closed, shortlist)
  var finishers = List<Finisher>()
  for done, at in shortlist {
    invariant every finisher in finishers {
      @has_runner(seed, finisher) and finisher.score >> doublings < @first_deadline
    }

    invariant every seen in shortlist[..done] {
      if @rule.admits(chosen, @disks[seen])
          and time_of(seed, @disks[seen]) >> doublings < @first_deadline {
        any finisher in finishers { finisher.disk == @disks[seen] }
      }
    }

    if chosen.has(@disks[at]) { continue }

    // A disk that's late has to wait, since one that's not on the shortlist could be ahead of it.
    finisher = finisher_of(seed, @disks[at])
    if finisher.score >> doublings < @first_deadline { finishers.push(finisher) }
  }

  prove every at, disk in @disks {
    if time_of(seed, disk) >> doublings < @first_deadline { closed.has(disk) or shortlist.has(at) }
  }

  prove every disk in @disks {
    if time_of(seed, disk) >> doublings >= @first_deadline {
      every finisher in finishers { finisher.score < time_of(seed, disk) }
    }
  }

  finishers
}

// Adds each finisher that the rule has room for, best first. Only the claims need the seed.
fn Race.choose(self, edit chosen: List<Disk>, take finishers: List<Finisher>, seed: Seed) {
  proved require are_leaders(@disks, @rule, seed, chosen), @are_first(seed, chosen, finishers)
  claim are_leaders(@disks, @rule, seed, chosen)
  claim every finisher in old finishers { not @rule.admits(chosen, finisher.disk) }
  claim every disk in @disks {
    @rule.admits(old chosen, disk) or not @rule.admits(chosen, disk)
  }

  // A tie goes to the lower id, and never to the disk that's listed first.
  finishers.sort_by(finisher => (finisher.score, finisher.disk.id))
  spec start = chosen
  for at, finisher in finishers {
    // Room never comes back, so the first finisher that has any is the best that's left.
    invariant every seen in finishers[..at] { not @rule.admits(chosen, seen.disk) }

    if @rule.has_room(chosen, finisher.disk) {
      proof @first_with_room_is_next(seed, start, chosen, finishers, at)
      proof one_more_leader(@disks, @rule, seed, chosen, finisher.disk)
      proof rules.adding_makes_no_room(@rule, chosen, finisher.disk)
      chosen.push(finisher.disk)
    }
  }
}
