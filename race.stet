// Chooses an object's disks. They're taken in the order that they finish the object's race, passing
// over any that the rule has no room for.
//
// Only the first few finishers matter, so a lookup scores just the disks that make a deadline. If
// those leave a copy without a disk, it puts the deadline back. The deadlines only affect speed.

import ./equipment { Disk }
import ./rules { Rule }
import ./scoring { Score, Seed }
import ./sieve { Doublings, Sieve }

// The disks that take copies, and the rule for choosing among them.
pub type Race {
  disks: List<Disk>,
  rule: Rule,
  // The most copies that the disks can hold under the rule. Every object gets this many.
  capacity: Size,
  first_deadline: Score,
  sieve: Sieve,
}

type Finisher { score: Score, disk: Disk }

pub fn Race.new(listed: [Disk], rule: Rule) -> Race {
  disks = listed.filter(disk => disk.takes_copies())
  capacity = capacity_of(disks, rule)
  first_deadline = first_deadline_for(disks, capacity)
  Race { disks, rule, capacity, first_deadline, sieve: Sieve.new(disks, first_deadline) }
}

// Taking the disks in any order gives the same count, because a rule's limits nest.
fn capacity_of(disks: [Disk], rule: Rule) -> Size {
  var chosen = List<Disk>()
  for disk in disks {
    if rule.has_room(chosen, disk) { chosen.push(disk) }
  }

  chosen.size
}

// Each spare finisher has to be scored, but too few of them cost another pass over the disks.
fn first_deadline_for(disks: [Disk], capacity: Size) -> Score {
  if disks.is_empty() { return 0 }
  scoring.deadline_for(2 * capacity + 2, disks.sum(disk => Int(disk.weight)))
}

// Returns the object's disks, best first.
pub fn Race.winners(self, seed: Seed) -> List<Disk> {
  var chosen = List<Disk>()
  for doublings in 0..32 by 2 {
    choose(edit chosen, @finishers(seed, doublings, chosen), @rule)
    if chosen.size == @capacity { return chosen }
  }

  // The rule needs a disk that has about a billionth of the map's weight.
  choose(edit chosen, @disks.map(disk => finisher_of(seed, disk)), @rule)
  chosen
}

fn finisher_of(seed: Seed, disk: Disk) -> Finisher {
  Finisher { score: scoring.score_of(seed, disk.id, disk.weight), disk }
}

// Returns the disks that make a deadline, apart from those that the rule already has no room for.
fn Race.finishers(self, seed: Seed, doublings: Doublings, chosen: [Disk]) -> List<Finisher> {
  var finishers = List<Finisher>()
  for at in @sieve.shortlist(seed, doublings) {
    if not @rule.has_room(chosen, @disks[at]) { continue }

    // A disk that's late has to wait, since one that's not on the shortlist could be ahead of it.
    finisher = finisher_of(seed, @disks[at])
    if finisher.score >> doublings < @first_deadline { finishers.push(finisher) }
  }

  finishers
}

// Adds each finisher that the rule has room for, best first.
fn choose(edit chosen: List<Disk>, take finishers: List<Finisher>, rule: Rule) {
  // A tie goes to the lower id, and never to the disk that's listed first.
  finishers.sort_by(finisher => (finisher.score, finisher.disk.id))
  for finisher in finishers {
    if rule.has_room(chosen, finisher.disk) { chosen.push(finisher.disk) }
  }
}
