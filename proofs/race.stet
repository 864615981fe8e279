// Lemmas about a race's winners.

part of race

spec fn Race.has_runner(self, seed: Seed, finisher: Finisher) -> Bool {
  @disks.has(finisher.disk) and finisher.score == time_of(seed, finisher.disk)
}

// Of the disks that the rule has room for, these finish before all the rest.
spec fn Race.are_first(self, seed: Seed, chosen: [Disk], finishers: [Finisher]) -> Bool {
  (every finisher in finishers { @has_runner(seed, finisher) }) and every disk in @disks {
    not @rule.admits(chosen, disk)
      or (any finisher in finishers { finisher.disk == disk })
      or every finisher in finishers { finisher.score < time_of(seed, disk) }
  }
}

spec fn is_ranked(finishers: [Finisher]) -> Bool {
  every j, later in finishers {
    every i in 0..j {
      finishers[i].score < later.score
        or (finishers[i].score == later.score and finishers[i].disk.id <= later.disk.id)
    }
  }
}

proof fn Race.first_with_room_is_next(
  self,
  seed: Seed,
  start: [Disk],
  chosen: [Disk],
  finishers: [Finisher],
  at: Int,
) {
  require 0 <= at < finishers.size, @are_first(seed, start, finishers), is_ranked(finishers)
  require every disk: Disk {
    if @rule.admits(chosen, disk) { @rule.admits(start, disk) }
  }

  require every seen in finishers[..at] { not @rule.admits(chosen, seen.disk) }
  require @rule.admits(chosen, finishers[at].disk)
  claim is_next(@disks, @rule, seed, chosen, finishers[at].disk)
}

proof fn one_more_leader(disks: [Disk], rule: Rule, seed: Seed, chosen: [Disk], next: Disk) {
  require are_leaders(disks, rule, seed, chosen), is_next(disks, rule, seed, chosen, next)
  claim are_leaders(disks, rule, seed, chosen + [next])

  rules.adding_stays_allowed(rule, chosen, next)
  prove every at in 0..=chosen.size { (chosen + [next])[..at] == chosen[..at] }
}

proof fn full_at_capacity(disks: [Disk], rule: Rule, seed: Seed, chosen: [Disk]) {
  require are_leaders(disks, rule, seed, chosen), holds_at_most(disks, rule, chosen.size)
  claim every disk in disks { not rule.admits(chosen, disk) }

  prove every other in chosen { disks.has(other) }
  prove every full: List<Disk> {
    if full.size == chosen.size and every disk in disks { not rule.admits(full, disk) } {
      every disk in disks { not rule.admits(chosen, disk) }
    }
  } by {
    prove every disk in disks { not rule.admits(chosen, disk) } by {
      if rule.admits(chosen, disk) {
        rules.adding_stays_allowed(rule, chosen, disk)
        rules.no_rival_is_larger(rule, full, chosen + [disk])
      }
    }
  }
}
