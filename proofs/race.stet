// Lemmas about a race's winners.

part of race

spec fn Race.has_runner(self, seed: Seed, finisher: Finisher) -> Bool {
  @disks.has(finisher.disk) and finisher.score == time_of(seed, finisher.disk)
}

// Of the disks that the rule has room for, these finish before all the rest.
spec fn Race.are_first(self, seed: Seed, chosen: [Disk], finishers: [Finisher]) -> Bool {
  (every finisher in finishers { @has_runner(seed, finisher) }) and every disk in @disks {
    not @rule.admits(chosen, disk)
      or (any finisher in finishers { finisher.disk == disk })
      or every finisher in finishers { finisher.score < time_of(seed, disk) }
  }
}

proof fn Race.closed_are_out(self, seed: Seed, chosen: [Disk], closed: Branches) {
  require are_leaders(@disks, @rule, seed, chosen), @rule.has_no_room_in(chosen, closed)
  claim every disk in @disks {
    if closed.has(disk) or chosen.has(disk) { not @rule.admits(chosen, disk) }
  } by {
    rules.closed_has_no_room(@rule, chosen, closed, disk)
  }
}

spec fn is_ranked(finishers: [Finisher]) -> Bool {
  every j, later in finishers {
    every i in 0..j {
      finishers[i].score < later.score
        or (finishers[i].score == later.score and finishers[i].disk.id <= later.disk.id)
    }
  }
}

proof fn Race.first_with_room_is_next(
  self,
  seed: Seed,
  start: [Disk],
  chosen: [Disk],
  finishers: [Finisher],
  at: Int,
) {
  require 0 <= at < finishers.size, @are_first(seed, start, finishers), is_ranked(finishers)
  require every disk: Disk {
    if @rule.admits(chosen, disk) { @rule.admits(start, disk) }
  }

  require every seen in finishers[..at] { not @rule.admits(chosen, seen.disk) }
  require @rule.admits(chosen, finishers[at].disk)
  claim is_next(@disks, @rule, seed, chosen, finishers[at].disk)
}

proof fn one_more_leader(disks: [Disk], rule: Rule, seed: Seed, chosen: [Disk], next: Disk) {
  require are_leaders(disks, rule, seed, chosen), is_next(disks, rule, seed, chosen, next)
  claim are_leaders(disks, rule, seed, chosen + [next])

  rules.adding_stays_allowed(rule, chosen, next)
}

proof fn closed_at_capacity(disks: [Disk], rule: Rule, seed: Seed, chosen: [Disk]) {
  require are_leaders(disks, rule, seed, chosen), holds_at_most(disks, rule, chosen.size)
  claim every disk in disks { not rule.admits(chosen, disk) }

  prove every most: List<Disk> {
    if most.size == chosen.size and every disk in disks { not rule.admits(most, disk) } {
      every disk in disks { not rule.admits(chosen, disk) }
    }
  } by {
    prove every disk in disks { not rule.admits(chosen, disk) } by {
      if rule.admits(chosen, disk) {
        rules.adding_stays_allowed(rule, chosen, disk)
        rules.no_rival_is_larger(rule, most, chosen + [disk])
      }
    }
  }
}

// The formula ranks no disk ahead of a winner, if the rule had room for it.
pub proof fn none_is_ahead(
  disks: [Disk],
  rule: Rule,
  object: u64,
  chosen: [Disk],
  at: Int,
  disk: Disk,
) {
  require are_winners(disks, rule, scoring.seed_of(object), chosen), 0 <= at < chosen.size
  require disks.has(disk), rule.admits(chosen[..at], disk)
  claim not formula.is_ahead(object, disk, chosen[at])

  prove not beats(scoring.seed_of(object), disk, chosen[at])

  // Both disks' times are the formula's scores.
  if disk.weight > 0 and chosen[at].weight > 0 {
    scoring.score_follows_formula(object, disk.id, disk.weight)
    scoring.score_follows_formula(object, chosen[at].id, chosen[at].weight)
  }
}

// One object's race is run twice, and some of the disks may be missing or lighter the second time.
pub spec data Rerun {
  rule: Rule,
  seed: Seed,
  disks: List<Disk>,
  winners: List<Disk>,
  remaining: List<Disk>,
  new_winners: List<Disk>,
}

pub spec fn Rerun.is_valid(self) -> Bool {
  are_winners(@disks, @rule, @seed, @winners)
    and are_winners(@remaining, @rule, @seed, @new_winners)
    and (every disk in @remaining {
      any original in @disks { is_no_lighter(original, disk) }
    })
    and every a in @remaining, b in @remaining { a.id != b.id or a == b }
}

// These are the same disk, and `original` has at least as much weight.
pub spec fn is_no_lighter(original: Disk, disk: Disk) -> Bool {
  rules.are_together(original, disk, :disk) and 0 < disk.weight <= original.weight
}

// Where the first race had room for a disk of the second, its winner there is still unbeaten.
proof fn still_unbeaten(rerun: Rerun, at: Int, disk: Disk) {
  require rerun.is_valid(), 0 <= at <= rerun.winners.size, rerun.remaining.has(disk)
  claim if rerun.rule.admits(rerun.winners[..at], disk) {
    at < rerun.winners.size and not beats(rerun.seed, disk, rerun.winners[at])
  }

  if rerun.disks.first_where(original => is_no_lighter(original, disk)) is some(original) {
    rules.admits_ignores_weight(rerun.rule, rerun.winners[..at], original, disk)
    scoring.weight_never_slows(rerun.seed, disk.id, disk.weight, original.weight)
    prove time_of(rerun.seed, original) <= time_of(rerun.seed, disk)
  }
}

pub proof fn no_more_winners(rerun: Rerun) {
  require rerun.is_valid()
  claim rerun.new_winners.size <= rerun.winners.size

  prove every disk in rerun.new_winners { not rerun.rule.admits(rerun.winners, disk) } by {
    still_unbeaten(rerun, rerun.winners.size, disk)
  }

  rules.no_rival_is_larger(rerun.rule, rerun.winners, rerun.new_winners)
}

pub proof fn same_winners_if_all_remain(rerun: Rerun) {
  require rerun.is_valid(), every disk in rerun.winners { rerun.remaining.has(disk) }
  claim rerun.new_winners == rerun.winners

  count = rerun.new_winners.size
  no_more_winners(rerun)
  same_start(rerun, count)

  // The first race can't go on, since the second has no room for its next winner.
  if count < rerun.winners.size {
    prove is_next(rerun.disks, rerun.rule, rerun.seed, rerun.winners[..count], rerun.winners[count])
    prove rerun.new_winners == rerun.winners[..count]
  }
}

proof fn same_start(rerun: Rerun, count: Int) {
  require rerun.is_valid(), every disk in rerun.winners { rerun.remaining.has(disk) }
  require 0 <= count <= rerun.winners.size, count <= rerun.new_winners.size
  claim rerun.new_winners[..count] == rerun.winners[..count]
  decreases count

  if count > 0 {
    at = count - 1
    same_start(rerun, at)
    still_unbeaten(rerun, at, rerun.new_winners[at])
  }
}

pub proof fn remaining_winners_win_again(rerun: Rerun) {
  require rerun.is_valid()
  claim every at, disk in rerun.winners {
    if rerun.remaining.has(disk) { rerun.new_winners.has(disk) }
  } by {
    wins_again_from(rerun, at, 0)
  }
}

// Each new winner that's ahead of an old one was either ahead of it before, or was passed over for
// those that were. Such disks can't take the old winner's room.
proof fn wins_again_from(rerun: Rerun, at: Int, count: Int) {
  require rerun.is_valid(), 0 <= at < rerun.winners.size, rerun.remaining.has(rerun.winners[at])
  require 0 <= count <= rerun.new_winners.size
  require every disk in rerun.new_winners[..count] {
    not rerun.rule.admits(rerun.winners[..at], disk)
  }

  claim rerun.new_winners.has(rerun.winners[at])
  decreases rerun.new_winners.size - count

  (ahead, winner) = (rerun.winners[..at], rerun.winners[at])
  rules.rival_has_room_too(rerun.rule, ahead, rerun.new_winners[..count], winner)
  next = rerun.new_winners[count]
  still_unbeaten(rerun, at, next)
  if next != winner { wins_again_from(rerun, at, count + 1) }
}
