// Rules, which say how many copies an object has and how far apart they must be.

part proofs/rules, proofs/crowding

import ./equipment { Branches, Disk }

export const no_limit: u32 = 0

// Three copies on separate racks is `{.copies = 3, .max_per_rack = 1}`. A limit that's left at 0
// doesn't apply, but two copies never share a disk.
pub data Rule {
  copies: u32,
  max_per_room: u32 = no_limit,
  max_per_rack: u32 = no_limit,
  max_per_machine: u32 = no_limit,
}

// The levels of the tree, from its root down. Counting the whole map and a single disk as levels
// makes every part of a rule a limit on the copies in one branch.
pub type Level = map | room | rack | machine | disk

// Returns whether two disks are in the same branch at this level.
pub fn are_together(a: Disk, b: Disk, level: Level) -> Bool {
  match level {
    :map => true
    :room => a.room == b.room
    :rack => a.room == b.room and a.rack == b.rack
    :machine => a.room == b.room and a.rack == b.rack and a.machine == b.machine
    :disk => a.room == b.room and a.rack == b.rack and a.machine == b.machine and a.id == b.id
  }
}

// Returns the rule's own figure for this level, which may be `no_limit`.
pub fn Rule.stated_limit(self, level: Level) -> u32 {
  match level {
    :map => @copies
    :room => @max_per_room
    :rack => @max_per_rack
    :machine => @max_per_machine
    :disk => 1
  }
}

// Returns the most copies of a placement that one branch at this level may hold.
pub fn Rule.limit(self, level: Level) -> u32 {
  stated = @stated_limit(level)
  if stated == no_limit { @copies } else { stated }
}

// Returns whether a disk may take a copy, beside those that are chosen already.
pub fn Rule.has_room(self, chosen: [Disk], disk: Disk) -> Bool {
  claim result == @admits(chosen, disk)

  Level.all.all(level => chosen.count(other => are_together(other, disk, level)) < @limit(level))
}

// Returns the rooms, racks and machines that are closed, since they have all the copies they may.
pub fn Rule.closed_by(self, chosen: [Disk]) -> Branches {
  claim @has_no_room_in(chosen, result)

  var closed = Branches {}
  for disk in chosen {
    if @is_at_stated_limit(chosen, disk, :room) {
      closed.rooms.push_unique(disk.room)
    } else if @is_at_stated_limit(chosen, disk, :rack) {
      closed.racks.push_unique(disk.rack)
    } else if @is_at_stated_limit(chosen, disk, :machine) {
      closed.machines.push_unique(disk.machine)
    }
  }

  closed
}

fn Rule.is_at_stated_limit(self, chosen: [Disk], disk: Disk, level: Level) -> Bool {
  claim if result { @is_closed(chosen, disk, level) }

  limit = @stated_limit(level)
  limit != no_limit and chosen.count(other => are_together(other, disk, level)) >= limit
}

// Returns as many of the disks as the rule allows together. Taking them in any order gives the same
// count, because a rule's limits nest.
pub fn Rule.most_of(self, disks: [Disk]) -> List<Disk> {
  claim @allows(result), result.size <= disks.size, every disk in result { disks.has(disk) }
  claim every disk in disks { not @admits(result, disk) }

  var chosen = List<Disk>()
  for at, disk in disks {
    invariant every seen in disks[..at] { not @admits(chosen, seen) }

    if @has_room(chosen, disk) {
      proof adding_stays_allowed(self, chosen, disk)
      chosen.push(disk)
    }
  }

  chosen
}

// Returns the disks of a new placement, and then each one that had a copy and may keep it too.
pub fn Rule.survivors(self, had: [Disk], placed: [Disk]) -> List<Disk> {
  claim every disk in placed { result.has(disk) }
  claim every disk in result { placed.has(disk) or had.has(disk) }
  claim if placed.all_distinct(disk => disk) { result.all_distinct(disk => disk) }
  claim @adds_no_crowding(had, placed, result)
  claim if had.all_distinct(disk => disk.id) { result.size >= had.size }

  // If no copy is new, none is given up.
  claim if placed.all_distinct(disk => disk) and every disk in placed { had.has(disk) } {
    every disk in had { result.has(disk) }
  }

  var left = copy placed
  @keep_uncrowded(had, edit left)
  proof part_is_not_made_up(had, left)
  left
}

// Returns the disks that are staying, and then the fewest others that had a copy and have to keep
// it, so that the copies are as well spread as they were and there are at least `count` of them.
pub fn Rule.with_stand_ins(self, had: [Disk], staying: [Disk], count: Int) -> List<Disk> {
  claim every disk in staying { result.has(disk) }
  claim every disk in result { staying.has(disk) or had.has(disk) }
  claim if @allows(staying) { result.size <= max(count, Int(@copies)) }
  claim if @may_follow(had, staying) {
    @may_follow(had, result) and result.size >= min(count, had.size)
  }

  claim if @may_follow(had, staying) { @has_spread(result, @most_of(had).size) }

  spread = @most_of(had).size
  var left = copy staying, apart = @most_of(staying)
  prove if @allows(staying) { staying.size <= apart.size } by {
    no_rival_is_larger(self, apart, staying)
  }

  // The spread comes first, since a copy that adds to it adds to the count too.
  for at, disk in had {
    invariant @allows(apart) and every other in apart { left.has(other) }
    invariant every other in left { not @admits(apart, other) }
    invariant if @allows(staying) { left.size <= apart.size }
    invariant apart.size >= spread
      or every seen in had[..at] { @is_no_help(had, left, apart, seen) }

    if apart.size < spread and @has_room(apart, disk) and not @would_crowd(had, left, disk) {
      proof adding_stays_allowed(self, apart, disk)
      proof adding_makes_no_room(self, apart, disk)
      proof one_more_may_follow(self, had, left, disk)
      apart.push(disk)
      left.push(disk)
    }
  }

  prove if @may_follow(had, staying) { apart.size >= spread } by {
    if apart.size < spread { no_help_is_as_spread(self, had, left, @most_of(had), apart) }
  }

  prove apart.size <= @copies by { allowed_is_few(self, apart) }
  @keep_uncrowded(had, edit left, count)
  left
}

// Adds each disk that had a copy and crowds nothing, in turn, until there are enough.
fn Rule.keep_uncrowded(self, had: [Disk], edit left: List<Disk>, enough: Int = Int.max_value()) {
  claim every disk in old left { left.has(disk) }
  claim every disk in left { (old left).has(disk) or had.has(disk) }
  claim if (old left).all_distinct(disk => disk) { left.all_distinct(disk => disk) }
  claim @adds_no_crowding(had, old left, left)
  claim if @may_follow(had, old left) { @may_follow(had, left) }
  claim left.size <= max(enough, (old left).size)

  // A copy is only passed over in a branch that has as many as it had, so none is lost in all.
  claim left.size >= enough or every disk in had { left.has(disk) or is_made_up(had, left, disk) }
  claim if had.all_distinct(disk => disk.id) { left.size >= min(enough, had.size) }

  spec start = left
  for at, disk in had {
    invariant left.size >= enough
      or every seen in had[..at] { left.has(seen) or is_made_up(had, left, seen) }

    if left.size < enough and not left.has(disk) and not @would_crowd(had, left, disk) {
      proof keeping_adds_no_crowding(self, had, start, left, disk)
      left.push(disk)
    }
  }

  prove if left.size < enough and had.all_distinct(disk => disk.id) { left.size >= had.size } by {
    none_is_lost(had, left)
  }
}

// Returns whether one more copy on this disk would put its room, rack or machine over both its
// limit and what it had. So a rule that's tightened by mistake costs no object a copy.
fn Rule.would_crowd(self, had: [Disk], left: [Disk], disk: Disk) -> Bool {
  claim result == @crowds(had, left, disk)

  [Level.room, Level.rack, Level.machine].any(level => {
    limit = @stated_limit(level)
    count = left.count(other => are_together(other, disk, level))
    limit != no_limit
      and count >= limit
      and count >= had.count(other => are_together(other, disk, level))
  })
}

// This disk's branch is closed, since it has all the copies that it may.
spec fn Rule.is_closed(self, chosen: [Disk], disk: Disk, level: Level) -> Bool {
  inside(chosen, disk, level).size >= @limit(level)
}

// None of this disk's branches is closed.
pub spec fn Rule.admits(self, chosen: [Disk], disk: Disk) -> Bool {
  every level: Level { inside(chosen, disk, level).size < @limit(level) }
}

// Each of these branches has one of the chosen disks, and is closed.
pub spec fn Rule.has_no_room_in(self, chosen: [Disk], closed: Branches) -> Bool {
  (every room in closed.rooms {
    any disk in chosen { disk.room == room and @is_closed(chosen, disk, :room) }
  })
    and (every rack in closed.racks {
      any disk in chosen { disk.rack == rack and @is_closed(chosen, disk, :rack) }
    })
    and every machine in closed.machines {
      any disk in chosen {
        disk.machine == machine and @is_closed(chosen, disk, :machine)
      }
    }
}

// No branch holds more of these disks than its limit.
pub spec fn Rule.allows(self, chosen: [Disk]) -> Bool {
  every disk: Disk, level: Level { inside(chosen, disk, level).size <= @limit(level) }
}

// This is the one definition of crowding. The disk's room, rack or machine is left with more copies
// than both its limit and what it had.
pub spec fn Rule.is_crowded(self, had: [Disk], left: [Disk], disk: Disk, level: Level) -> Bool {
  level is :room | :rack | :machine
    and @stated_limit(level) != no_limit
    and inside(left, disk, level).size > @stated_limit(level)
    and inside(left, disk, level).size > inside(had, disk, level).size
}

// One more copy on this disk would leave one of its branches crowded.
spec fn Rule.crowds(self, had: [Disk], left: [Disk], disk: Disk) -> Bool {
  any level: Level { @is_crowded(had, left + [disk], disk, level) }
}

// A branch is only left crowded by the copies that are placed in it.
pub spec fn Rule.adds_no_crowding(self, had: [Disk], placed: [Disk], left: [Disk]) -> Bool {
  every disk: Disk, level: Level {
    not @is_crowded(had, left, disk, level) or has_as_many(left, placed, disk, level)
  }
}

// Each list has a disk only once, they agree on where it is, and `left` is no more crowded.
pub spec fn Rule.may_follow(self, had: [Disk], left: [Disk]) -> Bool {
  had.all_distinct(disk => disk.id)
    and left.all_distinct(disk => disk.id)
    and (every a in had, b in left { a.id != b.id or a == b })
    and @adds_no_crowding(had, [], left)
}

// The rule allows at least this many of the disks together.
pub spec fn Rule.has_spread(self, disks: [Disk], spread: Int) -> Bool {
  any apart: List<Disk> {
    @allows(apart) and apart.size >= spread and every disk in apart { disks.has(disk) }
  }
}

// At this level, the disk's branch is left with as many copies as it had.
spec fn has_as_many(had: [Disk], left: [Disk], disk: Disk, level: Level) -> Bool {
  inside(left, disk, level).size >= inside(had, disk, level).size
}

// One of this disk's branches is left with as many copies as it had.
spec fn is_made_up(had: [Disk], left: [Disk], disk: Disk) -> Bool {
  any level: Level { has_as_many(had, left, disk, level) }
}

// Those of the disks that are in this one's branch.
pub spec fn inside(disks: [Disk], disk: Disk, level: Level) -> [Disk] {
  disks.filter(other => are_together(other, disk, level))
}
