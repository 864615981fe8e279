// Computes which disks should hold an object's copies, with no table of objects.
//
// This file compiles a map and places objects on it. Its parts list the moves between two maps, and
// the repairs that reports call for, and judge which old copies either of those deletes.

part moving, repairing, deleting

// A panic would end the storage node that called.
must not panic

import ./equipment { Disk, MapError }
import ./id_lists
import ./race { Race }
import ./reports { Report }
import ./rules { Rule }
import ./scoring

// One version of the map, compiled with one rule. It never changes, so any number of threads may
// use it at once.
pub type Layout {
  pub readonly race: Race,
  working_disks: Map<u32, Disk>,
  failed_ids: Set<u32>,
  full_ids: Set<u32>,
}
  claim every id, disk in @working_disks { disk.id == id }

// Compiles a map and a rule. The disks may be in any order, and aren't needed after the call. A map
// that's too small for the rule is accepted, and its placements report the shortfall.
export fn Layout.compile(disks: [Disk], rule: Rule) -> Layout fails MapError {
  claim terminates
  claim succeeds == (rule.copies > 0 and equipment.is_tree(disks))
  claim if fails error {
    if error is :no_copies { rule.copies == 0 } else { equipment.has_fault(disks, error) }
  }

  claim if succeeds {
    result.is_for(disks, rule) and every id: u32 { not result.is_full(id) }
  }

  if rule.copies == 0 { fail :no_copies }
  equipment.check_tree(disks)
  var working_disks = Map<u32, Disk>(), failed_ids = Set<u32>()
  working_disks.reserve(disks.size)
  for at, disk in disks {
    invariant every seen in disks[..at] { not seen.is_failed or failed_ids.has(seen.id) }

    if disk.is_failed { failed_ids.add(disk.id) } else { working_disks[disk.id] = disk }
  }

  Layout { race: Race.new(disks, rule), working_disks, failed_ids, full_ids: Set() }
}

// Compiles a map in which some disks are marked as full, so that repairs wait for them and don't
// write to them. Placements and moves take no notice. The ids may be in any order or repeated, and
// one is ignored if its disk has failed or isn't in the map.
export fn Layout.compile_with_full(disks: [Disk], rule: Rule, full_ids: [u32]) -> Layout
    fails MapError {
  claim terminates
  claim succeeds == (rule.copies > 0 and equipment.is_tree(disks))
  claim if fails error {
    if error is :no_copies { rule.copies == 0 } else { equipment.has_fault(disks, error) }
  }

  claim if succeeds { result.is_for(disks, rule) }
  claim if succeeds {
    every id: u32 { result.is_full(id) == full_ids.has(id) }
  }

  Layout { ..Layout.compile(disks, rule), full_ids: Set.of(full_ids) }
}

// The layout was compiled from this map and rule, with any disks marked as full.
pub spec fn Layout.is_for(self, disks: [Disk], rule: Rule) -> Bool {
  rule.copies > 0
    and equipment.is_tree(disks)
    and @race.rule == rule
    and @race.disks == disks.filter(disk => disk.takes_copies())
    and (every id: u32 {
      @working_disks.has(id) == disks.any(disk => disk.id == id and not disk.is_failed)
    })
    and (every id: u32 {
      @has_failed(id) == disks.any(disk => disk.id == id and disk.is_failed)
    })
    and every disk in disks { disk.is_failed or @working_disks.get(disk.id) == disk }
}

pub fn Layout.has_failed(self, id: u32) -> Bool { @failed_ids.has(id) }

pub fn Layout.is_full(self, id: u32) -> Bool { @full_ids.has(id) }

// Returns those of the disks that are working.
pub fn Layout.disks_of(self, ids: [u32]) -> List<Disk> {
  claim every disk in result { ids.has(disk.id) }

  ids.filter_map(id => @working_disks.get(id))
}

// Where an object's copies belong.
pub data Placement {
  // The disks' ids, best first.
  disks: List<u32>,
  // How many of the rule's copies have nowhere to go.
  shortfall: Int,
}

// Returns the disks that should hold an object's copies.
export fn Layout.place(self, object: u64) -> Placement {
  claim terminates
  claim result.disks == @race.winners(scoring.seed_of(object)).map(disk => disk.id)
  claim result.shortfall == @race.rule.copies - result.disks.size

  winners = @race.winners(scoring.seed_of(object))
  Placement {
    disks: winners.map(disk => disk.id),
    shortfall: Int(@race.rule.copies) - winners.size,
  }
}
