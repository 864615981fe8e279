// Computes which disks should hold an object's copies, with no table of objects.

import ./equipment { Disk, MapError }
import ./race { Race }
import ./rules { Rule }
import ./scoring

// One version of the map, compiled with one rule. It never changes, so any number of threads may
// use it at once.
pub type Layout { race: Race, copies: u32 }

// Where an object's copies belong.
pub data Placement {
  // The disks' ids, best first.
  disks: List<u32>,
  // How many of the rule's copies have nowhere to go.
  shortfall: Int,
}

// Compiles a map and a rule. The disks may be in any order, and aren't needed after the call. A map
// that's too small for the rule is accepted, and its placements report the shortfall.
export fn Layout.compile(disks: [Disk], rule: Rule) -> Layout fails MapError {
  if rule.copies == 0 { fail :no_copies }
  equipment.check_tree(disks)
  Layout { race: Race.new(disks, rule), copies: rule.copies }
}

// Returns the disks that should hold an object's copies.
export fn Layout.place(self, object: u64) -> Placement {
  winners = @race.winners(scoring.seed_of(object))
  Placement { disks: winners.map(disk => disk.id), shortfall: Int(@copies) - winners.size }
}
