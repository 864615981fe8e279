// Chooses an object's disks. They're taken in the order that they finish the object's race, passing
// over any that the rule has no room for.

import ./equipment { Disk }
import ./rules { Rule }
import ./scoring { Score, Seed }

// The disks that take copies, and the rule for choosing among them.
pub type Race { disks: List<Disk>, rule: Rule }

pub fn Race.new(disks: [Disk], rule: Rule) -> Race {
  Race { disks: disks.filter(disk => disk.takes_copies()), rule }
}

// A tie goes to the lower id, and never to the disk that's listed first.
fn rank_of(seed: Seed, disk: Disk) -> (Score, u32) {
  (scoring.score_of(seed, disk.id, disk.weight), disk.id)
}

// Returns the object's disks, best first.
pub fn Race.winners(self, seed: Seed) -> List<Disk> {
  var chosen = List<Disk>()
  for disk in @disks.sorted_by(disk => rank_of(seed, disk)) {
    if @rule.has_room(chosen, disk) { chosen.push(disk) }
  }

  chosen
}
