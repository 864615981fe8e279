// Maps and rules for the other tests.

import ./equipment { Disk }
import ./rules { Rule }

pub const three_racks = Rule { copies: 3, max_per_rack: 1 }

// Returns a map of equal disks, numbered from 0. Each count is for one of the level above.
pub fn even_map(rooms: u32, racks: u32, machines: u32, disks: u32) -> List<Disk> {
  List.filled_by(rooms * racks * machines * disks, at => {
    machine = u32(at) / disks
    rack = machine / machines
    Disk { id: u32(at), room: rack / racks, rack, machine, weight: 1000 }
  })
}

// Returns the map with some of its disks marked as failed.
pub fn with_failed(disks: [Disk], has_failed: fn(Disk) -> Bool) -> List<Disk> {
  disks.map(disk => Disk { ..disk, is_failed: disk.is_failed or has_failed(disk) })
}
