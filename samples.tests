// Maps and rules for the other tests.

import ./equipment { Disk }
import ./rules { Rule }

pub const three_racks = Rule { copies: 3, max_per_rack: 1 }

// Returns a map of equal disks, numbered from 0. Each count is for one of the level above.
pub fn even_map(rooms: u32, racks: u32, machines: u32, disks: u32) -> List<Disk> {
  List.filled_by(rooms * racks * machines * disks, at => {
    machine = u32(at) / disks
    rack = machine / machines
    Disk { id: u32(at), room: rack / racks, rack, machine, weight: 1000 }
  })
}

// Returns the map with some of its disks marked as failed.
pub fn with_failed(disks: [Disk], has_failed: fn(Disk) -> Bool) -> List<Disk> {
  disks.map(disk => Disk { ..disk, is_failed: disk.is_failed or has_failed(disk) })
}

// Generated maps have few names for their equipment, so that disks often share it.
pub type Few = u32 where it <= 2
pub type Weight = u32 where it is 0 | 1 | 2 | 5 | 1000 | 4_294_967_295
pub data DiskSketch { room: Few, rack: Few, machine: Few, weight: Weight, is_failed: Bool }
pub type MapSketch = List<DiskSketch> where it.size <= 40

pub fn sketched_map(sketch: [DiskSketch]) -> List<Disk> {
  List.filled_by(sketch.size, at => {
    DiskSketch { room, weight, is_failed, .. } = sketch[at]
    rack = room * 3 + sketch[at].rack
    Disk { id: u32(at), room, rack, machine: rack * 3 + sketch[at].machine, weight, is_failed }
  })
}

pub type Limit = u32 where it <= 3
pub type Copies = u32 where 1 <= it <= 7
pub data RuleSketch { copies: Copies, room: Limit, rack: Limit, machine: Limit }

pub fn sketched_rule(sketch: RuleSketch) -> Rule {
  Rule {
    copies: sketch.copies,
    max_per_room: sketch.room,
    max_per_rack: sketch.rack,
    max_per_machine: sketch.machine,
  }
}
