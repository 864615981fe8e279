// The map of a service's equipment. It's a list of disks, each of which says where it stands in
// the tree of rooms, racks and machines.

// One disk, and where it stands. Each number has to be unique among its kind in the whole map, so
// two racks can't both have a machine 1.
pub data Disk {
  // The disk's scores come from this, so a disk that's renumbered counts as another disk.
  id: u32,
  room: u32,
  rack: u32,
  machine: u32,
  // Its capacity, in any unit that the whole map shares. With 0 it gets no copies, but can still
  // be read while it's emptied.
  weight: u32,
  // A failed disk gets no copies, and can't be read.
  is_failed: Bool = false,
}

// Why a map or its rule was refused, with the number of any equipment that's at fault.
pub type MapError =
  | disk_listed_twice(u32)
  | machine_in_two_racks(u32)
  | rack_in_two_rooms(u32)
  | no_copies

// Some rooms, racks and machines, by their numbers.
pub data Branches { rooms: List<u32> = [], racks: List<u32> = [], machines: List<u32> = [] }

// Returns whether the disk is in one of them.
pub fn Branches.has(self, disk: Disk) -> Bool {
  @rooms.has(disk.room) or @racks.has(disk.rack) or @machines.has(disk.machine)
}

pub fn Disk.takes_copies(self) -> Bool { not @is_failed and @weight > 0 }

// No disk is listed twice, each machine is in one rack, and each rack is in one room.
pub spec fn is_tree(disks: [Disk]) -> Bool {
  every i, a in disks {
    every j, b in disks {
      (a.id != b.id or i == j)
        and (a.machine != b.machine or a.rack == b.rack)
        and (a.rack != b.rack or a.room == b.room)
    }
  }
}

// If two disks share a machine they share a rack, and if they share a rack they share a room.
pub spec fn nest(a: Disk, b: Disk) -> Bool {
  (a.machine != b.machine or a.rack == b.rack) and (a.rack != b.rack or a.room == b.room)
}

// The equipment that this error names really has that fault.
pub spec fn has_fault(disks: [Disk], error: MapError) -> Bool {
  any i, a in disks {
    any j, b in disks {
      match error {
        :disk_listed_twice(id) => i != j and a.id == id and b.id == id
        :machine_in_two_racks(machine) =>
          a.machine == machine and b.machine == machine and a.rack != b.rack
        :rack_in_two_rooms(rack) => a.rack == rack and b.rack == rack and a.room != b.room
        :no_copies => false
      }
    }
  }
}

pub fn check_tree(disks: [Disk]) fails MapError {
  claim succeeds == is_tree(disks)
  claim if fails error { has_fault(disks, error) }

  var ids = Set<u32>(), rack_of_machine = Map<u32, u32>(), room_of_rack = Map<u32, u32>()
  for at, disk in disks {
    invariant every seen in disks[..at] {
      ids.has(seen.id)
        and rack_of_machine.get(seen.machine) == seen.rack
        and room_of_rack.get(seen.rack) == seen.room
    }

    invariant every id in ids {
      any seen in disks[..at] { seen.id == id }
    }

    invariant every machine, _ in rack_of_machine {
      any seen in disks[..at] { seen.machine == machine }
    }

    invariant every rack, _ in room_of_rack {
      any seen in disks[..at] { seen.rack == rack }
    }

    if ids.has(disk.id) { fail :disk_listed_twice(disk.id) }
    if rack_of_machine.get(disk.machine) is some(rack) and rack != disk.rack {
      fail :machine_in_two_racks(disk.machine)
    }

    if room_of_rack.get(disk.rack) is some(room) and room != disk.room {
      fail :rack_in_two_rooms(disk.rack)
    }

    ids.add(disk.id)
    rack_of_machine[disk.machine] = disk.rack
    room_of_rack[disk.rack] = disk.room
  }
}
