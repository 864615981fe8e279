// The claims hold for any deadline and any capacity that's large enough, so only these tests notice
// one that makes every lookup slow.

import ./samples { even_map, three_racks }

test "a lookup scores a few disks, and seldom passes over the map twice" {
  weight: u32 = each(1, 4000, 4_294_967_295)
  disks = even_map(each(1, 10), 10, 10, 10).map(disk => Disk { ..disk, weight })
  race = Race.new(disks, three_racks)
  var scored = 0, second_passes = 0
  for object in 0..100 {
    seed = scoring.seed_of(u64(object))
    scored += race.sieve.shortlist(seed, 0, Branches {}).size

    var chosen = List<Disk>()
    race.choose(edit chosen, race.finishers(seed, 0, []), seed)
    if chosen.size < race.capacity { second_passes += 1 }
  }

  expect scored < 1200 and second_passes < 15
}

test "in a map that's short, a lookup seeks only the copies that fit" {
  expect Race.new(even_map(1, 2, 10, 10), three_racks).capacity == 2
}
