// Lemmas about working copies. The rules name those by their ids, and the code by their disks.

part of proved

// The disks are the working ones among these ids, each once and in any order.
spec fn are_copies(map: [Disk], ids: [u32], disks: [Disk]) -> Bool {
  disks.all_distinct(disk => disk)
    and (every disk in disks { map.has(disk) and not disk.is_failed and ids.has(disk.id) })
    and every disk in map { disk.is_failed or not ids.has(disk.id) or disks.has(disk) }
}

proof fn same_counts(map: [Disk], ids: [u32], disks: [Disk]) {
  spec working = working_copies(map, ids)

  require equipment.is_tree(map), are_copies(map, ids, disks)

  claim disks.size == working.size
  claim every disk: Disk, level: Level {
    rules.inside(disks, disk, level).size == rules.inside(working, disk, level).size
  }

  same_size(disks, working)
  prove every disk: Disk, level: Level {
    rules.inside(disks, disk, level).size == rules.inside(working, disk, level).size
  } by {
    same_size(rules.inside(disks, disk, level), rules.inside(working, disk, level))
  }
}

proof fn found_disks(map: [Disk], rule: Rule, layout: Layout, ids: [u32]) {
  require layout.is_for(map, rule)
  require ids.all_distinct(id => id)
  claim if layout.disks_of(ids) returns disks {
    are_copies(map, ids, disks) and disks.all_distinct(disk => disk.id)
  }
}

proof fn winners_are_copies(map: [Disk], ids: [u32], winners: [Disk]) {
  require equipment.is_tree(map), every disk in winners { map.has(disk) and not disk.is_failed }
  require ids == winners.map(disk => disk.id), ids.all_distinct(id => id)
  claim are_copies(map, ids, winners)
}

proof fn listed_once(map: [Disk], ids: [u32], disk: Disk) {
  spec working = working_copies(map, ids)
  spec same = rules.inside(working, disk, :disk)

  require equipment.is_tree(map), map.has(disk)

  claim same.size <= 1, working.has(disk) or same.size == 0

  prove working.all_distinct(other => other)
}

// The two lists name the same working disks.
spec fn work_alike(map: [Disk], a: [u32], b: [u32]) -> Bool {
  every disk in map { disk.is_failed or a.has(disk.id) == b.has(disk.id) }
}

proof fn copies_by_other_ids(map: [Disk], a: [u32], b: [u32], disks: [Disk]) {
  require are_copies(map, a, disks), work_alike(map, a, b)
  claim are_copies(map, b, disks)
}

proof fn same_working_copies(map: [Disk], a: [u32], b: [u32]) {
  require work_alike(map, a, b)
  claim working_copies(map, a) == working_copies(map, b)
}

spec fn loses_none(map: [Disk], was: [u32], ids: [u32]) -> Bool {
  working_copies(map, ids).size >= working_copies(map, was).size
}
