// Tries the rules of NOTES.md on generated maps, and compares placements with a plain model.

import random
import ../copies { Layout }
import ../equipment { Disk }
import ../formula
import ../rules { Rule }
import ../samples { DiskSketch, MapSketch, RuleSketch, sketched_map, sketched_rule, with_failed }

fn is_within(count: Int, limit: u32) -> Bool { limit == 0 or count <= limit }

// Returns whether an object's copies may be on these disks.
fn obeys(held: [Disk], rule: Rule) -> Bool {
  held.size <= rule.copies and held.all(disk => {
    not disk.is_failed
      and disk.weight > 0
      and held.count(other => other.id == disk.id) == 1
      and is_within(held.count(other => other.room == disk.room), rule.max_per_room)
      and is_within(held.count(other => other.rack == disk.rack), rule.max_per_rack)
      and is_within(held.count(other => other.machine == disk.machine), rule.max_per_machine)
  })
}

// The model scores every disk, and takes each in turn if the rule still holds with it. It calls
// nothing that the library does.
fn plain_place(disks: [Disk], rule: Rule, object: u64) -> List<u32> {
  ranking = disks
    .filter(disk => disk.weight > 0)
    .sorted_by(disk => (formula.score(object, disk.id, disk.weight), disk.id))
  var held = List<Disk>()
  for disk in ranking {
    if obeys(held + [disk], rule) { held.push(disk) }
  }

  held.map(disk => disk.id)
}

// Tries every way to add some of the other disks, and returns the most copies that can be held.
fn most_copies(held: [Disk], others: [Disk], rule: Rule) -> Int {
  next = others.first() else return held.size
  without = most_copies(held, others[1..], rule)
  if not obeys(held + [next], rule) { return without }
  max(without, most_copies(held + [next], others[1..], rule))
}

fn place(disks: [Disk], rule: Rule, object: u64) -> List<u32> {
  Layout.compile(disks, rule).place(object).disks
}

test "a placement is the model's" (map: MapSketch, limits: RuleSketch, object: u64) {
  (disks, rule) = (sketched_map(map), sketched_rule(limits))
  expect place(disks, rule, object) == plain_place(disks, rule, object)
}

test "a placement is the model's on a large, uneven map" (seed: u16, limits: RuleSketch) {
  var rng = random.new(seed), disks = List<Disk>()
  for id in 0..100 + rng.below(300) {
    // Both the racks' sizes and the disks' weights range over powers of two.
    machine = u32(rng.below(1 << rng.below(7)))
    weight = u32(1 + rng.below(1 << (4 * (machine % 8))))
    disks.push(Disk { id: u32(id), room: machine / 16, rack: machine / 4, machine, weight })
  }

  (rule, object) = (sketched_rule(limits), rng.next())
  expect place(disks, rule, object) == plain_place(disks, rule, object)
}

test "a shortfall can't be avoided" (map: MapSketch, limits: RuleSketch, object: u64) {
  (disks, rule) = (sketched_map(map.first_items(10)), sketched_rule(limits))
  placement = Layout.compile(disks, rule).place(object)
  expect obeys(placement.disks.map(id => disks[id]), rule)
  expect placement.shortfall == Int(rule.copies) - most_copies([], disks, rule)
}

test "a failure moves only the copy on that disk" (
  map: MapSketch,
  limits: RuleSketch,
  object: u64,
) {
  (disks, rule) = (sketched_map(map), sketched_rule(limits))
  before = place(disks, rule, object)
  for failed in disks {
    after = place(with_failed(disks, disk => disk.id == failed.id), rule, object)
    expect after.filter(id => before.has(id)) == before.filter(id => id != failed.id)
    if not before.has(failed.id) { expect after == before }
    expect not after.has(failed.id)
  }
}

// A weight of 0 is the same as no disk, so this covers adding and removing one too.
test "a new weight moves at most one copy, to or from that disk" (
  map: MapSketch,
  limits: RuleSketch,
  object: u64,
  weight: u32,
) {
  (disks, rule) = (sketched_map(map), sketched_rule(limits))
  before = place(disks, rule, object)
  for at, disk in disks {
    var changed = copy disks
    changed[at].weight = weight
    after = place(changed, rule, object)
    left = before.filter(id => not after.has(id))
    arrived = after.filter(id => not before.has(id))
    expect left.size <= 1 and arrived.size <= 1
    expect (left + arrived).is_empty() or (left + arrived).has(disk.id)
  }
}

test "a disk that's carried elsewhere moves at most two copies" (
  map: MapSketch,
  limits: RuleSketch,
  object: u64,
  destination: DiskSketch,
) {
  rule = sketched_rule(limits)
  before = place(sketched_map(map), rule, object)
  for at, disk in map {
    var changed: List<DiskSketch> = copy map
    changed[at] = DiskSketch { ..destination, weight: disk.weight, is_failed: disk.is_failed }
    after = place(sketched_map(changed), rule, object)
    expect before.count(id => not after.has(id)) <= 2
    expect after.count(id => not before.has(id)) <= 2
  }
}

test "when weights go both ways, no more copies arrive than disks were changed" (
  map: MapSketch,
  limits: RuleSketch,
  object: u64,
  other: u8,
) {
  (disks, rule) = (sketched_map(map), sketched_rule(limits))
  before = place(disks, rule, object)
  for at, disk in disks {
    partner = Int(other) % disks.size
    var changed = copy disks
    changed[at].weight = disks[partner].weight
    changed[partner].weight = disk.weight
    after = place(changed, rule, object)
    expect after.count(id => not before.has(id))
      <= [disk.id, u32(partner)].count(id => before.has(id) != after.has(id))
  }
}

test "asking for more copies moves none of the old ones" (
  map: MapSketch,
  limits: RuleSketch,
  object: u64,
) {
  (disks, rule) = (sketched_map(map), sketched_rule(limits))
  more = place(disks, Rule { ..rule, copies: rule.copies + 1 }, object)
  expect more.first_items(rule.copies) == place(disks, rule, object)
}

test "the order of the list changes nothing" (map: MapSketch, limits: RuleSketch, seed: u64) {
  (disks, rule) = (sketched_map(map), sketched_rule(limits))
  var rng = random.new(seed), shuffled = copy disks
  rng.shuffle(edit shuffled)
  expect Layout.compile(shuffled, rule).place(seed) == Layout.compile(disks, rule).place(seed)
}
