// Lemmas about merging an object's reports, which show that only what they say matters.

part of proved

proof fn same_repair(layout: Layout, one: Report, other: Report) {
  require one.object == other.object
  require every id: u32 {
    (one.good.has(id) or one.damaged.has(id)) == (other.good.has(id) or other.damaged.has(id))
      and one.damaged.has(id) == other.damaged.has(id)
  }

  claim if repair_of(layout, one) returns first and repair_of(layout, other) returns second {
    first == second
  }

  if one.held() returns first and other.held() returns second { same_rising(first, second) }
  if one.undamaged() returns first and other.undamaged() returns second {
    same_rising(first, second)
  }

  if layout.sources_of(one) returns first and layout.sources_of(other) returns second {
    same_rising(first, second)
  }
}

proof fn merged_is_alone(layout: Layout, group: [Report], whole: Report) {
  require reports.is_merger(group, whole)
  claim if layout.merged_repair(whole.object, group) returns merged
      and repair_of(layout, whole) returns alone {
    merged == alone
  }

  prove every other: Report {
    if other.object == whole.object and reports.is_merger(group, other) {
      if repair_of(layout, other) returns merged and repair_of(layout, whole) returns alone {
        merged == alone
      }
    }
  } by {
    same_repair(layout, other, whole)
  }
}

proof fn same_merged_repair(layout: Layout, object: u64, one: [Report], other: [Report]) {
  require name_the_same(one, other)
  claim if layout.merged_repair(object, one) returns first
      and layout.merged_repair(object, other) returns second {
    first == second
  }

  prove every whole: Report {
    if whole.object == object and reports.is_merger(one, whole) {
      if layout.merged_repair(object, other) returns merged
          and repair_of(layout, whole) returns alone {
        merged == alone
      }
    }
  } by {
    merged_is_alone(layout, other, whole)
  }
}

proof fn is_listed_too(layout: Layout, one: [Report], other: [Report], repair: Repair) {
  require say_the_same(one, other)
  claim if repairs(layout, one) returns first and repairs(layout, other) returns second {
    if first.has(repair) { second.has(repair) }
  }

  same_merged_repair(
    layout,
    repair.object,
    reports.about(one, repair.object),
    reports.about(other, repair.object),
  )
}
