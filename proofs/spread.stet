// Lemmas about an object's spread, which show that a repair never lowers it.

part of proved

// The rule allows the chosen copies, and has no room beside them for any other that's working.
spec fn are_most(map: [Disk], rule: Rule, ids: [u32], chosen: [Disk]) -> Bool {
  rule.allows(chosen)
    and (every disk in chosen { working_copies(map, ids).has(disk) })
    and every disk in working_copies(map, ids) { not rule.admits(chosen, disk) }
}

proof fn one_copy_is_spread(map: [Disk], rule: Rule, ids: [u32], chosen: [Disk]) {
  spec working = working_copies(map, ids)

  require rule.copies > 0, are_most(map, rule, ids, chosen)

  claim (chosen.size == 0) == (working.size == 0)
}

proof fn found_spread(map: [Disk], rule: Rule, layout: Layout, report: Report, chosen: [Disk]) {
  require layout.is_for(map, rule)
  require rule.most_of(layout.disks_of(layout.sources_of(report))) returns _
  require chosen == rule.most_of(layout.disks_of(layout.sources_of(report)))
  claim are_most(map, rule, undamaged(report), chosen)
  claim if repair_of(layout, report) returns some(repair) { repair.spread == chosen.size }

  found_sources(map, rule, layout, report)
  if layout.sources_of(report) returns sources { found_disks(map, rule, layout, sources) }
}

proof fn fewer_have_no_room(map: [Disk], rule: Rule, fewer: [u32], ids: [u32], chosen: [Disk]) {
  require are_most(map, rule, ids, chosen), every id in fewer { ids.has(id) }
  claim every disk in working_copies(map, fewer) { not rule.admits(chosen, disk) }
}

proof fn repair_is_no_less_spread(
  map: [Disk],
  rule: Rule,
  layout: Layout,
  report: Report,
  repair: Repair,
  before: [Disk],
  after: [Disk],
) {
  spec left = working_copies(map, repaired(report, repair))

  require layout.is_for(map, rule)
  require repair_of(layout, report) returns _, repair_of(layout, report) == repair
  require are_most(map, rule, undamaged(report), before)
  require every disk in left { not rule.admits(after, disk) }

  claim after.size >= before.size

  if not repair.to_wait.is_empty() {
    waiting_repair_is_safe(map, rule, layout, report, repair)
    if rule.most_of(layout.disks_of(layout.sources_of(report))) returns most {
      found_spread(map, rule, layout, report, most)
      rules.no_rival_is_larger(rule, most, before)
      rules.spread_is_no_larger(rule, left, repair.spread, after)
    }
  } else if repair.shortfall != 0 {
    repair_is_harmless(map, rule, layout, report, repair)
    harmless_is_no_less_spread(
      map,
      rule,
      undamaged(report),
      repaired(report, repair),
      before,
      after,
    )
  } else if before.size > 0
      and layout.race.winners(scoring.seed_of(report.object)) returns winners {
    // The whole placement is left.
    found_sources(map, rule, layout, report)
    prove undamaged(report).has(before[0].id) and map.has(before[0]) and not before[0].is_failed
    placement_is_left(layout, report, repair)
    prove every disk in winners { map.has(disk) and not disk.is_failed }
    rules.no_rival_is_larger(rule, after, winners)
    prove rules.inside(before, before[0], :map).size <= rule.copies
  }
}

proof fn harmless_is_no_less_spread(
  map: [Disk],
  rule: Rule,
  was: [u32],
  ids: [u32],
  before: [Disk],
  after: [Disk],
) {
  spec had = working_copies(map, was)
  spec left = working_copies(map, ids)

  require equipment.is_tree(map), is_harmless(map, rule, was, ids), loses_none(map, was, ids)
  require are_most(map, rule, was, before), every disk in left { not rule.admits(after, disk) }

  claim after.size >= before.size

  allowed_is_apart(map, rule, before)
  prove every disk: Disk, level: Level {
    rules.inside(before, disk, level).size <= rules.inside(had, disk, level).size
  } by {
    pigeonhole(rules.inside(before, disk, level), other => other, rules.inside(had, disk, level))
  }

  prove every disk in left, level: Level { not rule.is_crowded(had, left, disk, level) } by {
    branch_counts(map, left, disk)
    branch_counts(map, had, disk)
  }

  prove every disk in left { rules.inside(left, disk, :disk).size <= 1 } by {
    listed_once(map, ids, disk)
  }

  prove every disk in before { left.has(disk) or rules.inside(left, disk, :disk).size == 0 } by {
    listed_once(map, ids, disk)
  }

  rules.uncrowded_is_no_less_spread(rule, had, left, before, after)
}
