// Terms and lemmas that compare an update that rebalances with the same one that doesn't. They
// carry the comparison in proofs/capped/ over to ids, for proved.stet.
part of tenure

// The group is the one that's decided for these inputs.
spec fn is_group_for<Id: Owned + Key + Copy, Category: Owned + Key + Copy>(
  group: Group,
  ranking: [Id],
  standings: [Standing],
  rules: Rules,
  categories: Map<Id, Category>,
  caps: Caps<Category>,
) -> Bool {
  opaque

  if not (ranking.size <= max_list_size and number_categories(ranking, categories) returns _) {
    return false
  }

  (names, numbers) = number_categories(ranking, categories)
  numbers_match(ranking, categories, caps, names, group)
    and group.is_decided(
      standings,
      numbers,
      names.map(name => cap_for(name, caps)),
      rules,
      caps.rebalance,
    )
}

// The result tells of this group's moves.
spec fn tells_of<Id: Owned + Key + Copy, Category: Owned + Key + Copy>(
  capped: CappedOutcome<Id, Category>,
  group: Group,
  ranking: [Id],
  members: [Member<Id>],
) -> Bool {
  opaque

  holds_just(capped.outcome.members, ranking, group)
    and names_swaps(capped.replacements, ranking, group)
    and is_report_of(group.verdicts(), capped.outcome, ranking, members)
}

internal spec fn is_capped<Id: Owned + Key + Copy, Category: Owned + Key + Copy>(
  capped: CappedOutcome<Id, Category>,
  ranking: [Id],
  members: [Member<Id>],
  rules: Rules,
  categories: Map<Id, Category>,
  caps: Caps<Category>,
) -> Bool {
  opaque

  any group: Group {
    is_group_for(group, ranking, standings_for(ranking, members, rules), rules, categories, caps)
      and tells_of(capped, group, ranking, members)
  }
}

proof fn groups_compare(
  on: Group,
  off: Group,
  ranking: [Int],
  standings: [Standing],
  rules: Rules,
  categories: Map<Int, Int>,
  caps: Caps<Int>,
) {
  require is_group_for(on, ranking, standings, rules, categories, Caps { ..caps, rebalance: true })
  require is_group_for(off, ranking, standings, rules, categories, Caps {
    ..caps,
    rebalance: false,
  })

  claim on.only_relieves(off)
  claim off.is_over_a_cap() or (on.verdicts() == off.verdicts() and on.swaps == off.swaps)

  (names, numbers) = number_categories(ranking, categories)
  capped_selection.switch_only_relieves(
    on,
    off,
    standings,
    numbers,
    names.map(name => cap_for(name, caps)),
    rules,
  )
}

proof fn places_compare(
  on: [Member<Int>],
  off: [Member<Int>],
  on_group: Group,
  off_group: Group,
  ranking: [Int],
  categories: Map<Int, Int>,
  caps: Caps<Int>,
  names: [Int?],
) {
  require holds_just(on, ranking, on_group) and holds_just(off, ranking, off_group)
  require numbers_match(ranking, categories, caps, names, on_group)
  require numbers_match(ranking, categories, caps, names, off_group)
  require on_group.only_relieves(off_group)

  claim only_relieves(on, off, ranking, categories, caps)
  claim if off_group.is_over_a_cap() {
    any member in off { is_over(categories.get(member.id), off, categories, caps) }
  }

  quotas_match(on, ranking, categories, caps, names, on_group)
  quotas_match(off, ranking, categories, caps, names, off_group)
}

proof fn moves_compare(
  on: CappedOutcome<Int, Int>,
  off: CappedOutcome<Int, Int>,
  on_group: Group,
  off_group: Group,
  ranking: [Int],
  members: [Member<Int>],
) {
  require tells_of(on, on_group, ranking, members)
  require tells_of(off, off_group, ranking, members)
  require on_group.only_relieves(off_group)

  claim off.replacements.is_prefix_of(on.replacements)
  claim if on_group.verdicts() == off_group.verdicts() and on_group.swaps == off_group.swaps {
    has_same_moves(on, off)
  }
}

spec fn has_same_moves(on: CappedOutcome<Int, Int>, off: CappedOutcome<Int, Int>) -> Bool {
  on.replacements == off.replacements
    and on.outcome == Outcome { ..off.outcome, reserves: on.outcome.reserves }
}

proof fn results_compare(
  on: CappedOutcome<Int, Int>,
  off: CappedOutcome<Int, Int>,
  on_group: Group,
  off_group: Group,
  ranking: [Int],
  members: [Member<Int>],
  rules: Rules,
  categories: Map<Int, Int>,
  caps: Caps<Int>,
) {
  spec standings = standings_for(ranking, members, rules)

  require is_group_for(on_group, ranking, standings, rules, categories, Caps {
    ..caps,
    rebalance: true,
  })

  require is_group_for(off_group, ranking, standings, rules, categories, Caps {
    ..caps,
    rebalance: false,
  })

  require tells_of(on, on_group, ranking, members)
  require tells_of(off, off_group, ranking, members)

  claim differ_by_rebalancing(on, off, ranking, categories, caps)

  groups_compare(on_group, off_group, ranking, standings, rules, categories, caps)
  moves_compare(on, off, on_group, off_group, ranking, members)
  (names, _) = number_categories(ranking, categories)
  places_compare(
    on.outcome.members, off.outcome.members, on_group, off_group, ranking, categories, caps, names,
  )
}

spec fn differ_by_rebalancing(
  on: CappedOutcome<Int, Int>,
  off: CappedOutcome<Int, Int>,
  ranking: [Int],
  categories: Map<Int, Int>,
  caps: Caps<Int>,
) -> Bool {
  opaque

  group = off.outcome.members
  off.replacements.is_prefix_of(on.replacements)
    and only_relieves(on.outcome.members, group, ranking, categories, caps)
    and (has_same_moves(on, off)
      or any member in group { is_over(categories.get(member.id), group, categories, caps) })
}

internal proof fn switch_only_relieves(
  on: CappedOutcome<Int, Int>,
  off: CappedOutcome<Int, Int>,
  ranking: [Int],
  members: [Member<Int>],
  rules: Rules,
  categories: Map<Int, Int>,
  caps: Caps<Int>,
) {
  spec switched_on = Caps { ..caps, rebalance: true }
  spec switched_off = Caps { ..caps, rebalance: false }

  require is_capped(on, ranking, members, rules, categories, switched_on)
  require is_capped(off, ranking, members, rules, categories, switched_off)
  require lists_over_cap(on.over_cap, on.outcome.members, categories, switched_on)
  require lists_over_cap(off.over_cap, off.outcome.members, categories, switched_off)

  claim off.replacements.is_prefix_of(on.replacements)
  claim only_relieves(on.outcome.members, off.outcome.members, ranking, categories, caps)
  claim if off.over_cap.is_empty() { has_same_moves(on, off) and on.over_cap.is_empty() }

  standings = standings_for(ranking, members, rules)
  prove every on_group: Group {
    every off_group: Group {
      if is_group_for(on_group, ranking, standings, rules, categories, switched_on)
          and is_group_for(off_group, ranking, standings, rules, categories, switched_off)
          and tells_of(on, on_group, ranking, members)
          and tells_of(off, off_group, ranking, members) {
        differ_by_rebalancing(on, off, ranking, categories, caps)
      }
    }
  } by {
    results_compare(on, off, on_group, off_group, ranking, members, rules, categories, caps)
  }

  prove differ_by_rebalancing(on, off, ranking, categories, caps)
}
