// Lemmas that prove update_with_caps's promises, by carrying the claims about a Group over to ids
// and categories. As in update.stet, each gets a search of its own.
part of tenure

// The outcome has the verdicts that the group gives to its items.
spec fn matches_group<Id: Owned + Key>(
  outcome: Outcome<Id>,
  ranking: [Id],
  members: [Member<Id>],
  rules: Rules,
  group: Group,
) -> Bool {
  opaque

  is_valid_ranking(ranking) and group.items.size == ranking.size and every at, id in ranking {
    is_in(members, id) == (group.items[at].standing != :outsider)
      and is_protected(members, id, rules) == (group.items[at].standing == :protected)
      and is_in(outcome.members, id) == group.items[at].verdict.is_in_group()
  }
}

proof fn rules_carry_over<Id: Owned + Key>(
  outcome: Outcome<Id>,
  ranking: [Id],
  members: [Member<Id>],
  rules: Rules,
  group: Group,
  standings: [Standing],
) {
  require matches_group(outcome, ranking, members, rules, group)
  require standings.size == group.items.size and group.keeps_rules(standings, rules)
  require every at, item in group.items { item.standing == standings[at] }

  claim group.verdicts().count(verdict => verdict.is_in_group()) == min(rules.size, ranking.size)
  claim group.swaps.size <= rules.turnover_limit
  claim turnover(outcome, ranking, members, rules) == group.swaps.size
  claim keeps_stays(outcome, ranking, members, rules)

  counts_match(ranking, standings, id => is_in(members, id), standing => standing != :outsider)
}

spec fn names_swaps<Id: Owned + Key>(
  pairs: [Replacement<Id>],
  ranking: [Id],
  group: Group,
) -> Bool {
  pairs.size == group.swaps.size and every i, swap in group.swaps {
    ranking.get(swap.entrant) == pairs[i].entrant and ranking.get(swap.leaver) == pairs[i].leaver
  }
}

proof fn swaps_carry_over<Id: Owned + Key>(
  outcome: Outcome<Id>,
  pairs: [Replacement<Id>],
  ranking: [Id],
  members: [Member<Id>],
  rules: Rules,
  group: Group,
) {
  require matches_group(outcome, ranking, members, rules, group) and group.swaps_are_allowed()
  require names_swaps(pairs, ranking, group)

  claim shares_nobody(pairs)
  claim every pair in pairs { is_allowed(pair, outcome, ranking, members, rules) }
  claim if group.swaps_are_fair(rules) {
    every pair in pairs { is_fair(pair, ranking, rules) }
  }
}

// The group holds just these members, and they're best first.
spec fn holds_just<Id: Owned + Key>(chosen: [Member<Id>], ranking: [Id], group: Group) -> Bool {
  group.items.size == ranking.size
    and chosen.map(member => member.id) == ranking.filter(id => is_in(chosen, id))
    and every at, id in ranking { is_in(chosen, id) == group.items[at].verdict.is_in_group() }
}

// The group's numbers stand for these categories, and it has their caps.
spec fn numbers_match<Id: Owned + Key, Category: Owned + Key>(
  ranking: [Id],
  categories: Map<Id, Category>,
  caps: Caps<Category>,
  names: [Category?],
  group: Group,
) -> Bool {
  opaque

  group.items.size == ranking.size
    and group.quotas.size == names.size
    and names.all_distinct(name => name)
    and (every at, id in ranking {
      names.get(group.items[at].category) == some(categories.get(id))
    })
    and every number, name in names { group.quotas[number].cap == cap_for(name, caps) }
}

proof fn quotas_match<Id: Owned + Key, Category: Owned + Key>(
  chosen: [Member<Id>],
  ranking: [Id],
  categories: Map<Id, Category>,
  caps: Caps<Category>,
  names: [Category?],
  group: Group,
) {
  require holds_just(chosen, ranking, group)
  require numbers_match(ranking, categories, caps, names, group)

  claim every number, name in names {
    group.quotas[number].members == places_held(name, chosen, categories)
  } by {
    counts_match(
      ranking,
      group.items,
      id => is_in(chosen, id) and categories.get(id) == name,
      item => item.category == number and item.verdict.is_in_group(),
    )
    counts_match(
      chosen,
      ranking.filter(id => is_in(chosen, id)),
      member => categories.get(member.id) == name,
      id => categories.get(id) == name,
    )
  }

  claim every at, id in ranking {
    quota = group.quotas[group.items[at].category]
    quota.has_room() == has_room(categories.get(id), chosen, categories, caps)
      and quota.is_over() == is_over(categories.get(id), chosen, categories, caps)
  }
}

proof fn caps_carry_over<Id: Owned + Key, Category: Owned + Key>(
  outcome: Outcome<Id>,
  pairs: [Replacement<Id>],
  ranking: [Id],
  members: [Member<Id>],
  rules: Rules,
  categories: Map<Id, Category>,
  caps: Caps<Category>,
  names: [Category?],
  group: Group,
) {
  require matches_group(outcome, ranking, members, rules, group) and group.respects_caps(rules)
  require holds_just(outcome.members, ranking, group) and names_swaps(pairs, ranking, group)
  require numbers_match(ranking, categories, caps, names, group)

  claim respects_caps(outcome, pairs, ranking, members, rules, categories, caps)
  claim if group.has_nothing_to_rebalance() {
    has_nothing_to_rebalance(outcome, ranking, members, rules, categories, caps)
  }

  // Unfolding keeps the search short.
  unfold respects_caps(outcome, pairs, ranking, members, rules, categories, caps)
  quotas_match(outcome.members, ranking, categories, caps, names, group)
}

proof fn not_frozen_carries_over<Id: Owned + Key, Category: Owned + Key>(
  outcome: Outcome<Id>,
  ranking: [Id],
  members: [Member<Id>],
  rules: Rules,
  categories: Map<Id, Category>,
  caps: Caps<Category>,
  names: [Category?],
  group: Group,
) {
  require matches_group(outcome, ranking, members, rules, group)
  require holds_just(outcome.members, ranking, group)
  require numbers_match(ranking, categories, caps, names, group)

  claim if group.is_not_frozen(rules) {
    is_not_frozen(outcome, ranking, members, rules, categories, caps)
  }

  // Unfolding keeps the search short.
  unfold is_not_frozen(outcome, ranking, members, rules, categories, caps)
  unfold matches_group(outcome, ranking, members, rules, group)
  unfold numbers_match(ranking, categories, caps, names, group)
  quotas_match(outcome.members, ranking, categories, caps, names, group)
}

// The list has each named category whose quota is over its cap, once.
spec fn names_over_cap<Category: Owned + Key>(
  over_cap: [OverCap<Category>],
  names: [Category?],
  group: Group,
) -> Bool {
  opaque

  group.quotas.size == names.size
    and over_cap.all_distinct(over => over.category)
    and (every over in over_cap {
      any number, name in names {
        name == over.category and describes(over, group.quotas[number])
      }
    })
    and every item in group.items {
      if item.verdict.is_in_group()
          and group.quotas[item.category].is_over()
          and names[item.category] is not none {
        any over in over_cap { names[item.category] == over.category }
      }
    }
}

proof fn over_cap_carries_over<Id: Owned + Key, Category: Owned + Key>(
  over_cap: [OverCap<Category>],
  chosen: [Member<Id>],
  ranking: [Id],
  categories: Map<Id, Category>,
  caps: Caps<Category>,
  names: [Category?],
  group: Group,
) {
  require holds_just(chosen, ranking, group) and every member in chosen { ranking.has(member.id) }
  require numbers_match(ranking, categories, caps, names, group)
  require names_over_cap(over_cap, names, group)

  claim lists_over_cap(over_cap, chosen, categories, caps)

  quotas_match(chosen, ranking, categories, caps, names, group)
}

proof fn reserves_carry_over<Id: Owned + Key, Category: Owned + Key>(
  chosen: [Member<Id>],
  ranking: [Id],
  categories: Map<Id, Category>,
  caps: Caps<Category>,
  names: [Category?],
  group: Group,
) {
  require holds_just(chosen, ranking, group)
  require numbers_match(ranking, categories, caps, names, group)

  spec marks = group.reserve_marks()

  claim ranking.filter(id => is_marked(id, ranking, marks)) == ranking.filter(id => {
    not is_in(chosen, id) and has_room(categories.get(id), chosen, categories, caps)
  })

  quotas_match(chosen, ranking, categories, caps, names, group)
  filter_same(
    ranking,
    id => is_marked(id, ranking, marks),
    id => not is_in(chosen, id) and has_room(categories.get(id), chosen, categories, caps),
  )
}

spec fn describes<Category: Owned>(over: OverCap<Category>, quota: Quota) -> Bool {
  over.count == quota.members and quota.cap == over.cap and over.count > over.cap
}
