// Lemmas that carry the claims about a group with caps over to ids and categories. As in
// proofs/rules.stet, each gets a search of its own.
part of tenure

// The outcome has the verdicts that the group gives to its items.
spec fn matches_group<Id: Owned + Key>(
  outcome: Outcome<Id>,
  ranking: [Id],
  members: [Member<Id>],
  rules: Rules,
  group: Group,
) -> Bool {
  opaque

  is_valid_ranking(ranking) and group.items.size == ranking.size and every at, id in ranking {
    is_in(members, id) == (group.items[at].standing != :outsider)
      and is_protected(members, id, rules) == (group.items[at].standing == :protected)
      and is_in(outcome.members, id) == group.items[at].verdict.is_in_group()
  }
}

// The group holds just these members, and its numbers stand for these categories.
spec fn numbers_match<Id: Owned + Key, Category: Owned + Key>(
  chosen: [Member<Id>],
  ranking: [Id],
  categories: Map<Id, Category>,
  caps: Caps<Category>,
  names: [Category?],
  group: Group,
) -> Bool {
  group.items.size == ranking.size
    and group.quotas.size == names.size
    and names.all_distinct(name => name)
    and chosen.map(member => member.id) == ranking.filter(id => is_in(chosen, id))
    and (every at, id in ranking {
      is_in(chosen, id) == group.items[at].verdict.is_in_group()
        and names.get(group.items[at].category) == some(categories.get(id))
    })
    and every number, name in names { group.quotas[number].cap == cap_for(name, caps) }
}

proof fn quotas_match<Id: Owned + Key, Category: Owned + Key>(
  chosen: [Member<Id>],
  ranking: [Id],
  categories: Map<Id, Category>,
  caps: Caps<Category>,
  names: [Category?],
  group: Group,
) {
  require numbers_match(chosen, ranking, categories, caps, names, group)

  claim every number, name in names {
    group.quotas[number].members == places_held(name, chosen, categories)
  } by {
    counts_match(
      ranking,
      group.items,
      id => is_in(chosen, id) and categories.get(id) == name,
      item => item.category == number and item.verdict.is_in_group(),
    )
    count_of_picks(ranking, id => is_in(chosen, id), id => categories.get(id) == name)
    counts_match(
      chosen,
      ranking.filter(id => is_in(chosen, id)),
      member => categories.get(member.id) == name,
      id => categories.get(id) == name,
    )
  }

  claim every at, id in ranking {
    quota = group.quotas[group.items[at].category]
    quota.has_room() == has_room(categories.get(id), chosen, categories, caps)
      and quota.is_over() == is_over(categories.get(id), chosen, categories, caps)
  }
}

proof fn reserves_match<Id: Owned + Key, Category: Owned + Key>(
  chosen: [Member<Id>],
  ranking: [Id],
  categories: Map<Id, Category>,
  caps: Caps<Category>,
  names: [Category?],
  group: Group,
) {
  require numbers_match(chosen, ranking, categories, caps, names, group)

  claim ranking.filter(id => may_be_reserve(id, ranking, group)) == ranking.filter(id => {
    not is_in(chosen, id) and has_room(categories.get(id), chosen, categories, caps)
  })

  quotas_match(chosen, ranking, categories, caps, names, group)
  filter_same(
    ranking,
    id => may_be_reserve(id, ranking, group),
    id => not is_in(chosen, id) and has_room(categories.get(id), chosen, categories, caps),
  )
}

spec fn may_be_reserve<Id: Owned + Key>(id: Id, ranking: [Id], group: Group) -> Bool {
  any at, item in group.items {
    ranking.get(at) == id
      and not item.verdict.is_in_group()
      and group.quotas[item.category].has_room()
  }
}

spec fn describes<Category: Owned>(over: OverCap<Category>, quota: Quota) -> Bool {
  over.count == quota.members and quota.cap == over.cap and over.count > over.cap
}

proof fn count_of_picks<T: Exact>(items: [T], is_picked: fn(T) -> Bool, f: fn(T) -> Bool) {
  claim items.filter(is_picked).count(f) == items.count(item => is_picked(item) and f(item))
}
