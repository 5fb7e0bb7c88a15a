// What only update_with_caps promises.
part of tenure

// Nobody is in two replacements.
spec fn shares_nobody<Id: Owned + Key>(pairs: [Replacement<Id>]) -> Bool {
  opaque

  every i, pair in pairs {
    every j in 0..i {
      pairs[j].entrant != pair.entrant and pairs[j].leaver != pair.leaver
    }
  }
}

// The entrant ranks above the member that it replaces, and that member isn't protected.
spec fn is_allowed<Id: Owned + Key>(
  pair: Replacement<Id>,
  outcome: Outcome<Id>,
  ranking: [Id],
  members: [Member<Id>],
  rules: Rules,
) -> Bool {
  opaque

  enters(pair.entrant, members, outcome)
    and leaves(pair.leaver, members, outcome)
    and not is_protected(members, pair.leaver, rules)
    and any i, leaver in ranking { leaver == pair.leaver and ranking[..i].has(pair.entrant) }
}

// The entrant is ahead by more than the margin, and one of the two is due.
spec fn is_fair<Id: Owned + Key>(pair: Replacement<Id>, ranking: [Id], rules: Rules) -> Bool {
  opaque

  every i, leaver in ranking {
    every j, entrant in ranking {
      if leaver == pair.leaver and entrant == pair.entrant {
        i - j > margin(rules) and (is_due(true, i + 1, rules) or is_due(false, j + 1, rules))
      }
    }
  }
}

// A category only keeps a due member from one of its own due outsiders if an outsider with room is
// ahead of one of its unprotected members.
spec fn is_not_frozen<Id: Owned + Key, Category: Owned + Key>(
  outcome: Outcome<Id>,
  ranking: [Id],
  members: [Member<Id>],
  rules: Rules,
  categories: Map<Id, Category>,
  caps: Caps<Category>,
) -> Bool {
  opaque

  every i, outsider in ranking {
    every at, member in ranking {
      if stays_out(outsider, members, outcome)
          and is_due(false, i + 1, rules)
          and stays_unprotected(member, members, outcome, rules)
          and is_due(true, at + 1, rules)
          and categories.get(member) == categories.get(outsider) {
        any j, other in ranking {
          stays_out(other, members, outcome)
            and has_room(categories.get(other), outcome.members, categories, caps)
            and any k, lower in ranking {
              j < k
                and stays_unprotected(lower, members, outcome, rules)
                and categories.get(lower) == categories.get(outsider)
            }
        }
      }
    }
  }
}

// No outsider with room ranks above an unprotected member whose category is over its cap.
spec fn has_nothing_to_rebalance<Id: Owned + Key, Category: Owned + Key>(
  outcome: Outcome<Id>,
  ranking: [Id],
  members: [Member<Id>],
  rules: Rules,
  categories: Map<Id, Category>,
  caps: Caps<Category>,
) -> Bool {
  opaque

  every i, member in ranking {
    every j, outsider in ranking {
      if stays_unprotected(member, members, outcome, rules)
          and is_over(categories.get(member), outcome.members, categories, caps)
          and stays_out(outsider, members, outcome)
          and has_room(categories.get(outsider), outcome.members, categories, caps) {
        i < j
      }
    }
  }
}

// While an outsider with room is left, nobody enters a category that ends over its cap, except in
// place of a member of that category who ranks above every such outsider, with both of them due.
spec fn respects_caps<Id: Owned + Key, Category: Owned + Key>(
  outcome: Outcome<Id>,
  pairs: [Replacement<Id>],
  ranking: [Id],
  members: [Member<Id>],
  rules: Rules,
  categories: Map<Id, Category>,
  caps: Caps<Category>,
) -> Bool {
  opaque

  every i, entrant in ranking {
    every j, outsider in ranking {
      if enters(entrant, members, outcome)
          and is_over(categories.get(entrant), outcome.members, categories, caps)
          and stays_out(outsider, members, outcome)
          and has_room(categories.get(outsider), outcome.members, categories, caps) {
        any at, leaver in ranking {
          (any pair in pairs { pair.entrant == entrant and pair.leaver == leaver })
            and categories.get(leaver) == categories.get(entrant)
            and at < j
            and is_due(false, i + 1, rules)
            and is_due(true, at + 1, rules)
        }
      }
    }
  }
}

// The reserves are the best items outside the new group whose categories have room in it.
spec fn reserves_have_room<Id: Owned + Key, Category: Owned + Key>(
  outcome: Outcome<Id>,
  ranking: [Id],
  rules: Rules,
  categories: Map<Id, Category>,
  caps: Caps<Category>,
) -> Bool {
  group = outcome.members
  outcome.reserves
    == ranking
      .filter(id => not is_in(group, id) and has_room(categories.get(id), group, categories, caps))
      .first_items(rules.reserve_size)
}

// Just the categories that end over their caps are listed, once each, with the right numbers.
spec fn lists_over_cap<Id: Owned + Key, Category: Owned + Key>(
  over_cap: [OverCap<Category>],
  group: [Member<Id>],
  categories: Map<Id, Category>,
  caps: Caps<Category>,
) -> Bool {
  opaque

  over_cap.all_distinct(over => over.category)
    and (every over in over_cap {
      over.count == places_held(over.category, group, categories)
        and cap_for(over.category, caps) == over.cap
        and over.count > over.cap
    })
    and every member in group {
      if is_over(categories.get(member.id), group, categories, caps) {
        any over in over_cap { categories.get(member.id) == over.category }
      }
    }
}

// Whoever loses a place to the switch is of a category that would end over its cap without it, and
// isn't taken below that cap. Whoever gains one is of a category that had room, and isn't put over.
internal spec fn only_relieves(
  on: [Member<Int>],
  off: [Member<Int>],
  ranking: [Int],
  categories: Map<Int, Int>,
  caps: Caps<Int>,
) -> Bool {
  opaque

  every id in ranking {
    category: Int? = categories.get(id)
    (if is_in(off, id) and not is_in(on, id) {
      is_over(category, off, categories, caps) and not has_room(category, on, categories, caps)
    })
      and (if is_in(on, id) and not is_in(off, id) {
        has_room(category, off, categories, caps) and not is_over(category, on, categories, caps)
      })
  }
}

// The rest are the words that only these promises use.

spec fn cap_for<Category: Owned + Key>(category: Category?, caps: Caps<Category>) -> Size? {
  name = category else return none
  if caps.named.has(name) { caps.named.get(name) } else { caps.all }
}

internal spec fn are_above<Category: Owned + Key>(size: Size, caps: Caps<Category>) -> Bool {
  (caps.all is none or (caps.all is some(all) and all > size))
    and every _, cap in caps.named { cap > size }
}

spec fn places_held<Id: Owned + Key, Category: Owned + Key>(
  category: Category?,
  group: [Member<Id>],
  categories: Map<Id, Category>,
) -> Int {
  group.count(member => categories.get(member.id) == category)
}

spec fn has_room<Id: Owned + Key, Category: Owned + Key>(
  category: Category?,
  group: [Member<Id>],
  categories: Map<Id, Category>,
  caps: Caps<Category>,
) -> Bool {
  cap = cap_for(category, caps) else return true
  places_held(category, group, categories) < cap
}

spec fn is_over<Id: Owned + Key, Category: Owned + Key>(
  category: Category?,
  group: [Member<Id>],
  categories: Map<Id, Category>,
  caps: Caps<Category>,
) -> Bool {
  cap_for(category, caps) is some(cap) and places_held(category, group, categories) > cap
}
