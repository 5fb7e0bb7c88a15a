// Updates a top group in which no one category may hold too many places.
part of tenure

import ./capped_selection { Group, Quota }
import ./lists { element, max_list_size }

// The most places that each category may hold. A category that neither field covers has no cap.
pub data Caps<Category: Owned + Key> {
  // The cap of every category that isn't named.
  all: Size? = none,
  named: Map<Category, Size> = Map(),
  // Whether to spend what's left of the turnover limit on bringing categories down to their caps.
  rebalance: Bool = false,
}

pub data CappedOutcome<Id: Owned, Category: Owned> {
  // Its reserves skip the items whose category has no room in the new group.
  outcome: Outcome<Id>,
  // Who replaced whom, in the order that it happened. Filling an empty place isn't a replacement.
  replacements: List<Replacement<Id>>,
  // The categories that end over their caps, in the order of their best members.
  over_cap: List<OverCap<Category>>,
}

pub data Replacement<Id: Owned> { entrant: Id, leaver: Id }

// `count` is how many of the category's items the new group holds.
pub data OverCap<Category: Owned> { category: Category, count: Int, cap: Int }

// Chooses the next group as `update` does, but under caps. An id that isn't in `categories` has no
// category, and so no cap.
pub fn update_with_caps<Id: Owned + Key + Copy, Category: Owned + Key + Copy>(
  ranking: [Id],
  members: [Member<Id>],
  rules: Rules,
  categories: Map<Id, Category>,
  caps: Caps<Category>,
) -> CappedOutcome<Id, Category> fails Problem {
  claim never panics
  claim terminates

  // These are in promises.stet, and update claims them too.
  claim succeeds == is_valid_input(ranking, members, rules)
  claim if fails problem { is_first_problem(problem, ranking, members, rules) }
  claim if succeeds { is_full_group(result.outcome.members, ranking, rules) }
  claim if succeeds {
    keeps_turnover_limit(result.outcome, ranking, members, rules)
  }

  claim if succeeds { keeps_stays(result.outcome, ranking, members, rules) }
  claim if succeeds { counts_service(result.outcome.members, members) }
  claim if succeeds { reports_each_once(result.outcome, ranking, members, rules) }
  claim if succeeds { reports_give_ranks(result.outcome, ranking) }
  claim if succeeds { is_best_first(result.outcome) }

  // Every eligible member who leaves is in a replacement, except for those there's no room for.
  claim if succeeds {
    result.replacements.size == turnover(result.outcome, ranking, members, rules)
  }

  // These are in promises_with_caps.stet.
  claim if succeeds { shares_nobody(result.replacements) }
  claim if succeeds {
    every pair in result.replacements { is_allowed(pair, result.outcome, ranking, members, rules) }
  }

  claim if succeeds and not caps.rebalance {
    every pair in result.replacements { is_fair(pair, ranking, rules) }
  }

  claim if succeeds and not caps.rebalance and result.replacements.size < rules.turnover_limit {
    is_not_frozen(result.outcome, ranking, members, rules, categories, caps)
  }

  claim if succeeds and caps.rebalance and result.replacements.size < rules.turnover_limit {
    has_nothing_to_rebalance(result.outcome, ranking, members, rules, categories, caps)
  }

  claim if succeeds {
    respects_caps(result.outcome, result.replacements, ranking, members, rules, categories, caps)
  }

  claim if succeeds {
    reserves_have_room(result.outcome, ranking, rules, categories, caps)
  }

  claim if succeeds {
    lists_over_cap(result.over_cap, result.outcome.members, categories, caps)
  }

  // Caps that are all above the size change nothing.
  claim if succeeds and are_above(rules.size, caps) {
    is_uncapped(result.outcome, ranking, members, rules)
  }

  // This lets a call that rebalances be compared with one that doesn't.
  claim if succeeds { is_capped(result, ranking, members, rules, categories, caps) }

  (capped, names, group) = decide_with_caps(ranking, members, rules, categories, caps)

  // The lemmas in proofs/tenure/update_with_caps.stet restate what's known of the group by id.
  spec outcome = capped.outcome
  spec pairs = capped.replacements
  proof rules_carry_over(
    outcome,
    ranking,
    members,
    rules,
    group,
    standings_for(ranking, members, rules),
  )
  proof swaps_carry_over(outcome, pairs, ranking, members, rules, group)
  proof caps_carry_over(outcome, pairs, ranking, members, rules, categories, caps, names, group)
  proof not_frozen_carries_over(outcome, ranking, members, rules, categories, caps, names, group)
  proof over_cap_carries_over(
    capped.over_cap, outcome.members, ranking, categories, caps, names, group,
  )
  proof reserves_carry_over(outcome.members, ranking, categories, caps, names, group)
  proof reserves_are_the_same(outcome.members, ranking, group)
  prove tells_of(capped, group, ranking, members)
  capped
}

// Does update_with_caps's work, and also returns what `group_for` gave, for the lemmas. A program's
// first release proves this again, but not update_with_caps, so keep the lemmas out of it.
fn decide_with_caps<Id: Owned + Key + Copy, Category: Owned + Key + Copy>(
  ranking: [Id],
  members: [Member<Id>],
  rules: Rules,
  categories: Map<Id, Category>,
  caps: Caps<Category>,
) -> (CappedOutcome<Id, Category>, List<Category?>, Group) fails Problem {
  claim if succeeds {
    is_group_for(result.2, ranking, standings_for(ranking, members, rules), rules, categories, caps)
  }

  claim if succeeds {
    is_report_of(result.2.verdicts(), result.0.outcome, ranking, members)
  }

  claim if succeeds {
    result.0.outcome.reserves
      == ranking
        .filter(id => is_marked(id, ranking, result.2.reserve_marks()))
        .first_items(rules.reserve_size)
  }

  if not (rules.entry_rank <= rules.size <= rules.exit_rank) { fail :ranks_out_of_order }

  eligible = eligible_ids(ranking)
  served = served_by_id(members)
  standings = ranking.map(id => standing_of(served.get(id), rules))
  prove standings == standings_for(ranking, members, rules)
  (names, group) = group_for(ranking, standings, rules, categories, caps)
  verdicts = List.filled_by(ranking.size, at => group.verdict_at(at))
  prove verdicts == group.verdicts()
  may_be_reserve = List.filled_by(ranking.size, at => group.may_be_reserve(at))
  prove may_be_reserve == group.reserve_marks()
  reserves = reserves_of(ranking, may_be_reserve, rules.reserve_size)
  outcome = outcome_of(verdicts, reserves, ranking, members, eligible, served, rules)
  replacements = replacements_of(group, ranking)
  over_cap = categories_over_cap(names, group)
  (CappedOutcome { outcome, replacements, over_cap }, names, group)
}

// Returns the new group, and the category that each of its numbers stands for.
fn group_for<Id: Owned + Key + Copy, Category: Owned + Key + Copy>(
  ranking: [Id],
  standings: [Standing],
  rules: Rules,
  categories: Map<Id, Category>,
  caps: Caps<Category>,
) -> (List<Category?>, Group) {
  proved require rules.entry_rank <= rules.size <= rules.exit_rank
    and standings.size == ranking.size

  // Most of these pass on what `decide` claims. Numbering the categories here, and not in
  // update_with_caps, gives it a search of its own.
  claim numbers_match(ranking, categories, caps, result.0, result.1)
  claim result.1.items.size == ranking.size and result.1.quotas.size == result.0.size
  claim result.0.all_distinct(name => name)
  claim every at, item in result.1.items { item.standing == standings[at] }
  claim result.1.keeps_rules(standings, rules)
  claim result.1.swaps_are_allowed() and result.1.respects_caps(rules)
  claim caps.rebalance or result.1.swaps_are_fair(rules)
  claim if caps.rebalance and result.1.swaps.size < rules.turnover_limit {
    result.1.has_nothing_to_rebalance()
  }

  claim if not caps.rebalance and result.1.swaps.size < rules.turnover_limit {
    result.1.is_not_frozen(rules)
  }

  claim selection.defers_who_is_due(result.1.verdicts(), rules)
  claim is_group_for(result.1, ranking, standings, rules, categories, caps)
  claim if are_above(rules.size, caps) {
    result.1.is_as_uncapped(standings, rules) and result.1.has_room_everywhere()
  }

  (names, numbers) = number_categories(ranking, categories)
  numbered_caps = names.map(name => caps.of(name))
  group = capped_selection.decide(standings, numbers, numbered_caps, rules, caps.rebalance)
  (names, group)
}

fn Caps.of(self, category: Category?) -> Size? { @named.get(try category) else @all }

// Returns each category once, and for each rank, the index of its category in that list. The items
// that have no category share an index.
fn number_categories<Id: Owned + Key + Copy, Category: Owned + Key + Copy>(
  ranking: [Id],
  categories: Map<Id, Category>,
) -> (List<Category?>, List<Size>) {
  claim result.1.size == ranking.size
  claim every at, number in result.1 {
    number < result.0.size and result.0[number] == categories.get(ranking[at])
  }

  claim result.0.all_distinct(name => name)

  var names = List<Category?>(), numbers = List<Size>(), known = Map<Category?, Size>()
  for id in ranking {
    invariant every number, name in names { known.get(name) == number }
    invariant every name, number in known { number < names.size and names[number] == name }

    name: Category? = categories.get(id)
    if known.get(name) is some(number) {
      numbers.push(number)
    } else {
      known[name] = names.size
      numbers.push(names.size)
      names.push(name)
    }
  }

  (names, numbers)
}

fn replacements_of<Id: Owned + Key + Copy>(group: Group, ranking: [Id]) -> List<Replacement<Id>> {
  proved require group.items.size == ranking.size

  claim names_swaps(result, ranking, group)

  group.swaps.map(swap => Replacement {
    entrant: element(ranking, swap.entrant),
    leaver: element(ranking, swap.leaver),
  })
}

fn categories_over_cap<Category: Owned + Key + Copy>(
  names: [Category?],
  group: Group,
) -> List<OverCap<Category>> {
  proved require group.quotas.size == names.size and names.all_distinct(name => name)

  claim names_over_cap(result, names, group)

  var over_cap = List<OverCap<Category>>(), listed = Set<Size>()
  for at, item in group.items {
    invariant every number, name in names {
      listed.has(number) == any over in over_cap { name == over.category }
    }

    invariant every over in over_cap {
      any number, name in names {
        name == over.category and describes(over, group.quotas[number])
      }
    }

    invariant over_cap.all_distinct(over => over.category)
    invariant every done in group.items[..at] {
      if done.verdict.is_in_group()
          and group.quotas[done.category].is_over()
          and names[done.category] is not none {
        listed.has(done.category)
      }
    }

    if not item.verdict.is_in_group() { continue }

    quota = group.quota_at(at)
    if not quota.is_over() or listed.has(item.category) { continue }

    if element(names, item.category) is some(category) and quota.cap is some(cap) {
      over_cap.push(OverCap { category, count: quota.members, cap })
      listed.add(item.category)
    }
  }

  over_cap
}
