// This file is only here for its proofs, and the package's users can't import it.
import ./tenure {
  CappedOutcome, Caps, Deferral, Member, Outcome, Rules, are_above, is_uncapped, has_no_repeats,
  has_room_for, is_due, is_in, is_protected, is_valid_ranking, only_relieves,
}

// A generic function is only proved for the types that the package calls it with. These calls have
// update's claims proved for the two usual kinds of id, and for a record.

pub fn update_numbers(ranking: [Int], members: [Member<Int>], rules: Rules) -> Outcome<Int> {
  tenure.update(ranking, members, rules)
}

pub fn update_names(ranking: [Text], members: [Member<Text>], rules: Rules) -> Outcome<Text> {
  tenure.update(ranking, members, rules)
}

pub data Product { shop: Int, name: Text, edition: Int? }

pub fn update_records(
  ranking: [Product],
  members: [Member<Product>],
  rules: Rules,
) -> Outcome<Product> {
  tenure.update(ranking, members, rules)
}

// These do the same for update_with_caps, with a category of the same type as the id.

pub fn cap_numbers(
  ranking: [Int],
  members: [Member<Int>],
  rules: Rules,
  categories: Map<Int, Int>,
  caps: Caps<Int>,
) -> CappedOutcome<Int, Int> {
  tenure.update_with_caps(ranking, members, rules, categories, caps)
}

pub fn cap_names(
  ranking: [Text],
  members: [Member<Text>],
  rules: Rules,
  categories: Map<Text, Text>,
  caps: Caps<Text>,
) -> CappedOutcome<Text, Text> {
  tenure.update_with_caps(ranking, members, rules, categories, caps)
}

// If every cap is above the size, the members, the reserves and the reports are as without caps.
pub fn with_and_without_caps(
  ranking: [Int],
  members: [Member<Int>],
  rules: Rules,
  categories: Map<Int, Int>,
  caps: Caps<Int>,
) -> (Outcome<Int>, Outcome<Int>) {
  claim if succeeds and are_above(rules.size, caps) { result.0 == result.1 }

  capped = tenure.update_with_caps(ranking, members, rules, categories, caps)
  uncapped = tenure.update(ranking, members, rules)
  (capped.outcome, uncapped)
}

// The switch only adds replacements, at the cost of categories that would end over their caps. If
// there are none, it changes nothing.
pub fn without_and_with_rebalancing(
  ranking: [Int],
  members: [Member<Int>],
  rules: Rules,
  categories: Map<Int, Int>,
  caps: Caps<Int>,
) -> (CappedOutcome<Int, Int>, CappedOutcome<Int, Int>) {
  claim if succeeds { result.0.replacements.is_prefix_of(result.1.replacements) }
  claim if succeeds {
    only_relieves(result.1.outcome.members, result.0.outcome.members, ranking, categories, caps)
  }

  claim if succeeds and result.0.over_cap.is_empty() { result.1 == result.0 }

  off = tenure.update_with_caps(ranking, members, rules, categories, Caps {
    ..caps,
    rebalance: false,
  })

  on = tenure.update_with_caps(ranking, members, rules, categories, Caps {
    ..caps,
    rebalance: true,
  })

  proof tenure.switch_only_relieves(on, off, ranking, members, rules, categories, caps)
  (off, on)
}

// A move is put down to the turnover limit only if it would have been made without one, and an
// entry is put down to a minimum stay only if it wouldn't.
pub fn with_and_without_limit(
  ranking: [Int],
  members: [Member<Int>],
  rules: Rules,
) -> (Outcome<Int>, Outcome<Int>) {
  claim if tenure.update(ranking, members, rules) returns outcome {
    succeeds and result.0 == outcome
  }

  claim if succeeds {
    every deferral in result.0.deferrals { blames_fairly(deferral, result.1) }
  }

  limited = tenure.update(ranking, members, rules)
  prove every deferral in limited.deferrals {
    is_due(is_in(members, deferral.id), deferral.rank, rules)
  } by {
    prove limited.deferrals.count(other => other.id == deferral.id) > 0
  }

  (limited, without_limit(ranking, members, rules))
}

// With a limit of `size`, only a minimum stay holds up a move that's due.
fn without_limit(ranking: [Int], members: [Member<Int>], rules: Rules) -> Outcome<Int> {
  claim if tenure.update(ranking, members, rules) succeeds { succeeds }
  claim if succeeds {
    every at, id in ranking {
      if is_due(is_in(members, id), at + 1, rules) {
        if is_in(members, id) {
          is_protected(members, id, rules) or not is_in(result.members, id)
        } else {
          is_in(result.members, id) == has_room_for(at + 1, ranking, members, rules)
        }
      }
    }
  }

  no_limit = Rules { ..rules, turnover_limit: rules.size }
  outcome = tenure.update(ranking, members, no_limit)

  prove every rank in 1..=ranking.size {
    has_room_for(rank, ranking, members, rules) == has_room_for(rank, ranking, members, no_limit)
  }

  prove every at, id in ranking {
    if is_in(members, id) == is_in(outcome.members, id)
        and is_due(is_in(members, id), at + 1, rules) {
      any deferral in outcome.deferrals { deferral.id == id and deferral.rank == at + 1 }
    }
  } by {
    unfold tenure.reports_each_once(outcome, ranking, members, no_limit)
    unfold tenure.reports_give_ranks(outcome, ranking)
    prove outcome.deferrals.count(deferral => deferral.id == id) > 0
  }

  outcome
}

spec fn blames_fairly(deferral: Deferral<Int>, unlimited: Outcome<Int>) -> Bool {
  match deferral.reason {
    :entry_over_limit => is_in(unlimited.members, deferral.id)
    :exit_over_limit | :entry_behind_stay => not is_in(unlimited.members, deferral.id)
    // Update itself claims that this member is protected, whatever the limit.
    :exit_within_stay => true
    :entry_category_full | :exit_no_replacement => false
  }
}

// These are laws about several updates in a row, each of which is passed the last one's members.

pub data Week { ranking: List<Int>, rules: Rules }

// Starting from no members, an update never refuses the ones that the last update returned.
pub fn update_weekly(weeks: [Week]) -> List<Member<Int>> {
  claim succeeds == every week in weeks {
    is_valid_ranking(week.ranking)
      and week.rules.entry_rank <= week.rules.size <= week.rules.exit_rank
  }

  var group = List<Member<Int>>()
  for at, week in weeks {
    invariant has_no_repeats(group) and every member in group { 1 <= member.served <= at }

    group = tenure.update(week.ranking, group, week.rules).members
  }

  group
}

// An item that enters in the first week is chosen in each later one that its minimum stay covers,
// if it's still eligible and the size is never cut. It may rank anywhere, and the rules may change.
pub fn serves_its_stay(id: Int, members: [Member<Int>], first: Week, later: [Week]) -> Bool {
  require every at, week in later { at + 2 <= week.rules.minimum_stay and week.ranking.has(id) }
  require every at, week in later {
    week.rules.size >= if at == 0 { first.rules.size } else { later[at - 1].rules.size }
  }

  claim if succeeds { result }

  var group = tenure.update(first.ranking, members, first.rules).members
  has_entered = group.any(member => member.id == id) and not members.any(member => member.id == id)
  if not has_entered { return true }

  for at, week in later {
    invariant group.size <= if at == 0 { first.rules.size } else { later[at - 1].rules.size }
    invariant any member in group { member.id == id and member.served == at + 1 }

    proof protected_fit(week.ranking, group, week.rules)
    group = tenure.update(week.ranking, group, week.rules).members
    if not group.any(member => member.id == id) { return false }
  }

  true
}

// While the ranking and the rules hold still, no later update undoes a move. The one exception is a
// member within the top `size` who left a shrinking group. `members` is any group, so the first
// update here may be any one in a longer run.
pub fn move_is_kept(
  id: Int,
  ranking: [Int],
  members: [Member<Int>],
  rules: Rules,
  later_updates: Size,
) -> Bool {
  claim if succeeds { result }

  first = tenure.update(ranking, members, rules)
  var group = copy first.members
  was_in = members.any(member => member.id == id)
  has_moved = group.any(member => member.id == id) != was_in
  has_shrunk = ranking.count(other => members.any(member => member.id == other)) > rules.size
  may_return = was_in and has_shrunk and ranking.first_items(rules.size).has(id)
  if not has_moved or may_return { return true }

  // The move put it on the side of the size where it ranks, and nothing moves it from there.
  prove every at, other in ranking {
    if other == id { was_in == (at + 1 > rules.size) }
  } by {
    unfold tenure.best_outsiders_enter(first, ranking, members, rules)
    unfold tenure.keeps_top_members(first, ranking, members, rules)
  }

  for _ in 0..later_updates {
    invariant group.size <= rules.size
    invariant is_in(group, id) != was_in

    group = next_group(ranking, group, rules)
    if group.any(member => member.id == id) == was_in { return false }
  }

  true
}

// Unless the group has to shrink, no member within the size leaves, and no outsider past it enters.
fn next_group(ranking: [Int], members: [Member<Int>], rules: Rules) -> List<Member<Int>> {
  claim if succeeds and members.size <= rules.size {
    every at, id in ranking {
      if is_in(members, id) == (at + 1 <= rules.size) { is_in(result, id) == is_in(members, id) }
    }
  }

  claim if succeeds {
    result.size <= rules.size and every member in result { ranking.has(member.id) }
  }

  proof members_fit(ranking, members)
  tenure.update(ranking, members, rules).members
}

proof fn members_fit(ranking: [Int], members: [Member<Int>]) {
  claim if is_valid_ranking(ranking) { ranking.count(id => is_in(members, id)) <= members.size }

  if is_valid_ranking(ranking) {
    pigeonhole(ranking.filter(id => is_in(members, id)), id => id, members.map(member => member.id))
  }
}

proof fn protected_fit(ranking: [Int], members: [Member<Int>], rules: Rules) {
  claim if is_valid_ranking(ranking) {
    ranking.count(id => is_protected(members, id, rules)) <= members.size
  }

  if is_valid_ranking(ranking) {
    pigeonhole(
      ranking.filter(id => is_protected(members, id, rules)),
      id => id,
      members.map(member => member.id),
    )
  }
}
