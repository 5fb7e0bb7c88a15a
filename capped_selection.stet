// Decides what happens at each rank when categories have caps. There are no ids here, and a
// category is a number.
//
// Each move changes which categories have room, so the moves are made one at a time. `decide` goes
// through README.md's steps in order, and each of them has a file in capped/.

import ./lists { element, max_list_size }
import ./reasons { DeferralReason, EntryReason, ExitReason }
import ./selection { Standing, Verdict }
import ./tenure { Rules }

part capped/group
part capped/shrinking
part capped/filling
part capped/swaps
part capped/line
part capped/replaceable
part capped/rebalancing
part capped/deferrals
part proofs/capped/group
part proofs/capped/shrinking
part proofs/capped/filling
part proofs/capped/swaps
part proofs/capped/rebalancing
part proofs/capped/deferrals
part proofs/capped/loose_caps
part proofs/capped/with_and_without_rebalancing

// `standings` and `categories` are in the ranking's order. Each category is an index into `caps`.
pub fn decide(
  standings: [Standing],
  categories: [Size],
  caps: [Size?],
  rules: Rules,
  rebalance: Bool,
) -> Group {
  proved require rules.entry_rank <= rules.size <= rules.exit_rank
  proved require categories.size == standings.size
  proved require every category in categories { category < caps.size }

  // These are update_with_caps's promises in terms of positions.
  claim result.is_for(standings, categories, caps)
  claim result.keeps_rules(standings, rules)
  claim result.swaps_are_allowed() and (rebalance or result.swaps_are_fair(rules))
  claim if rebalance and result.swaps.size < rules.turnover_limit {
    result.has_nothing_to_rebalance()
  }

  claim rebalance or result.swaps.size == rules.turnover_limit or result.is_not_frozen(rules)
  claim result.respects_caps(rules)
  claim selection.defers_who_is_due(result.verdicts(), rules)
  claim if result.has_loose_caps(rules) { result.is_as_uncapped(standings, rules) }
  claim result.is_decided(standings, categories, caps, rules, rebalance)

  var group = Group.after_swaps(standings, categories, caps, rules, rules.turnover_limit)

  must_rebalance = rebalance and group.is_over_a_cap()
  spec before_rebalancing = group
  proof loose_caps_have_room(group, rules)
  if must_rebalance {
    group.rebalance(rules.turnover_limit)
    proof rebalancing_respects_caps(group, before_rebalancing, rules)
  }

  // All the moves have been made. `what_if` only explains those that weren't. A swap puts no
  // category over its cap, so if there was nothing to rebalance, there'd be nothing with no limit.
  what_if = WhatIf.of(standings, categories, caps, rules, must_rebalance)
  spec before_deferrals = group
  group.add_deferrals(what_if, rules)

  proof deferrals_move_nobody(group, before_deferrals, what_if, rules)
  proof if must_rebalance {
    rebalancing_relieves(group, before_deferrals, what_if, before_rebalancing, rules)
  }

  prove if group.has_loose_caps(rules) { group.is_as_uncapped(standings, rules) } by {
    deferrals_are_the_same(group, before_deferrals, what_if, standings, rules)
  }

  group
}

// Takes the first three steps: shrinks the group, fills it, and makes up to `limit` swaps.
fn Group.after_swaps(
  standings: [Standing],
  categories: [Size],
  caps: [Size?],
  rules: Rules,
  limit: Size,
) -> Group {
  proved require rules.entry_rank <= rules.size <= rules.exit_rank
  proved require categories.size == standings.size
  proved require every category in categories { category < caps.size }

  claim result.is_for(standings, categories, caps) and result.swaps.size <= limit
  claim if limit == rules.turnover_limit { result.keeps_rules(standings, rules) }
  claim result.swaps_are_fair(rules) and result.respects_caps(rules) and result.has_no_deferrals()
  claim result.swaps.size == limit or result.is_not_frozen(rules)
  claim if result.has_loose_caps(rules) {
    result.is_at_last_stage(limit, standings, rules) and result.standings() == standings
  }

  var group = Group.after_shrinking(standings, categories, caps, rules)
  spec shrunk = group
  group.fill(rules)
  proof if shrunk.has_loose_caps(rules) { filling_is_first_stage(group, shrunk, standings, rules) }
  group.make_swaps(limit, rules)
  group
}
