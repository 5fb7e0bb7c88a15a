// Decides what happens at each rank when categories have caps. There are no ids here, and a
// category is a number.
//
// Each move changes which categories have room, so the moves are made one at a time.

import ./lists { element }
import ./reasons { DeferralReason, EntryReason, ExitReason }
import ./selection { Standing, Verdict }
import ./tenure { Rules }

part capped/group
part capped/shrinking
part capped/filling
part capped/swaps
part capped/line
part capped/replaceable
part capped/rebalancing
part capped/deferrals
part proofs/capped_selection
part proofs/loose_caps
part proofs/rebalancing
part proofs/shrinking
part proofs/swaps

// `standings` and `categories` are in the ranking's order. Each category is an index into `caps`.
pub fn decide(
  standings: [Standing],
  categories: [Size],
  caps: [Size?],
  rules: Rules,
  rebalance: Bool,
) -> Group {
  proved require rules.entry_rank <= rules.size <= rules.exit_rank
  proved require categories.size == standings.size
  proved require every category in categories { category < caps.size }

  // These are update_with_caps's claims in terms of positions.
  claim result.is_for(standings, categories, caps)
  claim result.keeps_rules(standings, rules)
  claim result.swaps_are_allowed() and (rebalance or result.swaps_are_fair(rules))
  claim if rebalance and result.swaps.size < rules.turnover_limit {
    result.has_nothing_to_rebalance()
  }

  claim rebalance or result.swaps.size == rules.turnover_limit or result.is_not_frozen(rules)
  claim result.respects_caps(rules)
  claim selection.defers_who_is_due(result.verdicts(), rules)
  claim if result.has_loose_caps(rules) { result.is_as_uncapped(standings, rules) }
  claim result.is_decided(standings, categories, caps, rules, rebalance)

  // A deferral's reason depends on what would have happened with no limit, and with no stays
  // either.
  var (group, unlimited) = after_swaps(standings, categories, caps, rules)
  no_stays = without_stays(standings, categories, caps, rules)
  spec swapped = group

  // A swap puts no category over its cap, so if none is over now, none would be with no limit.
  proof loose_caps_have_room(group, rules)
  if rebalance and group.is_over_a_cap() {
    unlimited.rebalance(rules.size)
    group.rebalance(rules.turnover_limit)
    proof rebalancing_respects_caps(group, swapped, rules)
  }

  spec limited = group
  group.add_deferrals(unlimited, no_stays, rules)
  proof deferrals_move_nobody(group, limited, unlimited, no_stays, rules)
  proof if rebalance and swapped.is_over_a_cap() {
    rebalancing_relieves(group, limited, unlimited, no_stays, swapped, rules)
  }

  prove if group.has_loose_caps(rules) { group.is_as_uncapped(standings, rules) } by {
    deferrals_are_the_same(group, limited, unlimited, no_stays, standings, rules)
  }

  group
}

// Returns the group before any rebalancing, under the turnover limit and with no limit.
fn after_swaps(
  standings: [Standing],
  categories: [Size],
  caps: [Size?],
  rules: Rules,
) -> (Group, Group) {
  proved require rules.entry_rank <= rules.size <= rules.exit_rank
  proved require categories.size == standings.size
  proved require every category in categories { category < caps.size }

  claim result.0.is_for(standings, categories, caps) and result.0.keeps_rules(standings, rules)
  claim result.0.swaps_are_fair(rules) and result.0.respects_caps(rules)
  claim result.0.has_no_deferrals()
  claim result.0.swaps.size == rules.turnover_limit or result.0.is_not_frozen(rules)
  claim result.1.is_like(result.0) and result.1.swaps_are_fair(rules)
  claim result.1.swaps.size <= rules.size
  claim if result.0.has_loose_caps(rules) {
    result.0.is_at_last_stage(rules.turnover_limit, standings, rules)
      and result.1.is_at_last_stage(rules.size, standings, rules)
  }

  var group = Group.after_shrinking(standings, categories, caps, rules)
  spec shrunk = group
  group.fill(rules)
  proof if shrunk.has_loose_caps(rules) { filling_is_first_stage(group, shrunk, standings, rules) }

  var unlimited = copy group
  unlimited.make_swaps(rules.size, rules)
  group.make_swaps(rules.turnover_limit, rules)
  (group, unlimited)
}

// Returns the group as it would be with no turnover limit, and no member protected.
//
// Rebalancing would let in nobody who's due. An outsider who is due and has room could still
// replace a member below the size, so the swaps don't end while there is one.
fn without_stays(standings: [Standing], categories: [Size], caps: [Size?], rules: Rules) -> Group {
  proved require rules.entry_rank <= rules.size <= rules.exit_rank
  proved require categories.size == standings.size
  proved require every category in categories { category < caps.size }

  claim result.items.size == standings.size and result.quotas.size == caps.size
  claim every category, quota in result.quotas { quota.cap == caps[category] }
  claim if result.has_loose_caps(rules) { result.admits_who_is_due(standings, rules) }

  lifted = standings.map(unprotected)
  var group = Group.after_shrinking(lifted, categories, caps, rules)
  spec shrunk = group
  group.fill(rules)
  proof if shrunk.has_loose_caps(rules) { filling_is_first_stage(group, shrunk, lifted, rules) }
  group.make_swaps(rules.size, rules)
  proof if shrunk.has_loose_caps(rules) { due_outsiders_enter(group, standings, lifted, rules) }
  group
}

fn unprotected(standing: Standing) -> Standing {
  if standing == :protected { :replaceable } else { standing }
}
