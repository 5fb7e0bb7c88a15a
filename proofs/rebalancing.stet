// The terms and lemmas for the claims about rebalancing.
part of capped_selection

// Places have only gone from categories that were over their caps to those that had room. None has
// been taken below its cap, or put over it.
pub spec fn Group.is_rebalanced(self, before: Group) -> Bool {
  opaque

  @is_like(before)
    and (every at, item in @items {
      earlier = before.items[at].verdict
      if item.verdict is :enters(_) and earlier is :stays_out(_) {
        before.quotas[item.category].has_room()
      } else if item.verdict is :leaves(_) and earlier is :stays_in(_) {
        before.quotas[item.category].is_over() and item.standing == :replaceable
      } else {
        item.verdict == earlier
      }
    })
    and every category, quota in @quotas {
      earlier = before.quotas[category]
      if earlier.is_over() { not quota.has_room() } else { not quota.is_over() }
        and (earlier.has_room() or not quota.has_room())
    }
}

// No outsider with room ranks above an unprotected member whose category is over its cap.
pub spec fn Group.has_nothing_to_rebalance(self) -> Bool {
  opaque

  every i, member in @items {
    every j in 0..i {
      not (member.verdict is :stays_in(_)
        and member.standing == :replaceable
        and @quotas[member.category].is_over()
        and @items[j].verdict is :stays_out(_)
        and @quotas[@items[j].category].has_room())
    }
  }
}

proof fn rebalancing_respects_caps(group: Group, before: Group, rules: Rules) {
  require group.is_rebalanced(before) and before.swaps.is_prefix_of(group.swaps)
  require before.respects_caps(rules)

  claim group.respects_caps(rules)
}

proof fn deferrals_move_nobody(group: Group, limited: Group, what_if: WhatIf, rules: Rules) {
  require group.is_deferred(limited, what_if, rules)

  claim if limited.has_nothing_to_rebalance() or not limited.is_over_a_cap() {
    group.has_nothing_to_rebalance()
  }

  claim if limited.respects_caps(rules) { group.respects_caps(rules) }
  claim if limited.is_not_frozen(rules) { group.is_not_frozen(rules) }
  claim if limited.swaps_are_allowed() { group.swaps_are_allowed() }
  claim if limited.swaps_are_fair(rules) { group.swaps_are_fair(rules) }
}

// The rest compare a group that's decided with rebalancing to the one that's decided without.

pub spec fn Group.is_decided(
  self,
  standings: [Standing],
  categories: [Size],
  caps: [Size?],
  rules: Rules,
  rebalance: Bool,
) -> Bool {
  opaque

  if not (rules.entry_rank <= rules.size <= rules.exit_rank) { return false }
  if not (categories.size == standings.size <= 1 << 48 and caps.size <= 1 << 48) { return false }
  if not (every category in categories { category < caps.size }) { return false }

  if not (Group.after_shrinking_and_filling(standings, categories, caps, rules) returns _) {
    return false
  }

  filled = Group.after_shrinking_and_filling(standings, categories, caps, rules)
  if not (filled.after_swaps(rules.turnover_limit, rules) returns _) { return false }

  limited = filled.after_swaps(rules.turnover_limit, rules)
  if rebalance and limited.is_over_a_cap() { return @only_relieves(limited) }
  if not (WhatIf.of(filled, standings, categories, caps, rules, false) returns _) { return false }

  @is_deferred(limited, WhatIf.of(filled, standings, categories, caps, rules, false), rules)
}

// Deferrals have been added to the limited group, and nothing else has changed.
spec fn Group.is_deferred(self, limited: Group, what_if: WhatIf, rules: Rules) -> Bool {
  opaque

  @is_like(limited)
    and what_if.has_size(limited.items.size)
    and @quotas == limited.quotas
    and @swaps == limited.swaps
    and every at, item in @items {
      item.verdict == with_deferral(limited.items[at].verdict, at, what_if, rules)
    }
}

// This group has the other's swaps, and any more are at the cost of categories that were over their
// caps. Reasons are left out, so that either group may have its deferrals.
pub spec fn Group.only_relieves(self, other: Group) -> Bool {
  opaque

  @is_like(other) and other.swaps.is_prefix_of(@swaps) and every at, item in @items {
    quota = @quotas[item.category]
    earlier = other.quotas[item.category]
    was_in = other.items[at].verdict.is_in_group()
    is_in = item.verdict.is_in_group()
    (if was_in and not is_in { earlier.is_over() and not quota.has_room() })
      and (if is_in and not was_in { earlier.has_room() and not quota.is_over() })
  }
}

proof fn rebalancing_relieves(
  group: Group,
  limited: Group,
  what_if: WhatIf,
  swapped: Group,
  rules: Rules,
) {
  require group.is_deferred(limited, what_if, rules)
  require limited.is_rebalanced(swapped) and swapped.swaps.is_prefix_of(limited.swaps)

  claim group.only_relieves(swapped)
}

pub proof fn switch_only_relieves(
  on: Group,
  off: Group,
  standings: [Standing],
  categories: [Size],
  caps: [Size?],
  rules: Rules,
) {
  require on.is_decided(standings, categories, caps, rules, true)
  require off.is_decided(standings, categories, caps, rules, false)

  claim on.only_relieves(off)
  claim off.is_over_a_cap() or (on.verdicts() == off.verdicts() and on.swaps == off.swaps)

  filled = Group.after_shrinking_and_filling(standings, categories, caps, rules)
  limited = filled.after_swaps(rules.turnover_limit, rules)
  what_if = WhatIf.of(filled, standings, categories, caps, rules, false)
  deferrals_compare(on, off, limited, what_if, rules)
}

proof fn deferrals_compare(on: Group, off: Group, limited: Group, what_if: WhatIf, rules: Rules) {
  require off.is_deferred(limited, what_if, rules)

  claim off.is_over_a_cap() == limited.is_over_a_cap()
  claim if on.only_relieves(limited) { on.only_relieves(off) }
  claim if on.is_deferred(limited, what_if, rules) {
    on.only_relieves(off) and on.verdicts() == off.verdicts() and on.swaps == off.swaps
  }
}

spec fn WhatIf.has_size(self, size: Int) -> Bool {
  @no_limit.items.size == @no_stays.items.size == size
}

spec fn WhatIf.has_item(self, at: Size) -> Bool {
  at < @no_limit.items.size and at < @no_stays.items.size
}
