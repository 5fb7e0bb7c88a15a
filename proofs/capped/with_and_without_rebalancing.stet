// Terms and lemmas that compare a group that's decided with rebalancing to the one that's decided
// without.
part of capped_selection

// The group is what `decide` gives for these inputs, or relieves the one that it rebalanced.
pub spec fn Group.is_decided(
  self,
  standings: [Standing],
  categories: [Size],
  caps: [Size?],
  rules: Rules,
  rebalance: Bool,
) -> Bool {
  opaque

  if not selection.can_plan(standings, rules) { return false }
  if not (categories.size == standings.size and caps.size <= max_list_size) { return false }
  if not (every category in categories { category < caps.size }) { return false }

  if not (Group.after_swaps(standings, categories, caps, rules, rules.turnover_limit) returns _) {
    return false
  }

  limited = Group.after_swaps(standings, categories, caps, rules, rules.turnover_limit)
  if rebalance and limited.is_over_a_cap() { return @only_relieves(limited) }
  if not (WhatIf.of(standings, categories, caps, rules, false) returns _) { return false }

  @is_deferred(limited, WhatIf.of(standings, categories, caps, rules, false), rules)
}

// This group has the other's swaps, and any more are at the cost of categories that were over their
// caps. Reasons are left out, so that either group may have its deferrals.
pub spec fn Group.only_relieves(self, other: Group) -> Bool {
  opaque

  @is_like(other) and other.swaps.is_prefix_of(@swaps) and every at, item in @items {
    quota = @quotas[item.category]
    earlier = other.quotas[item.category]
    was_in = other.items[at].verdict.is_in_group()
    is_in = item.verdict.is_in_group()
    (if was_in and not is_in { earlier.is_over() and not quota.has_room() })
      and (if is_in and not was_in { earlier.has_room() and not quota.is_over() })
  }
}

proof fn rebalancing_relieves(
  group: Group,
  limited: Group,
  what_if: WhatIf,
  swapped: Group,
  rules: Rules,
) {
  require group.is_deferred(limited, what_if, rules)
  require limited.is_rebalanced(swapped) and swapped.swaps.is_prefix_of(limited.swaps)

  claim group.only_relieves(swapped)
}

pub proof fn switch_only_relieves(
  on: Group,
  off: Group,
  standings: [Standing],
  categories: [Size],
  caps: [Size?],
  rules: Rules,
) {
  require on.is_decided(standings, categories, caps, rules, true)
  require off.is_decided(standings, categories, caps, rules, false)

  claim on.only_relieves(off)
  claim off.is_over_a_cap() or (on.verdicts() == off.verdicts() and on.swaps == off.swaps)

  limited = Group.after_swaps(standings, categories, caps, rules, rules.turnover_limit)
  what_if = WhatIf.of(standings, categories, caps, rules, false)
  deferrals_compare(on, off, limited, what_if, rules)
}

proof fn deferrals_compare(on: Group, off: Group, limited: Group, what_if: WhatIf, rules: Rules) {
  require off.is_deferred(limited, what_if, rules)

  claim off.is_over_a_cap() == limited.is_over_a_cap()
  claim if on.only_relieves(limited) { on.only_relieves(off) }
  claim if on.is_deferred(limited, what_if, rules) {
    on.only_relieves(off) and on.verdicts() == off.verdicts() and on.swaps == off.swaps
  }
}
