// The terms and lemmas for the claims about deferrals.
part of capped_selection

spec fn WhatIf.has_size(self, size: Int) -> Bool {
  @no_limit.items.size == @no_stays.items.size == size
}

spec fn WhatIf.has_item(self, at: Size) -> Bool {
  at < @no_limit.items.size and at < @no_stays.items.size
}

spec fn Group.has_no_deferrals(self) -> Bool {
  every item in @items { item.verdict is not :stays_in(some(_)) | :stays_out(some(_)) }
}

// Deferrals have been added to the limited group, and nothing else has changed.
spec fn Group.is_deferred(self, limited: Group, what_if: WhatIf, rules: Rules) -> Bool {
  opaque

  @is_like(limited)
    and what_if.has_size(limited.items.size)
    and @quotas == limited.quotas
    and @swaps == limited.swaps
    and every at, item in @items {
      item.verdict == with_deferral(limited.items[at].verdict, at, what_if, rules)
    }
}

proof fn deferrals_move_nobody(group: Group, limited: Group, what_if: WhatIf, rules: Rules) {
  require group.is_deferred(limited, what_if, rules)

  claim if limited.has_nothing_to_rebalance() or not limited.is_over_a_cap() {
    group.has_nothing_to_rebalance()
  }

  claim if limited.respects_caps(rules) { group.respects_caps(rules) }
  claim if limited.is_not_frozen(rules) { group.is_not_frozen(rules) }
  claim if limited.swaps_are_allowed() { group.swaps_are_allowed() }
  claim if limited.swaps_are_fair(rules) { group.swaps_are_fair(rules) }
}
