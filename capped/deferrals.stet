// The step that tells whoever is still due to move why it hasn't. Nobody moves here.
part of capped_selection

// The groups that there would be if less stood in the way. Neither is ever the answer.
data WhatIf {
  // With no turnover limit.
  no_limit: Group,
  // With no turnover limit, and no member protected.
  no_stays: Group,
}

// A limit of `size` is no limit.
fn WhatIf.of(
  standings: [Standing],
  categories: [Size],
  caps: [Size?],
  rules: Rules,
  rebalance: Bool,
) -> WhatIf {
  proved require rules.entry_rank <= rules.size <= rules.exit_rank
  proved require categories.size == standings.size
  proved require every category in categories { category < caps.size }

  claim result.has_size(standings.size) and result.no_limit.is_for(standings, categories, caps)
  claim if not rebalance and result.no_limit.has_loose_caps(rules) {
    result.no_limit.is_at_last_stage(rules.size, standings, rules)
      and result.no_stays.admits_who_is_due(standings, rules)
  }

  var no_limit = Group.after_swaps(standings, categories, caps, rules, rules.size)
  if rebalance { no_limit.rebalance(rules.size) }

  // Rebalancing would let in nobody who's due here. An outsider who is due and has room could still
  // replace a member below the size, so the swaps don't end while there is one.
  lifted = standings.map(unprotected)
  no_stays = Group.after_swaps(lifted, categories, caps, rules, rules.size)
  proof if no_stays.has_loose_caps(rules) {
    due_outsiders_enter(no_stays, standings, lifted, rules)
  }

  WhatIf { no_limit, no_stays }
}

fn unprotected(standing: Standing) -> Standing {
  if standing == :protected { :replaceable } else { standing }
}

// Gives a reason to each item that's still due to move.
fn Group.add_deferrals(edit self, what_if: WhatIf, rules: Rules) {
  proved require what_if.has_size(@items.size) and @has_no_deferrals()

  claim @is_like(old self) and @quotas == old @quotas and @swaps == old @swaps
  claim @size == old @size and @leavers() == (old self).leavers()
  claim every at, item in @items {
    item.verdict == with_deferral((old @items)[at].verdict, at, what_if, rules)
  }

  for at in 0..@items.size {
    // Only the items above this one have their reasons.
    invariant every i, item in @items {
      before = (old @items)[i].verdict
      item.verdict == if i < at { with_deferral(before, i, what_if, rules) } else { before }
    }

    @items[at].verdict = with_deferral(@items[at].verdict, at, what_if, rules)
  }
}

fn with_deferral(verdict: Verdict, at: Size, what_if: WhatIf, rules: Rules) -> Verdict {
  proved require what_if.has_item(at)

  match verdict {
    :stays_out(_) if at + 1 <= rules.entry_rank => :stays_out(why_not_in(at, what_if))
    :stays_in(_) if at + 1 > rules.exit_rank => :stays_in(why_not_out(at, what_if))
    else => verdict
  }
}

fn why_not_in(at: Size, what_if: WhatIf) -> DeferralReason {
  proved require what_if.has_item(at)

  if what_if.no_limit.has_moved(at) { return :entry_over_limit }
  if what_if.no_stays.has_moved(at) { :entry_behind_stay } else { :entry_category_full }
}

fn why_not_out(at: Size, what_if: WhatIf) -> DeferralReason {
  proved require what_if.has_item(at)

  if what_if.no_limit.has_moved(at) { return :exit_over_limit }
  is_protected = element(what_if.no_limit.items, at).standing == :protected
  if is_protected { :exit_within_stay } else { :exit_no_replacement }
}
