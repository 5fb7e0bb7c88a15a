// The step that tells whoever is still due to move why it hasn't. Nobody moves here.
part of capped_selection

// Gives a reason to each item that's still due to move.
fn Group.add_deferrals(edit self, unlimited: Group, no_stays: Group, rules: Rules) {
  proved require unlimited.items.size == no_stays.items.size == @items.size and @has_no_deferrals()

  claim @is_like(old self) and @quotas == old @quotas and @swaps == old @swaps
  claim @size == old @size and @leavers() == (old self).leavers()
  claim every at, item in @items {
    item.verdict == with_deferral((old @items)[at].verdict, at, unlimited, no_stays, rules)
  }

  for at in 0..@items.size {
    invariant every i, item in @items {
      before = (old @items)[i].verdict
      item.verdict
        == if i < at { with_deferral(before, i, unlimited, no_stays, rules) } else { before }
    }

    @items[at].verdict = with_deferral(@items[at].verdict, at, unlimited, no_stays, rules)
  }
}

fn with_deferral(
  verdict: Verdict,
  at: Size,
  unlimited: Group,
  no_stays: Group,
  rules: Rules,
) -> Verdict {
  proved require at < unlimited.items.size and at < no_stays.items.size

  match verdict {
    :stays_out(_) if at + 1 <= rules.entry_rank => :stays_out(why_not_in(at, unlimited, no_stays))
    :stays_in(_) if at + 1 > rules.exit_rank => :stays_in(why_not_out(at, unlimited))
    else => verdict
  }
}

fn why_not_in(at: Size, unlimited: Group, no_stays: Group) -> DeferralReason {
  proved require at < unlimited.items.size and at < no_stays.items.size

  if unlimited.has_moved(at) { return :entry_over_limit }
  if no_stays.has_moved(at) { :entry_behind_stay } else { :entry_category_full }
}

fn why_not_out(at: Size, unlimited: Group) -> DeferralReason {
  proved require at < unlimited.items.size

  if unlimited.has_moved(at) { return :exit_over_limit }
  is_protected = element(unlimited.items, at).standing == :protected
  if is_protected { :exit_within_stay } else { :exit_no_replacement }
}
