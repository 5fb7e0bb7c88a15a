// The terms and lemmas for the claims about shrinking.
part of capped_selection

// Only members of this standing have left, and no more of them than had to.
spec fn Group.is_cut_from(self, before: Group, standing: Standing, rules: Rules) -> Bool {
  @is_like(before)
    and @swaps == before.swaps
    and @size + @leavers() == before.size + before.leavers()
    and min(before.size, rules.size) <= @size <= before.size
    and every at, item in @items {
      item.verdict == before.items[at].verdict
        or (item.standing == standing
          and item.verdict == :leaves(:group_shrank)
          and before.size > rules.size)
    }
}

spec fn Group.has_lost_all(self, standing: Standing) -> Bool {
  every item in @items {
    if item.standing == standing { item.verdict is :leaves(_) }
  }
}

proof fn only_protected_are_left(group: Group, standings: [Standing]) {
  require group.items.size == standings.size
  require every at, item in group.items { item.standing == standings[at] }

  claim if group.has_lost_all(:replaceable)
      and every item in group.items { item.verdict is not :enters(_) } {
    group.size <= standings.count(standing => standing == :protected)
  }
}

// The rest show that caps above the size don't change who leaves, though a group that has yet to
// shrink can be over one.

// The group holds the members that it would under a limit of 0 with no caps, and nobody else.
spec fn Group.has_shrunk(self, standings: [Standing], rules: Rules) -> Bool {
  opaque

  if not (selection.can_plan(standings, rules) and @items.size == standings.size) { return false }

  frozen = selection.decide(standings, Rules { ..rules, turnover_limit: 0 })
  @size == min(standings.count(standing => standing != :outsider), rules.size)
    and every at, item in @items {
      item.standing == standings[at] and item.verdict == before_filling(frozen[at])
    }
}

spec fn before_filling(uncapped: Verdict) -> Verdict {
  match uncapped {
    :leaves(_) => :leaves(:group_shrank)
    :stays_in(_) => :stays_in(none)
    :enters(_) | :stays_out(_) => :stays_out(none)
  }
}

// Nobody has entered, and whoever has left would have left with no caps.
spec fn Group.has_lost_only_surplus(self, rules: Rules) -> Bool {
  opaque

  every at, item in @items {
    item.verdict is not :enters(_)
      and if item.verdict is :leaves(_) { selection.is_surplus(@standings(), at, rules) }
  }
}

// More members than the size are left in the leaver's category, or in the whole group, and none of
// them would go before it.
proof fn leaver_is_surplus(
  group: Group,
  before: Group,
  leaver: Size,
  rules: Rules,
  only_over_cap: Bool,
) {
  require before.has_loose_caps(rules) and before.has_lost_only_surplus(rules)
  require leaver < before.items.size and before.items[leaver].verdict is :stays_in(_)

  spec standing = before.items[leaver].standing

  require before.size > rules.size and (not only_over_cap or before.quota_at(leaver).is_over())
  require standing == :replaceable or before.has_lost_all(:replaceable)
  require every at, item in before.items {
    if at > leaver and item.standing == standing and item.verdict is :stays_in(_) {
      only_over_cap and not before.quotas[item.category].is_over()
    }
  }

  require group.is_like(before) and every at, item in group.items {
    item.verdict == if at == leaver { :leaves(:group_shrank) } else { before.items[at].verdict }
  }

  claim group.has_lost_only_surplus(rules)

  if only_over_cap {
    category = before.items[leaver].category
    rivals_fit(before.items, before.standings(), leaver, standing, item => {
      item.category == category and item.verdict.is_in_group()
    })
  } else {
    rivals_fit(before.items, before.standings(), leaver, standing, item => {
      item.verdict.is_in_group()
    })
  }

  prove selection.is_surplus(before.standings(), leaver, rules)
}

// Each rival has this standing and ranks no lower than position `last`, or else is protected.
proof fn rivals_fit(
  items: [Item],
  standings: [Standing],
  last: Size,
  standing: Standing,
  is_rival: fn(Item) -> Bool,
) {
  require items.size == standings.size and every at, item in items {
    if is_rival(item) {
      (standings[at] == standing and at <= last)
        or (standings[at] == :protected and standing == :replaceable)
    }
  }

  claim items.count(is_rival)
    <= standings[..min(last + 1, items.size)].count(other => other == standing)
      + if standing == :replaceable { standings.count(other => other == :protected) } else { 0 }

  if items.size > 0 {
    rivals_fit(items[..items.size - 1], standings[..items.size - 1], last, standing, is_rival)
  }
}

proof fn shrinking_is_the_same(group: Group, standings: [Standing], rules: Rules) {
  require selection.can_plan(standings, rules)
  require group.items.size == standings.size and group.is_before_swaps()
  require every at, item in group.items { item.standing == standings[at] }
  require group.has_lost_only_surplus(rules)

  spec members = standings.count(standing => standing != :outsider)

  require group.size == min(members, rules.size) and group.leavers() == members - group.size

  claim group.has_shrunk(standings, rules)

  prove group.standings() == standings
  frozen = selection.decide(standings, Rules { ..rules, turnover_limit: 0 })
  leavers_match(group.items, frozen)
}

// If only those leave who should, and as many, then all of them do.
proof fn leavers_match(items: [Item], verdicts: [Verdict]) {
  require items.size == verdicts.size and every at, item in items {
    if item.verdict is :leaves(_) { verdicts[at] is :leaves(_) }
  }

  spec have_left = items.count(item => item.verdict is :leaves(_))
  spec should_leave = verdicts.count(verdict => verdict is :leaves(_))

  claim have_left <= should_leave
  claim if have_left == should_leave {
    every at, item in items { (item.verdict is :leaves(_)) == (verdicts[at] is :leaves(_)) }
  }

  if items.size > 0 {
    leavers_match(items[..items.size - 1], verdicts[..items.size - 1])
  }
}
