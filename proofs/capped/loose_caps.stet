// Terms and lemmas for the claim that caps above the size change nothing. Under such caps, the
// group goes through the stages of proofs/selection/stages.stet.
part of capped_selection

pub spec fn Group.has_loose_caps(self, rules: Rules) -> Bool {
  every quota in @quotas {
    if quota.cap is some(cap) { cap > rules.size }
  }
}

pub spec fn Group.has_room_everywhere(self) -> Bool {
  every quota in @quotas { quota.has_room() }
}

spec fn Group.is_at_stage(self, rules: Rules) -> Bool {
  opaque

  @has_loose_caps(rules)
    and @size <= rules.size
    and selection.is_stage(@verdicts(), @swaps.size, @standings(), rules)
}

spec fn Group.swaps_due(self, rules: Rules) -> Int { selection.swaps_due(@standings(), rules) }

// Every swap that's due has been made, up to the limit.
spec fn Group.is_at_last_stage(self, limit: Size, standings: [Standing], rules: Rules) -> Bool {
  @is_at_stage(rules) and @swaps.size == min(selection.swaps_due(standings, rules), limit)
}

spec fn Group.may_make_way(self, at: Int, rules: Rules) -> Bool {
  rules.size <= at < @items.size
    and @items[at].standing == :replaceable
    and @items[at].verdict is :stays_in(_)
}

// It's the best outsider, or none if there isn't one.
spec fn Group.is_best(self, outsider: Size?) -> Bool {
  every at, item in @items {
    if item.verdict is :stays_out(_) { outsider is some(best) and best <= at }
  }
}

// It's the lowest member who may make way, or none if there isn't one.
spec fn Group.is_lowest(self, member: Size?, rules: Rules) -> Bool {
  (if member is some(lowest) { @may_make_way(lowest, rules) } else { true })
    and every at in 0..@items.size {
      if @may_make_way(at, rules) { member is some(lowest) and lowest >= at }
    }
}

// The outsiders above position `done` have taken the places that were empty, as far as those go.
spec fn Group.is_filled_to(self, done: Int, before: Group, rules: Rules) -> Bool {
  opaque

  standings = before.standings()
  0 <= done <= @items.size == before.items.size
    and @size
      == min(rules.size, before.size + standings[..done].count(standing => standing == :outsider))
    and every at, item in @items {
      is_due = at < done
        and standings[at] == :outsider
        and selection.turn(standings, at) + before.size <= rules.size
      item.verdict == if is_due { :enters(:vacancy) } else { before.items[at].verdict }
    }
}

pub proof fn loose_caps_have_room(group: Group, rules: Rules) {
  claim if group.has_loose_caps(rules) and group.size <= rules.size { group.has_room_everywhere() }
}

proof fn same_standings(group: Group, other: Group) {
  claim if group.is_like(other) { group.standings() == other.standings() }
}

// While a swap is due, the best outsider may replace the lowest member. Once none is, nobody may.
proof fn swap_is_due(group: Group, outsider: Size?, member: Size?, rules: Rules) {
  require group.is_at_stage(rules)
  require if outsider is some(at) { at < group.items.size and group.is_outsider(at) }

  spec is_due = group.swaps.size < group.swaps_due(rules)
  spec may_swap =
    outsider is some(entrant) and member is some(leaver) and may_replace(entrant, leaver, rules)

  claim group.has_room_everywhere() and group.swaps.size <= group.swaps_due(rules) <= rules.size
  claim if is_due and group.is_best(outsider) { outsider is not none }
  claim if group.is_lowest(member, rules) and may_swap { is_due }
  claim if is_due and group.is_best(outsider) and group.is_lowest(member, rules) { may_swap }

  selection.stage_has_pair(group.verdicts(), group.swaps.size, group.standings(), rules)

  if is_due
      and outsider is some(entrant)
      and member is some(leaver)
      and group.is_best(outsider)
      and group.is_lowest(member, rules) {
    selection.next_stage(
      group.verdicts(),
      group.swaps.size,
      entrant,
      leaver,
      group.standings(),
      rules,
    )
  }
}

// The line offers the best outsider and the lowest member, just while a swap is due.
proof fn next_swap_is_due(
  group: Group,
  next: Swap?,
  replaceable: Replaceable,
  best_with_room: Size,
  rules: Rules,
) {
  require group.is_at_stage(rules) and replaceable.suits(group, rules)
  require if next is some(swap) {
    replaceable.offers(swap.leaver, swap.entrant, group)
      and may_replace(swap.entrant, swap.leaver, rules)
      and replaceable.has_nobody_above(swap.entrant, group, best_with_room, rules)
  } else {
    replaceable.has_nobody_above(group.items.size, group, best_with_room, rules)
  }

  claim if next is some(swap) {
    group.swaps.size < group.swaps_due(rules)
      and group.is_best(swap.entrant)
      and group.is_lowest(swap.leaver, rules)
  } else {
    group.swaps.size == group.swaps_due(rules)
  }

  swap_is_due(group, none, none, rules)
  if next is some(swap) {
    prove group.is_best(swap.entrant)
    prove group.is_lowest(swap.leaver, rules)
    swap_is_due(group, swap.entrant, swap.leaver, rules)
  } else {
    best = group.items.find_where(item => item.verdict is :stays_out(_))
    lowest = group.items.find_last_where(item => {
      item.standing == :replaceable and item.verdict is :stays_in(_)
    })

    member: Size? = if lowest is some(at) and at >= rules.size { at } else { none }
    prove group.is_best(best) and group.is_lowest(member, rules)
    swap_is_due(group, best, member, rules)
  }
}

proof fn swap_ends_stage(group: Group, before: Group, entrant: Size, leaver: Size, rules: Rules) {
  require before.is_at_stage(rules) and before.swaps.size < before.swaps_due(rules)
  require entrant < before.items.size and before.is_outsider(entrant)
  require before.is_best(entrant) and before.is_lowest(leaver, rules)
  require group.has_swapped(before, entrant, leaver, rules)

  claim group.is_at_stage(rules) and group.swaps_due(rules) == before.swaps_due(rules)

  same_standings(group, before)
  selection.next_stage(
    before.verdicts(),
    before.swaps.size,
    entrant,
    leaver,
    before.standings(),
    rules,
  )
  prove group.verdicts()
    == before.verdicts()
      .with_item_at(leaver, group.items[leaver].verdict)
      .with_item_at(entrant, group.items[entrant].verdict)
}

proof fn filling_is_first_stage(group: Group, shrunk: Group, standings: [Standing], rules: Rules) {
  require shrunk.has_shrunk(standings, rules) and shrunk.has_loose_caps(rules)
  require group.is_like(shrunk) and group.swaps.is_empty()
  require group.is_filled_to(group.items.size, shrunk, rules)

  claim group.is_at_stage(rules) and group.standings() == standings

  prove shrunk.standings() == standings

  same_standings(group, shrunk)
  frozen = selection.decide(standings, Rules { ..rules, turnover_limit: 0 })
  selection.first_stage(group.verdicts(), frozen, standings, rules)
}

spec fn Group.admits_who_is_due(self, standings: [Standing], rules: Rules) -> Bool {
  @items.size == standings.size and every at, item in @items {
    if standings[at] == :outsider and at < rules.entry_rank { item.verdict is :enters(_) }
  }
}

// Without caps, only a stay or the limit can keep out an outsider who is due.
proof fn due_outsiders_enter(
  group: Group,
  standings: [Standing],
  lifted: [Standing],
  rules: Rules,
) {
  require lifted.size == standings.size == group.items.size and every at, standing in standings {
    lifted[at] == unprotected(standing) and group.items[at].standing == lifted[at]
  }

  require group.is_at_stage(rules) and group.swaps.size == min(group.swaps_due(rules), rules.size)

  claim group.admits_who_is_due(standings, rules)

  selection.due_outsiders_enter(group.verdicts(), group.standings(), rules)
}

// The verdicts are the ones that there would be with no caps.
pub spec fn Group.is_as_uncapped(self, standings: [Standing], rules: Rules) -> Bool {
  opaque

  if not selection.can_plan(standings, rules) { return false }

  @has_room_everywhere() and @verdicts() == selection.decide(standings, rules)
}

proof fn deferrals_are_the_same(
  group: Group,
  limited: Group,
  what_if: WhatIf,
  standings: [Standing],
  rules: Rules,
) {
  require group.is_like(limited)
    and what_if.no_limit.is_like(limited)
    and limited.standings() == standings
  require limited.is_at_last_stage(rules.turnover_limit, standings, rules)
  require what_if.no_limit.is_at_last_stage(rules.size, standings, rules)
  require what_if.no_stays.admits_who_is_due(standings, rules)
  require group.quotas == limited.quotas and every at, item in group.items {
    item.verdict == with_deferral(limited.items[at].verdict, at, what_if, rules)
  }

  claim group.is_as_uncapped(standings, rules)

  same_standings(what_if.no_limit, limited)
  swap_is_due(limited, none, none, rules)
  decided = selection.decide(standings, rules)
  selection.last_stage(decided, limited.verdicts(), what_if.no_limit.verdicts(), standings, rules)
  prove every at, item in group.items { item.verdict == decided[at] }
}
