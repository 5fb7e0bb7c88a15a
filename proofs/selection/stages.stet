// The plan in stages, one replacement at a time. These lemmas let an update that makes its moves
// one by one be compared with `decide`.
part of selection

// How many replacements there would be with no limit.
pub spec fn swaps_due(standings: [Standing], rules: Rules) -> Int {
  opaque

  if not can_plan(standings, rules) { return 0 }
  plan_for(standings, rules).replacements_due
}

// The places have been filled and this many replacements made, and nobody has been deferred yet.
pub spec fn is_stage(verdicts: [Verdict], swaps: Int, standings: [Standing], rules: Rules) -> Bool {
  opaque

  if not (can_plan(standings, rules) and verdicts.size == standings.size) { return false }

  plan = plan_for(standings, rules)
  0 <= swaps <= plan.replacements_due and every at, verdict in verdicts {
    verdict == plan.verdict_after(swaps, standings[at], turn(standings, at), at + 1, rules)
  }
}

spec fn Plan.verdict_after(
  self,
  swaps: Int,
  standing: Standing,
  nth: Int,
  rank: Int,
  rules: Rules,
) -> Verdict {
  match standing {
    :outsider if nth <= @vacancies => :enters(:vacancy)
    :outsider if nth <= @vacancies + swaps =>
      :enters(if rank <= rules.entry_rank { :reached_entry_rank } else { :best_outsider })
    :outsider => :stays_out(none)
    :protected if nth > @protected_with_room => :leaves(:group_shrank)
    :replaceable if nth > @replaceable_with_room => :leaves(:group_shrank)
    :replaceable if nth > @replaceable_with_room - swaps =>
      :leaves(if rank > rules.exit_rank { :past_exit_rank } else { :displaced })
    :protected | :replaceable => :stays_in(none)
  }
}

// Without caps, this member could be replaced next.
pub spec fn may_make_way(
  at: Int,
  verdicts: [Verdict],
  standings: [Standing],
  rules: Rules,
) -> Bool {
  rules.size <= at < verdicts.size == standings.size
    and standings[at] == :replaceable
    and verdicts[at] is :stays_in(_)
}

// Without caps, there's no room for this member.
pub spec fn is_surplus(standings: [Standing], at: Int, rules: Rules) -> Bool {
  0 <= at < standings.size and match standings[at] {
    :outsider => false
    :protected => turn(standings, at) > rules.size
    :replaceable => turn(standings, at) + tally(standings, :protected) > rules.size
  }
}

// The members have been cut as they are under a limit of 0, and the best outsiders fill the rest.
pub proof fn first_stage(
  verdicts: [Verdict],
  frozen: [Verdict],
  standings: [Standing],
  rules: Rules,
) {
  require follows_plan(frozen, standings, Rules { ..rules, turnover_limit: 0 })
  require verdicts.size == standings.size == frozen.size
  require every at, standing in standings {
    verdicts[at]
      == if standing != :outsider {
        if frozen[at] is :leaves(_) { :leaves(:group_shrank) } else { :stays_in(none) }
      } else if turn(standings, at) + standings.count(other => other != :outsider) <= rules.size {
        :enters(:vacancy)
      } else {
        :stays_out(none)
      }
  }

  claim is_stage(verdicts, 0, standings, rules)

  tallies_add_up(standings)
  turns_are_in_order(standings)
}

// While a replacement is due, there's an outsider and a member for it. Once none is, no pair is
// due.
pub proof fn stage_has_pair(verdicts: [Verdict], swaps: Int, standings: [Standing], rules: Rules) {
  require is_stage(verdicts, swaps, standings, rules)

  claim 0 <= swaps <= swaps_due(standings, rules) <= rules.size
  claim if swaps < swaps_due(standings, rules) {
    (any verdict in verdicts { verdict is :stays_out(_) })
      and any at in 0..verdicts.size { may_make_way(at, verdicts, standings, rules) }
  }

  claim every j, outsider in verdicts {
    every i in 0..verdicts.size {
      if outsider is :stays_out(_)
          and may_make_way(i, verdicts, standings, rules)
          and (j < rules.entry_rank or i >= rules.exit_rank) {
        swaps < swaps_due(standings, rules)
      }
    }
  }

  unfold is_stage(verdicts, swaps, standings, rules)
  plan = plan_for(standings, rules)
  tallies_add_up(standings[..min(rules.size, standings.size)])
  turns_follow_ranks(standings, rules.entry_rank)
  turns_follow_ranks(standings, rules.size)
  turns_follow_ranks(standings, rules.exit_rank)
  some_item_has_turn(standings, :outsider, plan.vacancies + swaps + 1)
  some_item_has_turn(standings, :replaceable, plan.replaceable_with_room - swaps)
}

// The next replacement that's due is of the lowest member by the best outsider.
pub proof fn next_stage(
  verdicts: [Verdict],
  swaps: Int,
  entrant: Int,
  leaver: Int,
  standings: [Standing],
  rules: Rules,
) {
  require is_stage(verdicts, swaps, standings, rules) and swaps < swaps_due(standings, rules)
  require 0 <= entrant < verdicts.size and verdicts[entrant] is :stays_out(_)
  require every at in 0..entrant { verdicts[at] is not :stays_out(_) }
  require may_make_way(leaver, verdicts, standings, rules)
  require every at in leaver + 1..verdicts.size { not may_make_way(at, verdicts, standings, rules) }

  spec entry =
    Verdict.enters(if entrant < rules.entry_rank { :reached_entry_rank } else { :best_outsider })
  spec exit = Verdict.leaves(if leaver >= rules.exit_rank { :past_exit_rank } else { :displaced })

  claim entrant < rules.size and (entrant < rules.entry_rank or leaver >= rules.exit_rank)
  claim is_stage(
    verdicts.with_item_at(leaver, exit).with_item_at(entrant, entry),
    swaps + 1,
    standings,
    rules,
  )

  unfold is_stage(verdicts, swaps, standings, rules)
  plan = plan_for(standings, rules)
  tallies_add_up(standings[..min(rules.size, standings.size)])
  tally_grows(standings, min(rules.size, standings.size), standings.size, :outsider)
  tally_grows(standings, min(rules.size, standings.size), standings.size, :protected)
  turns_follow_ranks(standings, rules.entry_rank)
  turns_follow_ranks(standings, rules.size)
  turns_follow_ranks(standings, rules.exit_rank)
  turns_are_in_order(standings)
  some_item_has_turn(standings, :outsider, plan.vacancies + swaps + 1)
  some_item_has_turn(standings, :replaceable, plan.replaceable_with_room - swaps)
  prove turn(standings, entrant) == plan.vacancies + swaps + 1
  prove turn(standings, leaver) == plan.replaceable_with_room - swaps
}

// `decide` gives the stage at the limit, and blames the limit for whoever moves in a later one.
pub proof fn last_stage(
  decided: [Verdict],
  limited: [Verdict],
  unlimited: [Verdict],
  standings: [Standing],
  rules: Rules,
) {
  require follows_plan(decided, standings, rules)
  require is_stage(
    limited,
    min(swaps_due(standings, rules), rules.turnover_limit),
    standings,
    rules,
  )
  require is_stage(unlimited, swaps_due(standings, rules), standings, rules)

  claim decided.size == limited.size == unlimited.size == standings.size
  claim every at, verdict in limited {
    decided[at] == match verdict {
      :stays_out(_) if at < rules.entry_rank =>
        :stays_out(if unlimited[at] is :enters(_) { :entry_over_limit } else { :entry_behind_stay })
      :stays_in(_) if at >= rules.exit_rank and standings[at] == :protected =>
        :stays_in(:exit_within_stay)
      :stays_in(_) if at >= rules.exit_rank => :stays_in(:exit_over_limit)
      else => verdict
    }
  }

  claim every at, verdict in limited {
    if verdict is :stays_in(_) and at >= rules.exit_rank {
      (unlimited[at] is :leaves(_)) == (standings[at] != :protected)
    }
  }

  turns_follow_ranks(standings, rules.exit_rank)
}

// With nobody protected, the last stage has let in every outsider who is due.
pub proof fn due_outsiders_enter(verdicts: [Verdict], standings: [Standing], rules: Rules) {
  require is_stage(verdicts, swaps_due(standings, rules), standings, rules)
  require every standing in standings { standing != :protected }

  claim every at, verdict in verdicts {
    if standings[at] == :outsider and at < rules.entry_rank { verdict is :enters(_) }
  }

  tally_grows(
    standings,
    min(rules.entry_rank, standings.size),
    min(rules.size, standings.size),
    :outsider,
  )
  turns_follow_ranks(standings, rules.entry_rank)
}
