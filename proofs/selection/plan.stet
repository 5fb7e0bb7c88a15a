// Terms and lemmas about the plan, and the verdicts that it gives.
part of selection

// The verdicts are the ones that the plan gives. `decide` claims this, and its rules follow from
// it.
pub spec fn follows_plan(verdicts: [Verdict], standings: [Standing], rules: Rules) -> Bool {
  opaque

  if not (can_plan(standings, rules) and verdicts.size == standings.size) { return false }

  plan = plan_for(standings, rules)
  surplus = max(standings.count(standing => standing != :outsider) - rules.size, 0)
  (every at, verdict in verdicts { verdict == plan.verdict_at(standings, at, rules) })
    and verdicts.count(verdict => verdict is :enters(_)) == plan.vacancies + plan.replacements
    and verdicts.count(verdict => verdict is :leaves(_)) == surplus + plan.replacements
}

// These six repeat update's promises in terms of positions, since there are no ids here. The lemmas
// of the same names in proofs/tenure/update.stet carry them over. Each gets a search of its own. As
// claims of `decide`, they'd share one that's too long for a user.

pub proof fn moves_follow_ranks(verdicts: [Verdict], standings: [Standing], rules: Rules) {
  require follows_plan(verdicts, standings, rules)

  spec surplus = max(standings.count(standing => standing != :outsider) - rules.size, 0)

  claim every i, exit in verdicts {
    every j, entry in verdicts {
      if exit is :leaves(_) and entry is :enters(_) { j < i }
    }
  }

  claim every at, verdict in verdicts {
    if verdict is :enters(_) { at < rules.size }
  }

  claim every at, verdict in verdicts {
    if verdict is :leaves(_) and at < rules.size {
      surplus > 0 and every other in verdicts { other is not :enters(_) }
    }
  }

  claim every i, entry in verdicts {
    every j, waiting in verdicts {
      if entry is :enters(_) and waiting is :stays_out(_) { i < j }
    }
  }

  claim every i, exit in verdicts {
    every j, kept in verdicts {
      if exit is :leaves(_) and kept is :stays_in(_) {
        if standings[i] == standings[j] { j < i } else { standings[j] == :protected }
      }
    }
  }

  tallies_add_up(standings)
  tallies_add_up(standings[..min(rules.size, standings.size)])
  tally_grows(standings, min(rules.size, standings.size), standings.size, :outsider)
  turns_follow_ranks(standings, rules.size)
  turns_are_in_order(standings)
}

pub proof fn stays_are_served(verdicts: [Verdict], standings: [Standing], rules: Rules) {
  require follows_plan(verdicts, standings, rules)

  spec protected_members = standings.count(standing => standing == :protected)

  claim if protected_members <= rules.size {
    every at, verdict in verdicts {
      if standings[at] == :protected { verdict is :stays_in(_) }
    }
  }

  turns_are_in_order(standings)
}

pub proof fn moves_are_due(verdicts: [Verdict], standings: [Standing], rules: Rules) {
  require follows_plan(verdicts, standings, rules)

  spec leavers = verdicts.count(verdict => verdict is :leaves(_))
  spec surplus = max(standings.count(standing => standing != :outsider) - rules.size, 0)

  claim if surplus == 0 and nothing_is_due(standings, rules) {
    every verdict in verdicts { verdict is not :leaves(_) }
  }

  claim every i, exit in verdicts {
    every j, entry in verdicts {
      if exit is :leaves(_) and entry is :enters(_) { i >= rules.exit_rank or j < rules.entry_rank }
    }
  }

  claim every i, kept in verdicts {
    every j, waiting in verdicts {
      if standings[i] == :replaceable
          and kept is :stays_in(_)
          and i >= rules.size
          and waiting is :stays_out(_)
          and (i >= rules.exit_rank or j < rules.entry_rank) {
        leavers == rules.turnover_limit + surplus
      }
    }
  }

  unfold follows_plan(verdicts, standings, rules)
  tallies_add_up(standings)
  tallies_add_up(standings[..min(rules.size, standings.size)])
  tally_grows(standings, min(rules.size, standings.size), standings.size, :outsider)
  turns_follow_ranks(standings, rules.entry_rank)
  turns_follow_ranks(standings, rules.size)
  turns_follow_ranks(standings, rules.exit_rank)
  turns_are_in_order(standings)
}

pub proof fn moves_have_true_reasons(verdicts: [Verdict], standings: [Standing], rules: Rules) {
  require follows_plan(verdicts, standings, rules)

  spec surplus = max(standings.count(standing => standing != :outsider) - rules.size, 0)
  spec vacancies =
    max(min(rules.size, standings.size) - standings.count(standing => standing != :outsider), 0)

  claim every at, verdict in verdicts {
    match verdict {
      :enters(:vacancy) => vacancies > 0
      :enters(:reached_entry_rank) => at < rules.entry_rank
      :enters(:best_outsider) => at >= rules.entry_rank
        and any other in verdicts { other is :leaves(_) }
      :enters(:rebalanced) | :leaves(:ineligible | :category_over_cap) => false
      :leaves(:group_shrank) => surplus > 0
      :leaves(:past_exit_rank) => at >= rules.exit_rank
      :leaves(:displaced) => at < rules.exit_rank and any other in verdicts { other is :enters(_) }
      else => true
    }
  }

  unfold follows_plan(verdicts, standings, rules)
  tallies_add_up(standings)
  tallies_add_up(standings[..min(rules.size, standings.size)])
  tally_grows(standings, min(rules.size, standings.size), standings.size, :outsider)
  turns_follow_ranks(standings, rules.entry_rank)
  turns_follow_ranks(standings, rules.size)
  turns_follow_ranks(standings, rules.exit_rank)
  turns_are_in_order(standings)
}

pub proof fn replacements_come_last(verdicts: [Verdict], standings: [Standing], rules: Rules) {
  require follows_plan(verdicts, standings, rules)

  claim every i, filler in verdicts {
    every j, entry in verdicts {
      if filler is :enters(:vacancy) and entry is :enters(:reached_entry_rank | :best_outsider) {
        i < j
      }
    }
  }

  claim every i, cut in verdicts {
    every j, exit in verdicts {
      if cut is :leaves(:group_shrank) and exit is :leaves(:past_exit_rank | :displaced) { j < i }
    }
  }

  turns_are_in_order(standings)
}

pub proof fn deferrals_have_true_reasons(verdicts: [Verdict], standings: [Standing], rules: Rules) {
  require follows_plan(verdicts, standings, rules)

  spec leavers = verdicts.count(verdict => verdict is :leaves(_))
  spec surplus = max(standings.count(standing => standing != :outsider) - rules.size, 0)
  spec is_held_by_limit =
    leavers == rules.turnover_limit + surplus and rules.turnover_limit < rules.size
  spec holds_a_place = any at, verdict in verdicts {
    at >= rules.size and standings[at] == :protected and verdict is :stays_in(_)
  }

  claim every at, verdict in verdicts {
    match verdict {
      :enters(_) => has_room_for(at + 1, standings, rules)
      :stays_out(some(:entry_over_limit)) =>
        is_held_by_limit and has_room_for(at + 1, standings, rules)
      :stays_out(some(:entry_behind_stay)) =>
        not has_room_for(at + 1, standings, rules) and holds_a_place
      :stays_in(some(:exit_over_limit)) => is_held_by_limit and standings[at] == :replaceable
      :stays_in(some(:exit_within_stay)) => standings[at] == :protected
      :stays_in(some(_)) | :stays_out(some(_)) => false
      else => true
    }
  }

  unfold follows_plan(verdicts, standings, rules)
  tallies_add_up(standings)
  tallies_add_up(standings[..min(rules.size, standings.size)])
  tally_grows(standings, min(rules.size, standings.size), standings.size, :outsider)
  turns_follow_ranks(standings, rules.entry_rank)
  turns_follow_ranks(standings, rules.size)
  turns_follow_ranks(standings, rules.exit_rank)
  turns_are_in_order(standings)
  some_item_has_turn(standings, :protected, tally_in_top(standings, rules.size, :protected) + 1)
}

// This is 1 for the best item of each standing, 2 for the next, and so on.
pub spec fn turn(standings: [Standing], at: Int) -> Int {
  require 0 <= at < standings.size

  tally(standings[..at], standings[at]) + 1
}

spec fn Plan.verdict_at(self, standings: [Standing], at: Int, rules: Rules) -> Verdict {
  // That is the largest Size, so the turn and the rank fit in the Ints that the code takes.
  require 0 <= at < standings.size <= 1 << 56

  match standings[at] {
    :outsider => @for_outsider(turn(standings, at), at + 1, rules)
    :protected => @for_protected(turn(standings, at), at + 1, rules)
    :replaceable => @for_replaceable(turn(standings, at), at + 1, rules)
  }
}

// The plan counts turns and the rules count ranks. This takes a fact from one to the other.
proof fn turns_follow_ranks(standings: [Standing], last_rank: Size) {
  claim every at, standing in standings {
    (at < last_rank) == (turn(standings, at) <= tally_in_top(standings, last_rank, standing))
  }
}

proof fn some_item_has_turn(standings: [Standing], wanted: Standing, nth: Int) {
  claim if 1 <= nth <= tally(standings, wanted) {
    any at, standing in standings { standing == wanted and turn(standings, at) == nth }
  }

  if standings.size > 0 {
    some_item_has_turn(standings[..standings.size - 1], wanted, nth)
  }
}

proof fn turns_are_in_order(standings: [Standing]) {
  claim every at, standing in standings { 1 <= turn(standings, at) <= tally(standings, standing) }

  claim every i, standing in standings {
    every j in i + 1..standings.size {
      if standings[j] == standing { turn(standings, i) < turn(standings, j) }
    }
  }
}

proof fn tallies_add_up(standings: [Standing]) {
  claim tally(standings, :protected) + tally(standings, :replaceable)
    == standings.count(standing => standing != :outsider)
  claim tally(standings, :outsider) + tally(standings, :protected) + tally(standings, :replaceable)
    == standings.size
}

proof fn tally_grows(standings: [Standing], shorter: Int, longer: Int, wanted: Standing) {
  claim if 0 <= shorter <= longer <= standings.size {
    tally(standings[..shorter], wanted) <= tally(standings[..longer], wanted)
  }
}
