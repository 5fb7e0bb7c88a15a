// Lemmas that restate the harder claims of update, and prove them from those in selection.
//
// All of a function's claims share one search, and a user's proof fails if that's too long. So
// prove a new rule in a lemma here, which gets a search of its own, and cite that in a `by` on
// update's claim. The claims below that one can then use the lemma too.
part of tenure

// The outcome has the verdicts that `decide` gives for these inputs.
spec fn is_outcome<Id: Owned + Key>(
  outcome: Outcome<Id>,
  ranking: [Id],
  members: [Member<Id>],
  rules: Rules,
) -> Bool {
  opaque

  // `decide` can only be called with ranks that are in order, and a list that code could hold.
  standings = standings_for(ranking, members, rules)
  if not (rules.entry_rank <= rules.size <= rules.exit_rank) { return false }
  if not (standings.size == ranking.size <= 1 << 48) { return false }

  verdicts = selection.decide(standings, rules)
  (every at, id in ranking {
    is_in(members, id) == (standings[at] != :outsider)
      and is_protected(members, id, rules) == (standings[at] == :protected)
      and is_in(outcome.members, id) == verdicts[at].is_in_group()
  })
    and ranking.count(id => is_in(members, id))
      == standings.count(standing => standing != :outsider)
    and ranking.count(id => leaves(id, members, outcome))
      == verdicts.count(verdict => verdict is :leaves(_))
    and (every entry in outcome.entries {
      has_rank(entry.id, entry.rank, ranking) and verdicts[entry.rank - 1] == :enters(entry.reason)
    })
    and (every exit in outcome.exits {
      if exit.rank is some(rank) {
        has_rank(exit.id, rank, ranking) and verdicts[rank - 1] == :leaves(exit.reason)
      } else {
        exit.reason == :ineligible and not ranking.has(exit.id)
      }
    })
    and every deferral in outcome.deferrals {
      has_rank(deferral.id, deferral.rank, ranking)
        and verdicts[deferral.rank - 1] is :stays_in(some(reason)) | :stays_out(some(reason))
        and reason == deferral.reason
    }
}

spec fn standings_for<Id: Owned + Key>(
  ranking: [Id],
  members: [Member<Id>],
  rules: Rules,
) -> [Standing] {
  opaque

  ranking.map(id => {
    if is_protected(members, id, rules) {
      Standing.protected
    } else if is_in(members, id) {
      Standing.replaceable
    } else {
      Standing.outsider
    }
  })
}

proof fn moves_follow_ranks<Id: Owned + Key>(
  outcome: Outcome<Id>,
  ranking: [Id],
  members: [Member<Id>],
  rules: Rules,
) {
  require is_outcome(outcome, ranking, members, rules)

  spec surplus = max(ranking.count(id => is_in(members, id)) - rules.size, 0)

  claim every i, leaver in ranking {
    every j, entrant in ranking {
      if leaves(leaver, members, outcome) and enters(entrant, members, outcome) { j < i }
    }
  }

  claim every i, entrant in ranking {
    if enters(entrant, members, outcome) {
      i + 1 <= rules.size and every j in 0..i {
        is_in(members, ranking[j]) or is_in(outcome.members, ranking[j])
      }
    }
  }

  claim every i, leaver in ranking {
    every j, kept in ranking {
      if leaves(leaver, members, outcome)
          and is_in(members, kept)
          and is_in(outcome.members, kept) {
        if is_protected(members, leaver, rules) == is_protected(members, kept, rules) {
          j < i
        } else {
          is_protected(members, kept, rules)
        }
      }
    }
  }

  claim every at, id in ranking {
    if at + 1 <= rules.size and leaves(id, members, outcome) {
      surplus > 0 and every other in ranking { not enters(other, members, outcome) }
    }
  }

  standings = standings_for(ranking, members, rules)
  verdicts = selection.decide(standings, rules)
  selection.moves_follow_ranks(verdicts, standings, rules)
}

proof fn stays_are_served<Id: Owned + Key>(
  outcome: Outcome<Id>,
  ranking: [Id],
  members: [Member<Id>],
  rules: Rules,
) {
  require is_outcome(outcome, ranking, members, rules)

  claim if ranking.count(id => is_protected(members, id, rules)) <= rules.size {
    every id in ranking {
      if is_protected(members, id, rules) { is_in(outcome.members, id) }
    }
  }

  standings = standings_for(ranking, members, rules)
  verdicts = selection.decide(standings, rules)
  selection.stays_are_served(verdicts, standings, rules)
  counts_match(
    ranking,
    standings,
    id => is_protected(members, id, rules),
    standing => standing == :protected,
  )
}

proof fn moves_are_due<Id: Owned + Key>(
  outcome: Outcome<Id>,
  ranking: [Id],
  members: [Member<Id>],
  rules: Rules,
) {
  require is_outcome(outcome, ranking, members, rules)

  spec leavers = ranking.count(id => leaves(id, members, outcome))
  spec surplus = max(ranking.count(id => is_in(members, id)) - rules.size, 0)
  spec is_at_limit = leavers == rules.turnover_limit + surplus

  claim if surplus == 0
      and every at, id in ranking { not is_due(is_in(members, id), at + 1, rules) } {
    every id in ranking {
      if is_in(members, id) { is_in(outcome.members, id) }
    }
  }

  claim every i, leaver in ranking {
    every j, entrant in ranking {
      if leaves(leaver, members, outcome) and enters(entrant, members, outcome) {
        is_due(true, i + 1, rules) or is_due(false, j + 1, rules)
      }
    }
  }

  claim every i, member in ranking {
    every j, outsider in ranking {
      if is_in(members, member)
          and is_in(outcome.members, member)
          and not is_protected(members, member, rules)
          and i + 1 > rules.size
          and not is_in(members, outsider)
          and not is_in(outcome.members, outsider)
          and (is_due(true, i + 1, rules) or is_due(false, j + 1, rules)) {
        is_at_limit
      }
    }
  }

  standings = standings_for(ranking, members, rules)
  verdicts = selection.decide(standings, rules)
  selection.moves_are_due(verdicts, standings, rules)
}

proof fn moves_have_true_reasons<Id: Owned + Key>(
  outcome: Outcome<Id>,
  ranking: [Id],
  members: [Member<Id>],
  rules: Rules,
) {
  require is_outcome(outcome, ranking, members, rules)

  spec surplus = max(ranking.count(id => is_in(members, id)) - rules.size, 0)
  spec vacancies = max(min(rules.size, ranking.size) - ranking.count(id => is_in(members, id)), 0)

  claim every entry in outcome.entries {
    match entry.reason {
      :vacancy => vacancies > 0
      :reached_entry_rank => entry.rank <= rules.entry_rank
      :best_outsider => entry.rank > rules.entry_rank
        and any at, id in ranking { leaves(id, members, outcome) and at + 1 > rules.exit_rank }
      :rebalanced => false
    }
  }

  claim every exit in outcome.exits {
    match exit.reason {
      :ineligible => not ranking.has(exit.id)
      :group_shrank => exit.rank is not none and surplus > 0
      :past_exit_rank => exit.rank is some(rank) and rank > rules.exit_rank
      :displaced => exit.rank is some(rank) and rank <= rules.exit_rank and any at, id in ranking {
        enters(id, members, outcome) and at + 1 <= rules.entry_rank and at + 1 < rank
      }
      :category_over_cap => false
    }
  }

  standings = standings_for(ranking, members, rules)
  verdicts = selection.decide(standings, rules)
  selection.moves_have_true_reasons(verdicts, standings, rules)
  selection.moves_are_due(verdicts, standings, rules)
  selection.moves_follow_ranks(verdicts, standings, rules)
}

proof fn replacements_come_last<Id: Owned + Key>(
  outcome: Outcome<Id>,
  ranking: [Id],
  members: [Member<Id>],
  rules: Rules,
) {
  require is_outcome(outcome, ranking, members, rules)

  claim every filler in outcome.entries {
    every entry in outcome.entries {
      if filler.reason == :vacancy and entry.reason != :vacancy { filler.rank < entry.rank }
    }
  }

  claim every cut in outcome.exits {
    every exit in outcome.exits {
      if cut.reason == :group_shrank and exit.reason is :past_exit_rank | :displaced {
        cut.rank is some(lower) and exit.rank is some(rank) and rank < lower
      }
    }
  }

  standings = standings_for(ranking, members, rules)
  verdicts = selection.decide(standings, rules)
  selection.replacements_come_last(verdicts, standings, rules)
}

proof fn deferrals_have_true_reasons<Id: Owned + Key>(
  outcome: Outcome<Id>,
  ranking: [Id],
  members: [Member<Id>],
  rules: Rules,
) {
  require is_outcome(outcome, ranking, members, rules)

  spec leavers = ranking.count(id => leaves(id, members, outcome))
  spec surplus = max(ranking.count(id => is_in(members, id)) - rules.size, 0)
  spec is_at_limit = leavers == rules.turnover_limit + surplus

  claim every deferral in outcome.deferrals {
    match deferral.reason {
      :entry_over_limit => not is_in(members, deferral.id)
        and is_at_limit
        and rules.turnover_limit < rules.size
        and has_room_for(deferral.rank, ranking, members, rules)
      :entry_behind_stay => not is_in(members, deferral.id)
        and not has_room_for(deferral.rank, ranking, members, rules)
        and any at, id in ranking {
          at + 1 > rules.size and is_protected(members, id, rules) and is_in(outcome.members, id)
        }
      :exit_over_limit => is_in(members, deferral.id)
        and not is_protected(members, deferral.id, rules)
        and is_at_limit
        and rules.turnover_limit < rules.size
      :exit_within_stay => is_protected(members, deferral.id, rules)
      :entry_category_full | :exit_no_replacement => false
    }
  }

  claim every at, id in ranking {
    if enters(id, members, outcome) { has_room_for(at + 1, ranking, members, rules) }
  }

  standings = standings_for(ranking, members, rules)
  verdicts = selection.decide(standings, rules)
  selection.deferrals_have_true_reasons(verdicts, standings, rules)
  room_matches(ranking, members, rules, standings)
}

// These two are for the reserves.

proof fn picks_are_distinct<Id: Owned + Key>(ranking: [Id], is_picked: fn(Id) -> Bool, most: Size) {
  require is_valid_ranking(ranking)

  spec picks = ranking.filter(is_picked).first_items(most)

  claim picks.all_distinct(id => id)
  claim every id in picks { ranking.has(id) and is_picked(id) }
}

proof fn filters_add_up<T: Exact>(items: [T], f: fn(T) -> Bool, g: fn(T) -> Bool) {
  require every item in items { f(item) != g(item) }
  claim items.filter(f).size + items.filter(g).size == items.size
}
