// What only update promises, since caps would break it or it isn't proved with them.
part of tenure

// Everyone who enters ranks above every eligible member who leaves.
spec fn entrants_outrank_leavers<Id: Owned + Key>(
  outcome: Outcome<Id>,
  ranking: [Id],
  members: [Member<Id>],
) -> Bool {
  every i, leaver in ranking {
    every j, entrant in ranking {
      if leaves(leaver, members, outcome) and enters(entrant, members, outcome) { j < i }
    }
  }
}

// Only the best outsiders enter, and only from within the top `size`.
internal spec fn best_outsiders_enter<Id: Owned + Key>(
  outcome: Outcome<Id>,
  ranking: [Id],
  members: [Member<Id>],
  rules: Rules,
) -> Bool {
  every i, entrant in ranking {
    if enters(entrant, members, outcome) {
      i + 1 <= rules.size and every j in 0..i {
        is_in(members, ranking[j]) or is_in(outcome.members, ranking[j])
      }
    }
  }
}

// The lowest members are the ones who leave, and protected ones go last.
spec fn lowest_members_leave<Id: Owned + Key>(
  outcome: Outcome<Id>,
  ranking: [Id],
  members: [Member<Id>],
  rules: Rules,
) -> Bool {
  every i, leaver in ranking {
    every j, kept in ranking {
      if leaves(leaver, members, outcome)
          and is_in(members, kept)
          and is_in(outcome.members, kept) {
        if is_protected(members, leaver, rules) == is_protected(members, kept, rules) {
          j < i
        } else {
          is_protected(members, kept, rules)
        }
      }
    }
  }
}

// A member within the top `size` is never replaced. It leaves only if the group has to shrink.
internal spec fn keeps_top_members<Id: Owned + Key>(
  outcome: Outcome<Id>,
  ranking: [Id],
  members: [Member<Id>],
  rules: Rules,
) -> Bool {
  every at, id in ranking {
    if at + 1 <= rules.size and leaves(id, members, outcome) {
      surplus(ranking, members, rules) > 0
        and every other in ranking { not enters(other, members, outcome) }
    }
  }
}

// If there's room, and nobody has crossed the entry or the exit rank, no eligible member leaves.
spec fn keeps_all_if_none_is_due<Id: Owned + Key>(
  outcome: Outcome<Id>,
  ranking: [Id],
  members: [Member<Id>],
  rules: Rules,
) -> Bool {
  if surplus(ranking, members, rules) == 0
      and every at, id in ranking { not is_due(is_in(members, id), at + 1, rules) } {
    every id in ranking {
      if is_in(members, id) { is_in(outcome.members, id) }
    }
  }
}

// However many others are due, nobody gives way to an outsider unless one of the two is due.
spec fn replaces_only_if_due<Id: Owned + Key>(
  outcome: Outcome<Id>,
  ranking: [Id],
  members: [Member<Id>],
  rules: Rules,
) -> Bool {
  every i, leaver in ranking {
    every j, entrant in ranking {
      if leaves(leaver, members, outcome) and enters(entrant, members, outcome) {
        is_due(true, i + 1, rules) or is_due(false, j + 1, rules)
      }
    }
  }
}

// So a small difference never costs a member its place.
spec fn keeps_margin<Id: Owned + Key>(
  outcome: Outcome<Id>,
  ranking: [Id],
  members: [Member<Id>],
  rules: Rules,
) -> Bool {
  every i, leaver in ranking {
    every j, entrant in ranking {
      if leaves(leaver, members, outcome) and enters(entrant, members, outcome) {
        i - j > margin(rules)
      }
    }
  }
}

// The turnover limit is used up before a replacement is put off, if a member could make way.
spec fn defers_only_at_limit<Id: Owned + Key>(
  outcome: Outcome<Id>,
  ranking: [Id],
  members: [Member<Id>],
  rules: Rules,
) -> Bool {
  every i, member in ranking {
    every j, outsider in ranking {
      if stays_unprotected(member, members, outcome, rules)
          and i + 1 > rules.size
          and stays_out(outsider, members, outcome)
          and (is_due(true, i + 1, rules) or is_due(false, j + 1, rules)) {
        turnover(outcome, ranking, members, rules) == rules.turnover_limit
      }
    }
  }
}

// The reserves are the best items outside the new group, in order.
spec fn reserves_are_best<Id: Owned + Key>(
  outcome: Outcome<Id>,
  ranking: [Id],
  rules: Rules,
) -> Bool {
  outcome.reserves
    == ranking.filter(id => not is_in(outcome.members, id)).first_items(rules.reserve_size)
}

// So a caller can fill any place from them: none is ineligible, already a member or repeated, and
// there are as many as there can be.
spec fn reserves_are_usable<Id: Owned + Key>(
  outcome: Outcome<Id>,
  ranking: [Id],
  rules: Rules,
) -> Bool {
  outcome.reserves.size == min(rules.reserve_size, ranking.size - outcome.members.size)
    and outcome.reserves.all_distinct(id => id)
    and every id in outcome.reserves { ranking.has(id) and not is_in(outcome.members, id) }
}

// The exits end with the ineligible members, in the order given.
spec fn lists_ineligible_last<Id: Owned + Key>(
  outcome: Outcome<Id>,
  ranking: [Id],
  members: [Member<Id>],
) -> Bool {
  ineligible = members.filter(member => not ranking.has(member.id)).map(member => member.id)
  outcome.exits.last_items(ineligible.size).map(exit => exit.id) == ineligible
}

// The reason for each entry is true, as its explanation words it.
spec fn entry_reasons_are_true<Id: Owned + Key>(
  outcome: Outcome<Id>,
  ranking: [Id],
  members: [Member<Id>],
  rules: Rules,
) -> Bool {
  every entry in outcome.entries {
    match entry.reason {
      :vacancy => vacancies(ranking, members, rules) > 0
      :reached_entry_rank => entry.rank <= rules.entry_rank
      :best_outsider => entry.rank > rules.entry_rank
        and any at, id in ranking { leaves(id, members, outcome) and at + 1 > rules.exit_rank }
      :rebalanced => false
    }
  }
}

spec fn exit_reasons_are_true<Id: Owned + Key>(
  outcome: Outcome<Id>,
  ranking: [Id],
  members: [Member<Id>],
  rules: Rules,
) -> Bool {
  every exit in outcome.exits {
    match exit.reason {
      :ineligible => not ranking.has(exit.id)
      :group_shrank => exit.rank is not none and surplus(ranking, members, rules) > 0
      :past_exit_rank => exit.rank is some(rank) and rank > rules.exit_rank
      :displaced => exit.rank is some(rank) and rank <= rules.exit_rank and any at, id in ranking {
        enters(id, members, outcome) and at + 1 <= rules.entry_rank and at + 1 < rank
      }
      :category_over_cap => false
    }
  }
}

// No replacement is passed off as filling an empty place or as shrinking, which have no limit.
spec fn hides_no_replacement<Id: Owned + Key>(
  outcome: Outcome<Id>,
  ranking: [Id],
  members: [Member<Id>],
  rules: Rules,
) -> Bool {
  outcome.entries.count(entry => entry.reason == :vacancy) == vacancies(ranking, members, rules)
    and outcome.exits.count(exit => exit.reason == :group_shrank)
      == surplus(ranking, members, rules)
}

// The best entrants take the empty places, and the lowest leavers are the ones without room.
spec fn replaces_last<Id: Owned + Key>(outcome: Outcome<Id>) -> Bool {
  (every filler in outcome.entries {
    every entry in outcome.entries {
      if filler.reason == :vacancy and entry.reason != :vacancy { filler.rank < entry.rank }
    }
  })
    and every cut in outcome.exits {
      every exit in outcome.exits {
        if cut.reason == :group_shrank and exit.reason is :past_exit_rank | :displaced {
          cut.rank is some(lower) and exit.rank is some(rank) and rank < lower
        }
      }
    }
}

// The reason for each deferral is true. A limit of `size` never holds anyone up.
spec fn deferral_reasons_are_true<Id: Owned + Key>(
  outcome: Outcome<Id>,
  ranking: [Id],
  members: [Member<Id>],
  rules: Rules,
) -> Bool {
  is_held_by_limit = turnover(outcome, ranking, members, rules) == rules.turnover_limit
    and rules.turnover_limit < rules.size
  every deferral in outcome.deferrals {
    match deferral.reason {
      :entry_over_limit => not is_in(members, deferral.id)
        and is_held_by_limit
        and has_room_for(deferral.rank, ranking, members, rules)
      :entry_behind_stay => not is_in(members, deferral.id)
        and not has_room_for(deferral.rank, ranking, members, rules)
        and any at, id in ranking {
          at + 1 > rules.size and is_protected(members, id, rules) and is_in(outcome.members, id)
        }
      :exit_over_limit => is_in(members, deferral.id)
        and not is_protected(members, deferral.id, rules)
        and is_held_by_limit
      :exit_within_stay => is_protected(members, deferral.id, rules)
      :entry_category_full | :exit_no_replacement => false
    }
  }
}

// Nobody enters unless there's room for it.
spec fn entrants_have_room<Id: Owned + Key>(
  outcome: Outcome<Id>,
  ranking: [Id],
  members: [Member<Id>],
  rules: Rules,
) -> Bool {
  every at, id in ranking {
    if enters(id, members, outcome) { has_room_for(at + 1, ranking, members, rules) }
  }
}

// The rest are the words that only these promises use.

// How many empty places there are to fill.
spec fn vacancies<Id: Owned + Key>(ranking: [Id], members: [Member<Id>], rules: Rules) -> Int {
  max(min(rules.size, ranking.size) - ranking.count(id => is_in(members, id)), 0)
}

// The outsiders down to this rank fit in the group beside the members who can't be replaced, which
// are the protected ones and the others within the top `size`.
internal spec fn has_room_for<Id: Owned + Key>(
  rank: Int,
  ranking: [Id],
  members: [Member<Id>],
  rules: Rules,
) -> Bool {
  top = ranking[..min(rules.size, ranking.size)]
  held = ranking.count(id => is_protected(members, id, rules))
    + top.count(id => is_in(members, id) and not is_protected(members, id, rules))
  0 <= rank <= ranking.size
    and ranking[..rank].count(id => not is_in(members, id)) + held <= rules.size
}
