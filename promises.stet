// What update and update_with_caps both promise. Each promise is worded once, here, and the
// functions and the lemmas claim it by name.
part of tenure

spec fn is_valid_input<Id: Owned + Key>(
  ranking: [Id],
  members: [Member<Id>],
  rules: Rules,
) -> Bool {
  rules.entry_rank <= rules.size <= rules.exit_rank
    and is_valid_ranking(ranking)
    and is_valid_group(members)
}

// The problem names the first fault: in the rules, or else the ranking, or else the members.
spec fn is_first_problem<Id: Owned + Key>(
  problem: Problem,
  ranking: [Id],
  members: [Member<Id>],
  rules: Rules,
) -> Bool {
  if not (rules.entry_rank <= rules.size <= rules.exit_rank) {
    return problem == :ranks_out_of_order
  }

  match problem {
    :ranks_out_of_order => false
    :repeated_in_ranking(at) => is_first_repeat(at, ranking)
    :repeated_in_members(at) => is_valid_ranking(ranking)
      and is_first_fault(at, members)
      and is_in(members[..at], members[at].id)
    :served_out_of_range(at) => is_valid_ranking(ranking)
      and is_first_fault(at, members)
      and not is_in(members[..at], members[at].id)
  }
}

// The group is as full as it can be, of different items that are all eligible, best first.
spec fn is_full_group<Id: Owned + Key>(group: [Member<Id>], ranking: [Id], rules: Rules) -> Bool {
  group.size == min(rules.size, ranking.size)
    and has_no_repeats(group)
    and (every member in group { ranking.has(member.id) })
    and group.map(member => member.id) == ranking.filter(id => is_in(group, id))
}

spec fn keeps_turnover_limit<Id: Owned + Key>(
  outcome: Outcome<Id>,
  ranking: [Id],
  members: [Member<Id>],
  rules: Rules,
) -> Bool {
  turnover(outcome, ranking, members, rules) <= rules.turnover_limit
}

// An eligible member serves its minimum stay, if there's room for all such members.
spec fn keeps_stays<Id: Owned + Key>(
  outcome: Outcome<Id>,
  ranking: [Id],
  members: [Member<Id>],
  rules: Rules,
) -> Bool {
  if ranking.count(id => is_protected(members, id, rules)) <= rules.size {
    every id in ranking {
      if is_protected(members, id, rules) { is_in(outcome.members, id) }
    }
  }
}

// A new member comes back with 1 served, and one who stays with one more than before.
spec fn counts_service<Id: Owned + Key>(group: [Member<Id>], members: [Member<Id>]) -> Bool {
  every member in group {
    (is_in(members, member.id) or member.served == 1) and every earlier in members {
      if earlier.id == member.id { member.served == earlier.served + 1 }
    }
  }
}

// Each entry, exit and deferral is reported once, and nothing else is.
internal spec fn reports_each_once<Id: Owned + Key>(
  outcome: Outcome<Id>,
  ranking: [Id],
  members: [Member<Id>],
  rules: Rules,
) -> Bool {
  (every id: Id {
    outcome.entries.count(entry => entry.id == id) == Int(enters(id, members, outcome))
  })
    and (every id: Id {
      outcome.exits.count(exit => exit.id == id) == Int(leaves(id, members, outcome))
    })
    and (every deferral in outcome.deferrals { ranking.has(deferral.id) })
    and every at, id in ranking {
      outcome.deferrals.count(deferral => deferral.id == id) == Int(
        is_in(members, id) == is_in(outcome.members, id)
          and is_due(is_in(members, id), at + 1, rules)
      )
    }
}

internal spec fn reports_give_ranks<Id: Owned + Key>(outcome: Outcome<Id>, ranking: [Id]) -> Bool {
  (every entry in outcome.entries { has_rank(entry.id, entry.rank, ranking) })
    and (every exit in outcome.exits {
      if exit.rank is some(rank) {
        has_rank(exit.id, rank, ranking)
      } else {
        not ranking.has(exit.id)
      }
    })
    and every deferral in outcome.deferrals { has_rank(deferral.id, deferral.rank, ranking) }
}

// Each list of reports is best first. The exits that have no rank come last.
spec fn is_best_first<Id: Owned + Key>(outcome: Outcome<Id>) -> Bool {
  (every i, entry in outcome.entries {
    every j in 0..i { outcome.entries[j].rank < entry.rank }
  })
    and (every i, exit in outcome.exits {
      every j in 0..i {
        if exit.rank is some(rank) { outcome.exits[j].rank is some(better) and better < rank }
      }
    })
    and every i, deferral in outcome.deferrals {
      every j in 0..i { outcome.deferrals[j].rank < deferral.rank }
    }
}

// The rest are the words that the promises use.

internal spec fn is_in<Id: Owned + Key>(members: [Member<Id>], id: Id) -> Bool {
  any member in members { member.id == id }
}

spec fn enters<Id: Owned + Key>(id: Id, members: [Member<Id>], outcome: Outcome<Id>) -> Bool {
  not is_in(members, id) and is_in(outcome.members, id)
}

spec fn leaves<Id: Owned + Key>(id: Id, members: [Member<Id>], outcome: Outcome<Id>) -> Bool {
  is_in(members, id) and not is_in(outcome.members, id)
}

spec fn stays_out<Id: Owned + Key>(id: Id, members: [Member<Id>], outcome: Outcome<Id>) -> Bool {
  not is_in(members, id) and not is_in(outcome.members, id)
}

spec fn stays_unprotected<Id: Owned + Key>(
  id: Id,
  members: [Member<Id>],
  outcome: Outcome<Id>,
  rules: Rules,
) -> Bool {
  is_in(members, id) and is_in(outcome.members, id) and not is_protected(members, id, rules)
}

internal spec fn is_protected<Id: Owned + Key>(
  members: [Member<Id>],
  id: Id,
  rules: Rules,
) -> Bool {
  any member in members { member.id == id and member.served < rules.minimum_stay }
}

internal spec fn is_due(is_member: Bool, rank: Int, rules: Rules) -> Bool {
  if is_member { rank > rules.exit_rank } else { rank <= rules.entry_rank }
}

// The narrower side sets the margin.
spec fn margin(rules: Rules) -> Int {
  min(rules.size - rules.entry_rank, rules.exit_rank - rules.size)
}

// How many eligible members there's no room for.
spec fn surplus<Id: Owned + Key>(ranking: [Id], members: [Member<Id>], rules: Rules) -> Int {
  max(ranking.count(id => is_in(members, id)) - rules.size, 0)
}

// How many eligible members leave, besides those that there's no room for.
spec fn turnover<Id: Owned + Key>(
  outcome: Outcome<Id>,
  ranking: [Id],
  members: [Member<Id>],
  rules: Rules,
) -> Int {
  ranking.count(id => leaves(id, members, outcome)) - surplus(ranking, members, rules)
}

internal spec fn has_no_repeats<Id: Owned + Key>(members: [Member<Id>]) -> Bool {
  every i in 0..members.size {
    every j in 0..i { members[i].id != members[j].id }
  }
}

spec fn is_valid_group<Id: Owned + Key>(members: [Member<Id>]) -> Bool {
  has_no_repeats(members) and every member in members { 0 <= member.served < Int.max_value() }
}

internal spec fn is_valid_ranking<Id: Owned + Key>(ranking: [Id]) -> Bool {
  every i in 0..ranking.size {
    every j in 0..i { ranking[i] != ranking[j] }
  }
}

spec fn is_first_repeat<Id: Owned + Key>(at: Int, ranking: [Id]) -> Bool {
  0 <= at < ranking.size and is_valid_ranking(ranking[..at]) and ranking[..at].has(ranking[at])
}

spec fn is_first_fault<Id: Owned + Key>(at: Int, members: [Member<Id>]) -> Bool {
  0 <= at < members.size and is_valid_group(members[..at]) and not is_valid_group(members[..at + 1])
}

spec fn has_rank<Id: Owned + Key>(id: Id, rank: Int, ranking: [Id]) -> Bool {
  1 <= rank <= ranking.size and ranking[rank - 1] == id
}
