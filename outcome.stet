// Puts the ids back on the verdicts, which makes the outcome. It's the same with and without caps.
//
// Nothing here may use `element`, or a program that says `must not panic` couldn't call `update`.
// So two lists that go together have a plain `require` on their sizes, which needs no search.
part of tenure

// `rules` is just for the claims.
fn outcome_of<Id: Owned + Key + Copy>(
  verdicts: [Verdict],
  take reserves: List<Id>,
  ranking: [Id],
  members: [Member<Id>],
  eligible: Set<Id>,
  served: Map<Id, Served>,
  rules: Rules,
) -> Outcome<Id> {
  require verdicts.size == ranking.size
  proved require is_valid_ranking(ranking) and has_no_repeats(members)
  proved require every id: Id { eligible.has(id) == ranking.has(id) }
  proved require selection.defers_who_is_due(verdicts, rules)
  proved require every at, id in ranking {
    is_in(members, id) == (verdicts[at] is :stays_in(_) | :leaves(_))
  }

  claim result.reserves == reserves
  claim lists_members(result.members, ranking, verdicts, served)
  claim matches_verdicts(ranking.size, result, ranking, verdicts)
  claim counts_unlimited_moves(result, verdicts)
  claim reports_each_once(result, ranking, members, rules)
  claim reports_give_ranks(result, ranking)
  claim is_best_first(result)
  claim lists_ineligible_last(result, ranking, members)
  claim if is_parsed(eligible, served, ranking, members) {
    is_report_of(verdicts, result, ranking, members)
  }

  var outcome = ranked_outcome(ranking, verdicts, served)
  outcome.exits.append(ineligible_exits(members, eligible))
  outcome.reserves = reserves
  outcome
}

// Returns the new members, and the reports on the eligible items. It has no reserves yet.
fn ranked_outcome<Id: Owned + Key + Copy>(
  ranking: [Id],
  verdicts: [Verdict],
  served: Map<Id, Served>,
) -> Outcome<Id> {
  require verdicts.size == ranking.size
  proved require is_valid_ranking(ranking)

  claim lists_members(result.members, ranking, verdicts, served)
  claim matches_verdicts(ranking.size, result, ranking, verdicts)
  claim counts_unlimited_moves(result, verdicts)
  claim is_best_first(result)
  claim reports_first(ranking.size, result, ranking, verdicts)

  var outcome = Outcome<Id> { members: [], reserves: [], entries: [], exits: [], deferrals: [] }
  for at, verdict in verdicts {
    invariant every member in outcome.members { ranking.has(member.id) }
    invariant every i, id in ranking {
      is_in(outcome.members, id) == (i < at and verdicts[i].is_in_group())
    }

    invariant outcome.members.map(member => member.id)
      == ranking[..at].filter(id => is_chosen(id, ranking, verdicts))
    invariant matches_verdicts(at, outcome, ranking, verdicts)
    invariant is_best_first(outcome)

    // Without this, the proof's search takes over a minute.
    invariant reports_first(at, outcome, ranking, verdicts)

    id = ranking[at]
    rank = at + 1
    if verdict.is_in_group() {
      outcome.members.push(Member { id, served: (served.get(id) else 0) + 1 })
    }

    match verdict {
      :enters(reason) => outcome.entries.push(Entry { id, rank, reason })
      :leaves(reason) => outcome.exits.push(Exit { id, rank, reason })
      :stays_in(some(reason)) | :stays_out(some(reason)) => {
        outcome.deferrals.push(Deferral { id, rank, reason })
      }
      :stays_in(none) | :stays_out(none) => {}
    }
  }

  proof filter_same(
    ranking,
    id => is_chosen(id, ranking, verdicts),
    id => is_in(outcome.members, id),
  )
  outcome
}

fn ineligible_exits<Id: Owned + Key + Copy>(
  members: [Member<Id>],
  eligible: Set<Id>,
) -> List<Exit<Id>> {
  proved require has_no_repeats(members)

  claim every id: Id {
    result.count(exit => exit.id == id) == Int(is_in(members, id) and not eligible.has(id))
  }

  claim result.map(exit => exit.id)
    == members.filter(member => not eligible.has(member.id)).map(member => member.id)
  claim every exit in result {
    exit.rank is none and exit.reason == :ineligible and not eligible.has(exit.id)
  }

  var exits = List<Exit<Id>>()
  for member in members {
    if not eligible.has(member.id) {
      exits.push(Exit { id: member.id, rank: none, reason: :ineligible })
    }
  }

  exits
}

// Returns the best of the items that may be reserves. `may_be_reserve` is in the ranking's order.
fn reserves_of<Id: Owned + Key + Copy>(
  ranking: [Id],
  may_be_reserve: [Bool],
  reserve_size: Size,
) -> List<Id> {
  require may_be_reserve.size == ranking.size

  claim if is_valid_ranking(ranking) {
    result == ranking.filter(id => is_marked(id, ranking, may_be_reserve)).first_items(reserve_size)
  }

  var reserves = List<Id>()
  for at, id in ranking {
    // These are the reserves among the items above this one.
    invariant if is_valid_ranking(ranking) {
      reserves
        == ranking[..at]
          .filter(other => is_marked(other, ranking, may_be_reserve))
          .first_items(reserve_size)
    }

    if may_be_reserve[at] and reserves.size < reserve_size { reserves.push(id) }
  }

  reserves
}
