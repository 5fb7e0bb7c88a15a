// The terms for the claims in outcome.stet, which say how an outcome follows from the verdicts.
part of tenure

// The group has just the items that the verdicts put in it, best first, each with one more served.
spec fn lists_members<Id: Owned + Key>(
  group: [Member<Id>],
  ranking: [Id],
  verdicts: [Verdict],
  served: Map<Id, Served>,
) -> Bool {
  ranking.size == verdicts.size
    and group.size == verdicts.count(verdict => verdict.is_in_group())
    and has_no_repeats(group)
    and (every member in group { ranking.has(member.id) })
    and (every member in group { member.served == (served.get(member.id) else 0) + 1 })
    and (every at, id in ranking { is_in(group, id) == verdicts[at].is_in_group() })
    and group.map(member => member.id) == ranking.filter(id => is_in(group, id))
}

// As many reports as verdicts are of filling a place, and of shrinking.
spec fn counts_unlimited_moves<Id: Owned + Key>(outcome: Outcome<Id>, verdicts: [Verdict]) -> Bool {
  outcome.entries.count(entry => entry.reason == :vacancy)
      == verdicts.count(verdict => verdict is :enters(:vacancy))
    and outcome.exits.count(exit => exit.reason == :group_shrank)
      == verdicts.count(verdict => verdict is :leaves(:group_shrank))
}

spec fn is_marked<Id: Owned + Key>(id: Id, ranking: [Id], marks: [Bool]) -> Bool {
  any at, mark in marks { ranking.get(at) == id and mark }
}

// Each report has the id, the rank and the reason of one of the first `done` verdicts, unless it's
// the exit of an ineligible member.
spec fn matches_verdicts<Id: Owned + Key>(
  done: Int,
  outcome: Outcome<Id>,
  ranking: [Id],
  verdicts: [Verdict],
) -> Bool {
  ranking.size == verdicts.size
    and (every entry in outcome.entries {
      entry.rank <= done
        and has_rank(entry.id, entry.rank, ranking)
        and verdicts[entry.rank - 1] == :enters(entry.reason)
    })
    and (every exit in outcome.exits {
      if exit.rank is some(rank) {
        rank <= done
          and has_rank(exit.id, rank, ranking)
          and verdicts[rank - 1] == :leaves(exit.reason)
      } else {
        exit.reason == :ineligible and not ranking.has(exit.id)
      }
    })
    and every deferral in outcome.deferrals {
      deferral.rank <= done
        and has_rank(deferral.id, deferral.rank, ranking)
        and verdicts[deferral.rank - 1] is :stays_in(some(reason)) | :stays_out(some(reason))
        and reason == deferral.reason
    }
}

spec fn is_chosen<Id: Owned + Key>(id: Id, ranking: [Id], verdicts: [Verdict]) -> Bool {
  any at, verdict in verdicts { ranking.get(at) == id and verdict.is_in_group() }
}

// The outcome reports what the first `done` verdicts call for, and nothing else.
spec fn reports_first<Id: Owned + Key>(
  done: Int,
  outcome: Outcome<Id>,
  ranking: [Id],
  verdicts: [Verdict],
) -> Bool {
  ranking.size == verdicts.size
    and (every entry in outcome.entries { ranking.has(entry.id) })
    and (every exit in outcome.exits { ranking.has(exit.id) })
    and (every deferral in outcome.deferrals { ranking.has(deferral.id) })
    and every at, id in ranking {
      outcome.entries.count(entry => entry.id == id)
          == Int(at < done and verdicts[at] is :enters(_))
        and outcome.exits.count(exit => exit.id == id)
          == Int(at < done and verdicts[at] is :leaves(_))
        and outcome.deferrals.count(deferral => deferral.id == id)
          == Int(at < done and verdicts[at] is :stays_in(some(_)) | :stays_out(some(_)))
    }
}

// `eligible` and `served` are what reading the ranking and the members gives.
spec fn is_parsed<Id: Owned + Key + Copy>(
  eligible: Set<Id>,
  served: Map<Id, Served>,
  ranking: [Id],
  members: [Member<Id>],
) -> Bool {
  opaque

  eligible_ids(ranking) returns ids
    and identical(ids, eligible)
    and served_by_id(members) returns counts
    and identical(counts, served)
}

// Apart from its reserves, the outcome is the one that these verdicts give.
spec fn is_report_of<Id: Owned + Key + Copy>(
  verdicts: [Verdict],
  outcome: Outcome<Id>,
  ranking: [Id],
  members: [Member<Id>],
) -> Bool {
  opaque

  if not (verdicts.size == ranking.size <= max_list_size and members.size <= max_list_size) {
    return false
  }

  if not (is_valid_ranking(ranking) and has_no_repeats(members)) { return false }

  eligible_ids(ranking) returns eligible
    and served_by_id(members) returns served
    and is_joined(
      outcome,
      ranked_outcome(ranking, verdicts, served),
      ineligible_exits(members, eligible),
    )
}

spec fn is_joined<Id: Owned + Key>(
  outcome: Outcome<Id>,
  ranked: Outcome<Id>,
  ineligible: [Exit<Id>],
) -> Bool {
  outcome.members == ranked.members
    and outcome.entries == ranked.entries
    and outcome.exits == ranked.exits + ineligible
    and outcome.deferrals == ranked.deferrals
}

// The rest are shared by the lemmas for both functions.

spec fn standings_for<Id: Owned + Key>(
  ranking: [Id],
  members: [Member<Id>],
  rules: Rules,
) -> [Standing] {
  opaque

  ranking.map(id => {
    if is_protected(members, id, rules) {
      Standing.protected
    } else if is_in(members, id) {
      Standing.replaceable
    } else {
      Standing.outsider
    }
  })
}

proof fn counts_match<A: Exact, B: Exact>(a: [A], b: [B], f: fn(A) -> Bool, g: fn(B) -> Bool) {
  require a.size == b.size, every at in 0..a.size { f(a[at]) == g(b[at]) }
  claim a.count(f) == b.count(g)

  if a.size > 0 { counts_match(a[..a.size - 1], b[..b.size - 1], f, g) }
}
