// Lemmas that prove update's harder promises, from those about positions in proofs/selection/.
//
// All of a function's claims share one search, and a user's proof fails if that's too long. So give
// a new promise a name in one of the promises files, prove it in a lemma here, which gets a search
// of its own, and cite that in a `by` on update's claim.
part of tenure

// The outcome has the verdicts that `decide` gives for these inputs.
spec fn is_outcome<Id: Owned + Key>(
  outcome: Outcome<Id>,
  ranking: [Id],
  members: [Member<Id>],
  rules: Rules,
) -> Bool {
  opaque

  standings = standings_for(ranking, members, rules)
  if not (selection.can_plan(standings, rules) and standings.size == ranking.size) { return false }

  verdicts = selection.decide(standings, rules)
  (every at, id in ranking {
    is_in(members, id) == (standings[at] != :outsider)
      and is_protected(members, id, rules) == (standings[at] == :protected)
      and is_in(outcome.members, id) == verdicts[at].is_in_group()
  })
    and ranking.count(id => is_in(members, id))
      == standings.count(standing => standing != :outsider)
    and ranking.count(id => leaves(id, members, outcome))
      == verdicts.count(verdict => verdict is :leaves(_))
    and matches_verdicts(ranking.size, outcome, ranking, verdicts)
}

proof fn moves_follow_ranks<Id: Owned + Key>(
  outcome: Outcome<Id>,
  ranking: [Id],
  members: [Member<Id>],
  rules: Rules,
) {
  require is_outcome(outcome, ranking, members, rules)

  claim entrants_outrank_leavers(outcome, ranking, members)
  claim best_outsiders_enter(outcome, ranking, members, rules)
  claim lowest_members_leave(outcome, ranking, members, rules)
  claim keeps_top_members(outcome, ranking, members, rules)

  standings = standings_for(ranking, members, rules)
  verdicts = selection.decide(standings, rules)
  selection.moves_follow_ranks(verdicts, standings, rules)
}

proof fn stays_are_served<Id: Owned + Key>(
  outcome: Outcome<Id>,
  ranking: [Id],
  members: [Member<Id>],
  rules: Rules,
) {
  require is_outcome(outcome, ranking, members, rules)

  claim keeps_stays(outcome, ranking, members, rules)

  standings = standings_for(ranking, members, rules)
  verdicts = selection.decide(standings, rules)
  selection.stays_are_served(verdicts, standings, rules)
  counts_match(
    ranking,
    standings,
    id => is_protected(members, id, rules),
    standing => standing == :protected,
  )
}

proof fn moves_are_due<Id: Owned + Key>(
  outcome: Outcome<Id>,
  ranking: [Id],
  members: [Member<Id>],
  rules: Rules,
) {
  require is_outcome(outcome, ranking, members, rules)

  claim keeps_all_if_none_is_due(outcome, ranking, members, rules)
  claim replaces_only_if_due(outcome, ranking, members, rules)
  claim defers_only_at_limit(outcome, ranking, members, rules)

  standings = standings_for(ranking, members, rules)
  verdicts = selection.decide(standings, rules)
  selection.moves_are_due(verdicts, standings, rules)
}

proof fn moves_have_true_reasons<Id: Owned + Key>(
  outcome: Outcome<Id>,
  ranking: [Id],
  members: [Member<Id>],
  rules: Rules,
) {
  require is_outcome(outcome, ranking, members, rules)

  claim entry_reasons_are_true(outcome, ranking, members, rules)
  claim exit_reasons_are_true(outcome, ranking, members, rules)

  standings = standings_for(ranking, members, rules)
  verdicts = selection.decide(standings, rules)
  selection.moves_have_true_reasons(verdicts, standings, rules)
  selection.moves_are_due(verdicts, standings, rules)
  selection.moves_follow_ranks(verdicts, standings, rules)
}

proof fn replacements_come_last<Id: Owned + Key>(
  outcome: Outcome<Id>,
  ranking: [Id],
  members: [Member<Id>],
  rules: Rules,
) {
  require is_outcome(outcome, ranking, members, rules)

  claim replaces_last(outcome)

  standings = standings_for(ranking, members, rules)
  verdicts = selection.decide(standings, rules)
  selection.replacements_come_last(verdicts, standings, rules)
}

proof fn deferrals_have_true_reasons<Id: Owned + Key>(
  outcome: Outcome<Id>,
  ranking: [Id],
  members: [Member<Id>],
  rules: Rules,
) {
  require is_outcome(outcome, ranking, members, rules)

  claim deferral_reasons_are_true(outcome, ranking, members, rules)
  claim entrants_have_room(outcome, ranking, members, rules)

  standings = standings_for(ranking, members, rules)
  verdicts = selection.decide(standings, rules)
  selection.deferrals_have_true_reasons(verdicts, standings, rules)
  room_matches(ranking, members, rules, standings)
}

// The standings describe the ranking, so there's room by one if there is by the other.
proof fn room_matches<Id: Owned + Key>(
  ranking: [Id],
  members: [Member<Id>],
  rules: Rules,
  standings: [Standing],
) {
  require standings.size == ranking.size
  require every at, id in ranking {
    is_in(members, id) == (standings[at] != :outsider)
      and is_protected(members, id, rules) == (standings[at] == :protected)
  }

  claim every rank in 1..=ranking.size {
    has_room_for(rank, ranking, members, rules) == selection.has_room_for(rank, standings, rules)
  }
}

// These two are for the reserves.

proof fn picks_are_distinct<Id: Owned + Key>(ranking: [Id], is_picked: fn(Id) -> Bool, most: Size) {
  require is_valid_ranking(ranking)

  spec picks = ranking.filter(is_picked).first_items(most)

  claim picks.all_distinct(id => id)
  claim every id in picks { ranking.has(id) and is_picked(id) }
}

proof fn filters_add_up<T: Exact>(items: [T], f: fn(T) -> Bool, g: fn(T) -> Bool) {
  require every item in items { f(item) != g(item) }
  claim items.filter(f).size + items.filter(g).size == items.size
}
