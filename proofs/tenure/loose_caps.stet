// Terms and lemmas that compare an update whose caps are all above the size with one that has none.
// proofs/capped/loose_caps.stet shows that their verdicts are the same.
part of tenure

// The outcome is the one that `update` gives for these inputs. Both functions claim this, so that
// proved.stet can compare them.
internal spec fn is_uncapped<Id: Owned + Key + Copy>(
  outcome: Outcome<Id>,
  ranking: [Id],
  members: [Member<Id>],
  rules: Rules,
) -> Bool {
  opaque

  standings = standings_for(ranking, members, rules)
  if not (selection.can_plan(standings, rules) and standings.size == ranking.size) { return false }

  is_report_of(selection.decide(standings, rules), outcome, ranking, members)
    and reserves_are_best(outcome, ranking, rules)
}

proof fn reserves_are_the_same<Id: Owned + Key>(chosen: [Member<Id>], ranking: [Id], group: Group) {
  require holds_just(chosen, ranking, group)

  spec marks = group.reserve_marks()

  claim if group.has_room_everywhere() {
    ranking.filter(id => is_marked(id, ranking, marks))
      == ranking.filter(id => not is_in(chosen, id))
  } by {
    filter_same(ranking, id => is_marked(id, ranking, marks), id => not is_in(chosen, id))
  }
}
