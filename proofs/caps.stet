// Lemmas that carry the claims about a group with caps over to ids and categories. As in
// proofs/rules.stet, each gets a search of its own.
part of tenure

// The outcome has the verdicts that the group gives to its items.
spec fn matches_group<Id: Owned + Key>(
  outcome: Outcome<Id>,
  ranking: [Id],
  members: [Member<Id>],
  rules: Rules,
  group: Group,
) -> Bool {
  opaque

  is_valid_ranking(ranking) and group.items.size == ranking.size and every at, id in ranking {
    is_in(members, id) == (group.items[at].standing != :outsider)
      and is_protected(members, id, rules) == (group.items[at].standing == :protected)
      and is_in(outcome.members, id) == group.items[at].verdict.is_in_group()
  }
}
