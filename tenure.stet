// Updates a top group from a new ranking, without letting its borderline members flicker.

pub module

must only panic explicitly

import ./reasons
import ./selection { Standing, Verdict }

part caps
part outcome
part promises
part promises_with_caps
part promises_without_caps
part proofs/tenure/outcome
part proofs/tenure/update
part proofs/tenure/update_with_caps
part proofs/tenure/loose_caps
part proofs/tenure/with_and_without_rebalancing

// Ranks count from 1, and have to satisfy entry_rank <= size <= exit_rank. They only stop flicker
// if neither of them equals `size`.
pub data Rules {
  // How many members the group should have.
  size: Size,
  // An outsider at this rank or better is due to enter.
  entry_rank: Size,
  // A member ranked worse than this is due to leave.
  exit_rank: Size,
  // The most eligible members that one update may replace.
  turnover_limit: Size,
  // The most items that the reserve list may have.
  reserve_size: Size,
  // An eligible member can't be replaced until it has served this many updates.
  minimum_stay: Size = 0,
}

// `served` counts the updates in a row that have chosen this member, so it's 1 for a new one.
pub data Member<Id: Owned> { id: Id, served: Int }

pub data Outcome<Id: Owned> {
  // The new group, best first. Pass it to the next update as it is.
  members: List<Member<Id>>,
  // The best eligible items outside the new group, best first. They may have only just left it.
  reserves: List<Id>,
  // These are best first too. The exits end with the ineligible members, in the order given.
  entries: List<Entry<Id>>,
  exits: List<Exit<Id>>,
  deferrals: List<Deferral<Id>>,
}

pub data Entry<Id: Owned> { id: Id, rank: Int, reason: EntryReason }

// An ineligible member has no rank.
pub data Exit<Id: Owned> { id: Id, rank: Int?, reason: ExitReason }

// An outsider who was due to enter and didn't, or a member who was due to leave and didn't.
pub data Deferral<Id: Owned> { id: Id, rank: Int, reason: DeferralReason }

pub type EntryReason = reasons.EntryReason
pub type ExitReason = reasons.ExitReason
pub type DeferralReason = reasons.DeferralReason

// Each number is an index into the list that was passed, counted from 0.
pub type Problem =
  | ranks_out_of_order
  | repeated_in_ranking(Int)
  | repeated_in_members(Int)
  | served_out_of_range(Int)

Problem is Shown {
  fn text(self) -> Text {
    match self {
      :ranks_out_of_order => "the rules need entry_rank <= size <= exit_rank"
      :repeated_in_ranking(at) => "ranking[{at}] repeats an earlier id"
      :repeated_in_members(at) => "members[{at}] repeats an earlier id"
      :served_out_of_range(at) => "members[{at}].served is negative, or too large to add 1 to"
    }
  }
}

// Chooses the next group. `ranking` lists every eligible item, best first, so a member that isn't
// in it is ineligible. `members` is the current group, in any order.
pub fn update<Id: Owned + Key + Copy>(
  ranking: [Id],
  members: [Member<Id>],
  rules: Rules,
) -> Outcome<Id> fails Problem {
  // The other claims say nothing of a call that panics or never ends.
  claim never panics
  claim terminates

  // These are in promises.stet.
  claim succeeds == is_valid_input(ranking, members, rules)
  claim if fails problem { is_first_problem(problem, ranking, members, rules) }
  claim if succeeds { is_full_group(result.members, ranking, rules) }
  claim if succeeds { keeps_turnover_limit(result, ranking, members, rules) }
  claim if succeeds { keeps_stays(result, ranking, members, rules) } by {
    stays_are_served(result, ranking, members, rules)
  }

  claim if succeeds { counts_service(result.members, members) }
  claim if succeeds { reports_each_once(result, ranking, members, rules) }
  claim if succeeds { reports_give_ranks(result, ranking) }
  claim if succeeds { is_best_first(result) }

  // These are in promises_without_caps.stet. A lemma that one cites also serves those below it.
  claim if succeeds { entrants_outrank_leavers(result, ranking, members) } by {
    moves_follow_ranks(result, ranking, members, rules)
  }

  claim if succeeds { best_outsiders_enter(result, ranking, members, rules) }
  claim if succeeds { lowest_members_leave(result, ranking, members, rules) }
  claim if succeeds { keeps_top_members(result, ranking, members, rules) }
  claim if succeeds { keeps_all_if_none_is_due(result, ranking, members, rules) }
  claim if succeeds { replaces_only_if_due(result, ranking, members, rules) } by {
    moves_are_due(result, ranking, members, rules)
  }

  claim if succeeds { keeps_margin(result, ranking, members, rules) }
  claim if succeeds { defers_only_at_limit(result, ranking, members, rules) }
  claim if succeeds { reserves_are_best(result, ranking, rules) }
  claim if succeeds { reserves_are_usable(result, ranking, rules) } by {
    picks_are_distinct(ranking, id => not is_in(result.members, id), rules.reserve_size)
    filters_add_up(ranking, id => is_in(result.members, id), id => not is_in(result.members, id))
  }

  claim if succeeds { lists_ineligible_last(result, ranking, members) }
  claim if succeeds { entry_reasons_are_true(result, ranking, members, rules) } by {
    moves_have_true_reasons(result, ranking, members, rules)
  }

  claim if succeeds { exit_reasons_are_true(result, ranking, members, rules) }
  claim if succeeds { hides_no_replacement(result, ranking, members, rules) }
  claim if succeeds { replaces_last(result) } by {
    replacements_come_last(result, ranking, members, rules)
  }

  claim if succeeds { deferral_reasons_are_true(result, ranking, members, rules) } by {
    deferrals_have_true_reasons(result, ranking, members, rules)
  }

  claim if succeeds { entrants_have_room(result, ranking, members, rules) }

  // This lets update_with_caps be compared with update.
  claim if succeeds { is_uncapped(result, ranking, members, rules) }

  // Otherwise, even a group that's just the top of the ranking would have changes due.
  if not (rules.entry_rank <= rules.size <= rules.exit_rank) { fail :ranks_out_of_order }

  eligible = eligible_ids(ranking)
  served = served_by_id(members)
  standings = ranking.map(id => standing_of(served.get(id), rules))
  verdicts = selection.decide(standings, rules)
  is_outside = verdicts.map(verdict => not verdict.is_in_group())
  reserves = reserves_of(ranking, is_outside, rules.reserve_size)
  outcome = outcome_of(verdicts, reserves, ranking, members, eligible, served, rules)

  proof filter_same(
    ranking,
    id => is_marked(id, ranking, is_outside),
    id => not is_in(outcome.members, id),
  )
  prove every at, id in ranking { is_in(members, id) == (standings[at] != :outsider) }
  prove every at, id in ranking {
    is_protected(members, id, rules) == (standings[at] == :protected)
  }

  prove ranking.count(id => is_in(members, id))
    == standings.count(standing => standing != :outsider)
  proof counts_match(
    ranking,
    verdicts,
    id => leaves(id, members, outcome),
    verdict => verdict is :leaves(_),
  )
  prove standings == standings_for(ranking, members, rules)

  // The lemmas that the claims cite all start from this.
  prove is_outcome(outcome, ranking, members, rules)
  outcome
}

// A count of updates that one more can be added to.
type Served = Int where 0 <= it < Int.max_value()

fn standing_of(served: Served?, rules: Rules) -> Standing {
  updates = served else return :outsider
  if updates < rules.minimum_stay { :protected } else { :replaceable }
}

// An id that's listed twice has two ranks, and could take two places.
fn eligible_ids<Id: Owned + Key + Copy>(ranking: [Id]) -> Set<Id> fails Problem {
  claim succeeds == is_valid_ranking(ranking)
  claim if fails {
    fails :repeated_in_ranking(at) and is_first_repeat(at, ranking)
  }

  claim if succeeds {
    every id: Id { result.has(id) == ranking.has(id) }
  }

  var ids = Set<Id>()
  for at, id in ranking {
    invariant every other: Id { ids.has(other) == ranking[..at].has(other) }

    if ids.has(id) { fail :repeated_in_ranking(at) }
    ids.add(id)
  }

  ids
}

fn served_by_id<Id: Owned + Key + Copy>(members: [Member<Id>]) -> Map<Id, Served> fails Problem {
  claim succeeds == is_valid_group(members)
  claim if fails problem {
    match problem {
      :repeated_in_members(at) =>
        is_first_fault(at, members) and is_in(members[..at], members[at].id)
      :served_out_of_range(at) =>
        is_first_fault(at, members) and not is_in(members[..at], members[at].id)
      else => false
    }
  }

  claim if succeeds {
    every id: Id { result.has(id) == is_in(members, id) }
  }

  claim if succeeds {
    every member in members { result.get(member.id) == member.served }
  }

  var served = Map<Id, Served>()
  for at, member in members {
    // The map holds just the members before this one.
    invariant every id: Id { served.has(id) == is_in(members[..at], id) }

    if served.has(member.id) { fail :repeated_in_members(at) }
    served[member.id] = Served.of(member.served) else fail :served_out_of_range(at)
  }

  served
}
