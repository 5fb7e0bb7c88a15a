// Updates a top group from a new ranking, without letting its borderline members flicker.

pub module

must only panic explicitly

import ./reasons
import ./selection { Standing, Verdict }

part caps, proofs/caps, proofs/rules, proofs/switch, proofs/tenure

// Ranks count from 1, and have to satisfy entry_rank <= size <= exit_rank. They only stop flicker
// if neither of them equals `size`.
pub data Rules {
  // How many members the group should have.
  size: Size,
  // An outsider at this rank or better is due to enter.
  entry_rank: Size,
  // A member ranked worse than this is due to leave.
  exit_rank: Size,
  // The most eligible members that one update may replace.
  turnover_limit: Size,
  // The most items that the reserve list may have.
  reserve_size: Size,
  // An eligible member can't be replaced until it has served this many updates.
  minimum_stay: Size = 0,
}

// `served` counts the updates in a row that have chosen this member, so it's 1 for a new one.
pub data Member<Id: Owned> { id: Id, served: Int }

pub data Outcome<Id: Owned> {
  // The new group, best first. Pass it to the next update as it is.
  members: List<Member<Id>>,
  // The best eligible items outside the new group, best first. They may have only just left it.
  reserves: List<Id>,
  // These are best first too. The exits end with the ineligible members, in the order given.
  entries: List<Entry<Id>>,
  exits: List<Exit<Id>>,
  deferrals: List<Deferral<Id>>,
}

pub data Entry<Id: Owned> { id: Id, rank: Int, reason: EntryReason }

// An ineligible member has no rank.
pub data Exit<Id: Owned> { id: Id, rank: Int?, reason: ExitReason }

// An outsider who was due to enter and didn't, or a member who was due to leave and didn't.
pub data Deferral<Id: Owned> { id: Id, rank: Int, reason: DeferralReason }

pub type EntryReason = reasons.EntryReason
pub type ExitReason = reasons.ExitReason
pub type DeferralReason = reasons.DeferralReason

// Each number is an index into the list that was passed, counted from 0.
pub type Problem =
  | ranks_out_of_order
  | repeated_in_ranking(Int)
  | repeated_in_members(Int)
  | served_out_of_range(Int)

Problem is Shown {
  fn text(self) -> Text {
    match self {
      :ranks_out_of_order => "the rules need entry_rank <= size <= exit_rank"
      :repeated_in_ranking(at) => "ranking[{at}] repeats an earlier id"
      :repeated_in_members(at) => "members[{at}] repeats an earlier id"
      :served_out_of_range(at) => "members[{at}].served is negative, or too large to add 1 to"
    }
  }
}

// Chooses the next group. `ranking` lists every eligible item, best first, so a member that isn't
// in it is ineligible. `members` is the current group, in any order.
pub fn update<Id: Owned + Key + Copy>(
  ranking: [Id],
  members: [Member<Id>],
  rules: Rules,
) -> Outcome<Id> fails Problem {
  // How many eligible members leave, how many there's no room for, and how many places are empty.
  spec leavers = ranking.count(id => leaves(id, members, result))
  spec surplus = max(ranking.count(id => is_in(members, id)) - rules.size, 0)
  spec vacancies = max(min(rules.size, ranking.size) - ranking.count(id => is_in(members, id)), 0)
  spec is_at_limit = leavers == rules.turnover_limit + surplus

  // The other claims say nothing of a call that panics or never ends.
  claim never panics
  claim terminates

  claim succeeds
    == (rules.entry_rank <= rules.size <= rules.exit_rank
      and is_valid_ranking(ranking)
      and is_valid_group(members))

  // A problem names the first fault: in the rules, or else the ranking, or else the members.
  claim (fails :ranks_out_of_order) == not (rules.entry_rank <= rules.size <= rules.exit_rank)
  claim if fails :repeated_in_ranking(at) { is_first_repeat(at, ranking) }
  claim if fails :repeated_in_members(at) {
    is_valid_ranking(ranking)
      and is_first_fault(at, members)
      and is_in(members[..at], members[at].id)
  }

  claim if fails :served_out_of_range(at) {
    is_valid_ranking(ranking)
      and is_first_fault(at, members)
      and not is_in(members[..at], members[at].id)
  }

  // The group is as full as it can be, of different items that are all eligible.
  claim if succeeds { result.members.size == min(rules.size, ranking.size) }
  claim if succeeds { has_no_repeats(result.members) }
  claim if succeeds {
    every member in result.members { ranking.has(member.id) }
  }

  // The group is listed best first.
  claim if succeeds {
    result.members.map(member => member.id) == ranking.filter(id => is_in(result.members, id))
  }

  claim if succeeds { leavers <= rules.turnover_limit + surplus }

  // Everyone who enters ranks above every eligible member who leaves.
  claim if succeeds {
    every i, leaver in ranking {
      every j, entrant in ranking {
        if leaves(leaver, members, result) and enters(entrant, members, result) { j < i }
      }
    }
  } by {
    moves_follow_ranks(result, ranking, members, rules)
  }

  // Only the best outsiders enter, and only from within the top `size`.
  claim if succeeds {
    every i, entrant in ranking {
      if enters(entrant, members, result) {
        i + 1 <= rules.size and every j in 0..i {
          is_in(members, ranking[j]) or is_in(result.members, ranking[j])
        }
      }
    }
  }

  // The lowest members are the ones who leave, and protected ones go last.
  claim if succeeds {
    every i, leaver in ranking {
      every j, kept in ranking {
        if leaves(leaver, members, result)
            and is_in(members, kept)
            and is_in(result.members, kept) {
          if is_protected(members, leaver, rules) == is_protected(members, kept, rules) {
            j < i
          } else {
            is_protected(members, kept, rules)
          }
        }
      }
    }
  }

  // A member within the top `size` is never replaced. It leaves only if the group has to shrink.
  claim if succeeds {
    every at, id in ranking {
      if at + 1 <= rules.size and leaves(id, members, result) {
        surplus > 0 and every other in ranking { not enters(other, members, result) }
      }
    }
  }

  // An eligible member serves its minimum stay, if there's room for all such members.
  claim if succeeds and ranking.count(id => is_protected(members, id, rules)) <= rules.size {
    every id in ranking {
      if is_protected(members, id, rules) { is_in(result.members, id) }
    }
  } by {
    stays_are_served(result, ranking, members, rules)
  }

  // A new member comes back with 1 served, and one who stays with one more than before.
  claim if succeeds {
    every member in result.members {
      if not is_in(members, member.id) { member.served == 1 }
    }
  }

  claim if succeeds {
    every earlier in members {
      every member in result.members {
        if member.id == earlier.id { member.served == earlier.served + 1 }
      }
    }
  }

  // If there's room, and nobody has crossed the entry or the exit rank, no eligible member leaves.
  claim if succeeds
      and surplus == 0
      and every at, id in ranking { not is_due(is_in(members, id), at + 1, rules) } {
    every id in ranking {
      if is_in(members, id) { is_in(result.members, id) }
    }
  }

  // However many others are due, nobody gives way to an outsider unless one of the two is due.
  claim if succeeds {
    every i, leaver in ranking {
      every j, entrant in ranking {
        if leaves(leaver, members, result) and enters(entrant, members, result) {
          is_due(true, i + 1, rules) or is_due(false, j + 1, rules)
        }
      }
    }
  } by {
    moves_are_due(result, ranking, members, rules)
  }

  // So a small difference never costs a member its place. The narrower side sets the margin.
  claim if succeeds {
    every i, leaver in ranking {
      every j, entrant in ranking {
        if leaves(leaver, members, result) and enters(entrant, members, result) {
          i - j > min(rules.size - rules.entry_rank, rules.exit_rank - rules.size)
        }
      }
    }
  }

  // The turnover limit is used up before a replacement is put off, if a member could make way.
  claim if succeeds {
    every i, member in ranking {
      every j, outsider in ranking {
        if is_in(members, member)
            and is_in(result.members, member)
            and not is_protected(members, member, rules)
            and i + 1 > rules.size
            and not is_in(members, outsider)
            and not is_in(result.members, outsider)
            and (is_due(true, i + 1, rules) or is_due(false, j + 1, rules)) {
          is_at_limit
        }
      }
    }
  }

  // The reserves are the best items outside the new group, in order.
  claim if succeeds {
    result.reserves
      == ranking.filter(id => not is_in(result.members, id)).first_items(rules.reserve_size)
  }

  // So a caller can fill any place from them: none is ineligible, already a member or repeated.
  claim if succeeds {
    result.reserves.all_distinct(id => id)
      and every id in result.reserves { ranking.has(id) and not is_in(result.members, id) }
  } by {
    picks_are_distinct(ranking, id => not is_in(result.members, id), rules.reserve_size)
  }

  claim if succeeds {
    result.reserves.size == min(rules.reserve_size, ranking.size - result.members.size)
  } by {
    filters_add_up(ranking, id => is_in(result.members, id), id => not is_in(result.members, id))
  }

  // Each entry, exit and deferral is reported once, and nothing else is.
  claim if succeeds {
    every id: Id {
      result.entries.count(entry => entry.id == id) == Int(enters(id, members, result))
    }
  }

  claim if succeeds {
    every id: Id {
      result.exits.count(exit => exit.id == id) == Int(leaves(id, members, result))
    }
  }

  claim if succeeds {
    (every deferral in result.deferrals { ranking.has(deferral.id) }) and every at, id in ranking {
      result.deferrals.count(deferral => deferral.id == id) == Int(
        is_in(members, id) == is_in(result.members, id)
          and is_due(is_in(members, id), at + 1, rules)
      )
    }
  }

  // Each report gives its item's rank, and each list of them is best first.
  claim if succeeds {
    every entry in result.entries { has_rank(entry.id, entry.rank, ranking) }
  }

  claim if succeeds {
    every exit in result.exits {
      if exit.rank is some(rank) {
        has_rank(exit.id, rank, ranking)
      } else {
        not ranking.has(exit.id)
      }
    }
  }

  claim if succeeds {
    every deferral in result.deferrals { has_rank(deferral.id, deferral.rank, ranking) }
  }

  claim if succeeds { is_best_first(result) }

  // The exits end with the ineligible members, in the order given.
  claim if succeeds {
    ineligible = members.filter(member => not ranking.has(member.id)).map(member => member.id)
    result.exits.last_items(ineligible.size).map(exit => exit.id) == ineligible
  }

  // The reason for each entry and exit is true, as its explanation words it.
  claim if succeeds {
    every entry in result.entries {
      match entry.reason {
        :vacancy => vacancies > 0
        :reached_entry_rank => entry.rank <= rules.entry_rank
        :best_outsider => entry.rank > rules.entry_rank
          and any at, id in ranking { leaves(id, members, result) and at + 1 > rules.exit_rank }
        :rebalanced => false
      }
    }
  } by {
    moves_have_true_reasons(result, ranking, members, rules)
  }

  claim if succeeds {
    every exit in result.exits {
      match exit.reason {
        :ineligible => not ranking.has(exit.id)
        :group_shrank => exit.rank is not none and surplus > 0
        :past_exit_rank => exit.rank is some(rank) and rank > rules.exit_rank
        :displaced => exit.rank is some(rank)
          and rank <= rules.exit_rank
          and any at, id in ranking {
            enters(id, members, result) and at + 1 <= rules.entry_rank and at + 1 < rank
          }
        :category_over_cap => false
      }
    }
  }

  // No replacement is passed off as filling an empty place or as shrinking, which have no limit.
  claim if succeeds {
    result.entries.count(entry => entry.reason == :vacancy) == vacancies
  }

  claim if succeeds {
    result.exits.count(exit => exit.reason == :group_shrank) == surplus
  }

  // The best entrants take the empty places, and the lowest leavers are the ones without room.
  claim if succeeds {
    every filler in result.entries {
      every entry in result.entries {
        if filler.reason == :vacancy and entry.reason != :vacancy { filler.rank < entry.rank }
      }
    }
  } by {
    replacements_come_last(result, ranking, members, rules)
  }

  claim if succeeds {
    every cut in result.exits {
      every exit in result.exits {
        if cut.reason == :group_shrank and exit.reason is :past_exit_rank | :displaced {
          cut.rank is some(lower) and exit.rank is some(rank) and rank < lower
        }
      }
    }
  }

  // The reason for each deferral is true. A limit of `size` never holds anyone up.
  claim if succeeds {
    every deferral in result.deferrals {
      match deferral.reason {
        :entry_over_limit => not is_in(members, deferral.id)
          and is_at_limit
          and rules.turnover_limit < rules.size
          and has_room_for(deferral.rank, ranking, members, rules)
        :entry_behind_stay => not is_in(members, deferral.id)
          and not has_room_for(deferral.rank, ranking, members, rules)
          and any at, id in ranking {
            at + 1 > rules.size and is_protected(members, id, rules) and is_in(result.members, id)
          }
        :exit_over_limit => is_in(members, deferral.id)
          and not is_protected(members, deferral.id, rules)
          and is_at_limit
          and rules.turnover_limit < rules.size
        :exit_within_stay => is_protected(members, deferral.id, rules)
        :entry_category_full | :exit_no_replacement => false
      }
    }
  } by {
    deferrals_have_true_reasons(result, ranking, members, rules)
  }

  // Nobody enters unless there's room for it.
  claim if succeeds {
    every at, id in ranking {
      if enters(id, members, result) { has_room_for(at + 1, ranking, members, rules) }
    }
  }

  // This lets update_with_caps be compared with update.
  claim if succeeds { is_uncapped(result, ranking, members, rules) }

  // Otherwise, even a group that's just the top of the ranking would have changes due.
  if not (rules.entry_rank <= rules.size <= rules.exit_rank) { fail :ranks_out_of_order }

  eligible = eligible_ids(ranking)
  served = served_by_id(members)
  standings = ranking.map(id => standing_of(served.get(id), rules))
  verdicts = selection.decide(standings, rules)
  var outcome = outcome_of(ranking, verdicts, served, rules.reserve_size)
  outcome.exits.append(ineligible_exits(members, eligible))

  prove every at, id in ranking { is_in(members, id) == (standings[at] != :outsider) }
  prove every at, id in ranking {
    is_protected(members, id, rules) == (standings[at] == :protected)
  }

  prove ranking.count(id => is_in(members, id))
    == standings.count(standing => standing != :outsider)
  proof counts_match(
    ranking,
    verdicts,
    id => leaves(id, members, outcome),
    verdict => verdict is :leaves(_),
  )
  prove standings == standings_for(ranking, members, rules)

  // The lemmas that the claims cite all start from this.
  prove is_outcome(outcome, ranking, members, rules)
  outcome
}

// Puts the ids back on the verdicts.
fn outcome_of<Id: Owned + Key + Copy>(
  ranking: [Id],
  verdicts: [Verdict],
  served: Map<Id, Served>,
  reserve_size: Size,
) -> Outcome<Id> {
  // Without the plain one, a program that calls update_with_caps can't be released.
  require verdicts.size == ranking.size
  proved require verdicts.size == ranking.size and is_valid_ranking(ranking)

  claim result.members.size == verdicts.count(verdict => verdict.is_in_group())
  claim has_no_repeats(result.members)
  claim every member in result.members { ranking.has(member.id) }
  claim every at, id in ranking { is_in(result.members, id) == verdicts[at].is_in_group() }
  claim every member in result.members { member.served == (served.get(member.id) else 0) + 1 }
  claim result.members.map(member => member.id) == ranking.filter(id => is_in(result.members, id))
  claim result.reserves
    == ranking.filter(id => not is_in(result.members, id)).first_items(reserve_size)
  claim matches_verdicts(ranking.size, result, ranking, verdicts)
  claim result.entries.count(entry => entry.reason == :vacancy)
    == verdicts.count(verdict => verdict is :enters(:vacancy))
  claim result.exits.count(exit => exit.reason == :group_shrank)
    == verdicts.count(verdict => verdict is :leaves(:group_shrank))
  claim is_best_first(result)
  claim reports_first(ranking.size, result, ranking, verdicts)

  var outcome = Outcome<Id> { members: [], reserves: [], entries: [], exits: [], deferrals: [] }
  for at, verdict in verdicts {
    invariant every member in outcome.members { ranking.has(member.id) }
    invariant every i, id in ranking {
      is_in(outcome.members, id) == (i < at and verdicts[i].is_in_group())
    }

    invariant outcome.members.map(member => member.id)
      == ranking[..at].filter(id => is_chosen(id, ranking, verdicts))
    invariant outcome.reserves
      == ranking[..at].filter(id => not is_chosen(id, ranking, verdicts)).first_items(reserve_size)

    invariant matches_verdicts(at, outcome, ranking, verdicts)
    invariant is_best_first(outcome)

    // Without this, the proof's search takes over a minute.
    invariant reports_first(at, outcome, ranking, verdicts)

    id = ranking[at]
    rank = at + 1
    if verdict.is_in_group() {
      outcome.members.push(Member { id, served: (served.get(id) else 0) + 1 })
    } else if outcome.reserves.size < reserve_size {
      outcome.reserves.push(id)
    }

    match verdict {
      :enters(reason) => outcome.entries.push(Entry { id, rank, reason })
      :leaves(reason) => outcome.exits.push(Exit { id, rank, reason })
      :stays_in(some(reason)) | :stays_out(some(reason)) => {
        outcome.deferrals.push(Deferral { id, rank, reason })
      }
      :stays_in(none) | :stays_out(none) => {}
    }
  }

  proof filter_same(
    ranking,
    id => is_chosen(id, ranking, verdicts),
    id => is_in(outcome.members, id),
  )
  proof filter_same(
    ranking,
    id => not is_chosen(id, ranking, verdicts),
    id => not is_in(outcome.members, id),
  )
  outcome
}

fn ineligible_exits<Id: Owned + Key + Copy>(
  members: [Member<Id>],
  eligible: Set<Id>,
) -> List<Exit<Id>> {
  proved require has_no_repeats(members)

  claim every id: Id {
    result.count(exit => exit.id == id) == Int(is_in(members, id) and not eligible.has(id))
  }

  claim result.map(exit => exit.id)
    == members.filter(member => not eligible.has(member.id)).map(member => member.id)
  claim every exit in result {
    exit.rank is none and exit.reason == :ineligible and not eligible.has(exit.id)
  }

  var exits = List<Exit<Id>>()
  for member in members {
    if not eligible.has(member.id) {
      exits.push(Exit { id: member.id, rank: none, reason: :ineligible })
    }
  }

  exits
}

// A count of updates that one more can be added to.
type Served = Int where 0 <= it < Int.max_value()

fn standing_of(served: Served?, rules: Rules) -> Standing {
  updates = served else return :outsider
  if updates < rules.minimum_stay { :protected } else { :replaceable }
}

// An id that's listed twice has two ranks, and could take two places.
fn eligible_ids<Id: Owned + Key + Copy>(ranking: [Id]) -> Set<Id> fails Problem {
  claim succeeds == is_valid_ranking(ranking)
  claim if fails {
    fails :repeated_in_ranking(at) and is_first_repeat(at, ranking)
  }

  claim if succeeds {
    every id: Id { result.has(id) == ranking.has(id) }
  }

  var ids = Set<Id>()
  for at, id in ranking {
    invariant every other: Id { ids.has(other) == ranking[..at].has(other) }

    if ids.has(id) { fail :repeated_in_ranking(at) }
    ids.add(id)
  }

  ids
}

fn served_by_id<Id: Owned + Key + Copy>(members: [Member<Id>]) -> Map<Id, Served> fails Problem {
  claim succeeds == is_valid_group(members)
  claim if fails problem {
    match problem {
      :repeated_in_members(at) =>
        is_first_fault(at, members) and is_in(members[..at], members[at].id)
      :served_out_of_range(at) =>
        is_first_fault(at, members) and not is_in(members[..at], members[at].id)
      else => false
    }
  }

  claim if succeeds {
    every id: Id { result.has(id) == is_in(members, id) }
  }

  claim if succeeds {
    every member in members { result.get(member.id) == member.served }
  }

  var served = Map<Id, Served>()
  for at, member in members {
    // The map holds just the members before this one.
    invariant every id: Id { served.has(id) == is_in(members[..at], id) }

    if served.has(member.id) { fail :repeated_in_members(at) }
    served[member.id] = Served.of(member.served) else fail :served_out_of_range(at)
  }

  served
}

// The rest are the terms that update's claims use.

internal spec fn is_in<Id: Owned + Key>(members: [Member<Id>], id: Id) -> Bool {
  any member in members { member.id == id }
}

spec fn enters<Id: Owned + Key>(id: Id, members: [Member<Id>], outcome: Outcome<Id>) -> Bool {
  not is_in(members, id) and is_in(outcome.members, id)
}

spec fn leaves<Id: Owned + Key>(id: Id, members: [Member<Id>], outcome: Outcome<Id>) -> Bool {
  is_in(members, id) and not is_in(outcome.members, id)
}

internal spec fn is_protected<Id: Owned + Key>(
  members: [Member<Id>],
  id: Id,
  rules: Rules,
) -> Bool {
  any member in members { member.id == id and member.served < rules.minimum_stay }
}

internal spec fn is_due(is_member: Bool, rank: Int, rules: Rules) -> Bool {
  if is_member { rank > rules.exit_rank } else { rank <= rules.entry_rank }
}

// The outsiders down to this rank fit in the group beside the members who can't be replaced, which
// are the protected ones and the others within the top `size`.
internal spec fn has_room_for<Id: Owned + Key>(
  rank: Int,
  ranking: [Id],
  members: [Member<Id>],
  rules: Rules,
) -> Bool {
  top = ranking[..min(rules.size, ranking.size)]
  held = ranking.count(id => is_protected(members, id, rules))
    + top.count(id => is_in(members, id) and not is_protected(members, id, rules))
  0 <= rank <= ranking.size
    and ranking[..rank].count(id => not is_in(members, id)) + held <= rules.size
}

internal spec fn has_no_repeats<Id: Owned + Key>(members: [Member<Id>]) -> Bool {
  every i in 0..members.size {
    every j in 0..i { members[i].id != members[j].id }
  }
}

spec fn is_valid_group<Id: Owned + Key>(members: [Member<Id>]) -> Bool {
  has_no_repeats(members) and every member in members { 0 <= member.served < Int.max_value() }
}

internal spec fn is_valid_ranking<Id: Owned + Key>(ranking: [Id]) -> Bool {
  every i in 0..ranking.size {
    every j in 0..i { ranking[i] != ranking[j] }
  }
}

spec fn is_first_repeat<Id: Owned + Key>(at: Int, ranking: [Id]) -> Bool {
  0 <= at < ranking.size and is_valid_ranking(ranking[..at]) and ranking[..at].has(ranking[at])
}

spec fn is_first_fault<Id: Owned + Key>(at: Int, members: [Member<Id>]) -> Bool {
  0 <= at < members.size and is_valid_group(members[..at]) and not is_valid_group(members[..at + 1])
}

spec fn has_rank<Id: Owned + Key>(id: Id, rank: Int, ranking: [Id]) -> Bool {
  1 <= rank <= ranking.size and ranking[rank - 1] == id
}

// The exits that have no rank come last.
spec fn is_best_first<Id: Owned + Key>(outcome: Outcome<Id>) -> Bool {
  (every i, entry in outcome.entries {
    every j in 0..i { outcome.entries[j].rank < entry.rank }
  })
    and (every i, exit in outcome.exits {
      every j in 0..i {
        if exit.rank is some(rank) { outcome.exits[j].rank is some(better) and better < rank }
      }
    })
    and every i, deferral in outcome.deferrals {
      every j in 0..i { outcome.deferrals[j].rank < deferral.rank }
    }
}
