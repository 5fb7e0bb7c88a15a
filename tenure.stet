// Updates a top group from a new ranking, without letting its borderline members flicker.

pub module

must only panic explicitly

import ./reasons
import ./selection { Standing }

// Ranks count from 1, and have to satisfy entry_rank <= size <= exit_rank.
pub data Rules {
  // How many members the group should have.
  size: Size,
  // An outsider at this rank or better is due to enter.
  entry_rank: Size,
  // A member ranked worse than this is due to leave.
  exit_rank: Size,
  // The most eligible members that one update may replace.
  turnover_limit: Size,
  // The most items that the reserve list may have.
  reserve_size: Size,
  // An eligible member can't be replaced until it has served this many updates.
  minimum_stay: Size = 0,
}

// `served` counts the updates in a row that have chosen this member, so it's 1 for a new one.
pub data Member<Id: Owned> { id: Id, served: Int }

pub data Outcome<Id: Owned> {
  // The new group, best first. Pass it to the next update as it is.
  members: List<Member<Id>>,
  // The best eligible items outside the new group, best first. They may have only just left it.
  reserves: List<Id>,
  // These are best first too. The exits end with the ineligible members, in the order given.
  entries: List<Entry<Id>>,
  exits: List<Exit<Id>>,
  deferrals: List<Deferral<Id>>,
}

pub data Entry<Id: Owned> { id: Id, rank: Int, reason: EntryReason }

// An ineligible member has no rank.
pub data Exit<Id: Owned> { id: Id, rank: Int?, reason: ExitReason }

// An outsider who was due to enter and didn't, or a member who was due to leave and didn't.
pub data Deferral<Id: Owned> { id: Id, rank: Int, reason: DeferralReason }

pub type EntryReason = reasons.EntryReason
pub type ExitReason = reasons.ExitReason
pub type DeferralReason = reasons.DeferralReason

// Each number is an index into the list that was passed, counted from 0.
pub type Problem =
  | ranks_out_of_order
  | repeated_in_ranking(Int)
  | repeated_in_members(Int)
  | served_out_of_range(Int)

Problem is Shown {
  fn text(self) -> Text {
    match self {
      :ranks_out_of_order => "the rules need entry_rank <= size <= exit_rank"
      :repeated_in_ranking(at) => "ranking[{at}] repeats an earlier id"
      :repeated_in_members(at) => "members[{at}] repeats an earlier id"
      :served_out_of_range(at) => "members[{at}].served is negative, or too large to add 1 to"
    }
  }
}

// Chooses the next group. `ranking` lists every eligible item, best first, so a member that isn't
// in it is ineligible. `members` is the current group, in any order.
pub fn update<Id: Owned + Key + Copy>(
  ranking: [Id],
  members: [Member<Id>],
  rules: Rules,
) -> Outcome<Id> fails Problem {
  // Otherwise, even a group that's just the top of the ranking would have changes due.
  if not (rules.entry_rank <= rules.size <= rules.exit_rank) { fail :ranks_out_of_order }

  eligible = eligible_ids(ranking)
  served = served_by_id(members)
  standings = ranking.map(id => standing_of(served.get(id), rules))

  var outcome = Outcome<Id> { members: [], reserves: [], entries: [], exits: [], deferrals: [] }
  for at, verdict in selection.decide(standings, rules) {
    id = ranking[at]
    rank = at + 1
    if verdict.is_in_group() {
      outcome.members.push(Member { id, served: (served.get(id) else 0) + 1 })
    } else if outcome.reserves.size < rules.reserve_size {
      outcome.reserves.push(id)
    }

    match verdict {
      :enters(reason) => outcome.entries.push(Entry { id, rank, reason })
      :leaves(reason) => outcome.exits.push(Exit { id, rank, reason })
      :stays_in(some(reason)) | :stays_out(some(reason)) => {
        outcome.deferrals.push(Deferral { id, rank, reason })
      }
      :stays_in(none) | :stays_out(none) => {}
    }
  }

  for member in members {
    if not eligible.has(member.id) {
      outcome.exits.push(Exit { id: member.id, rank: none, reason: :ineligible })
    }
  }

  outcome
}

// A count of updates that one more can be added to.
type Served = Int where 0 <= it < Int.max_value()

fn standing_of(served: Served?, rules: Rules) -> Standing {
  updates = served else return :outsider
  if updates < rules.minimum_stay { :protected } else { :replaceable }
}

// An id that's listed twice has two ranks, and could take two places.
fn eligible_ids<Id: Owned + Key + Copy>(ranking: [Id]) -> Set<Id> fails Problem {
  var ids = Set<Id>()
  for at, id in ranking {
    if ids.has(id) { fail :repeated_in_ranking(at) }
    ids.add(id)
  }

  ids
}

fn served_by_id<Id: Owned + Key + Copy>(members: [Member<Id>]) -> Map<Id, Served> fails Problem {
  var served = Map<Id, Served>()
  for at, member in members {
    if served.has(member.id) { fail :repeated_in_members(at) }
    served[member.id] = Served.of(member.served) else fail :served_out_of_range(at)
  }

  served
}
