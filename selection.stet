// Decides what happens at each rank. Ids play no part in that, so there are none here.
//
// Among items of the same standing, a better rank always wins. So it's enough to work out how many
// of each standing get a place, and then to hand those places out from the top.

import ./lists { max_list_size }
import ./reasons { DeferralReason, EntryReason, ExitReason }
import ./tenure { Rules }

part proofs/selection/plan, proofs/selection/stages

// What an eligible item is before the update. A member is protected during its minimum stay.
pub type Standing = outsider | protected | replaceable

// An item that stays where it was has a reason only if it was due to move.
pub type Verdict =
  | enters(EntryReason)
  | leaves(ExitReason)
  | stays_in(DeferralReason?)
  | stays_out(DeferralReason?)

pub fn Verdict.is_in_group(self) -> Bool { self is :enters(_) | :stays_in(_) }

// Returns a verdict for each of the standings, which are in the ranking's order.
pub fn decide(standings: [Standing], rules: Rules) -> List<Verdict> {
  proved require rules.entry_rank <= rules.size <= rules.exit_rank

  // These are update's promises in terms of positions.
  spec leavers = result.count(verdict => verdict is :leaves(_))
  spec surplus = max(standings.count(standing => standing != :outsider) - rules.size, 0)
  spec vacancies =
    max(min(rules.size, standings.size) - standings.count(standing => standing != :outsider), 0)

  claim result.size == standings.size
  claim every at, verdict in result {
    (standings[at] == :outsider) == (verdict is :enters(_) | :stays_out(_))
  }

  claim defers_who_is_due(result, rules)
  claim result.count(verdict => verdict.is_in_group()) == min(rules.size, standings.size)
  claim leavers <= rules.turnover_limit + surplus
  claim result.count(verdict => verdict is :enters(:vacancy)) == vacancies
  claim result.count(verdict => verdict is :leaves(:group_shrank)) == surplus

  // The lemmas in proofs/selection/plan.stet take it from here: who moves, who waits, and why.
  claim follows_plan(result, standings, rules)

  proof tallies_add_up(standings)
  proof tally_grows(standings, min(rules.size, standings.size), standings.size, :outsider)
  plan = plan_for(standings, rules)
  spec entries = plan.vacancies + plan.replacements
  spec replaceable_kept = plan.replaceable_with_room - plan.replacements
  var verdicts = List<Verdict>()
  var outsiders = 0, protected = 0, replaceable = 0
  for at, standing in standings {
    invariant outsiders == tally(standings[..at], :outsider)
    invariant protected == tally(standings[..at], :protected)
    invariant replaceable == tally(standings[..at], :replaceable)
    invariant verdicts.count(verdict => verdict.is_in_group())
      == min(outsiders, entries)
        + min(protected, plan.protected_with_room)
        + min(replaceable, replaceable_kept)
    invariant verdicts.count(verdict => verdict is :leaves(_))
      == max(protected - plan.protected_with_room, 0) + max(replaceable - replaceable_kept, 0)
    invariant verdicts.count(verdict => verdict is :enters(_)) == min(outsiders, entries)
    invariant verdicts.count(verdict => verdict is :enters(:vacancy))
      == min(outsiders, plan.vacancies)
    invariant verdicts.count(verdict => verdict is :leaves(:group_shrank))
      == max(protected - plan.protected_with_room, 0)
        + max(replaceable - plan.replaceable_with_room, 0)
    invariant every i, verdict in verdicts { verdict == plan.verdict_at(standings, i, rules) }

    rank = at + 1
    match standing {
      :outsider => {
        outsiders += 1
        verdicts.push(plan.for_outsider(outsiders, rank, rules))
      }
      :protected => {
        protected += 1
        verdicts.push(plan.for_protected(protected, rank, rules))
      }
      :replaceable => {
        replaceable += 1
        verdicts.push(plan.for_replaceable(replaceable, rank, rules))
      }
    }

    // With this, the proof of the last invariant is several times as fast.
    prove verdicts[at] == plan.verdict_at(standings, at, rules)
  }

  proof unfold follows_plan(verdicts, standings, rules)
  verdicts
}

type Plan {
  // The empty places that outsiders fill.
  vacancies: Size,
  // The members of each kind that the group has room for.
  protected_with_room: Size,
  replaceable_with_room: Size,
  // How many of those replaceable members would give way to outsiders if there were no turnover
  // limit, and how many do.
  replacements_due: Size,
  replacements: Size,
}

fn plan_for(standings: [Standing], rules: Rules) -> Plan {
  proved require rules.entry_rank <= rules.size <= rules.exit_rank

  spec top = standings[..min(rules.size, standings.size)]
  spec entries = result.vacancies + result.replacements

  claim result.vacancies + result.protected_with_room + result.replaceable_with_room == top.size
  claim result.protected_with_room == min(tally(standings, :protected), rules.size)
  claim result.replaceable_with_room
    == min(tally(standings, :replaceable), rules.size - result.protected_with_room)
  claim result.replacements == min(result.replacements_due, rules.turnover_limit)
  claim result.replacements_due <= result.replaceable_with_room

  // Only outsiders within the size get in, and if any do, every member within the size stays.
  claim entries <= tally(top, :outsider)
  claim if entries > 0 {
    result.protected_with_room == tally(standings, :protected)
      and result.replaceable_with_room - result.replacements >= tally(top, :replaceable)
  }

  // If anyone is replaced, all who enter are due to, or all who leave are.
  claim result.replacements == 0
    or entries <= tally_in_top(standings, rules.entry_rank, :outsider)
    or result.replaceable_with_room - result.replacements
      >= tally_in_top(standings, rules.exit_rank, :replaceable)
  claim if nothing_is_due(standings, rules) { result.replacements == 0 }

  proof tallies_add_up(standings)
  proof tallies_add_up(top)
  proof tally_grows(standings, top.size, standings.size, :protected)
  proof tally_grows(standings, top.size, standings.size, :replaceable)
  everyone = standings.size
  places = min(rules.size, everyone)
  protected_with_room = min(count_in_top(standings, everyone, :protected), places)
  places_left = places - protected_with_room
  replaceable_with_room = min(count_in_top(standings, everyone, :replaceable), places_left)
  vacancies = places_left - replaceable_with_room

  // The two sides are paired off, so one replacement can settle both an entry and an exit.
  entries_due = count_in_top(standings, rules.entry_rank, :outsider) - vacancies
  exits_due = replaceable_with_room - count_in_top(standings, rules.exit_rank, :replaceable)

  // A member who ranks within the group's size never makes way. It could only be asked to because a
  // worse one is protected, and it would be back as soon as that one's stay had ended.
  can_make_way = replaceable_with_room - count_in_top(standings, rules.size, :replaceable)
  replacements_due = max(min(max(entries_due, exits_due), can_make_way), 0)
  replacements = min(replacements_due, rules.turnover_limit)

  Plan { vacancies, protected_with_room, replaceable_with_room, replacements_due, replacements }
}

fn count_in_top(standings: [Standing], last_rank: Size, wanted: Standing) -> Size {
  claim result == tally_in_top(standings, last_rank, wanted)

  standings.first_items(last_rank).count(standing => standing == wanted)
}

// In each of these, `nth` is 1 for the best item of that standing.

fn Plan.for_outsider(self, nth: Int, rank: Int, rules: Rules) -> Verdict {
  is_due = rank <= rules.entry_rank
  if nth <= @vacancies {
    :enters(:vacancy)
  } else if nth <= @vacancies + @replacements {
    :enters(if is_due { :reached_entry_rank } else { :best_outsider })
  } else if not is_due {
    :stays_out(none)
  } else if nth <= @vacancies + @replacements_due {
    :stays_out(:entry_over_limit)
  } else {
    :stays_out(:entry_behind_stay)
  }
}

fn Plan.for_protected(self, nth: Int, rank: Int, rules: Rules) -> Verdict {
  is_due = rank > rules.exit_rank
  if nth > @protected_with_room {
    :leaves(:group_shrank)
  } else {
    :stays_in(if is_due { :exit_within_stay } else { none })
  }
}

fn Plan.for_replaceable(self, nth: Int, rank: Int, rules: Rules) -> Verdict {
  is_due = rank > rules.exit_rank
  if nth > @replaceable_with_room {
    :leaves(:group_shrank)
  } else if nth > @replaceable_with_room - @replacements {
    :leaves(if is_due { :past_exit_rank } else { :displaced })
  } else {
    :stays_in(if is_due { :exit_over_limit } else { none })
  }
}

// The rest are the terms that the claims use.

// `decide` and `plan_for` can only be called with ranks that are in order, and a list that code
// could hold.
pub spec fn can_plan(standings: [Standing], rules: Rules) -> Bool {
  rules.entry_rank <= rules.size <= rules.exit_rank and standings.size <= max_list_size
}

// An item that stays where it was has a reason just if it was due to move.
pub spec fn defers_who_is_due(verdicts: [Verdict], rules: Rules) -> Bool {
  every at, verdict in verdicts {
    match verdict {
      :stays_in(reason) => (reason is not none) == (at + 1 > rules.exit_rank)
      :stays_out(reason) => (reason is not none) == (at + 1 <= rules.entry_rank)
      else => true
    }
  }
}

// No outsider has reached the entry rank, and no member is past the exit rank.
pub spec fn nothing_is_due(standings: [Standing], rules: Rules) -> Bool {
  every at, standing in standings {
    if standing == :outsider { at + 1 > rules.entry_rank } else { at + 1 <= rules.exit_rank }
  }
}

pub spec fn has_room_for(rank: Int, standings: [Standing], rules: Rules) -> Bool {
  held = tally(standings, :protected) + tally_in_top(standings, rules.size, :replaceable)
  0 <= rank <= standings.size and tally(standings[..rank], :outsider) + held <= rules.size
}

spec fn tally(standings: [Standing], wanted: Standing) -> Int {
  standings.count(standing => standing == wanted)
}

spec fn tally_in_top(standings: [Standing], last_rank: Size, wanted: Standing) -> Int {
  tally(standings[..min(last_rank, standings.size)], wanted)
}
