// Decides what happens at each rank. Ids play no part in that, so there are none here.
//
// Among items of the same standing, a better rank always wins. So it's enough to work out how many
// of each standing get a place, and then to hand those places out from the top.

import ./reasons { DeferralReason, EntryReason, ExitReason }
import ./tenure { Rules }

// What an eligible item is before the update. A member is protected during its minimum stay.
pub type Standing = outsider | protected | replaceable

// An item that stays where it was has a reason only if it was due to move.
pub type Verdict =
  | enters(EntryReason)
  | leaves(ExitReason)
  | stays_in(DeferralReason?)
  | stays_out(DeferralReason?)

pub fn Verdict.is_in_group(self) -> Bool { self is :enters(_) | :stays_in(_) }

// Returns a verdict for each of the standings, which are in the ranking's order.
pub fn decide(standings: [Standing], rules: Rules) -> List<Verdict> {
  plan = plan_for(standings, rules)
  var verdicts = List<Verdict>()
  var outsiders = 0, protected = 0, replaceable = 0
  for at, standing in standings {
    rank = at + 1
    match standing {
      :outsider => {
        outsiders += 1
        verdicts.push(plan.for_outsider(outsiders, rank, rules))
      }
      :protected => {
        protected += 1
        verdicts.push(plan.for_protected(protected, rank, rules))
      }
      :replaceable => {
        replaceable += 1
        verdicts.push(plan.for_replaceable(replaceable, rank, rules))
      }
    }
  }

  verdicts
}

type Plan {
  // The empty places that outsiders fill.
  vacancies: Size,
  // The members of each kind that the group has room for.
  protected_with_room: Size,
  replaceable_with_room: Size,
  // How many of those replaceable members would give way to outsiders if there were no turnover
  // limit, and how many do.
  replacements_due: Size,
  replacements: Size,
}

fn plan_for(standings: [Standing], rules: Rules) -> Plan {
  everyone = standings.size
  places = min(rules.size, everyone)
  protected_with_room = min(count_in_top(standings, everyone, :protected), places)
  places_left = places - protected_with_room
  replaceable_with_room = min(count_in_top(standings, everyone, :replaceable), places_left)
  vacancies = places_left - replaceable_with_room

  // The two sides are paired off, so one replacement can settle both an entry and an exit.
  entries_due = count_in_top(standings, rules.entry_rank, :outsider) - vacancies
  exits_due = replaceable_with_room - count_in_top(standings, rules.exit_rank, :replaceable)

  // A member who ranks within the group's size never makes way. It could only be asked to because a
  // worse one is protected, and it would be back as soon as that one's stay had ended.
  can_make_way = replaceable_with_room - count_in_top(standings, rules.size, :replaceable)
  replacements_due = max(min(max(entries_due, exits_due), can_make_way), 0)
  replacements = min(replacements_due, rules.turnover_limit)

  Plan { vacancies, protected_with_room, replaceable_with_room, replacements_due, replacements }
}

fn count_in_top(standings: [Standing], last_rank: Size, wanted: Standing) -> Size {
  standings.first_items(last_rank).count(standing => standing == wanted)
}

// In each of these, `nth` is 1 for the best item of that standing.

fn Plan.for_outsider(self, nth: Int, rank: Int, rules: Rules) -> Verdict {
  is_due = rank <= rules.entry_rank
  if nth <= @vacancies {
    :enters(:vacancy)
  } else if nth <= @vacancies + @replacements {
    :enters(if is_due { :reached_entry_rank } else { :best_outsider })
  } else if not is_due {
    :stays_out(none)
  } else if nth <= @vacancies + @replacements_due {
    :stays_out(:entry_over_limit)
  } else {
    :stays_out(:entry_behind_stay)
  }
}

fn Plan.for_protected(self, nth: Int, rank: Int, rules: Rules) -> Verdict {
  is_due = rank > rules.exit_rank
  if nth > @protected_with_room {
    :leaves(:group_shrank)
  } else {
    :stays_in(if is_due { :exit_within_stay } else { none })
  }
}

fn Plan.for_replaceable(self, nth: Int, rank: Int, rules: Rules) -> Verdict {
  is_due = rank > rules.exit_rank
  if nth > @replaceable_with_room {
    :leaves(:group_shrank)
  } else if nth > @replaceable_with_room - @replacements {
    :leaves(if is_due { :past_exit_rank } else { :displaced })
  } else {
    :stays_in(if is_due { :exit_over_limit } else { none })
  }
}
