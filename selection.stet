// Decides what happens at each rank. Ids play no part in that, so there are none here.
//
// Among items of the same standing, a better rank always wins. So it's enough to work out how many
// of each standing get a place, and then to hand those places out from the top.

import ./tenure { Rules }

// What an eligible item is before the update. A member is protected during its minimum stay.
pub type Standing = outsider | protected | replaceable

pub type Verdict = stays | enters | leaves | stays_out

pub fn Verdict.is_in_group(self) -> Bool { self is :stays | :enters }

// Returns a verdict for each of the standings, which are in the ranking's order.
pub fn decide(standings: [Standing], rules: Rules) -> List<Verdict> {
  plan = plan_for(standings, rules)
  var verdicts = List<Verdict>()
  var outsiders = 0, protected = 0, replaceable = 0
  for standing in standings {
    match standing {
      :outsider => {
        outsiders += 1
        verdicts.push(plan.for_outsider(outsiders))
      }
      :protected => {
        protected += 1
        verdicts.push(plan.for_protected(protected))
      }
      :replaceable => {
        replaceable += 1
        verdicts.push(plan.for_replaceable(replaceable))
      }
    }
  }

  verdicts
}

type Plan {
  // The empty places that outsiders fill.
  vacancies: Size,
  // The members of each kind that the group has room for.
  protected_with_room: Size,
  replaceable_with_room: Size,
  // How many of those replaceable members give way to outsiders.
  replacements: Size,
}

fn plan_for(standings: [Standing], rules: Rules) -> Plan {
  everyone = standings.size
  places = min(rules.size, everyone)
  protected_with_room = min(count_in_top(standings, everyone, :protected), places)
  places_left = places - protected_with_room
  replaceable_with_room = min(count_in_top(standings, everyone, :replaceable), places_left)
  vacancies = places_left - replaceable_with_room

  // The two sides are paired off, so one replacement can settle both an entry and an exit.
  entries_due = count_in_top(standings, rules.entry_rank, :outsider) - vacancies
  exits_due = replaceable_with_room - count_in_top(standings, rules.exit_rank, :replaceable)

  // A member who ranks within the group's size never makes way. It could only be asked to because a
  // worse one is protected, and it would be back as soon as that one's stay had ended.
  can_make_way = replaceable_with_room - count_in_top(standings, rules.size, :replaceable)
  replacements_due = max(min(max(entries_due, exits_due), can_make_way), 0)
  replacements = min(replacements_due, rules.turnover_limit)

  Plan { vacancies, protected_with_room, replaceable_with_room, replacements }
}

fn count_in_top(standings: [Standing], last_rank: Size, wanted: Standing) -> Size {
  standings.first_items(last_rank).count(standing => standing == wanted)
}

// In each of these, `nth` is 1 for the best item of that standing.

fn Plan.for_outsider(self, nth: Int) -> Verdict {
  if nth <= @vacancies + @replacements { :enters } else { :stays_out }
}

fn Plan.for_protected(self, nth: Int) -> Verdict {
  if nth <= @protected_with_room { :stays } else { :leaves }
}

fn Plan.for_replaceable(self, nth: Int) -> Verdict {
  if nth <= @replaceable_with_room - @replacements { :stays } else { :leaves }
}
