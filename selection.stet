// Decides what happens at each rank. Ids play no part in that, so there are none here.
//
// Among items of the same standing, a better rank always wins. So it's enough to work out how many
// of each standing get a place, and then to hand those places out from the top.

import ./tenure { Rules }

// What an eligible item is before the update.
pub type Standing = outsider | member

pub type Verdict = stays | enters | leaves | stays_out

pub fn Verdict.is_in_group(self) -> Bool { self is :stays | :enters }

// Returns a verdict for each of the standings, which are in the ranking's order.
pub fn decide(standings: [Standing], rules: Rules) -> List<Verdict> {
  plan = plan_for(standings, rules)
  var verdicts = List<Verdict>(), outsiders = 0, members = 0
  for standing in standings {
    match standing {
      :outsider => {
        verdicts.push(
          if outsiders < plan.vacancies + plan.replacements { :enters } else { :stays_out }
        )
        outsiders += 1
      }
      :member => {
        verdicts.push(
          if members < plan.members_with_room - plan.replacements { :stays } else { :leaves }
        )
        members += 1
      }
    }
  }

  verdicts
}

type Plan {
  // The empty places that outsiders fill.
  vacancies: Int,
  // The members that the group has room for.
  members_with_room: Int,
  // How many of those members give way to outsiders.
  replacements: Int,
}

fn plan_for(standings: [Standing], rules: Rules) -> Plan {
  places = min(rules.size, standings.size)
  members_with_room = min(count_in_top(standings, standings.size, :member), places)
  vacancies = places - members_with_room

  // The two sides are paired off, so one replacement can settle both an entry and an exit.
  entries_due = count_in_top(standings, rules.entry_rank, :outsider) - vacancies
  exits_due = members_with_room - count_in_top(standings, rules.exit_rank, :member)
  replacements_due = max(max(entries_due, exits_due), 0)

  Plan { vacancies, members_with_room, replacements: min(replacements_due, rules.turnover_limit) }
}

fn count_in_top(standings: [Standing], last_rank: Size, wanted: Standing) -> Size {
  standings.first_items(last_rank).count(standing => standing == wanted)
}
