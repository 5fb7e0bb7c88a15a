// Decides what happens at each rank. Ids play no part in that, so there are none here.
//
// Among items of the same standing, a better rank always wins. So it's enough to work out how many
// of each standing get a place, and then to hand those places out from the top.

import ./tenure { Rules }

// What an eligible item is before the update.
pub type Standing = outsider | member

pub type Verdict = stays | enters | leaves | stays_out

pub fn Verdict.is_in_group(self) -> Bool { self is :stays | :enters }

// Returns a verdict for each of the standings, which are in the ranking's order.
pub fn decide(standings: [Standing], rules: Rules) -> List<Verdict> {
  plan = plan_for(standings, rules)
  var verdicts = List<Verdict>(), outsiders = 0, members = 0
  for standing in standings {
    match standing {
      :outsider => {
        verdicts.push(if outsiders < plan.vacancies { :enters } else { :stays_out })
        outsiders += 1
      }
      :member => {
        verdicts.push(if members < plan.members_with_room { :stays } else { :leaves })
        members += 1
      }
    }
  }

  verdicts
}

type Plan {
  // The empty places that outsiders fill.
  vacancies: Int,
  // The members that the group has room for.
  members_with_room: Int,
}

fn plan_for(standings: [Standing], rules: Rules) -> Plan {
  places = min(rules.size, standings.size)
  members_with_room = min(standings.count(standing => standing == :member), places)
  Plan { vacancies: places - members_with_room, members_with_room }
}
