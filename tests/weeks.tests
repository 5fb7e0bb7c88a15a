// The inputs of one update, the plain facts about them, and ways to draw them. The slow models and
// the drawn tests share these, and none of them uses the package's own helpers.
import random
import tenure { CappedOutcome, Caps, Member, Outcome, Rules }

pub data Week {
  ranking: List<Int>,
  members: List<Member<Int>>,
  rules: Rules,
  categories: Map<Int, Int> = Map(),
  caps: Caps<Int> = Caps {},
}

pub fn Week.uncapped(self) -> Outcome<Int> { tenure.update(@ranking, @members, @rules) }

pub fn Week.update(self) -> CappedOutcome<Int, Int> {
  tenure.update_with_caps(@ranking, @members, @rules, @categories, @caps)
}

pub fn Week.switched_on(self) -> Week { Week { ..self, caps: Caps { ..@caps, rebalance: true } } }

pub fn Week.rank(self, id: Int) -> Int { (@ranking.find(id) else panic("it's eligible")) + 1 }

pub fn Week.served(self, id: Int) -> Int {
  @members.first_where(member => member.id == id)?.served else 0
}

pub fn Week.was_member(self, id: Int) -> Bool { @members.any(member => member.id == id) }

pub fn Week.is_protected(self, id: Int) -> Bool {
  @was_member(id) and @served(id) < @rules.minimum_stay
}

pub fn Week.cap(self, id: Int) -> Size? {
  category = try @categories.get(id)
  if @caps.named.has(category) { @caps.named[category] } else { @caps.all }
}

// The items in the list that have the same category as this one.
pub fn Week.alike(self, id: Int, ids: [Int]) -> List<Int> {
  ids.filter(other => @categories.get(other) == @categories.get(id))
}

pub fn Week.has_room(self, id: Int, group: [Int]) -> Bool {
  cap = @cap(id) else return true
  @alike(id, group).size < cap
}

pub fn Week.is_over(self, id: Int, group: [Int]) -> Bool {
  @cap(id) is some(cap) and @alike(id, group).size > cap
}

pub fn Week.outsiders(self, group: [Int]) -> List<Int> {
  @ranking.filter(id => not @was_member(id) and not group.has(id))
}

pub fn Week.with_room(self, group: [Int]) -> List<Int> {
  @outsiders(group).filter(id => @has_room(id, group))
}

// These two have no caps.

// Every way for the items to be outsiders, protected members or other members, under every choice
// of rules that could make a difference.
pub fn small_weeks(items: Size) -> List<Week> {
  var weeks = List<Week>()
  for pattern in 0..3.pow(items) {
    ranking = List.filled_by(items, id => id)
    members = ranking
      .map(id => Member { id, served: pattern / 3.pow(id) % 3 })
      .filter(member => member.served > 0)
    for size in 0..=items + 1 {
      for entry_rank in 0..=size {
        for exit_rank in size..=items + 1 {
          for turnover_limit in 0..=items / 2 {
            rules = Rules {
              size,
              entry_rank,
              exit_rank,
              turnover_limit,
              reserve_size: 2,
              minimum_stay: 2,
            }

            weeks.push(Week { ranking, members, rules })
          }
        }
      }
    }
  }

  weeks
}

// Draws a ranking of most of 30 items, and rules that suit it.
pub fn next_week(edit rng: random.Rng, take members: List<Member<Int>>) -> Week {
  var ranking = List.filled_by(30, id => id)
  rng.shuffle(edit ranking)
  ranking.truncate(30 - rng.below(6))
  size = 10 + rng.below(4)
  rules = Rules {
    size,
    entry_rank: size - rng.below(8),
    exit_rank: size + rng.below(12),
    turnover_limit: rng.below(7),
    reserve_size: rng.below(20),
    minimum_stay: rng.below(5),
  }

  rng.shuffle(edit members)
  Week { ranking, members, rules }
}

// The rest have caps.

// Few categories make it likely that none has room, and a random group is often over its caps.
pub fn random_week(edit rng: random.Rng, most_items: Size) -> Week {
  items = 1 + rng.below(most_items)
  var ranking = List.filled_by(items, id => id)
  rng.shuffle(edit ranking)
  ranking.truncate(items - rng.below(2))

  size = rng.below(items * 2 / 3 + 2)
  rules = Rules {
    size,
    entry_rank: size - rng.below(size / 2 + 1),
    exit_rank: size + rng.below(size / 2 + 2),
    turnover_limit: rng.below(size + 1),
    reserve_size: rng.below(items),
    minimum_stay: rng.below(3),
  }

  kinds = 1 + rng.below(5)
  all_have_one = rng.below(3) > 0
  var categories = Map<Int, Int>(), caps = Caps<Int> {}
  for id in 0..items {
    if all_have_one or rng.below(5) > 0 { categories[id] = rng.below(kinds) }
  }

  if rng.below(5) > 0 { caps.all = rng.below(size / kinds + 2) }
  for category in 0..kinds {
    if rng.below(3) == 0 { caps.named[category] = rng.below(size + 1) }
  }

  group_size = min(if rng.below(2) == 0 { size } else { rng.below(size + 3) }, items)
  members = List.filled_by(group_size, id => Member { id, served: rng.below(6) })
  Week { ranking, members, rules, categories, caps }
}

// A wide margin leaves most of the limit to rebalancing, and many categories leave some with room.
pub fn week_to_rebalance(edit rng: random.Rng) -> Week {
  var week = random_week(edit rng, 24)
  week.rules.entry_rank = rng.below(week.rules.entry_rank / 2 + 1)
  week.rules.exit_rank += rng.below(24)
  week.caps.all = 1 + rng.below(2)
  for id in week.ranking {
    if not week.was_member(id) { week.categories[id] = rng.below(8) }
  }

  week
}

// A few categories are over their caps, and their members have fallen. The outsiders with room are
// few, and tend to rank low.
pub fn week_to_hold_up(edit rng: random.Rng) -> Week {
  size = 4 + rng.below(7)
  ranking = List.filled_by(size * 3, id => id)
  rules = Rules {
    size,
    entry_rank: size - rng.below(3),
    exit_rank: size + rng.below(4),
    turnover_limit: if rng.below(2) == 0 { size } else { rng.below(size) },
    reserve_size: 3,
    minimum_stay: rng.below(2),
  }

  var fallen = copy ranking[rng.below(size + 1)..]
  rng.shuffle(edit fallen)
  members = fallen.first_items(size - rng.below(2)).map(id => Member { id, served: rng.below(6) })

  kinds = 1 + rng.below(3)
  var categories = Map<Int, Int>()
  for id in ranking {
    is_rare = rng.below(size * 8) < id + 2
    categories[id] = if is_rare { kinds + rng.below(3) } else { rng.below(kinds) }
  }

  Week { ranking, members, rules, categories, caps: Caps { all: 1 + rng.below(2) } }
}

// Most of the items are members, and anything from none to all of them are protected.
pub fn week_to_shrink(edit rng: random.Rng) -> Week {
  var week = random_week(edit rng, 24)
  week.rules.minimum_stay = rng.below(7)
  week.members = week.ranking.filter_map(id => {
    if rng.below(5) > 0 { Member { id, served: rng.below(6) } } else { none }
  })

  week
}
