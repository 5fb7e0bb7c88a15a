// What happens over a run of updates, each of which is passed the last one's members.
import random
import tenure { Caps, Member, Rules }

import ./helpers { capped, four, report, serving }
import ./weeks { next_week, random_week }

test "a cap is never met while the members of its category outrank every outsider" {
  var members = serving("a1 a2 a3 a4")
  for _ in 0..20 {
    update = capped("a1 a2 a3 a4 b1 c1", members)
    expect report(update).last() == "over cap: a 4/2"
    members = update.outcome.members
  }
}

test "with caps, a move can be undone though the ranking holds still" {
  rules = Rules { ..four, size: 2, entry_rank: 2, exit_rank: 2 }
  one_each = Caps<Text> { all: 1 }
  first = capped("a1 a2 b1 c1", serving("b1") + serving("c1", 1), rules, one_each)
  expect report(first).has("replacements: a1 for b1")
  second = capped("a1 a2 b1 c1", first.outcome.members, rules, one_each)
  expect report(second).has("replacements: b1 for c1")
}

// This is what the package is for.
test "while the ranking holds still, the group settles and only a shrink is undone" (seed: u64) {
  var rng = random.new(seed)
  var week = next_week(edit rng, [])

  // This may be too large or too small, with any mix of protected and ineligible members.
  any_group = List.filled_by(rng.below(25), id => Member { id, served: rng.below(6) })
  week.members = each(week.uncapped().members, any_group)
  rng.shuffle(edit week.ranking)
  week.rules.turnover_limit += 1

  var moved = Set<Int>()
  for _ in 0..week.rules.minimum_stay + week.rules.size {
    outcome = week.uncapped()
    for id in outcome.entries.map(entry => entry.id) + outcome.exits.map(exit => exit.id) {
      expect not moved.has(id)
      moved.add(id)
    }

    // One who left from within the size, to let a worse one finish its stay, may come back.
    for exit in outcome.exits {
      if exit.reason == :group_shrank and week.rank(exit.id) <= week.rules.size {
        _ = moved.swap_remove(exit.id)
      }
    }

    week.members = outcome.members
  }

  last = week.uncapped()
  expect last.entries.is_empty() and last.exits.is_empty() and last.deferrals.is_empty()
}

test "with caps, a new member serves its minimum stay while ranks and categories change" (
  seed: u64,
) {
  var rng = random.new(seed)
  var week = random_week(edit rng, 24)
  week.caps.rebalance = each(false, true)
  week.rules.minimum_stay = 3
  for _ in 0..10 {
    outcome = week.update().outcome
    week.members = outcome.members
    for _ in 1..week.rules.minimum_stay {
      rng.shuffle(edit week.ranking)
      for id in week.ranking { week.categories[id] = rng.below(3) }
      week.members = week.update().outcome.members
      expect outcome.entries.all(entry => week.was_member(entry.id))
    }
  }
}

// Each replacement lowers the sum of the members' ranks, which bounds how many there can be.
test "while the ranking holds still, a group with caps stops changing" (seed: u64) {
  var rng = random.new(seed)
  var week = random_week(edit rng, 24)
  week.caps.rebalance = each(false, true)
  for _ in 0..week.rules.minimum_stay + week.ranking.size * week.rules.size + 1 {
    week.members = week.update().outcome.members
  }

  last = week.update().outcome
  expect last.entries.is_empty() and last.exits.is_empty()
}
