// Who leaves a group with caps that has more members than places.
import random
import tenure { Rules }

import ./helpers { capped, either_way, report, serving, three }
import ./weeks { week_to_shrink }

const ranking = "a1 a2 a3 b1 c1"

test "a shrinking group first takes from a category that's over its cap" {
  expect either_way(ranking, serving("a1 a2 a3 b1 c1"))
    == ["group: a1 (6), a2 (6), b1 (6)", "exits: a3 group_shrank, c1 group_shrank", "reserves: c1"]

  expect either_way(ranking, serving("a1 a2 b1 c1") + serving("a3", 1))
    == ["group: a1 (6), a3 (2), b1 (6)", "exits: a2 group_shrank, c1 group_shrank", "reserves: c1"]
}

test "protected members still leave last, and then in the same order" {
  expect either_way(ranking, serving("a1 a2 a3", 1) + serving("b1 c1")) == [
    "group: a1 (2), a2 (2), a3 (2)",
    "exits: b1 group_shrank, c1 group_shrank",
    "reserves: b1, c1",
    "over cap: a 3/2",
  ]

  expect either_way(ranking, serving("a1 a2 a3 b1", 1) + serving("c1"))
    == ["group: a1 (2), a2 (2), b1 (2)", "exits: a3 group_shrank, c1 group_shrank", "reserves: c1"]
}

test "shrinking for a cap uses no turnover" {
  expect either_way(ranking, serving("a1 a2 a3 b1 c1"), Rules { ..three, turnover_limit: 0 })
    .has("exits: a3 group_shrank, c1 group_shrank")
}

test "a group only shrinks to its size, though a category is still over its cap" {
  expect report(capped("a1 a2 a3 a4 b1", serving("a1 a2 a3 a4 b1")))
    == ["group: a1 (6), a2 (6), a3 (6), b1 (6)", "exits: a4 group_shrank", "over cap: a 3/2"]
}

test "one update can shrink the group, replace a member and drop an ineligible one" {
  rules = Rules { ..three, turnover_limit: 1 }
  expect either_way("b1 a1 a2 a3 c1 d1", serving("z1 a1 a2 a3 c1 d1"), rules) == [
    "group: b1 (1), a1 (6), a2 (6)",
    "entries: b1 reached_entry_rank",
    "exits: a3 group_shrank, c1 past_exit_rank, d1 group_shrank, z1 ineligible",
    "replacements: b1 for c1",
    "reserves: c1, d1",
  ]
}

test "shrinking takes no category below its cap while one that's over could give way" (seed: u64) {
  var rng = random.new(seed)
  for _ in 0..100 {
    var week = week_to_shrink(edit rng)
    week.rules.turnover_limit = 0
    outcome = week.update().outcome
    group = outcome.members.map(member => member.id)
    for exit in outcome.exits.filter(exit => week.has_room(exit.id, group)) {
      for kept in group.filter(id => week.is_over(id, group)) {
        expect week.is_protected(kept) and not week.is_protected(exit.id)
      }
    }
  }
}
