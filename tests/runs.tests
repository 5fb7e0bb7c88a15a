// What happens over a run of updates, each of which is passed the last one's members.
import tenure { Caps, Rules }

import ./helpers { capped, four, report, serving }

test "a cap is never met while the members of its category outrank every outsider" {
  var members = serving("a1 a2 a3 a4")
  for _ in 0..20 {
    update = capped("a1 a2 a3 a4 b1 c1", members)
    expect report(update).last() == "over cap: a 4/2"
    members = update.outcome.members
  }
}

test "with caps, a move can be undone though the ranking holds still" {
  rules = Rules { ..four, size: 2, entry_rank: 2, exit_rank: 2 }
  one_each = Caps<Text> { all: 1 }
  first = capped("a1 a2 b1 c1", serving("b1") + serving("c1", 1), rules, one_each)
  expect report(first).has("replacements: a1 for b1")
  second = capped("a1 a2 b1 c1", first.outcome.members, rules, one_each)
  expect report(second).has("replacements: b1 for c1")
}
