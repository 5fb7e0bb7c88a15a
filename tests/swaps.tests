// Who replaces whom in a group with caps. held_up.tests has the categories that are over theirs.
import tenure { Rules }

import ./helpers { capped, four, report, serving }

test "an outsider replaces within its full category, and one with room replaces the lowest of all" {
  rules = Rules { ..four, turnover_limit: 2 }
  expect report(capped("a1 a2 a3 b1 a4 c1 d1 b2", serving("a3 a4 b1 b2"), rules)) == [
    "group: a1 (1), a3 (6), b1 (6), c1 (1)",
    "entries: a1 reached_entry_rank, c1 best_outsider",
    "exits: a4 displaced, b2 past_exit_rank",
    "replacements: a1 for a4, c1 for b2",
    "deferrals: a2 entry_category_full",
    "reserves: d1, b2",
  ]
}

test "a member within the size can be replaced if its category's cap is filled above it" {
  expect report(capped("a1 a2 b1 a3 c1 b2 c2", serving("a2 b1 a3 b2"))) == [
    "group: a1 (1), a2 (6), b1 (6), b2 (6)",
    "entries: a1 reached_entry_rank",
    "exits: a3 displaced",
    "replacements: a1 for a3",
    "reserves: c1, c2",
  ]
}

test "nobody moves unless an outsider is ahead by more than the margin" {
  expect report(capped("a1 a2 a3 a4 a5 b1 c1 c2 d1", serving("a1 a3 b1 c2"))) == [
    "group: a1 (6), a3 (6), b1 (6), c2 (6)",
    "deferrals: a2 entry_category_full, c2 exit_no_replacement",
    "reserves: c1, d1",
  ]
}
