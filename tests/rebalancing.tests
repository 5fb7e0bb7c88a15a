// What `rebalance` adds to an update.
import random
import tenure { Caps, Member, Rules }

import ./helpers { capped, categories_in, four, ids, report, serving, three }
import ./weeks { week_to_rebalance }

// Few items are due under these, so most of the limit is left to rebalancing.
const wide_margin = Rules { ..four, entry_rank: 1, exit_rank: 8 }

const switched_on = Caps<Text> { all: 2, rebalance: true }
const switched_off = Caps<Text> { all: 2 }

fn updated(
  ranking: Str,
  members: [Member<Text>],
  limit: Size = 2,
  caps: Caps<Text> = switched_on,
) -> List<Text> {
  report(capped(ranking, members, Rules { ..wide_margin, turnover_limit: limit }, caps))
}

test "rebalancing needs nobody to be due, and is off unless it's set" {
  ranking = "a1 a2 b1 c1 a3 d1"
  members = serving("a1 a2 b1 a3")
  expect updated(ranking, members) == [
    "group: a1 (6), a2 (6), b1 (6), c1 (1)",
    "entries: c1 rebalanced",
    "exits: a3 category_over_cap",
    "replacements: c1 for a3",
    "reserves: d1",
  ]

  expect updated(ranking, members, caps: switched_off)
    == ["group: a1 (6), a2 (6), b1 (6), a3 (6)", "reserves: c1, d1", "over cap: a 3/2"]
}

test "rebalancing stops at the cap, or at the limit" {
  ranking = "a1 b1 c1 d1 a2 a3 a4"
  members = serving("a1 a2 a3 a4")
  expect updated(ranking, members, limit: 4) == [
    "group: a1 (6), b1 (1), c1 (1), a2 (6)",
    "entries: b1 rebalanced, c1 rebalanced",
    "exits: a3 category_over_cap, a4 category_over_cap",
    "replacements: b1 for a4, c1 for a3",
    "reserves: d1",
  ]

  expect updated(ranking, members, limit: 1) == [
    "group: a1 (6), b1 (1), a2 (6), a3 (6)",
    "entries: b1 rebalanced",
    "exits: a4 category_over_cap",
    "replacements: b1 for a4",
    "reserves: c1, d1",
    "over cap: a 3/2",
  ]
}

test "the usual replacements come first" {
  ranking = "b1 a1 c1 a2 a3 d1 e1 e2 f1"
  members = serving("a1 a2 a3 f1")
  expect updated(ranking, members) == [
    "group: b1 (1), a1 (6), c1 (1), a2 (6)",
    "entries: b1 reached_entry_rank, c1 rebalanced",
    "exits: a3 category_over_cap, f1 past_exit_rank",
    "replacements: b1 for f1, c1 for a3",
    "reserves: d1, e1",
  ]

  expect updated(ranking, members, limit: 1) == [
    "group: b1 (1), a1 (6), a2 (6), a3 (6)",
    "entries: b1 reached_entry_rank",
    "exits: f1 past_exit_rank",
    "replacements: b1 for f1",
    "reserves: c1, d1",
    "over cap: a 3/2",
  ]
}

test "rebalancing keeps minimum stays" {
  ranking = "a1 b1 c1 a2 a3 d1"
  expect updated(ranking, serving("a1 b1 a2") + serving("a3", 1)) == [
    "group: a1 (6), b1 (6), c1 (1), a3 (2)",
    "entries: c1 rebalanced",
    "exits: a2 category_over_cap",
    "replacements: c1 for a2",
    "reserves: d1",
  ]

  expect updated(ranking, serving("b1") + serving("a1 a2 a3", 1))
    == ["group: a1 (2), b1 (6), a2 (2), a3 (2)", "reserves: c1, d1", "over cap: a 3/2"]
}

test "the lowest member of all the categories that are over their caps goes first" {
  one_each = Caps<Text> { ..switched_on, all: 1 }
  expect updated("a1 b1 c1 c2 d1 a2 b2", serving("a1 b1 a2 b2"), caps: one_each) == [
    "group: a1 (6), b1 (6), c1 (1), d1 (1)",
    "entries: c1 rebalanced, d1 rebalanced",
    "exits: a2 category_over_cap, b2 category_over_cap",
    "replacements: c1 for b2, d1 for a2",
  ]
}

test "rebalancing needs an outsider with room" {
  caps = Caps<Text> { ..switched_on, named: Map.of_pairs([("b", 1)]) }
  members = serving("a1 b1 a3 a4")
  expect updated("a1 b1 b2 a2 x1 a3 a4", members, caps: caps) == [
    "group: a1 (6), b1 (6), x1 (1), a3 (6)",
    "entries: x1 rebalanced",
    "exits: a4 category_over_cap",
    "replacements: x1 for a4",
  ]

  expect updated("a1 b1 b2 a2 a3 a4", members, caps: caps)
    == ["group: a1 (6), b1 (6), a3 (6), a4 (6)", "over cap: a 3/2"]
}

test "an outsider who is due still enters as rebalanced, and a higher limit counts that" {
  ranking = "b1 a1 a2 a3 c1"
  members = serving("a1 a2 a3") + serving("c1", 1)
  expect updated(ranking, members) == [
    "group: b1 (1), a1 (6), a2 (6), c1 (2)",
    "entries: b1 rebalanced",
    "exits: a3 category_over_cap",
    "replacements: b1 for a3",
  ]

  expect updated(ranking, members, limit: 0) == [
    "group: a1 (6), a2 (6), a3 (6), c1 (2)",
    "deferrals: b1 entry_over_limit",
    "reserves: b1",
    "over cap: a 3/2",
  ]

  expect updated(ranking, members, 0, switched_off).has("deferrals: b1 entry_behind_stay")
}

test "rebalancing never replaces a member with an outsider who ranks below it" {
  expect updated("a1 a2 a3 b1 c1", serving("a1 a2 a3 b1"))
    == ["group: a1 (6), a2 (6), a3 (6), b1 (6)", "reserves: c1", "over cap: a 3/2"]

  expect updated("a1 a2 a3 b1 a4 c1", serving("a1 a2 a3 a4")) == [
    "group: a1 (6), a2 (6), a3 (6), b1 (1)",
    "entries: b1 rebalanced",
    "exits: a4 category_over_cap",
    "replacements: b1 for a4",
    "reserves: c1",
    "over cap: a 3/2",
  ]
}

test "a member who is due still leaves as category_over_cap, and a higher limit counts that" {
  ranking = "a1 a2 a3 a4 a5 a6 b1 c1 a7"
  members = serving("a1 a2 b1 a7")
  expect updated(ranking, members).has("exits: a7 category_over_cap")
  expect updated(ranking, members, limit: 0).has("deferrals: a7 exit_over_limit")
  expect updated(ranking, members, 0, switched_off).has("deferrals: a7 exit_no_replacement")
}

// If they did, a1 would replace a3.
test "the usual replacements don't start again, though a category is down to its cap" {
  expect updated("a1 b1 c1 d1 a2 a3 a4 e1", serving("a2 a3 a4 e1"), limit: 4) == [
    "group: b1 (1), a2 (6), a3 (6), e1 (6)",
    "entries: b1 rebalanced",
    "exits: a4 category_over_cap",
    "replacements: b1 for a4",
    "deferrals: a1 entry_category_full",
    "reserves: c1, d1",
  ]
}

test "a member who changes category can put the new one over its cap" {
  ranking = "a1 b1 a2 c1 d1"
  members = serving("a1 a2 c1")
  rules = Rules { ..three, entry_rank: 1, exit_rank: 5 }
  var categories = categories_in(ranking)
  categories["c1"] = "a"

  expect report(tenure.update_with_caps(ids(ranking), members, rules, categories, switched_off))
    == ["group: a1 (6), a2 (6), c1 (6)", "reserves: b1, d1", "over cap: a 3/2"]
  expect report(tenure.update_with_caps(ids(ranking), members, rules, categories, switched_on)) == [
    "group: a1 (6), b1 (1), a2 (6)",
    "entries: b1 rebalanced",
    "exits: c1 category_over_cap",
    "replacements: b1 for c1",
    "reserves: d1",
  ]
}

test "the switch only adds replacements, which move places to categories with room" (seed: u64) {
  var rng = random.new(seed)
  for _ in 0..100 {
    week = week_to_rebalance(edit rng)
    off = week.update()
    on = week.switched_on().update()
    if off.over_cap.is_empty() { expect on == off }

    expect on.replacements.first_items(off.replacements.size) == off.replacements
    expect on.replacements.size <= week.rules.turnover_limit
    for pair in on.replacements {
      expect week.rank(pair.entrant) < week.rank(pair.leaver) and not week.is_protected(pair.leaver)
    }

    before = off.outcome.members.map(member => member.id)
    after = on.outcome.members.map(member => member.id)
    for id in week.ranking {
      if before.has(id) and not after.has(id) {
        expect week.is_over(id, before) and not week.has_room(id, after)
      }

      if after.has(id) and not before.has(id) { expect not week.is_over(id, after) }
    }
  }
}
