// Cases with caps.
import tenure { Caps, Rules }

import ./helpers { capped, four, report, serving }

test "the first fill passes over a full category" {
  expect report(capped("a1 a2 a3 b1 b2 b3 c1", [])) == [
    "group: a1 (1), a2 (1), b1 (1), b2 (1)",
    "entries: a1 vacancy, a2 vacancy, b1 vacancy, b2 vacancy",
    "deferrals: a3 entry_category_full",
    "reserves: c1",
  ]
}

test "the size wins over a cap" {
  expect report(capped("a1 a2 a3 a4 b1", [])) == [
    "group: a1 (1), a2 (1), a3 (1), b1 (1)",
    "entries: a1 vacancy, a2 vacancy, a3 vacancy, b1 vacancy",
    "over cap: a 3/2",
  ]
}

test "a named cap is used in place of the one for all, and items with no category have neither" {
  caps = Caps<Text> { all: 1, named: Map.of_pairs([("a", 2), ("c", 0)]) }
  expect report(capped("c1 a1 a2 a3 x1 x2 b1 b2 x3", serving("z1"), four, caps)) == [
    "group: a1 (1), a2 (1), x1 (1), x2 (1)",
    "entries: a1 vacancy, a2 vacancy, x1 vacancy, x2 vacancy",
    "exits: z1 ineligible",
    "deferrals: c1 entry_category_full",
    "reserves: b1, b2",
  ]
}

test "without a cap for all, only the named categories have one" {
  caps = Caps<Text> { named: Map.of_pairs([("a", 1), ("q", 0)]) }
  expect capped("a1 a2 b1 b2 b3 b4", [], four, caps).outcome.members == serving("a1 b1 b2 b3", 1)
}

test "categories over their caps are in the order of their best members, not their best items" {
  update = capped("a1 b1 a2 a3 b2", serving("a3 a2 b2 b1", 1), four, Caps { all: 1 })
  expect report(update).last() == "over cap: b 2/1, a 2/1"
}

test "a group only shrinks to its size, though a category is still over its cap" {
  expect report(capped("a1 a2 a3 a4 b1", serving("a1 a2 a3 a4 b1")))
    == ["group: a1 (6), a2 (6), a3 (6), b1 (6)", "exits: a4 group_shrank", "over cap: a 3/2"]
}

test "an entrant that's past the exit rank isn't deferred" {
  expect report(capped("a1 a2 b1 a3 a4 a5 c1", [])) == [
    "group: a1 (1), a2 (1), b1 (1), c1 (1)",
    "entries: a1 vacancy, a2 vacancy, b1 vacancy, c1 vacancy",
  ]
}

test "with caps, the first fault in the input is reported as it is without them" {
  members = serving("a1") + serving("b1", -1) + serving("a1")
  expect capped("a1 a1", members, Rules { ..four, size: 9 }) fails :ranks_out_of_order
  expect capped("a1 b1 a1", members) fails :repeated_in_ranking(2)
  expect capped("a1 b1", members) fails :served_out_of_range(1)
  expect capped("a1 b1", serving("a1") + members) fails :repeated_in_members(1)
}

test "an outsider replaces within its full category, and one with room replaces the lowest of all" {
  rules = Rules { ..four, turnover_limit: 2 }
  expect report(capped("a1 a2 a3 b1 a4 c1 d1 b2", serving("a3 a4 b1 b2"), rules)) == [
    "group: a1 (1), a3 (6), b1 (6), c1 (1)",
    "entries: a1 reached_entry_rank, c1 best_outsider",
    "exits: a4 displaced, b2 past_exit_rank",
    "replacements: a1 for a4, c1 for b2",
    "deferrals: a2 entry_category_full",
    "reserves: d1, b2",
  ]
}

test "a member within the size can be replaced if its category's cap is filled above it" {
  expect report(capped("a1 a2 b1 a3 c1 b2 c2", serving("a2 b1 a3 b2"))) == [
    "group: a1 (1), a2 (6), b1 (6), b2 (6)",
    "entries: a1 reached_entry_rank",
    "exits: a3 displaced",
    "replacements: a1 for a3",
    "reserves: c1, c2",
  ]
}

test "nobody moves unless an outsider is ahead by more than the margin" {
  expect report(capped("a1 a2 a3 a4 a5 b1 c1 c2 d1", serving("a1 a3 b1 c2"))) == [
    "group: a1 (6), a3 (6), b1 (6), c2 (6)",
    "deferrals: a2 entry_category_full, c2 exit_no_replacement",
    "reserves: c1, d1",
  ]
}

test "an outsider's category is judged full as it would have ended with no limit" {
  frozen = Rules { ..four, turnover_limit: 0 }
  expect report(capped("a1 a2 a3 b1 c1 d1 e1", serving("a1 c1 d1 e1"), frozen)) == [
    "group: a1 (6), c1 (6), d1 (6), e1 (6)",
    "deferrals: a2 entry_over_limit, a3 entry_category_full, e1 exit_over_limit",
    "reserves: a2, a3",
  ]
}

test "with caps, a minimum stay defers both sides of a replacement" {
  expect report(capped("a1 b1 c1 d1 e1 f1 g1", serving("b1 c1 d1") + serving("g1", 1))) == [
    "group: b1 (6), c1 (6), d1 (6), g1 (2)",
    "deferrals: a1 entry_behind_stay, g1 exit_within_stay",
    "reserves: a1, e1",
  ]
}

test "a category that's over its cap lets outsiders with room go first" {
  expect report(capped("a1 b1 a2 c1 a3 d1 a4", serving("a2 c1 a3 a4"))) == [
    "group: b1 (1), a2 (6), c1 (6), a3 (6)",
    "entries: b1 reached_entry_rank",
    "exits: a4 past_exit_rank",
    "replacements: b1 for a4",
    "deferrals: a1 entry_over_limit",
    "reserves: d1",
  ]
}

test "a category's outsiders get their turn once it's down to its cap" {
  rules = Rules { ..four, turnover_limit: 4 }
  expect report(capped("a1 b1 a2 c1 a3 d1 a4", serving("a2 c1 a3 a4"), rules)) == [
    "group: a1 (1), b1 (1), a2 (6), c1 (6)",
    "entries: a1 reached_entry_rank, b1 reached_entry_rank",
    "exits: a3 displaced, a4 past_exit_rank",
    "replacements: b1 for a4, a1 for a3",
    "reserves: d1",
  ]
}

test "with no room anywhere, a category that's over its cap replaces its own members" {
  expect report(capped("a1 a2 a3 a4 b1 a5 a6", serving("a2 a3 b1 a6"))) == [
    "group: a1 (1), a2 (6), a3 (6), b1 (6)",
    "entries: a1 reached_entry_rank",
    "exits: a6 past_exit_rank",
    "replacements: a1 for a6",
    "over cap: a 3/2",
  ]
}

test "a category that's over its cap gets its turn once the last outsider with room has entered" {
  update =
    capped("a1 b1 a2 a3 a4 a5 a6", serving("a3 a4 a5 a6"), Rules { ..four, turnover_limit: 2 })
  expect report(update).has("replacements: b1 for a6, a1 for a5")
}

test "an outsider with room holds up a category that's over its cap, though it can't enter itself" {
  expect report(capped("a1 a2 a3 a4 b1 a5 c1 a6", serving("a2 a3 b1 a6"))) == [
    "group: a2 (6), a3 (6), b1 (6), a6 (6)",
    "deferrals: a1 entry_category_full, a6 exit_no_replacement",
    "reserves: c1",
    "over cap: a 3/2",
  ]

  // One rank lower, it's behind the member.
  expect report(capped("a1 a2 a3 a4 b1 a5 a6 c1", serving("a2 a3 b1 a6"))) == [
    "group: a1 (1), a2 (6), a3 (6), b1 (6)",
    "entries: a1 reached_entry_rank",
    "exits: a6 past_exit_rank",
    "replacements: a1 for a6",
    "reserves: c1",
    "over cap: a 3/2",
  ]
}

test "a member who has just left isn't an outsider, so it holds up nobody" {
  rules = Rules { ..four, turnover_limit: 2 }
  expect report(capped("a1 c1 a2 a3 a4 a5 b1", serving("a2 a3 a5 b1"), rules)) == [
    "group: a1 (1), c1 (1), a2 (6), a3 (6)",
    "entries: a1 reached_entry_rank, c1 reached_entry_rank",
    "exits: a5 displaced, b1 past_exit_rank",
    "replacements: c1 for b1, a1 for a5",
    "reserves: b1",
    "over cap: a 3/2",
  ]
}

test "a cap is never met while the members of its category outrank every outsider" {
  var members = serving("a1 a2 a3 a4")
  for _ in 0..20 {
    update = capped("a1 a2 a3 a4 b1 c1", members)
    expect report(update).last() == "over cap: a 4/2"
    members = update.outcome.members
  }
}

test "with caps, a move can be undone though the ranking holds still" {
  rules = Rules { ..four, size: 2, entry_rank: 2, exit_rank: 2 }
  one_each = Caps<Text> { all: 1 }
  first = capped("a1 a2 b1 c1", serving("b1") + serving("c1", 1), rules, one_each)
  expect report(first).has("replacements: a1 for b1")
  second = capped("a1 a2 b1 c1", first.outcome.members, rules, one_each)
  expect report(second).has("replacements: b1 for c1")
}

test "an empty place can go to a worse outsider than a replacement does" {
  expect report(capped("a1 a2 a3 a4 b1 c1", serving("a3 a4")))
    .has("entries: a1 reached_entry_rank, b1 vacancy, c1 vacancy")
}

data Product { shop: Int, name: Text }

test "a category whose value is none is still a category" {
  ranking = List.filled_by(6, shop => Product { shop, name: "kettle" })
  var categories = Map<Product, Int?>()
  for product in ranking[..3] { categories[product] = none }

  update = tenure.update_with_caps(ranking, [], four, categories, Caps<Int?> { all: 1 })
  expect update.outcome.members.map(member => member.id.shop) == [0, 3, 4, 5]
}
