// What update_with_caps makes of its input, and what it lists besides the moves. Each of its steps
// has a file of its own.
import tenure { Caps, Rules }

import ./helpers { capped, four, report, serving }

test "a named cap is used in place of the one for all, and items with no category have neither" {
  caps = Caps<Text> { all: 1, named: Map.of_pairs([("a", 2), ("c", 0)]) }
  expect report(capped("c1 a1 a2 a3 x1 x2 b1 b2 x3", serving("z1"), four, caps)) == [
    "group: a1 (1), a2 (1), x1 (1), x2 (1)",
    "entries: a1 vacancy, a2 vacancy, x1 vacancy, x2 vacancy",
    "exits: z1 ineligible",
    "deferrals: c1 entry_category_full",
    "reserves: b1, b2",
  ]
}

test "without a cap for all, only the named categories have one" {
  caps = Caps<Text> { named: Map.of_pairs([("a", 1), ("q", 0)]) }
  expect capped("a1 a2 b1 b2 b3 b4", [], four, caps).outcome.members == serving("a1 b1 b2 b3", 1)
}

test "categories over their caps are in the order of their best members, not their best items" {
  update = capped("a1 b1 a2 a3 b2", serving("a3 a2 b2 b1", 1), four, Caps { all: 1 })
  expect report(update).last() == "over cap: b 2/1, a 2/1"
}

test "with caps, the first fault in the input is reported as it is without them" {
  members = serving("a1") + serving("b1", -1) + serving("a1")
  expect capped("a1 a1", members, Rules { ..four, size: 9 }) fails :ranks_out_of_order
  expect capped("a1 b1 a1", members) fails :repeated_in_ranking(2)
  expect capped("a1 b1", members) fails :served_out_of_range(1)
  expect capped("a1 b1", serving("a1") + members) fails :repeated_in_members(1)
}

data Product { shop: Int, name: Text }

test "a category whose value is none is still a category" {
  ranking = List.filled_by(6, shop => Product { shop, name: "kettle" })
  var categories = Map<Product, Int?>()
  for product in ranking[..3] { categories[product] = none }

  update = tenure.update_with_caps(ranking, [], four, categories, Caps<Int?> { all: 1 })
  expect update.outcome.members.map(member => member.id.shop) == [0, 3, 4, 5]
}
