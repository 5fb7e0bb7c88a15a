// What update_with_caps makes of its input, and what it lists besides the moves. Each of its steps
// has a file of its own.
import json { Json }
import tenure { Caps, Member, Rules }

import ./helpers { capped, either_way, four, report, serving, three }

test "a named cap is used in place of the one for all, and items with no category have neither" {
  caps = Caps<Text> { all: 1, named: Map.of_pairs([("a", 2), ("c", 0)]) }
  expect report(capped("c1 a1 a2 a3 x1 x2 b1 b2 x3", serving("z1"), four, caps)) == [
    "group: a1 (1), a2 (1), x1 (1), x2 (1)",
    "entries: a1 vacancy, a2 vacancy, x1 vacancy, x2 vacancy",
    "exits: z1 ineligible",
    "deferrals: c1 entry_category_full",
    "reserves: b1, b2",
  ]
}

test "without a cap for all, only the named categories have one" {
  caps = Caps<Text> { named: Map.of_pairs([("a", 1), ("q", 0)]) }
  expect capped("a1 a2 b1 b2 b3 b4", [], four, caps).outcome.members == serving("a1 b1 b2 b3", 1)
}

test "categories over their caps are in the order of their best members, not their best items" {
  update = capped("a1 b1 a2 a3 b2", serving("a3 a2 b2 b1", 1), four, Caps { all: 1 })
  expect report(update).last() == "over cap: b 2/1, a 2/1"
}

test "with caps, the first fault in the input is reported as it is without them" {
  members = serving("a1") + serving("b1", -1) + serving("a1")
  expect capped("a1 a1", members, Rules { ..four, size: 9 }) fails :ranks_out_of_order
  expect capped("a1 b1 a1", members) fails :repeated_in_ranking(2)
  expect capped("a1 b1", members) fails :served_out_of_range(1)
  expect capped("a1 b1", serving("a1") + members) fails :repeated_in_members(1)
}

test "a cap of 0 isn't a ban" {
  caps = Caps<Text> { all: 2, named: Map.of_pairs([("a", 0)]), rebalance: each(false, true) }
  expect report(capped("a1 a2 b1 c1", [], three, caps)) == [
    "group: a1 (1), b1 (1), c1 (1)",
    "entries: a1 vacancy, b1 vacancy, c1 vacancy",
    "deferrals: a2 entry_category_full",
    "over cap: a 1/0",
  ]

  expect report(capped("a1 b1 c1 d1", serving("a1 b1 c1"), three, caps))
    == ["group: a1 (6), b1 (6), c1 (6)", "reserves: d1", "over cap: a 1/0"]
}

test "an empty ranking empties the group, whatever the limit and the stays" {
  members = serving("b1") + serving("a1", 1) + serving("c1")
  frozen = Rules { ..three, turnover_limit: 0 }
  expect either_way("", members, frozen) == ["exits: b1 ineligible, a1 ineligible, c1 ineligible"]
  expect capped("", members, frozen).outcome.exits.all(exit => exit.rank is none)
}

test "a group whose categories are all at their caps has no reserves" {
  caps = Caps<Text> { all: 2, named: Map.of_pairs([("b", 1)]), rebalance: each(false, true) }
  expect report(capped("a1 a2 a3 b1 b2", serving("a1 a2 b1"), three, caps))
    == ["group: a1 (6), a2 (6), b1 (6)"]
}

data Product { shop: Int, name: Text }

test "a category whose value is none is still a category" {
  ranking = List.filled_by(6, shop => Product { shop, name: "kettle" })
  var categories = Map<Product, Int?>()
  for product in ranking[..3] { categories[product] = none }

  update = tenure.update_with_caps(ranking, [], four, categories, Caps<Int?> { all: 1 })
  expect update.outcome.members.map(member => member.id.shop) == [0, 3, 4, 5]
}

data Saved { rules: Rules, caps: Caps<Text>, members: List<Member<Int>> }

Saved is Json

test "the rules, the caps and the members can be saved as JSON between updates" {
  ranking = [1, 2, 3, 4, 5]
  categories = Map<Int, Text>.of_pairs([(1, "a"), (2, "a"), (3, "a"), (4, "b"), (5, "b")])
  caps = Caps<Text> { all: 2, named: Map.of_pairs([("b", 1)]), rebalance: true }
  first = tenure.update_with_caps(ranking, [], three, categories, caps)
  expect report(first) == ["group: 1 (1), 2 (1), 4 (1)", "entries: 1 vacancy, 2 vacancy, 4 vacancy"]

  saved = Saved { rules: three, caps, members: first.outcome.members }
  loaded = json.decode<Saved>(json.encode(saved))
  expect loaded == saved

  second = tenure.update_with_caps(ranking, loaded.members, loaded.rules, categories, loaded.caps)
  expect report(second) == ["group: 1 (2), 2 (2), 4 (2)"]
}
