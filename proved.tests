// A law would also hold if no input met its conditions, so these give each one an input that does.
const rules = Rules {
  size: 3,
  entry_rank: 2,
  exit_rank: 4,
  turnover_limit: 0,
  reserve_size: 0,
  minimum_stay: 3,
}

test "the law about the limit covers every kind of deferral" {
  members = [Member { id: 3, served: 1 }, Member { id: 5, served: 3 }, Member { id: 6, served: 1 }]
  (limited, unlimited) = with_and_without_limit([1, 2, 3, 4, 5, 6], members, rules)
  expect limited.deferrals.map(deferral => deferral.reason)
    == [:entry_over_limit, :entry_behind_stay, :exit_over_limit, :exit_within_stay]
  expect unlimited.members.map(member => member.id) == [1, 3, 6]
}

test "the law about the minimum stay covers an entrant who falls to last place" {
  first = Week { ranking: [9, 1, 2, 3, 4], rules }
  fallen = Week { ranking: [1, 2, 3, 4, 9], rules: Rules { ..rules, turnover_limit: 3 } }
  expect serves_its_stay(9, [], first, [fallen, fallen])
  expect update_weekly([first, fallen, fallen]).has(Member { id: 9, served: 3 })
  expect update_weekly([first, fallen, fallen, fallen]).map(member => member.id) == [1, 2, 3]
}

test "the law about kept moves covers an entrant and a leaver, while others go on moving" {
  ranking = [1, 2, 3, 4, 5, 6]
  members = [Member { id: 4, served: 3 }, Member { id: 5, served: 1 }, Member { id: 6, served: 3 }]
  one_a_week = Rules { ..rules, turnover_limit: 1 }
  expect update_numbers(ranking, members, one_a_week).members.map(member => member.id) == [1, 4, 5]
  expect move_is_kept(each(1, 6), ranking, members, one_a_week, 4)
}

test "the law about loose caps covers a replacement in a group of one category" {
  ranking = [1, 2, 3, 4, 5]
  members = [3, 4, 5].map(id => Member { id, served: 3 })
  one_a_week = Rules { ..rules, turnover_limit: 1 }
  categories = Map.of(ranking, id => (id, 0))
  (capped, uncapped) =
    with_and_without_caps(ranking, members, one_a_week, categories, Caps { all: 4 })
  expect capped == uncapped
  expect capped.members.map(member => member.id) == [1, 3, 4]
}

test "the law about the switch covers a category that's over its cap, and one that isn't" {
  ranking = [1, 2, 3, 4, 5]
  members = [1, 3, 4].map(id => Member { id, served: 3 })
  one_a_week = Rules { ..rules, entry_rank: 1, turnover_limit: 1 }
  categories = Map.of([1, 3, 4], id => (id, 0))
  (off, on) =
    without_and_with_rebalancing(ranking, members, one_a_week, categories, Caps { all: 2 })
  expect off.outcome.members.map(member => member.id) == [1, 3, 4]
  expect on.outcome.members.map(member => member.id) == [1, 2, 3]

  (within, same) =
    without_and_with_rebalancing(ranking, members, one_a_week, categories, Caps { all: 3 })
  expect within.over_cap.is_empty() and same == within
}
