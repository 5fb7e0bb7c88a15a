// When the outsiders of a category that's over its cap are held up by one with room, and when they
// aren't.
import random
import tenure { Caps, Rules }

import ./helpers { capped, either_way, four, report, serving, three }
import ./weeks { random_week, week_to_hold_up }

test "a category that's over its cap lets outsiders with room go first" {
  expect report(capped("a1 b1 a2 c1 a3 d1 a4", serving("a2 c1 a3 a4"))) == [
    "group: b1 (1), a2 (6), c1 (6), a3 (6)",
    "entries: b1 reached_entry_rank",
    "exits: a4 past_exit_rank",
    "replacements: b1 for a4",
    "deferrals: a1 entry_over_limit",
    "reserves: d1",
  ]
}

test "a category's outsiders get their turn once it's down to its cap" {
  rules = Rules { ..four, turnover_limit: 4 }
  expect report(capped("a1 b1 a2 c1 a3 d1 a4", serving("a2 c1 a3 a4"), rules)) == [
    "group: a1 (1), b1 (1), a2 (6), c1 (6)",
    "entries: a1 reached_entry_rank, b1 reached_entry_rank",
    "exits: a3 displaced, a4 past_exit_rank",
    "replacements: b1 for a4, a1 for a3",
    "reserves: d1",
  ]
}

test "with no room anywhere, a category that's over its cap replaces its own members" {
  expect report(capped("a1 a2 a3 a4 b1 a5 a6", serving("a2 a3 b1 a6"))) == [
    "group: a1 (1), a2 (6), a3 (6), b1 (6)",
    "entries: a1 reached_entry_rank",
    "exits: a6 past_exit_rank",
    "replacements: a1 for a6",
    "over cap: a 3/2",
  ]
}

test "a category that's over its cap gets its turn once the last outsider with room has entered" {
  update =
    capped("a1 b1 a2 a3 a4 a5 a6", serving("a3 a4 a5 a6"), Rules { ..four, turnover_limit: 2 })
  expect report(update).has("replacements: b1 for a6, a1 for a5")
}

test "an outsider with room holds up a category that's over its cap, though it can't enter itself" {
  expect report(capped("a1 a2 a3 a4 b1 a5 c1 a6", serving("a2 a3 b1 a6"))) == [
    "group: a2 (6), a3 (6), b1 (6), a6 (6)",
    "deferrals: a1 entry_category_full, a6 exit_no_replacement",
    "reserves: c1",
    "over cap: a 3/2",
  ]

  // One rank lower, it's behind the member.
  expect report(capped("a1 a2 a3 a4 b1 a5 a6 c1", serving("a2 a3 b1 a6"))) == [
    "group: a1 (1), a2 (6), a3 (6), b1 (6)",
    "entries: a1 reached_entry_rank",
    "exits: a6 past_exit_rank",
    "replacements: a1 for a6",
    "reserves: c1",
    "over cap: a 3/2",
  ]
}

test "a member who has just left isn't an outsider, so it holds up nobody" {
  rules = Rules { ..four, turnover_limit: 2 }
  expect report(capped("a1 c1 a2 a3 a4 a5 b1", serving("a2 a3 a5 b1"), rules)) == [
    "group: a1 (1), c1 (1), a2 (6), a3 (6)",
    "entries: a1 reached_entry_rank, c1 reached_entry_rank",
    "exits: a5 displaced, b1 past_exit_rank",
    "replacements: c1 for b1, a1 for a5",
    "reserves: b1",
    "over cap: a 3/2",
  ]
}

test "an outsider with room doesn't hold up a due pair who both rank above it" {
  ranking = "a1 a2 a3 a4 a5 a6 a7 a8 a9 b1"
  expect either_way(ranking, serving("a7 a8 a9")) == [
    "group: a1 (1), a2 (1), a7 (6)",
    "entries: a1 reached_entry_rank, a2 reached_entry_rank",
    "exits: a8 past_exit_rank, a9 past_exit_rank",
    "replacements: a1 for a9, a2 for a8",
    "deferrals: a7 exit_no_replacement",
    "reserves: b1",
    "over cap: a 3/2",
  ]

  expect either_way(ranking, serving("a7 a8 a9"), Rules { ..three, turnover_limit: 1 }) == [
    "group: a1 (1), a7 (6), a8 (6)",
    "entries: a1 reached_entry_rank",
    "exits: a9 past_exit_rank",
    "replacements: a1 for a9",
    "deferrals: a2 entry_over_limit, a7 exit_no_replacement, a8 exit_over_limit",
    "reserves: b1",
    "over cap: a 3/2",
  ]
}

test "an outsider is still held up if the member isn't due" {
  expect either_way("a1 a2 a3 a4 b1 a5", serving("a2 a3 a4")) == [
    "group: a2 (6), a3 (6), a4 (6)",
    "deferrals: a1 entry_category_full",
    "reserves: b1",
    "over cap: a 3/2",
  ]
}

test "an outsider is still held up if one with room ranks above the member" {
  ranking = "a1 a2 a3 a4 b1 a5"
  expect report(capped(ranking, serving("a2 a3 a5"), three)) == [
    "group: a2 (6), a3 (6), a5 (6)",
    "deferrals: a1 entry_category_full, a5 exit_no_replacement",
    "reserves: b1",
    "over cap: a 3/2",
  ]

  expect report(capped(ranking, serving("a2 a3 a5"), three, Caps { all: 2, rebalance: true })) == [
    "group: a2 (6), a3 (6), b1 (1)",
    "entries: b1 rebalanced",
    "exits: a5 category_over_cap",
    "replacements: b1 for a5",
    "deferrals: a1 entry_category_full",
  ]
}

test "an outsider stops being held up once those with room above the member have entered" {
  rules = Rules { ..three, size: 4, entry_rank: 3, exit_rank: 5 }
  expect either_way("a1 b1 a2 a3 a4 a5 c1 d1", serving("a2 a3 a5 d1"), rules) == [
    "group: a1 (1), b1 (1), a2 (6), a3 (6)",
    "entries: a1 reached_entry_rank, b1 reached_entry_rank",
    "exits: a5 past_exit_rank, d1 past_exit_rank",
    "replacements: b1 for d1, a1 for a5",
    "reserves: c1, d1",
    "over cap: a 3/2",
  ]
}

test "a category keeps a due member from a due outsider only if one with room is ahead of it" (
  seed: u64,
) {
  var rng = random.new(seed)
  for _ in 0..50 {
    for week in [random_week(edit rng, 16), week_to_hold_up(edit rng)] {
      update = week.update()
      if update.replacements.size == week.rules.turnover_limit { continue }

      group = update.outcome.members.map(member => member.id)
      overdue = group.filter(id => {
        week.was_member(id) and not week.is_protected(id) and week.rank(id) > week.rules.exit_rank
      })

      for outsider in week.outsiders(group).filter(id => week.rank(id) <= week.rules.entry_rank) {
        lowest = week.alike(outsider, overdue).last() else continue
        expect week.with_room(group).any(id => week.rank(id) < week.rank(lowest))
      }
    }
  }
}

test "while an outsider has room, a category that ends over its cap only trades a due pair" (
  seed: u64,
) {
  rebalance = each(false, true)
  var rng = random.new(seed)
  for _ in 0..100 {
    for drawn in [random_week(edit rng, 16), week_to_hold_up(edit rng)] {
      week = if rebalance { drawn.switched_on() } else { drawn }
      update = week.update()
      group = update.outcome.members.map(member => member.id)
      best_with_room = week.with_room(group).first() else continue
      for entry in update.outcome.entries.filter(entry => week.is_over(entry.id, group)) {
        expect update.replacements.any(pair => {
          pair.entrant == entry.id
            and week.categories.get(pair.leaver) == week.categories.get(entry.id)
            and entry.rank <= week.rules.entry_rank
            and week.rules.exit_rank < week.rank(pair.leaver) < week.rank(best_with_room)
        })
      }
    }
  }
}
