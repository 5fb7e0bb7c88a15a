// Who is deferred under caps, and whether it's put down to the limit, a minimum stay or a cap.
import random
import tenure { Rules }

import ./helpers { capped, either_way, four, report, serving, three }
import ./weeks { Week, random_week, week_to_hold_up }

test "an entrant that's past the exit rank isn't deferred" {
  expect report(capped("a1 a2 b1 a3 a4 a5 c1", [])) == [
    "group: a1 (1), a2 (1), b1 (1), c1 (1)",
    "entries: a1 vacancy, a2 vacancy, b1 vacancy, c1 vacancy",
  ]
}

test "an outsider's category is judged full as it would have ended with no limit" {
  frozen = Rules { ..four, turnover_limit: 0 }
  expect report(capped("a1 a2 a3 b1 c1 d1 e1", serving("a1 c1 d1 e1"), frozen)) == [
    "group: a1 (6), c1 (6), d1 (6), e1 (6)",
    "deferrals: a2 entry_over_limit, a3 entry_category_full, e1 exit_over_limit",
    "reserves: a2, a3",
  ]
}

test "with caps, a minimum stay defers both sides of a replacement" {
  expect report(capped("a1 b1 c1 d1 e1 f1 g1", serving("b1 c1 d1") + serving("g1", 1))) == [
    "group: b1 (6), c1 (6), d1 (6), g1 (2)",
    "deferrals: a1 entry_behind_stay, g1 exit_within_stay",
    "reserves: a1, e1",
  ]
}

test "an outsider whose category is full is behind a stay, if it would enter without stays" {
  rules = Rules { ..three, size: 4, entry_rank: 3, exit_rank: 5, turnover_limit: 1 }
  ranking = "a1 a2 b1 c1 d1 e1 a3"
  expect either_way(ranking, serving("a1 b1 c1") + serving("a3", 1), rules) == [
    "group: a1 (6), b1 (6), c1 (6), a3 (2)",
    "deferrals: a2 entry_behind_stay, a3 exit_within_stay",
    "reserves: d1, e1",
  ]

  frozen = Rules { ..rules, turnover_limit: 0 }
  expect either_way(ranking, serving("e1 b1 c1") + serving("a3", 1), frozen) == [
    "group: b1 (6), c1 (6), e1 (6), a3 (2)",
    "deferrals: a1 entry_over_limit, a2 entry_behind_stay, e1 exit_over_limit, a3 exit_within_stay",
    "reserves: a1, a2",
  ]
}

test "an outsider whose category has room is told that it's full, if it would be without stays" {
  rules = Rules { ..three, size: 2, entry_rank: 2, exit_rank: 3 }
  expect either_way("a1 a2 b1 c1 d1", serving("c1 d1", 1), rules, cap: 1) == [
    "group: c1 (2), d1 (2)",
    "deferrals: a1 entry_behind_stay, a2 entry_category_full, "
      + "c1 exit_within_stay, d1 exit_within_stay",
    "reserves: a1, a2",
  ]
}

// Each reason is tried by lifting what it blames, and making the same call again.
test "an outsider is told that a stay or a cap keeps it out just when that's so" (seed: u64) {
  rebalance = each(false, true)
  var rng = random.new(seed)
  for _ in 0..50 {
    for drawn in [random_week(edit rng, 16), week_to_hold_up(edit rng)] {
      week = if rebalance { drawn.switched_on() } else { drawn }
      no_limit = Rules { ..week.rules, turnover_limit: week.ranking.size }
      unlimited = Week { ..week, rules: no_limit }.update().outcome
      no_stays = Week { ..week, rules: Rules { ..no_limit, minimum_stay: 0 } }.update().outcome
      outcome = week.update().outcome
      for deferral in outcome.deferrals.filter(deferral => not week.was_member(deferral.id)) {
        if unlimited.entries.any(entry => entry.id == deferral.id) {
          expect deferral.reason == :entry_over_limit
        } else if no_stays.entries.any(entry => entry.id == deferral.id) {
          expect deferral.reason == :entry_behind_stay
          expect outcome.members.any(member => week.is_protected(member.id))
        } else {
          expect deferral.reason == :entry_category_full
          expect not week.has_room(deferral.id, no_stays.members.map(member => member.id))
        }
      }
    }
  }
}
