// Compares the package with a slow model, which moves one item at a time as README.md describes.
import random
import tenure { Deferral, DeferralReason, Entry, Exit, Member, Outcome }

import ./weeks { Week, next_week, small_weeks }

fn Week.may_leave(self, id: Int) -> Bool { @was_member(id) and @served(id) >= @rules.minimum_stay }

data Moves { group: Set<Int>, entries: List<Entry<Int>> = [], exits: List<Exit<Int>> = [] }

fn Week.moves(self, turnover_limit: Int) -> Moves {
  var moves = Moves { group: Set.of(@ranking.filter(id => @was_member(id))) }
  while moves.group.size > @rules.size {
    inside = @ranking.filter(id => moves.group.has(id))
    id = inside.filter(each_id => @may_leave(each_id)).last() else inside[inside.size - 1]
    _ = moves.group.swap_remove(id)
    moves.exits.push(Exit { id, rank: @rank(id), reason: :group_shrank })
  }

  while moves.group.size < @rules.size {
    id = @ranking.first_where(each_id => not moves.group.has(each_id)) else break
    moves.group.add(id)
    moves.entries.push(Entry { id, rank: @rank(id), reason: :vacancy })
  }

  for _ in 0..turnover_limit {
    best = @ranking.first_where(id => not moves.group.has(id) and not @was_member(id)) else break
    worst = @ranking.last_where(id => moves.group.has(id) and @may_leave(id)) else break
    has_reached = @rank(best) <= @rules.entry_rank
    has_fallen = @rank(worst) > @rules.exit_rank
    if @rank(worst) <= @rules.size or not (has_reached or has_fallen) { break }

    _ = moves.group.swap_remove(worst)
    moves.group.add(best)
    moves.entries.push(Entry {
      id: best,
      rank: @rank(best),
      reason: if has_reached { :reached_entry_rank } else { :best_outsider },
    })

    moves.exits.push(Exit {
      id: worst,
      rank: @rank(worst),
      reason: if has_fallen { :past_exit_rank } else { :displaced },
    })
  }

  moves
}

// The turnover limit is to blame for just what would have happened without it.
fn Week.deferral(self, id: Int, group: Set<Int>, unlimited: Set<Int>) -> DeferralReason? {
  if group.has(id) and @rank(id) > @rules.exit_rank {
    if unlimited.has(id) { :exit_within_stay } else { :exit_over_limit }
  } else if not group.has(id) and not @was_member(id) and @rank(id) <= @rules.entry_rank {
    if unlimited.has(id) { :entry_over_limit } else { :entry_behind_stay }
  } else {
    none
  }
}

fn Week.expected(self) -> Outcome<Int> {
  Moves { group, entries, exits } = @moves(@rules.turnover_limit)
  unlimited = @moves(@ranking.size).group
  ineligible = @members.filter(member => not @ranking.has(member.id))
  Outcome {
    members: @ranking.filter(id => group.has(id)).map(id => Member { id, served: @served(id) + 1 }),
    reserves: @ranking.filter(id => not group.has(id)).first_items(@rules.reserve_size),
    entries: entries.sorted_by(entry => entry.rank),
    exits: exits.sorted_by(exit => @rank(exit.id))
      + ineligible.map(member => Exit<Int> { id: member.id, rank: none, reason: :ineligible }),
    deferrals: @ranking.filter_map(id => {
      some(Deferral { id, rank: @rank(id), reason: try @deferral(id, group, unlimited) })
    }),
  }
}

test "every update of up to five items agrees with the model" {
  set_time_limit(120s)
  for week in small_weeks(each(0..=5)) { expect week.uncapped() == week.expected() }
}

test "a run of larger updates agrees with the model" (seed: u64) {
  var rng = random.new(seed), members = List<Member<Int>>()
  for _ in 0..10 {
    week = next_week(edit rng, members)
    expect week.uncapped() == week.expected()
    members = week.uncapped().members
  }
}

// Runs a week with other ids in place of its numbers, and expects the model's outcome in those ids.
fn expect_model_with<Id: Owned + Key + Copy>(week: Week, id_for: fn(Int) -> Id) {
  members = week.members.map(member => Member { id: id_for(member.id), served: member.served })
  outcome = tenure.update(week.ranking.map(id_for), members, week.rules)
  model = week.expected()
  expect outcome == Outcome {
    members: model.members.map(member => Member { id: id_for(member.id), served: member.served }),
    reserves: model.reserves.map(id_for),
    entries: model.entries.map(entry => Entry {
      id: id_for(entry.id),
      rank: entry.rank,
      reason: entry.reason,
    }),
    exits: model.exits.map(exit => Exit {
      id: id_for(exit.id),
      rank: exit.rank,
      reason: exit.reason,
    }),
    deferrals: model.deferrals.map(put_off => Deferral {
      id: id_for(put_off.id),
      rank: put_off.rank,
      reason: put_off.reason,
    }),
  }
}

data Product { shop: Int, name: Text }
type Listing = placeholder | book(Int) | film(Int)

fn listing(id: Int) -> Listing {
  if id == 0 { :placeholder } else if id % 2 == 0 { :book(id / 2) } else { :film(id / 2) }
}

// The ids of each kind share some of their parts, and include an empty one where there is one.
test "other kinds of id agree with the model" (seed: u64) {
  var rng = random.new(seed), members = List<Member<Int>>()
  for _ in 0..4 {
    week = next_week(edit rng, members)
    expect_model_with(week, id => Product { shop: id % 5, name: "item {id / 5}" })
    expect_model_with(week, id => (id / 2, id % 2 == 0))
    expect_model_with(week, listing)
    expect_model_with(week, id => if id == 0 { none } else { some(id - 1) })
    expect_model_with(week, id => List.filled(id, u8(0)))
    expect_model_with(week, id => "é".repeat(id))
    expect_model_with(week, id => u64.max_value() - u64(id))
    members = week.uncapped().members
  }
}
