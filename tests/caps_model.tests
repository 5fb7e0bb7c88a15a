// Compares updates under caps with a slow model, which follows the numbered steps in README.md and
// searches the whole ranking again for every move.
import random
import tenure {
  CappedOutcome, Deferral, DeferralReason, Entry, Exit, Member, Outcome, OverCap, Replacement,
  Rules,
}

import ./weeks { Week, random_week, week_to_hold_up, week_to_rebalance, week_to_shrink }

fn Week.is_replaceable(self, id: Int) -> Bool {
  above = @alike(id, @ranking[..@rank(id) - 1]).size
  @was_member(id)
    and not @is_protected(id)
    and (@rank(id) > @rules.size or (@cap(id) is some(cap) and above >= cap))
}

// Both are due, and the member ranks above every outsider with room.
fn Week.is_exception(self, outsider: Int, member: Int, group: [Int]) -> Bool {
  @rank(outsider) <= @rules.entry_rank
    and @rank(member) > @rules.exit_rank
    and @with_room(group).all(id => @rank(member) < @rank(id))
}

fn Week.would_replace(self, outsider: Int, group: [Int]) -> Int? {
  replaceable = @ranking.filter(id => group.has(id) and @is_replaceable(id))
  choices = if @has_room(outsider, group) { replaceable } else { @alike(outsider, replaceable) }
  member = try choices.last()
  is_held_up = @is_over(outsider, group) and not @with_room(group).is_empty()
  if is_held_up and not @is_exception(outsider, member, group) { return none }

  margin = min(@rules.size - @rules.entry_rank, @rules.exit_rank - @rules.size)
  is_due = @rank(outsider) <= @rules.entry_rank or @rank(member) > @rules.exit_rank
  if is_due and @rank(member) - @rank(outsider) > margin { member } else { none }
}

fn Week.would_rebalance(self, group: [Int]) -> (Int, Int)? {
  outsider = try @outsiders(group).first_where(id => @has_room(id, group))
  member = try @ranking.last_where(id => {
    group.has(id) and @was_member(id) and not @is_protected(id) and @is_over(id, group)
  })

  if @rank(outsider) < @rank(member) { (outsider, member) } else { none }
}

fn Week.next_to_cut(self, group: [Int]) -> Int {
  unprotected = group.filter(id => not @is_protected(id))
  choices = if unprotected.is_empty() { copy group } else { unprotected }
  choices.last_where(id => @is_over(id, group)) else choices[choices.size - 1]
}

data Moves {
  group: List<Int>,
  entries: List<Entry<Int>> = [],
  exits: List<Exit<Int>> = [],
  replacements: List<Replacement<Int>> = [],
}

fn Week.moves(self, turnover_limit: Int) -> Moves {
  var moves = Moves { group: @ranking.filter(id => @was_member(id)) }
  while moves.group.size > @rules.size {
    id = @next_to_cut(moves.group)
    moves.group.retain(other => other != id)
    moves.exits.push(Exit { id, rank: @rank(id), reason: :group_shrank })
  }

  while moves.group.size < min(@rules.size, @ranking.size) {
    outsiders = @outsiders(moves.group)
    id = outsiders.first_where(other => @has_room(other, moves.group)) else outsiders[0]
    moves.group.push(id)
    moves.entries.push(Entry { id, rank: @rank(id), reason: :vacancy })
  }

  for _ in 0..turnover_limit {
    possible =
      @outsiders(moves.group).filter_map(id => { some((id, try @would_replace(id, moves.group))) })

    (entrant, leaver) = possible.first() else break
    moves.group.retain(id => id != leaver)
    moves.group.push(entrant)
    moves.replacements.push(Replacement { entrant, leaver })
    has_reached = @rank(entrant) <= @rules.entry_rank
    moves.entries.push(Entry {
      id: entrant,
      rank: @rank(entrant),
      reason: if has_reached { :reached_entry_rank } else { :best_outsider },
    })

    moves.exits.push(Exit {
      id: leaver,
      rank: @rank(leaver),
      reason: if @rank(leaver) > @rules.exit_rank { :past_exit_rank } else { :displaced },
    })
  }

  while @caps.rebalance and moves.replacements.size < turnover_limit {
    (entrant, leaver) = @would_rebalance(moves.group) else break
    moves.group.retain(id => id != leaver)
    moves.group.push(entrant)
    moves.replacements.push(Replacement { entrant, leaver })
    moves.entries.push(Entry { id: entrant, rank: @rank(entrant), reason: :rebalanced })
    moves.exits.push(Exit { id: leaver, rank: @rank(leaver), reason: :category_over_cap })
  }

  moves
}

fn Week.deferral(
  self,
  id: Int,
  group: [Int],
  unlimited: [Int],
  no_stays: [Int],
) -> DeferralReason? {
  if @was_member(id) and group.has(id) and @rank(id) > @rules.exit_rank {
    if not unlimited.has(id) { return :exit_over_limit }
    if @is_protected(id) { :exit_within_stay } else { :exit_no_replacement }
  } else if not @was_member(id) and not group.has(id) and @rank(id) <= @rules.entry_rank {
    if unlimited.has(id) { return :entry_over_limit }
    if no_stays.has(id) { :entry_behind_stay } else { :entry_category_full }
  } else {
    none
  }
}

fn Week.expected(self) -> CappedOutcome<Int, Int> {
  moves = @moves(@rules.turnover_limit)
  group = @ranking.filter(id => moves.group.has(id))
  unlimited = @moves(@ranking.size).group
  no_stays = Week { ..self, rules: Rules { ..@rules, minimum_stay: 0 } }.moves(@ranking.size).group
  ineligible = @members.filter(member => not @ranking.has(member.id))
  outcome = Outcome<Int> {
    members: group.map(id => Member { id, served: @served(id) + 1 }),
    reserves: @ranking
      .filter(id => not group.has(id) and @has_room(id, group))
      .first_items(@rules.reserve_size),
    entries: moves.entries.sorted_by(entry => entry.rank),
    exits: moves.exits.sorted_by(exit => @rank(exit.id))
      + ineligible.map(member => Exit<Int> { id: member.id, rank: none, reason: :ineligible }),
    deferrals: @ranking.filter_map(id => {
      some(Deferral { id, rank: @rank(id), reason: try @deferral(id, group, unlimited, no_stays) })
    }),
  }

  over_cap = group
    .filter(id => @is_over(id, group) and @alike(id, group)[0] == id)
    .map(id => OverCap<Int> {
      category: @categories[id],
      count: @alike(id, group).size,
      cap: @cap(id) else panic("it's over one"),
    })

  CappedOutcome { outcome, replacements: moves.replacements, over_cap }
}

test "updates under caps agree with the model" (seed: u64) {
  set_time_limit(120s)
  var rng = random.new(seed)
  for most_items in [6, 12, 24] {
    for _ in 0..40 {
      week = random_week(edit rng, most_items)
      expect week.update() == week.expected()
      expect week.switched_on().update() == week.switched_on().expected()
    }
  }
}

test "updates with much to rebalance agree with the model" (seed: u64) {
  set_time_limit(120s)
  var rng = random.new(seed)
  for _ in 0..40 {
    week = week_to_rebalance(edit rng).switched_on()
    expect week.update() == week.expected()
  }
}

test "updates in which outsiders are held up agree with the model" (seed: u64) {
  set_time_limit(120s)
  var rng = random.new(seed)
  for _ in 0..40 {
    week = week_to_hold_up(edit rng)
    expect week.update() == week.expected()
    expect week.switched_on().update() == week.switched_on().expected()
  }
}

test "updates that shrink the group agree with the model" (seed: u64) {
  set_time_limit(120s)
  var rng = random.new(seed)
  for _ in 0..40 {
    week = week_to_shrink(edit rng)
    expect week.update() == week.expected()
    expect week.switched_on().update() == week.switched_on().expected()
  }
}
