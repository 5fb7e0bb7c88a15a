// Compares updates under caps with a slow model, which follows the numbered steps in README.md and
// searches the whole ranking again for every move.
import random
import tenure {
  CappedOutcome, Caps, Deferral, DeferralReason, Entry, Exit, Member, Outcome, OverCap, Replacement,
  Rules,
}

data Week {
  ranking: List<Int>,
  members: List<Member<Int>>,
  rules: Rules,
  categories: Map<Int, Int>,
  caps: Caps<Int>,
}

fn Week.update(self) -> CappedOutcome<Int, Int> {
  tenure.update_with_caps(@ranking, @members, @rules, @categories, @caps)
}

fn Week.switched_on(self) -> Week { Week { ..self, caps: Caps { ..@caps, rebalance: true } } }

fn Week.rank(self, id: Int) -> Int { (@ranking.find(id) else panic("it's eligible")) + 1 }

fn Week.served(self, id: Int) -> Int {
  @members.first_where(member => member.id == id)?.served else 0
}

fn Week.was_member(self, id: Int) -> Bool { @members.any(member => member.id == id) }

fn Week.is_protected(self, id: Int) -> Bool {
  @was_member(id) and @served(id) < @rules.minimum_stay
}

fn Week.cap(self, id: Int) -> Size? {
  category = try @categories.get(id)
  if @caps.named.has(category) { @caps.named[category] } else { @caps.all }
}

// The items in the list that have the same category as this one.
fn Week.alike(self, id: Int, ids: [Int]) -> List<Int> {
  ids.filter(other => @categories.get(other) == @categories.get(id))
}

fn Week.has_room(self, id: Int, group: [Int]) -> Bool {
  cap = @cap(id) else return true
  @alike(id, group).size < cap
}

fn Week.is_over(self, id: Int, group: [Int]) -> Bool {
  @cap(id) is some(cap) and @alike(id, group).size > cap
}

fn Week.outsiders(self, group: [Int]) -> List<Int> {
  @ranking.filter(id => not @was_member(id) and not group.has(id))
}

fn Week.is_replaceable(self, id: Int) -> Bool {
  above = @alike(id, @ranking[..@rank(id) - 1]).size
  @was_member(id)
    and not @is_protected(id)
    and (@rank(id) > @rules.size or (@cap(id) is some(cap) and above >= cap))
}

fn Week.with_room(self, group: [Int]) -> List<Int> {
  @outsiders(group).filter(id => @has_room(id, group))
}

// Both are due, and the member ranks above every outsider with room.
fn Week.is_exception(self, outsider: Int, member: Int, group: [Int]) -> Bool {
  @rank(outsider) <= @rules.entry_rank
    and @rank(member) > @rules.exit_rank
    and @with_room(group).all(id => @rank(member) < @rank(id))
}

fn Week.would_replace(self, outsider: Int, group: [Int]) -> Int? {
  replaceable = @ranking.filter(id => group.has(id) and @is_replaceable(id))
  choices = if @has_room(outsider, group) { replaceable } else { @alike(outsider, replaceable) }
  member = try choices.last()
  is_held_up = @is_over(outsider, group) and not @with_room(group).is_empty()
  if is_held_up and not @is_exception(outsider, member, group) { return none }

  margin = min(@rules.size - @rules.entry_rank, @rules.exit_rank - @rules.size)
  is_due = @rank(outsider) <= @rules.entry_rank or @rank(member) > @rules.exit_rank
  if is_due and @rank(member) - @rank(outsider) > margin { member } else { none }
}

fn Week.would_rebalance(self, group: [Int]) -> (Int, Int)? {
  outsider = try @outsiders(group).first_where(id => @has_room(id, group))
  member = try @ranking.last_where(id => {
    group.has(id) and @was_member(id) and not @is_protected(id) and @is_over(id, group)
  })

  if @rank(outsider) < @rank(member) { (outsider, member) } else { none }
}

fn Week.next_to_cut(self, group: [Int]) -> Int {
  unprotected = group.filter(id => not @is_protected(id))
  choices = if unprotected.is_empty() { copy group } else { unprotected }
  choices.last_where(id => @is_over(id, group)) else choices[choices.size - 1]
}

data Moves {
  group: List<Int>,
  entries: List<Entry<Int>> = [],
  exits: List<Exit<Int>> = [],
  replacements: List<Replacement<Int>> = [],
}

fn Week.moves(self, turnover_limit: Int) -> Moves {
  var moves = Moves { group: @ranking.filter(id => @was_member(id)) }
  while moves.group.size > @rules.size {
    id = @next_to_cut(moves.group)
    moves.group.retain(other => other != id)
    moves.exits.push(Exit { id, rank: @rank(id), reason: :group_shrank })
  }

  while moves.group.size < min(@rules.size, @ranking.size) {
    outsiders = @outsiders(moves.group)
    id = outsiders.first_where(other => @has_room(other, moves.group)) else outsiders[0]
    moves.group.push(id)
    moves.entries.push(Entry { id, rank: @rank(id), reason: :vacancy })
  }

  for _ in 0..turnover_limit {
    possible =
      @outsiders(moves.group).filter_map(id => { some((id, try @would_replace(id, moves.group))) })

    (entrant, leaver) = possible.first() else break
    moves.group.retain(id => id != leaver)
    moves.group.push(entrant)
    moves.replacements.push(Replacement { entrant, leaver })
    has_reached = @rank(entrant) <= @rules.entry_rank
    moves.entries.push(Entry {
      id: entrant,
      rank: @rank(entrant),
      reason: if has_reached { :reached_entry_rank } else { :best_outsider },
    })

    moves.exits.push(Exit {
      id: leaver,
      rank: @rank(leaver),
      reason: if @rank(leaver) > @rules.exit_rank { :past_exit_rank } else { :displaced },
    })
  }

  while @caps.rebalance and moves.replacements.size < turnover_limit {
    (entrant, leaver) = @would_rebalance(moves.group) else break
    moves.group.retain(id => id != leaver)
    moves.group.push(entrant)
    moves.replacements.push(Replacement { entrant, leaver })
    moves.entries.push(Entry { id: entrant, rank: @rank(entrant), reason: :rebalanced })
    moves.exits.push(Exit { id: leaver, rank: @rank(leaver), reason: :category_over_cap })
  }

  moves
}

fn Week.deferral(
  self,
  id: Int,
  group: [Int],
  unlimited: [Int],
  no_stays: [Int],
) -> DeferralReason? {
  if @was_member(id) and group.has(id) and @rank(id) > @rules.exit_rank {
    if not unlimited.has(id) { return :exit_over_limit }
    if @is_protected(id) { :exit_within_stay } else { :exit_no_replacement }
  } else if not @was_member(id) and not group.has(id) and @rank(id) <= @rules.entry_rank {
    if unlimited.has(id) { return :entry_over_limit }
    if no_stays.has(id) { :entry_behind_stay } else { :entry_category_full }
  } else {
    none
  }
}

fn Week.expected(self) -> CappedOutcome<Int, Int> {
  moves = @moves(@rules.turnover_limit)
  group = @ranking.filter(id => moves.group.has(id))
  unlimited = @moves(@ranking.size).group
  no_stays = Week { ..self, rules: Rules { ..@rules, minimum_stay: 0 } }.moves(@ranking.size).group
  ineligible = @members.filter(member => not @ranking.has(member.id))
  outcome = Outcome<Int> {
    members: group.map(id => Member { id, served: @served(id) + 1 }),
    reserves: @ranking
      .filter(id => not group.has(id) and @has_room(id, group))
      .first_items(@rules.reserve_size),
    entries: moves.entries.sorted_by(entry => entry.rank),
    exits: moves.exits.sorted_by(exit => @rank(exit.id))
      + ineligible.map(member => Exit<Int> { id: member.id, rank: none, reason: :ineligible }),
    deferrals: @ranking.filter_map(id => {
      some(Deferral { id, rank: @rank(id), reason: try @deferral(id, group, unlimited, no_stays) })
    }),
  }

  over_cap = group
    .filter(id => @is_over(id, group) and @alike(id, group)[0] == id)
    .map(id => OverCap<Int> {
      category: @categories[id],
      count: @alike(id, group).size,
      cap: @cap(id) else panic("it's over one"),
    })

  CappedOutcome { outcome, replacements: moves.replacements, over_cap }
}

// Few categories make it likely that none has room, and a random group is often over its caps.
fn random_week(edit rng: random.Rng, most_items: Size) -> Week {
  items = 1 + rng.below(most_items)
  var ranking = List.filled_by(items, id => id)
  rng.shuffle(edit ranking)
  ranking.truncate(items - rng.below(2))

  size = rng.below(items * 2 / 3 + 2)
  rules = Rules {
    size,
    entry_rank: size - rng.below(size / 2 + 1),
    exit_rank: size + rng.below(size / 2 + 2),
    turnover_limit: rng.below(size + 1),
    reserve_size: rng.below(items),
    minimum_stay: rng.below(3),
  }

  kinds = 1 + rng.below(5)
  all_have_one = rng.below(3) > 0
  var categories = Map<Int, Int>(), caps = Caps<Int> {}
  for id in 0..items {
    if all_have_one or rng.below(5) > 0 { categories[id] = rng.below(kinds) }
  }

  if rng.below(5) > 0 { caps.all = rng.below(size / kinds + 2) }
  for category in 0..kinds {
    if rng.below(3) == 0 { caps.named[category] = rng.below(size + 1) }
  }

  group_size = min(if rng.below(2) == 0 { size } else { rng.below(size + 3) }, items)
  members = List.filled_by(group_size, id => Member { id, served: rng.below(6) })
  Week { ranking, members, rules, categories, caps }
}

test "updates under caps agree with the model" (seed: u64) {
  set_time_limit(120s)
  var rng = random.new(seed)
  for most_items in [6, 12, 24] {
    for _ in 0..40 {
      week = random_week(edit rng, most_items)
      expect week.update() == week.expected()
      expect week.switched_on().update() == week.switched_on().expected()
    }
  }
}

// A wide margin leaves most of the limit to rebalancing, and many categories leave some with room.
fn week_to_rebalance(edit rng: random.Rng) -> Week {
  var week = random_week(edit rng, 24)
  week.rules.entry_rank = rng.below(week.rules.entry_rank / 2 + 1)
  week.rules.exit_rank += rng.below(24)
  week.caps.all = 1 + rng.below(2)
  for id in week.ranking {
    if not week.was_member(id) { week.categories[id] = rng.below(8) }
  }

  week
}

test "updates with much to rebalance agree with the model" (seed: u64) {
  set_time_limit(120s)
  var rng = random.new(seed)
  for _ in 0..40 {
    week = week_to_rebalance(edit rng).switched_on()
    expect week.update() == week.expected()
  }
}

// A few categories are over their caps, and their members have fallen. The outsiders with room are
// few, and tend to rank low.
fn week_to_hold_up(edit rng: random.Rng) -> Week {
  size = 4 + rng.below(7)
  ranking = List.filled_by(size * 3, id => id)
  rules = Rules {
    size,
    entry_rank: size - rng.below(3),
    exit_rank: size + rng.below(4),
    turnover_limit: if rng.below(2) == 0 { size } else { rng.below(size) },
    reserve_size: 3,
    minimum_stay: rng.below(2),
  }

  var fallen = copy ranking[rng.below(size + 1)..]
  rng.shuffle(edit fallen)
  members = fallen.first_items(size - rng.below(2)).map(id => Member { id, served: rng.below(6) })

  kinds = 1 + rng.below(3)
  var categories = Map<Int, Int>()
  for id in ranking {
    is_rare = rng.below(size * 8) < id + 2
    categories[id] = if is_rare { kinds + rng.below(3) } else { rng.below(kinds) }
  }

  Week { ranking, members, rules, categories, caps: Caps { all: 1 + rng.below(2) } }
}

test "updates in which outsiders are held up agree with the model" (seed: u64) {
  set_time_limit(120s)
  var rng = random.new(seed)
  for _ in 0..40 {
    week = week_to_hold_up(edit rng)
    expect week.update() == week.expected()
    expect week.switched_on().update() == week.switched_on().expected()
  }
}

// Most of the items are members, and anything from none to all of them are protected.
fn week_to_shrink(edit rng: random.Rng) -> Week {
  var week = random_week(edit rng, 24)
  week.rules.minimum_stay = rng.below(7)
  week.members = week.ranking.filter_map(id => {
    if rng.below(5) > 0 { Member { id, served: rng.below(6) } } else { none }
  })

  week
}

test "updates that shrink the group agree with the model" (seed: u64) {
  set_time_limit(120s)
  var rng = random.new(seed)
  for _ in 0..40 {
    week = week_to_shrink(edit rng)
    expect week.update() == week.expected()
    expect week.switched_on().update() == week.switched_on().expected()
  }
}

// The rest don't use the model's moves.

test "shrinking takes no category below its cap while one that's over could give way" (seed: u64) {
  var rng = random.new(seed)
  for _ in 0..100 {
    var week = week_to_shrink(edit rng)
    week.rules.turnover_limit = 0
    outcome = week.update().outcome
    group = outcome.members.map(member => member.id)
    for exit in outcome.exits.filter(exit => week.has_room(exit.id, group)) {
      for kept in group.filter(id => week.is_over(id, group)) {
        expect week.is_protected(kept) and not week.is_protected(exit.id)
      }
    }
  }
}

test "a category keeps a due member from a due outsider only if one with room is ahead of it" (
  seed: u64,
) {
  var rng = random.new(seed)
  for _ in 0..50 {
    for week in [random_week(edit rng, 16), week_to_hold_up(edit rng)] {
      update = week.update()
      if update.replacements.size == week.rules.turnover_limit { continue }

      group = update.outcome.members.map(member => member.id)
      overdue = group.filter(id => {
        week.was_member(id) and not week.is_protected(id) and week.rank(id) > week.rules.exit_rank
      })

      for outsider in week.outsiders(group).filter(id => week.rank(id) <= week.rules.entry_rank) {
        lowest = week.alike(outsider, overdue).last() else continue
        expect week.with_room(group).any(id => week.rank(id) < week.rank(lowest))
      }
    }
  }
}

test "while an outsider has room, a category that ends over its cap only trades a due pair" (
  seed: u64,
) {
  rebalance = each(false, true)
  var rng = random.new(seed)
  for _ in 0..100 {
    for drawn in [random_week(edit rng, 16), week_to_hold_up(edit rng)] {
      week = if rebalance { drawn.switched_on() } else { drawn }
      update = week.update()
      group = update.outcome.members.map(member => member.id)
      best_with_room = week.with_room(group).first() else continue
      for entry in update.outcome.entries.filter(entry => week.is_over(entry.id, group)) {
        expect update.replacements.any(pair => {
          pair.entrant == entry.id
            and week.categories.get(pair.leaver) == week.categories.get(entry.id)
            and entry.rank <= week.rules.entry_rank
            and week.rules.exit_rank < week.rank(pair.leaver) < week.rank(best_with_room)
        })
      }
    }
  }
}

// Each reason is tried by lifting what it blames, and making the same call again.
test "an outsider is told that a stay or a cap keeps it out just when that's so" (seed: u64) {
  rebalance = each(false, true)
  var rng = random.new(seed)
  for _ in 0..50 {
    for drawn in [random_week(edit rng, 16), week_to_hold_up(edit rng)] {
      week = if rebalance { drawn.switched_on() } else { drawn }
      no_limit = Rules { ..week.rules, turnover_limit: week.ranking.size }
      unlimited = Week { ..week, rules: no_limit }.update().outcome
      no_stays = Week { ..week, rules: Rules { ..no_limit, minimum_stay: 0 } }.update().outcome
      outcome = week.update().outcome
      for deferral in outcome.deferrals.filter(deferral => not week.was_member(deferral.id)) {
        if unlimited.entries.any(entry => entry.id == deferral.id) {
          expect deferral.reason == :entry_over_limit
        } else if no_stays.entries.any(entry => entry.id == deferral.id) {
          expect deferral.reason == :entry_behind_stay
          expect outcome.members.any(member => week.is_protected(member.id))
        } else {
          expect deferral.reason == :entry_category_full
          expect not week.has_room(deferral.id, no_stays.members.map(member => member.id))
        }
      }
    }
  }
}

test "caps that are all above the size change nothing" (seed: u64) {
  shrinks = each(false, true)
  rebalance = each(false, true)
  var rng = random.new(seed)
  for _ in 0..100 {
    var week = if shrinks { week_to_shrink(edit rng) } else { random_week(edit rng, 24) }
    week.caps.rebalance = rebalance
    week.caps.all = week.caps.all.map(cap => cap + week.rules.size + 1)
    for category in week.caps.named.keys() { week.caps.named[category] += week.rules.size + 1 }

    update = week.update()
    expect update.outcome == tenure.update(week.ranking, week.members, week.rules)
    expect update.over_cap.is_empty()
  }
}

test "with caps, a new member serves its minimum stay while ranks and categories change" (
  seed: u64,
) {
  var rng = random.new(seed)
  var week = random_week(edit rng, 24)
  week.caps.rebalance = each(false, true)
  week.rules.minimum_stay = 3
  for _ in 0..10 {
    outcome = week.update().outcome
    week.members = outcome.members
    for _ in 1..week.rules.minimum_stay {
      rng.shuffle(edit week.ranking)
      for id in week.ranking { week.categories[id] = rng.below(3) }
      week.members = week.update().outcome.members
      expect outcome.entries.all(entry => week.was_member(entry.id))
    }
  }
}

// Each replacement lowers the sum of the members' ranks, which bounds how many there can be.
test "while the ranking holds still, a group with caps stops changing" (seed: u64) {
  var rng = random.new(seed)
  var week = random_week(edit rng, 24)
  week.caps.rebalance = each(false, true)
  for _ in 0..week.rules.minimum_stay + week.ranking.size * week.rules.size + 1 {
    week.members = week.update().outcome.members
  }

  last = week.update().outcome
  expect last.entries.is_empty() and last.exits.is_empty()
}

test "the switch only adds replacements, which move places to categories with room" (seed: u64) {
  var rng = random.new(seed)
  for _ in 0..100 {
    week = week_to_rebalance(edit rng)
    off = week.update()
    on = week.switched_on().update()
    if off.over_cap.is_empty() { expect on == off }

    expect on.replacements.first_items(off.replacements.size) == off.replacements
    expect on.replacements.size <= week.rules.turnover_limit
    for pair in on.replacements {
      expect week.rank(pair.entrant) < week.rank(pair.leaver) and not week.is_protected(pair.leaver)
    }

    before = off.outcome.members.map(member => member.id)
    after = on.outcome.members.map(member => member.id)
    for id in week.ranking {
      if before.has(id) and not after.has(id) {
        expect week.is_over(id, before) and not week.has_room(id, after)
      }

      if after.has(id) and not before.has(id) { expect not week.is_over(id, after) }
    }
  }
}
