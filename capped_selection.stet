// Decides what happens at each rank when categories have caps. There are no ids here, and a
// category is a number.
//
// Each move changes which categories have room, so the moves are made one at a time.

import ./lists { element }
import ./reasons { DeferralReason, EntryReason, ExitReason }
import ./selection { Standing, Verdict }
import ./tenure { Rules }

part proofs/capped_selection, proofs/loose_caps, proofs/rebalancing, proofs/shrinking, proofs/swaps

// A category's cap, if it has one, and how many of its items the group holds.
pub data Quota { cap: Size?, members: Int = 0 }

pub fn Quota.has_room(self) -> Bool {
  if @cap is some(cap) { @members < cap } else { true }
}

pub fn Quota.is_over(self) -> Bool { @cap is some(cap) and @members > cap }

// The positions in the ranking of an outsider and the member that it replaced.
pub data Swap { entrant: Size, leaver: Size }

// The verdict is where the item is so far. It has no deferral until all the moves have been made.
pub data Item { standing: Standing, category: Size, verdict: Verdict }

// The group as it stands. It has an item for each rank, and a quota for each category.
pub type Group {
  pub readonly items: List<Item>,
  pub readonly quotas: List<Quota>,
  // These are in the order that they were made.
  pub readonly swaps: List<Swap> = [],
  size: Int,
}
  claim every item in @items {
    item.category < @quotas.size
      and (item.standing == :outsider) == (item.verdict is :enters(_) | :stays_out(_))
  }
  claim every category, quota in @quotas {
    quota.members == @items.count(item => item.category == category and item.verdict.is_in_group())
  }
  claim every swap in @swaps { swap.entrant < @items.size and swap.leaver < @items.size }
  claim @size == @items.count(item => item.verdict.is_in_group())

// `standings` and `categories` are in the ranking's order. Each category is an index into `caps`.
pub fn decide(
  standings: [Standing],
  categories: [Size],
  caps: [Size?],
  rules: Rules,
  rebalance: Bool,
) -> Group {
  proved require rules.entry_rank <= rules.size <= rules.exit_rank
  proved require categories.size == standings.size
  proved require every category in categories { category < caps.size }

  // These are update_with_caps's claims in terms of positions.
  claim result.is_for(standings, categories, caps)
  claim result.keeps_rules(standings, rules)
  claim result.swaps_are_allowed() and (rebalance or result.swaps_are_fair(rules))
  claim if rebalance and result.swaps.size < rules.turnover_limit {
    result.has_nothing_to_rebalance()
  }

  claim rebalance or result.swaps.size == rules.turnover_limit or result.is_not_frozen(rules)
  claim result.respects_caps(rules)
  claim selection.defers_who_is_due(result.verdicts(), rules)
  claim if result.has_loose_caps(rules) { result.is_as_uncapped(standings, rules) }
  claim result.is_decided(standings, categories, caps, rules, rebalance)

  // A deferral's reason depends on what would have happened with no limit, and with no stays
  // either.
  var (group, unlimited) = after_swaps(standings, categories, caps, rules)
  no_stays = without_stays(standings, categories, caps, rules)
  spec swapped = group

  // A swap puts no category over its cap, so if none is over now, none would be with no limit.
  proof loose_caps_have_room(group, rules)
  if rebalance and group.is_over_a_cap() {
    unlimited.rebalance(rules.size)
    group.rebalance(rules.turnover_limit)
    proof rebalancing_respects_caps(group, swapped, rules)
  }

  spec limited = group
  group.add_deferrals(unlimited, no_stays, rules)
  proof deferrals_move_nobody(group, limited, unlimited, no_stays, rules)
  proof if rebalance and swapped.is_over_a_cap() {
    rebalancing_relieves(group, limited, unlimited, no_stays, swapped, rules)
  }

  prove if group.has_loose_caps(rules) { group.is_as_uncapped(standings, rules) } by {
    deferrals_are_the_same(group, limited, unlimited, no_stays, standings, rules)
  }

  group
}

// Returns the group before any rebalancing, under the turnover limit and with no limit.
fn after_swaps(
  standings: [Standing],
  categories: [Size],
  caps: [Size?],
  rules: Rules,
) -> (Group, Group) {
  proved require rules.entry_rank <= rules.size <= rules.exit_rank
  proved require categories.size == standings.size
  proved require every category in categories { category < caps.size }

  claim result.0.is_for(standings, categories, caps) and result.0.keeps_rules(standings, rules)
  claim result.0.swaps_are_fair(rules) and result.0.respects_caps(rules)
  claim result.0.has_no_deferrals()
  claim result.0.swaps.size == rules.turnover_limit or result.0.is_not_frozen(rules)
  claim result.1.is_like(result.0) and result.1.swaps_are_fair(rules)
  claim result.1.swaps.size <= rules.size
  claim if result.0.has_loose_caps(rules) {
    result.0.is_at_last_stage(rules.turnover_limit, standings, rules)
      and result.1.is_at_last_stage(rules.size, standings, rules)
  }

  var group = Group.after_shrinking(standings, categories, caps, rules)
  spec shrunk = group
  group.fill(rules)
  proof if shrunk.has_loose_caps(rules) { filling_is_first_stage(group, shrunk, standings, rules) }

  var unlimited = copy group
  unlimited.make_swaps(rules.size, rules)
  group.make_swaps(rules.turnover_limit, rules)
  (group, unlimited)
}

// Returns the group as it would be with no turnover limit, and no member protected.
//
// Rebalancing would let in nobody who's due. An outsider who is due and has room could still
// replace a member below the size, so the swaps don't end while there is one.
fn without_stays(standings: [Standing], categories: [Size], caps: [Size?], rules: Rules) -> Group {
  proved require rules.entry_rank <= rules.size <= rules.exit_rank
  proved require categories.size == standings.size
  proved require every category in categories { category < caps.size }

  claim result.items.size == standings.size and result.quotas.size == caps.size
  claim every category, quota in result.quotas { quota.cap == caps[category] }
  claim if result.has_loose_caps(rules) { result.admits_who_is_due(standings, rules) }

  lifted = standings.map(unprotected)
  var group = Group.after_shrinking(lifted, categories, caps, rules)
  spec shrunk = group
  group.fill(rules)
  proof if shrunk.has_loose_caps(rules) { filling_is_first_stage(group, shrunk, lifted, rules) }
  group.make_swaps(rules.size, rules)
  proof if shrunk.has_loose_caps(rules) { due_outsiders_enter(group, standings, lifted, rules) }
  group
}

fn unprotected(standing: Standing) -> Standing {
  if standing == :protected { :replaceable } else { standing }
}

fn Group.after_shrinking(
  standings: [Standing],
  categories: [Size],
  caps: [Size?],
  rules: Rules,
) -> Group {
  proved require rules.entry_rank <= rules.size <= rules.exit_rank
  proved require categories.size == standings.size
  proved require every category in categories { category < caps.size }

  spec surplus = max(standings.count(standing => standing != :outsider) - rules.size, 0)

  claim result.is_for(standings, categories, caps)
  claim result.is_before_swaps() and every item in result.items { item.verdict is not :enters(_) }
  claim result.leavers() == surplus
  claim if result.has_loose_caps(rules) { result.has_shrunk(standings, rules) }
  claim result.size == standings.count(standing => standing != :outsider) - surplus
  claim if standings.count(standing => standing == :protected) <= rules.size {
    result.keeps_protected()
  }

  var group = Group.of(standings, categories, caps)
  group.cut(:replaceable, rules, only_over_cap: true)
  group.cut(:replaceable, rules, only_over_cap: false)
  proof protected_fit(group, standings)
  group.cut(:protected, rules, only_over_cap: true)
  group.cut(:protected, rules, only_over_cap: false)
  proof if group.has_loose_caps(rules) { shrinking_is_the_same(group, standings, rules) }
  group
}

// Returns the group before anyone has moved.
fn Group.of(standings: [Standing], categories: [Size], caps: [Size?]) -> Group {
  proved require categories.size == standings.size
  proved require every category in categories { category < caps.size }

  claim result.is_for(standings, categories, caps) and result.swaps.is_empty()
  claim every item in result.items { item.verdict is :stays_in(none) | :stays_out(none) }
  claim result.size == standings.count(standing => standing != :outsider)

  var items = List<Item>(), quotas = caps.map(cap => Quota { cap }), size = 0
  for at, standing in standings {
    category = element(categories, at)
    if standing == :outsider {
      items.push(Item { standing, category, verdict: :stays_out(none) })
    } else {
      items.push(Item { standing, category, verdict: :stays_in(none) })
      element(edit quotas, category).members += 1
      size += 1
    }
  }

  Group { items, quotas, size }
}

// Has members of this standing leave, lowest first, while the group has too many. Leaving puts no
// category over its cap, so whoever is passed over stays so.
fn Group.cut(edit self, standing: Standing, rules: Rules, only_over_cap: Bool) {
  proved require standing != :outsider
  proved require standing == :replaceable or @size <= rules.size or @has_lost_all(:replaceable)

  spec is_loose = (old self).has_loose_caps(rules) and (old self).has_lost_only_surplus(rules)

  claim @is_cut_from(old self, standing, rules)
  claim only_over_cap or @size <= rules.size or @has_lost_all(standing)
  claim if is_loose { @has_lost_only_surplus(rules) }

  for at in reverse 0..@items.size {
    invariant @is_cut_from(old self, standing, rules)
    invariant every i, item in @items {
      if i >= at and item.standing == standing and item.verdict is :stays_in(_) {
        only_over_cap and not @quotas[item.category].is_over()
      }
    }

    if @size <= rules.size { return }
    if @items[at].standing != standing or @has_moved(at) { continue }
    if only_over_cap and not @quota_at(at).is_over() { continue }

    spec before = self
    @leave(at, :group_shrank)
    proof if is_loose { leaver_is_surplus(self, before, at, rules, only_over_cap) }
  }
}

fn Group.category_at(self, at: Size) -> Size {
  proved require at < @items.size

  element(@items, at).category
}

pub fn Group.quota_at(self, at: Size) -> Quota {
  proved require at < @items.size

  element(@quotas, @category_at(at))
}

pub fn Group.verdict_at(self, at: Size) -> Verdict {
  proved require at < @items.size

  element(@items, at).verdict
}

pub fn Group.may_be_reserve(self, at: Size) -> Bool {
  proved require at < @items.size

  not @verdict_at(at).is_in_group() and @quota_at(at).has_room()
}

pub fn Group.is_over_a_cap(self) -> Bool { @quotas.any(quota => quota.is_over()) }

// Nobody moves twice, so a member who has left isn't an outsider until the next update.
fn Group.is_outsider(self, at: Size) -> Bool {
  proved require at < @items.size

  @verdict_at(at) is :stays_out(_)
}

fn Group.has_moved(self, at: Size) -> Bool {
  proved require at < @items.size

  @verdict_at(at) is :enters(_) | :leaves(_)
}

fn Group.enter(edit self, at: Size, reason: EntryReason) {
  proved require at < @items.size and @is_outsider(at)

  edit item = element(edit @items, at)
  item.verdict = :enters(reason)
  @size += 1
  element(edit @quotas, item.category).members += 1
}

fn Group.leave(edit self, at: Size, reason: ExitReason) {
  proved require at < @items.size and @items[at].verdict is :stays_in(_)

  edit item = element(edit @items, at)
  item.verdict = :leaves(reason)
  @size -= 1
  element(edit @quotas, item.category).members -= 1
}

fn Group.fill(edit self, rules: Rules) {
  proved require @is_before_swaps() and @no_entrant_is_over()

  spec is_loose = (old self).has_loose_caps(rules)
    and old @size <= rules.size
    and every item in old @items { item.verdict is not :enters(_) }

  claim @is_like(old self) and @is_before_swaps() and @respects_caps(rules)
  claim if is_loose { @is_filled_to(@items.size, old self, rules) }
  claim @leavers() == (old self).leavers()
  claim if (old self).keeps_protected() { @keeps_protected() }
  claim if old @size <= rules.size { @size == min(rules.size, @items.size - @leavers()) }

  // Filling a place never makes room, so an outsider who's passed over stays passed over.
  for at in 0..@items.size {
    invariant @is_like(old self) and @is_before_swaps() and @no_entrant_is_over()
    invariant @leavers() == (old self).leavers()
    invariant if (old self).keeps_protected() { @keeps_protected() }
    invariant old @size <= @size <= max(old @size, rules.size)
    invariant @size >= rules.size or every i, item in @items {
      if i < at and item.verdict is :stays_out(_) { not @quotas[item.category].has_room() }
    }

    invariant if is_loose { @is_filled_to(at, old self, rules) }

    proof loose_caps_have_room(self, rules)
    if @size < rules.size and @is_outsider(at) and @quota_at(at).has_room() { @enter(at, :vacancy) }
  }

  // The size wins over the caps.
  proof loose_caps_have_room(self, rules)
  spec within_caps = self
  for at in 0..@items.size {
    invariant @is_like(old self) and @is_before_swaps()
    invariant @no_outsider_has_room() or (@size >= rules.size and @no_entrant_is_over())
    invariant @leavers() == (old self).leavers()
    invariant if (old self).keeps_protected() { @keeps_protected() }
    invariant old @size <= @size <= max(old @size, rules.size)
    invariant @size >= rules.size or every i, item in @items {
      if i < at { item.verdict is not :stays_out(_) }
    }

    invariant if is_loose { identical(self, within_caps) }

    if @size < rules.size and @is_outsider(at) { @enter(at, :vacancy) }
  }

  proof verdicts_add_up(@items)
}

// Has the best outsider that may replace someone do so, up to the turnover limit.
//
// The lowest replaceable member only gets better, overall and in each category, so an outsider who
// can't replace that member never will. The best outsider with room only gets worse, since a
// category gains room by losing a member that its own better outsiders would have replaced first.
fn Group.make_swaps(edit self, limit: Size, rules: Rules) {
  proved require rules.entry_rank <= rules.size <= rules.exit_rank
  proved require @is_before_swaps() and @respects_caps(rules)

  spec is_loose = (old self).is_at_stage(rules)
  spec due = (old self).swaps_due(rules)

  claim @comes_from(old self, rules) and @swaps.size <= limit and @respects_caps(rules)
  claim @swaps.size == limit or @is_not_frozen(rules)
  claim if is_loose { @is_at_stage(rules) and @swaps.size == min(due, limit) }

  var line = Line.of(self), replaceable = @replaceable_members(rules)
  var best_with_room = @next_with_room(0)

  // Without this, the proof takes a long search.
  proof first_turns(self, line, replaceable, best_with_room, rules)
  while @swaps.size < limit {
    invariant @comes_from(old self, rules) and @swaps.size <= limit

    // Whoever may replace someone has a turn coming, so nobody is overtaken.
    invariant line.suits(self) and replaceable.suits(self, rules)
    invariant line.misses_nobody(replaceable, self, best_with_room, rules)

    // So no outsider with room turns up above a member who left under the exception.
    invariant @is_best_with_room(best_with_room) and @only_trades_above(best_with_room, rules)

    // Under loose caps, each swap is the next one that there would be without caps.
    invariant if is_loose { @is_at_stage(rules) and @swaps_due(rules) == due }
    decreases limit - @swaps.size

    next = line.next_swap(edit replaceable, self, best_with_room, rules)
    proof if is_loose {
      next_swap_is_due(self, next, replaceable, best_with_room, rules)
    }

    proof if next is none { nothing_is_frozen(self, replaceable, best_with_room, rules) }
    swap = next else break
    spec before = self
    @take_turn(swap, edit line, replaceable, edit best_with_room, rules)
    proof if is_loose {
      swap_ends_stage(self, before, swap.entrant, swap.leaver, rules)
    }
  }

  proof if is_loose { swap_is_due(self, none, none, rules) }
  proof trades_respect_caps(self, best_with_room, rules)
}

// Makes the swap, and calls each category that may have one of its own as a result. `replaceable`
// is just for the claims.
fn Group.take_turn(
  edit self,
  swap: Swap,
  edit line: Line,
  replaceable: Replaceable,
  edit best_with_room: Size,
  rules: Rules,
) {
  proved require rules.entry_rank <= rules.size <= rules.exit_rank
  proved require line.suits(self) and replaceable.suits(self, rules)
  proved require line.has_chosen(swap, replaceable, self, best_with_room, rules)
  proved require @is_best_with_room(best_with_room) and @only_trades_above(best_with_room, rules)

  claim @has_swapped(old self, swap.entrant, swap.leaver, rules)
  claim @leavers() == (old self).leavers() + 1
  claim if (old self).swaps_are_fair(rules) { @swaps_are_fair(rules) }
  claim line.suits(self) and replaceable.suits(self, rules)
  claim line.misses_nobody(replaceable, self, best_with_room, rules)
  claim @is_best_with_room(best_with_room) and @only_trades_above(best_with_room, rules)

  Swap { entrant, leaver } = swap
  @swap(entrant, leaver, rules)
  proof swap_keeps_order(self, old self, entrant, leaver, line, replaceable, best_with_room, rules)
  line.call(@category_at(entrant), self)
  line.call(@category_at(leaver), self)

  // Once an outsider with room has entered, a category may no longer be held up: if it has a member
  // above the next such outsider, or if there's no next one.
  if entrant == best_with_room {
    best_with_room = @next_with_room(entrant)
    if best_with_room < @items.size {
      line.call_between(entrant, best_with_room, self)
    } else {
      line.call_all(self)
    }
  }

  spec was_best = old best_with_room
  proof swap_misses_nobody(
    self,
    old self,
    entrant,
    leaver,
    line,
    old line,
    replaceable,
    best_with_room,
    was_best,
    rules,
  )
  proof swap_respects_caps(self, old self, entrant, leaver, best_with_room, was_best, rules)
}

// Returns the position of the first outsider from `first` on whose category has room, or the number
// of items if there's none.
fn Group.next_with_room(self, first: Size) -> Size {
  claim if first <= @items.size { first <= result }
  claim if @none_has_room_above(first) { @is_best_with_room(result) }

  for at in first..@items.size {
    if @is_outsider(at) and @quota_at(at).has_room() { return at }
  }

  @items.size
}

// A category that's over its cap leaves its places to the outsiders with room, while there are any.
// The exception is for two items that are both due, if none of those outsiders is above the member.
fn Group.is_held_up(
  self,
  outsider: Size,
  member: Size,
  best_with_room: Size,
  rules: Rules,
) -> Bool {
  proved require outsider < @items.size

  are_both_due = outsider + 1 <= rules.entry_rank and member + 1 > rules.exit_rank
  @quota_at(outsider).is_over()
    and best_with_room < @items.size
    and not (are_both_due and member < best_with_room)
}

fn Group.swap(edit self, entrant: Size, leaver: Size, rules: Rules) {
  proved require rules.entry_rank <= rules.size <= rules.exit_rank
  proved require entrant < @items.size and @is_outsider(entrant)
  proved require leaver < @items.size and @items[leaver].verdict is :stays_in(_)
  proved require @items[leaver].standing == :replaceable
  proved require @quota_at(entrant).has_room()
    or @items[entrant].category == @items[leaver].category
  proved require may_replace(entrant, leaver, rules)

  claim @swaps.size == old @swaps.size + 1
  claim @has_swapped(old self, entrant, leaver, rules)
  claim @leavers() == (old self).leavers() + 1
  claim if (old self).swaps_are_fair(rules) { @swaps_are_fair(rules) }

  has_reached = entrant + 1 <= rules.entry_rank
  @leave(leaver, if leaver + 1 > rules.exit_rank { :past_exit_rank } else { :displaced })
  @enter(entrant, if has_reached { :reached_entry_rank } else { :best_outsider })
  @swaps.push(Swap { entrant, leaver })
}

// Takes the two items' positions, each of which is one less than its rank.
fn may_replace(outsider: Size, member: Size, rules: Rules) -> Bool {
  margin = min(rules.size - rules.entry_rank, rules.exit_rank - rules.size)
  is_either_due = outsider + 1 <= rules.entry_rank or member + 1 > rules.exit_rank
  is_either_due and member - outsider > margin
}

// The positions of the outsiders. Only the best of each category needs a turn, since it may replace
// someone if any of the others may.
type Line {
  // The best is last in each list.
  by_category: List<List<Size>>,
  // Those who have a turn coming. One may be here twice, or have entered since it was called.
  called: Heap<Size>,
}

fn Line.of(group: Group) -> Line {
  claim result.suits(group)
  claim every item in group.items { result.has_called_category(item.category, group) }

  var by_category = List.filled(group.quotas.size, List<Size>())
  for at, item in reverse group.items {
    invariant every category, outsiders in by_category {
      every i, outsider in outsiders {
        at <= outsider < group.items.size
          and group.items[outsider].category == category
          and group.items[outsider].standing == :outsider
          and every j in 0..i { outsiders[j] > outsider }
      }
    }

    if item.verdict is :stays_out(_) { element(edit by_category, item.category).push(at) }
  }

  var line = Line { by_category, called: Heap() }
  line.call_all(group)
  line
}

// Gives a turn to this category's best outsider.
fn Line.call(edit self, category: Size, group: Group) {
  proved require @suits(group) and category < group.quotas.size

  claim @suits(group) and @follows(old self) and @has_called_category(category, group)

  outsider = group.last_unmoved(edit element(edit @by_category, category)) else return
  @called.push(outsider, ranks_above)
}

// Calls the category of each item in first..end.
fn Line.call_between(edit self, first: Size, end: Size, group: Group) {
  proved require @suits(group) and end <= group.items.size

  claim @suits(group) and @follows(old self)
  claim every at in first..end { @has_called_category(group.items[at].category, group) }

  for at in first..end { @call(group.category_at(at), group) }
}

fn Line.call_all(edit self, group: Group) {
  proved require @suits(group)

  claim @suits(group) and @follows(old self)
  claim every category in 0..group.quotas.size { @has_called_category(category, group) }

  for category in 0..group.quotas.size { @call(category, group) }
}

// Returns the best outsider that may replace someone, and that member.
fn Line.next_swap(
  edit self,
  edit replaceable: Replaceable,
  group: Group,
  best_with_room: Size,
  rules: Rules,
) -> Swap? {
  proved require @suits(group) and replaceable.suits(group, rules)
  proved require @misses_nobody(replaceable, group, best_with_room, rules)

  claim @suits(group) and replaceable.suits(group, rules)
  claim if result is some(swap) {
    @has_chosen(swap, replaceable, group, best_with_room, rules)
  } else {
    replaceable.has_nobody_above(group.items.size, group, best_with_room, rules)
  }

  while not @called.is_empty() {
    invariant @suits(group) and replaceable.suits(group, rules)
    decreases @called.size

    spec before = self
    entrant = @called.pop(ranks_above) else break
    proof turn_is_taken(self, before, entrant, replaceable, group, best_with_room, rules)
    if not group.is_outsider(entrant) { continue }

    lowest = replaceable.lowest_for(entrant, group, rules)
    if lowest is some(leaver)
        and may_replace(entrant, leaver, rules)
        and not group.is_held_up(entrant, leaver, best_with_room, rules) {
      return Swap { entrant, leaver }
    }
  }

  none
}

fn ranks_above(at: Size, other: Size) -> Bool { at < other }

// The positions of the members who may be replaced, with the lowest last in each list.
data Replaceable { all: List<Size>, by_category: List<List<Size>> }

fn Group.replaceable_members(self, rules: Rules) -> Replaceable {
  claim result.suits(self, rules)

  var all = List<Size>(), by_category = List.filled(@quotas.size, List<Size>())
  var items_above = List.filled(@quotas.size, 0)
  for at, item in @items {
    invariant every member in all { by_category[@items[member].category].has(member) }
    invariant items_above.size == @quotas.size and every count in items_above { 0 <= count <= at }

    is_beyond_cap = @quota_at(at).cap is some(cap) and element(items_above, item.category) >= cap
    if item.standing == :replaceable and (at + 1 > rules.size or is_beyond_cap) {
      all.push(at)
      element(edit by_category, item.category).push(at)
    }

    element(edit items_above, item.category) += 1
  }

  Replaceable { all, by_category }
}

// Returns the only member that this outsider could replace. `rules` is just for the claims.
fn Replaceable.lowest_for(edit self, outsider: Size, group: Group, rules: Rules) -> Size? {
  proved require @suits(group, rules)
    and outsider < group.items.size
    and group.is_outsider(outsider)

  claim @suits(group, rules) and @all.is_prefix_of(old @all)
  claim if result is some(at) {
    @offers(at, outsider, group)
  } else {
    every at in @all { not group.could_swap(outsider, at) }
  }

  if group.quota_at(outsider).has_room() {
    group.last_unmoved(edit @all)
  } else {
    group.last_unmoved(edit element(edit @by_category, group.category_at(outsider)))
  }
}

// Drops the items that have moved from the end of the list, and returns the last one that's left.
fn Group.last_unmoved(self, edit positions: List<Size>) -> Size? {
  proved require every at in positions { at < @items.size }

  claim positions.is_prefix_of(old positions) and result == positions.last()
  claim if result is some(at) { not @has_moved(at) }
  claim every i in positions.size..old positions.size { @has_moved((old positions)[i]) }

  while positions.last() is some(at) and @has_moved(at) { _ = positions.pop() }

  positions.last()
}

// Has the best outsider with room replace the lowest unprotected member of any category that's over
// its cap, until there are `limit` swaps in all. It stops where the two ranks cross, since no
// member may be displaced by an outsider who ranks below it.
//
// This gives no category room, and puts none over its cap, so whoever is passed over stays so.
fn Group.rebalance(edit self, limit: Size) {
  proved require @swaps.size <= limit and @swaps_are_allowed()

  claim @is_rebalanced(old self) and @swaps_are_allowed()
  claim @size == old @size and @swaps.size <= limit and (old @swaps).is_prefix_of(@swaps)
  claim @leavers() - @swaps.size == (old self).leavers() - old @swaps.size
  claim @swaps.size == limit or @has_nothing_to_rebalance()

  // Only the positions in entrant..end are still to be looked at.
  var entrant = 0, end = @items.size
  while @swaps.size < limit and entrant < end {
    // Nobody who has been passed over could move now.
    invariant every at in 0..entrant { not (@is_outsider(at) and @quota_at(at).has_room()) }
    invariant every at in end..@items.size { not @is_spare(at) }
    decreases (limit - @swaps.size, end - entrant)

    leaver = end - 1
    if not (@is_outsider(entrant) and @quota_at(entrant).has_room()) {
      entrant += 1
    } else if not @is_spare(leaver) {
      end -= 1
    } else {
      @leave(leaver, :category_over_cap)
      @enter(entrant, :rebalanced)
      @swaps.push(Swap { entrant, leaver })
    }
  }
}

// It's an unprotected member who hasn't moved, and whose category is over its cap.
fn Group.is_spare(self, at: Size) -> Bool {
  proved require at < @items.size

  element(@items, at).standing == :replaceable and not @has_moved(at) and @quota_at(at).is_over()
}

// Gives a reason to each item that's still due to move.
fn Group.add_deferrals(edit self, unlimited: Group, no_stays: Group, rules: Rules) {
  proved require unlimited.items.size == no_stays.items.size == @items.size and @has_no_deferrals()

  claim @is_like(old self) and @quotas == old @quotas and @swaps == old @swaps
  claim @size == old @size and @leavers() == (old self).leavers()
  claim every at, item in @items {
    item.verdict == with_deferral((old @items)[at].verdict, at, unlimited, no_stays, rules)
  }

  for at in 0..@items.size {
    invariant every i, item in @items {
      before = (old @items)[i].verdict
      item.verdict
        == if i < at { with_deferral(before, i, unlimited, no_stays, rules) } else { before }
    }

    @items[at].verdict = with_deferral(@items[at].verdict, at, unlimited, no_stays, rules)
  }
}

fn with_deferral(
  verdict: Verdict,
  at: Size,
  unlimited: Group,
  no_stays: Group,
  rules: Rules,
) -> Verdict {
  proved require at < unlimited.items.size and at < no_stays.items.size

  match verdict {
    :stays_out(_) if at + 1 <= rules.entry_rank => :stays_out(why_not_in(at, unlimited, no_stays))
    :stays_in(_) if at + 1 > rules.exit_rank => :stays_in(why_not_out(at, unlimited))
    else => verdict
  }
}

fn why_not_in(at: Size, unlimited: Group, no_stays: Group) -> DeferralReason {
  proved require at < unlimited.items.size and at < no_stays.items.size

  if unlimited.has_moved(at) { return :entry_over_limit }
  if no_stays.has_moved(at) { :entry_behind_stay } else { :entry_category_full }
}

fn why_not_out(at: Size, unlimited: Group) -> DeferralReason {
  proved require at < unlimited.items.size

  if unlimited.has_moved(at) { return :exit_over_limit }
  is_protected = element(unlimited.items, at).standing == :protected
  if is_protected { :exit_within_stay } else { :exit_no_replacement }
}
