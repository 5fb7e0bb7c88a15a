// Decides what happens at each rank when categories have caps. There are no ids here, and a
// category is a number.
//
// Each move changes which categories have room, so the moves are made one at a time.

import ./reasons { DeferralReason, EntryReason, ExitReason }
import ./selection { Standing, Verdict }
import ./tenure { Rules }

// A category's cap, if it has one, how many of its items the group holds, and how many of them are
// outsiders.
pub data Quota { cap: Size?, members: Size = 0, outsiders: Size = 0 }

pub fn Quota.has_room(self) -> Bool {
  if @cap is some(cap) { @members < cap } else { true }
}

fn Quota.is_over(self) -> Bool { @cap is some(cap) and @members > cap }

fn Quota.is_open(self) -> Bool { @has_room() and @outsiders > 0 }

// The positions in the ranking of an outsider and the member that it replaced.
pub data Swap { entrant: Size, leaver: Size }

// The verdict is where the item is so far. It has no deferral until all the moves have been made.
pub data Item { standing: Standing, category: Size, verdict: Verdict }

// The group as it stands. It has an item for each rank, and a quota for each category.
pub type Group {
  pub readonly items: List<Item>,
  pub readonly quotas: List<Quota>,
  // These are in the order that they were made.
  pub readonly swaps: List<Swap> = [],
  size: Size,
  // How many categories have both room and an outsider.
  open_categories: Size,
}

// `standings` and `categories` are in the ranking's order. Each category is an index into `caps`.
pub fn decide(standings: [Standing], categories: [Size], caps: [Size?], rules: Rules) -> Group {
  proved require rules.entry_rank <= rules.size <= rules.exit_rank

  var group = Group.after_shrinking(standings, categories, caps, rules)
  group.fill(rules)

  // A deferral's reason depends on what would have happened with no limit.
  var unlimited = copy group
  unlimited.make_swaps(Rules { ..rules, turnover_limit: rules.size })
  group.make_swaps(rules)
  group.add_deferrals(unlimited, rules)
  group
}

fn Group.after_shrinking(
  standings: [Standing],
  categories: [Size],
  caps: [Size?],
  rules: Rules,
) -> Group {
  proved require rules.entry_rank <= rules.size <= rules.exit_rank

  // Caps play no part in shrinking, and with a limit of 0 nobody leaves for any other reason.
  uncapped = selection.decide(standings, Rules { ..rules, turnover_limit: 0 })
  var items = List<Item>(), quotas = caps.map(cap => Quota { cap }), size = 0
  for at, category in categories {
    verdict: Verdict = match uncapped[at] {
      :leaves(_) => :leaves(:group_shrank)
      :stays_in(_) => :stays_in(none)
      :enters(_) | :stays_out(_) => :stays_out(none)
    }

    items.push(Item { standing: standings[at], category, verdict })
    if verdict.is_in_group() {
      quotas[category].members += 1
      size += 1
    } else if verdict is :stays_out(_) {
      quotas[category].outsiders += 1
    }
  }

  open_categories = quotas.count(quota => quota.is_open())
  Group { items, quotas, size, open_categories }
}

pub fn Group.quota_at(self, at: Size) -> Quota { @quotas[@items[at].category] }

// Nobody moves twice, so a member who has left isn't an outsider until the next update.
fn Group.is_outsider(self, at: Size) -> Bool { @items[at].verdict is :stays_out(_) }

fn Group.has_moved(self, at: Size) -> Bool { @items[at].verdict is :enters(_) | :leaves(_) }

fn Group.enter(edit self, at: Size, reason: EntryReason) {
  @items[at].verdict = :enters(reason)
  @size += 1

  edit quota = @quotas[@items[at].category]
  was_open = quota.is_open()
  quota.members += 1
  quota.outsiders -= 1
  if was_open and not quota.is_open() { @open_categories -= 1 }
}

fn Group.leave(edit self, at: Size, reason: ExitReason) {
  @items[at].verdict = :leaves(reason)
  @size -= 1

  edit quota = @quotas[@items[at].category]
  was_open = quota.is_open()
  quota.members -= 1
  if quota.is_open() and not was_open { @open_categories += 1 }
}

fn Group.fill(edit self, rules: Rules) {
  // Filling a place never makes room, so an outsider who's passed over stays passed over.
  for at in 0..@items.size {
    if @size < rules.size and @is_outsider(at) and @quota_at(at).has_room() { @enter(at, :vacancy) }
  }

  // The size wins over the caps.
  for at in 0..@items.size {
    if @size < rules.size and @is_outsider(at) { @enter(at, :vacancy) }
  }
}

// Has the best outsider that may replace someone do so, up to the turnover limit.
//
// An outsider only needs one turn. The lowest replaceable member only gets better, overall and in
// each category. A category only gains room when the lowest of all was its own, so an outsider who
// couldn't replace that member can't replace the next lowest either.
fn Group.make_swaps(edit self, rules: Rules) {
  var line = Line.of(self), replaceable = @replaceable_members(rules)
  while @swaps.size < rules.turnover_limit {
    entrant = line.next(self) else break
    lowest = if @quota_at(entrant).has_room() {
      @last_unmoved(edit replaceable.all)
    } else {
      @last_unmoved(edit replaceable.by_category[@items[entrant].category])
    }

    leaver = lowest else continue
    if not may_replace(entrant + 1, leaver + 1, rules) { continue }

    was_any_open = @open_categories > 0
    @swap(entrant, leaver, rules)

    // Once no outsider has room, every swap is within a category, so the line restarts only once.
    if was_any_open and @open_categories == 0 {
      line = Line.of(self)
    } else if not @quota_at(leaver).is_over() {
      line.release(@items[leaver].category)
    }
  }
}

fn Group.swap(edit self, entrant: Size, leaver: Size, rules: Rules) {
  has_reached = entrant + 1 <= rules.entry_rank
  @leave(leaver, if leaver + 1 > rules.exit_rank { :past_exit_rank } else { :displaced })
  @enter(entrant, if has_reached { :reached_entry_rank } else { :best_outsider })
  @swaps.push(Swap { entrant, leaver })
}

fn may_replace(outsider_rank: Int, member_rank: Int, rules: Rules) -> Bool {
  margin = min(rules.size - rules.entry_rank, rules.exit_rank - rules.size)
  is_either_due = outsider_rank <= rules.entry_rank or member_rank > rules.exit_rank
  is_either_due and member_rank - outsider_rank > margin
}

// The positions of the outsiders who haven't had their turn.
type Line {
  // The best is last.
  waiting: List<Size>,
  // For each category, those who were passed over because it was over its cap. The best is first.
  held_back: List<List<Size>>,
}

fn Line.of(group: Group) -> Line {
  var waiting = List<Size>()
  for at in reverse 0..group.items.size {
    if group.is_outsider(at) { waiting.push(at) }
  }

  Line { waiting, held_back: List.filled(group.quotas.size, List<Size>()) }
}

// A category that's over its cap gets no turn while any outsider's category has room.
fn Line.next(edit self, group: Group) -> Size? {
  while @waiting.pop() is some(at) {
    if group.open_categories == 0 or not group.quota_at(at).is_over() { return at }
    @held_back[group.items[at].category].push(at)
  }

  none
}

// Those who were held back rank above everyone who's still waiting, so they go next.
fn Line.release(edit self, category: Size) {
  while @held_back[category].pop() is some(at) { @waiting.push(at) }
}

// The positions of the members who may be replaced, with the lowest last in each list.
data Replaceable { all: List<Size>, by_category: List<List<Size>> }

fn Group.replaceable_members(self, rules: Rules) -> Replaceable {
  var all = List<Size>(), by_category = List.filled(@quotas.size, List<Size>())
  var items_above = List.filled(@quotas.size, 0)
  for at, item in @items {
    is_beyond_cap = @quotas[item.category].cap is some(cap) and items_above[item.category] >= cap
    if item.standing == :replaceable and (at + 1 > rules.size or is_beyond_cap) {
      all.push(at)
      by_category[item.category].push(at)
    }

    items_above[item.category] += 1
  }

  Replaceable { all, by_category }
}

// Drops the items that have moved from the end of the list, and returns the last one that's left.
fn Group.last_unmoved(self, edit positions: List<Size>) -> Size? {
  while positions.last() is some(at) and @has_moved(at) { _ = positions.pop() }

  positions.last()
}

// Gives a reason to each item that's still due to move.
fn Group.add_deferrals(edit self, unlimited: Group, rules: Rules) {
  for at in 0..@items.size {
    if @is_outsider(at) and at + 1 <= rules.entry_rank {
      @items[at].verdict = :stays_out(why_not_in(at, unlimited))
    } else if @items[at].verdict is :stays_in(_) and at + 1 > rules.exit_rank {
      @items[at].verdict = :stays_in(why_not_out(at, unlimited))
    }
  }
}

fn why_not_in(at: Size, unlimited: Group) -> DeferralReason {
  if unlimited.has_moved(at) { return :entry_over_limit }
  if unlimited.quota_at(at).has_room() { :entry_behind_stay } else { :entry_category_full }
}

fn why_not_out(at: Size, unlimited: Group) -> DeferralReason {
  if unlimited.has_moved(at) { return :exit_over_limit }
  if unlimited.items[at].standing == :protected { :exit_within_stay } else { :exit_no_replacement }
}
