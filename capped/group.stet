// The group as it stands, and the two moves that each step is made of.
part of capped_selection

// A category's cap, if it has one, and how many of its items the group holds.
pub data Quota { cap: Size?, members: Int = 0 }

pub fn Quota.has_room(self) -> Bool {
  if @cap is some(cap) { @members < cap } else { true }
}

pub fn Quota.is_over(self) -> Bool { @cap is some(cap) and @members > cap }

// The positions in the ranking of an outsider and the member that it replaced.
pub data Swap { entrant: Size, leaver: Size }

// The verdict is where the item is so far. It has no deferral until all the moves have been made.
pub data Item { standing: Standing, category: Size, verdict: Verdict }

// The group as it stands. It has an item for each rank, and a quota for each category.
pub type Group {
  pub readonly items: List<Item>,
  pub readonly quotas: List<Quota>,
  // These are in the order that they were made.
  pub readonly swaps: List<Swap> = [],
  size: Int,
}
  claim every item in @items {
    item.category < @quotas.size
      and (item.standing == :outsider) == (item.verdict is :enters(_) | :stays_out(_))
  }
  claim every category, quota in @quotas {
    quota.members == @items.count(item => item.category == category and item.verdict.is_in_group())
  }
  claim every swap in @swaps { swap.entrant < @items.size and swap.leaver < @items.size }
  claim @size == @items.count(item => item.verdict.is_in_group())

// Returns the group before anyone has moved.
fn Group.of(standings: [Standing], categories: [Size], caps: [Size?]) -> Group {
  proved require categories.size == standings.size
  proved require every category in categories { category < caps.size }

  claim result.is_for(standings, categories, caps) and result.swaps.is_empty()
  claim every item in result.items { item.verdict is :stays_in(none) | :stays_out(none) }
  claim result.size == standings.count(standing => standing != :outsider)

  var items = List<Item>(), quotas = caps.map(cap => Quota { cap }), size = 0
  for at, standing in standings {
    category = element(categories, at)
    if standing == :outsider {
      items.push(Item { standing, category, verdict: :stays_out(none) })
    } else {
      items.push(Item { standing, category, verdict: :stays_in(none) })
      element(edit quotas, category).members += 1
      size += 1
    }
  }

  Group { items, quotas, size }
}

fn Group.category_at(self, at: Size) -> Size {
  proved require at < @items.size

  element(@items, at).category
}

pub fn Group.quota_at(self, at: Size) -> Quota {
  proved require at < @items.size

  element(@quotas, @category_at(at))
}

pub fn Group.verdict_at(self, at: Size) -> Verdict {
  proved require at < @items.size

  element(@items, at).verdict
}

pub fn Group.may_be_reserve(self, at: Size) -> Bool {
  proved require at < @items.size

  not @verdict_at(at).is_in_group() and @quota_at(at).has_room()
}

pub fn Group.is_over_a_cap(self) -> Bool { @quotas.any(quota => quota.is_over()) }

// Nobody moves twice, so a member who has left isn't an outsider until the next update.
fn Group.is_outsider(self, at: Size) -> Bool {
  proved require at < @items.size

  @verdict_at(at) is :stays_out(_)
}

fn Group.has_moved(self, at: Size) -> Bool {
  proved require at < @items.size

  @verdict_at(at) is :enters(_) | :leaves(_)
}

// Drops the items that have moved from the end of the list, and returns the last one that's left.
fn Group.last_unmoved(self, edit positions: List<Size>) -> Size? {
  proved require every at in positions { at < @items.size }

  claim positions.is_prefix_of(old positions) and result == positions.last()
  claim if result is some(at) { not @has_moved(at) }
  claim every i in positions.size..old positions.size { @has_moved((old positions)[i]) }

  while positions.last() is some(at) and @has_moved(at) { _ = positions.pop() }

  positions.last()
}

fn Group.enter(edit self, at: Size, reason: EntryReason) {
  proved require at < @items.size and @is_outsider(at)

  edit item = element(edit @items, at)
  item.verdict = :enters(reason)
  @size += 1
  element(edit @quotas, item.category).members += 1
}

fn Group.leave(edit self, at: Size, reason: ExitReason) {
  proved require at < @items.size and @items[at].verdict is :stays_in(_)

  edit item = element(edit @items, at)
  item.verdict = :leaves(reason)
  @size -= 1
  element(edit @quotas, item.category).members -= 1
}
