// Updates a top group in which no one category may hold too many places.
part of tenure

import ./capped_selection { Group }

// The most places that each category may hold. A category that neither field covers has no cap.
pub data Caps<Category: Owned + Key> {
  // The cap of every category that isn't named.
  all: Size? = none,
  named: Map<Category, Size> = Map(),
}

pub data CappedOutcome<Id: Owned, Category: Owned> {
  // Its reserves skip the items whose category has no room in the new group.
  outcome: Outcome<Id>,
  // Who replaced whom, in the order that it happened. Filling an empty place isn't a replacement.
  replacements: List<Replacement<Id>>,
  // The categories that end over their caps, in the order of their best members.
  over_cap: List<OverCap<Category>>,
}

pub data Replacement<Id: Owned> { entrant: Id, leaver: Id }

// `count` is how many of the category's items the new group holds.
pub data OverCap<Category: Owned> { category: Category, count: Int, cap: Int }

// Chooses the next group as `update` does, but under caps. An id that isn't in `categories` has no
// category, and so no cap.
pub fn update_with_caps<Id: Owned + Key + Copy, Category: Owned + Key + Copy>(
  ranking: [Id],
  members: [Member<Id>],
  rules: Rules,
  categories: Map<Id, Category>,
  caps: Caps<Category>,
) -> CappedOutcome<Id, Category> fails Problem {
  if not (rules.entry_rank <= rules.size <= rules.exit_rank) { fail :ranks_out_of_order }

  eligible = eligible_ids(ranking)
  served = served_by_id(members)
  standings = ranking.map(id => standing_of(served.get(id), rules))
  (names, numbers) = number_categories(ranking, categories)
  group = capped_selection.decide(standings, numbers, names.map(name => caps.of(name)), rules)
  var outcome = outcome_of(ranking, group.items.map(item => item.verdict), served, 0)
  outcome.exits.append(ineligible_exits(members, eligible))
  outcome.reserves = reserves_with_room(ranking, group, rules.reserve_size)

  replacements = group.swaps.map(swap => {
    Replacement { entrant: ranking[swap.entrant], leaver: ranking[swap.leaver] }
  })

  CappedOutcome { outcome, replacements, over_cap: categories_over_cap(names, group) }
}

fn Caps.of(self, category: Category?) -> Size? { @named.get(try category) else @all }

// Returns each category once, and for each rank, the index of its category in that list. The items
// that have no category share an index.
fn number_categories<Id: Owned + Key + Copy, Category: Owned + Key + Copy>(
  ranking: [Id],
  categories: Map<Id, Category>,
) -> (List<Category?>, List<Size>) {
  var names = List<Category?>(), numbers = List<Size>(), known = Map<Category?, Size>()
  for id in ranking {
    name: Category? = categories.get(id)
    if known.get(name) is some(number) {
      numbers.push(number)
    } else {
      known[name] = names.size
      numbers.push(names.size)
      names.push(name)
    }
  }

  (names, numbers)
}

fn reserves_with_room<Id: Owned + Key + Copy>(
  ranking: [Id],
  group: Group,
  reserve_size: Size,
) -> List<Id> {
  var reserves = List<Id>()
  for at, id in ranking {
    may_enter = not group.items[at].verdict.is_in_group() and group.quota_at(at).has_room()
    if may_enter and reserves.size < reserve_size { reserves.push(id) }
  }

  reserves
}

fn categories_over_cap<Category: Owned + Key + Copy>(
  names: [Category?],
  group: Group,
) -> List<OverCap<Category>> {
  var over_cap = List<OverCap<Category>>(), is_listed = List.filled(names.size, false)
  for item in group.items {
    if is_listed[item.category] or not item.verdict.is_in_group() { continue }

    quota = group.quotas[item.category]
    if names[item.category] is some(category) and quota.cap is some(cap) and quota.members > cap {
      over_cap.push(OverCap { category, count: quota.members, cap })
      is_listed[item.category] = true
    }
  }

  over_cap
}
