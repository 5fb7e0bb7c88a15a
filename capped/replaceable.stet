// Finds the member that an outsider could replace, without searching the ranking for each swap.
part of capped_selection

// The positions of the members who may be replaced, with the lowest last in each list.
data Replaceable { all: List<Size>, by_category: List<List<Size>> }

fn Group.replaceable_members(self, rules: Rules) -> Replaceable {
  claim result.suits(self, rules)

  var all = List<Size>(), by_category = List.filled(@quotas.size, List<Size>())
  var items_above = List.filled(@quotas.size, 0)
  for at, item in @items {
    // Each member who's listed is in its category's list too.
    invariant every member in all { by_category[@items[member].category].has(member) }
    invariant items_above.size == @quotas.size and every count in items_above { 0 <= count <= at }

    is_beyond_cap = @quota_at(at).cap is some(cap) and element(items_above, item.category) >= cap
    if item.standing == :replaceable and (at + 1 > rules.size or is_beyond_cap) {
      all.push(at)
      element(edit by_category, item.category).push(at)
    }

    element(edit items_above, item.category) += 1
  }

  Replaceable { all, by_category }
}

// Returns the only member that this outsider could replace. `rules` is just for the claims.
fn Replaceable.lowest_for(edit self, outsider: Size, group: Group, rules: Rules) -> Size? {
  proved require @suits(group, rules)
    and outsider < group.items.size
    and group.is_outsider(outsider)

  claim @suits(group, rules) and @all.is_prefix_of(old @all)
  claim if result is some(at) {
    @offers(at, outsider, group)
  } else {
    every at in @all { not group.could_swap(outsider, at) }
  }

  if group.quota_at(outsider).has_room() {
    group.last_unmoved(edit @all)
  } else {
    group.last_unmoved(edit element(edit @by_category, group.category_at(outsider)))
  }
}
