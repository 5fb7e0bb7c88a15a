// Finds the best outsider that may replace someone, without searching the ranking for each swap.
part of capped_selection

// The positions of the outsiders. Only the best of each category needs a turn, since it may replace
// someone if any of the others may.
type Line {
  // The best is last in each list.
  by_category: List<List<Size>>,
  // Those who have a turn coming. One may be here twice, or have entered since it was called.
  called: Heap<Size>,
}

fn Line.of(group: Group) -> Line {
  claim result.suits(group)
  claim every item in group.items { result.has_called_category(item.category, group) }

  var by_category = List.filled(group.quotas.size, List<Size>())
  for at, item in reverse group.items {
    invariant every category, outsiders in by_category {
      every i, outsider in outsiders {
        at <= outsider < group.items.size
          and group.items[outsider].category == category
          and group.items[outsider].standing == :outsider
          and every j in 0..i { outsiders[j] > outsider }
      }
    }

    if item.verdict is :stays_out(_) { element(edit by_category, item.category).push(at) }
  }

  var line = Line { by_category, called: Heap() }
  line.call_all(group)
  line
}

// Gives a turn to this category's best outsider.
fn Line.call(edit self, category: Size, group: Group) {
  proved require @suits(group) and category < group.quotas.size

  claim @suits(group) and @follows(old self) and @has_called_category(category, group)

  outsider = group.last_unmoved(edit element(edit @by_category, category)) else return
  @called.push(outsider, ranks_above)
}

// Calls the category of each item in first..end.
fn Line.call_between(edit self, first: Size, end: Size, group: Group) {
  proved require @suits(group) and end <= group.items.size

  claim @suits(group) and @follows(old self)
  claim every at in first..end { @has_called_category(group.items[at].category, group) }

  for at in first..end { @call(group.category_at(at), group) }
}

fn Line.call_all(edit self, group: Group) {
  proved require @suits(group)

  claim @suits(group) and @follows(old self)
  claim every category in 0..group.quotas.size { @has_called_category(category, group) }

  for category in 0..group.quotas.size { @call(category, group) }
}

// Returns the best outsider that may replace someone, and that member.
fn Line.next_swap(
  edit self,
  edit replaceable: Replaceable,
  group: Group,
  best_with_room: Size,
  rules: Rules,
) -> Swap? {
  proved require @suits(group) and replaceable.suits(group, rules)
  proved require @misses_nobody(replaceable, group, best_with_room, rules)

  claim @suits(group) and replaceable.suits(group, rules)
  claim if result is some(swap) {
    @has_chosen(swap, replaceable, group, best_with_room, rules)
  } else {
    replaceable.has_nobody_above(group.items.size, group, best_with_room, rules)
  }

  while not @called.is_empty() {
    // Without this, the proof takes a long search.
    invariant @suits(group) and replaceable.suits(group, rules)
    decreases @called.size

    spec before = self
    entrant = @called.pop(ranks_above) else break
    proof best_called_goes_first(self, before, entrant, replaceable, group, best_with_room, rules)
    if not group.is_outsider(entrant) { continue }

    lowest = replaceable.lowest_for(entrant, group, rules)
    if lowest is some(leaver)
        and may_replace(entrant, leaver, rules)
        and not group.is_held_up(entrant, leaver, best_with_room, rules) {
      return Swap { entrant, leaver }
    }
  }

  none
}

fn ranks_above(at: Size, other: Size) -> Bool { at < other }
