// The terms and lemmas for make_swaps. The claim about caps needs the best outsider with room never
// to get better, and that needs the best outsider that may replace someone to go first.
part of capped_selection

// Each category's list is in order and has all of its outsiders, and only outsiders are called.
spec fn Line.suits(self, group: Group) -> Bool {
  opaque

  @by_category.size == group.quotas.size
    and (every category, outsiders in @by_category {
      every i, at in outsiders {
        at < group.items.size
          and group.items[at].category == category
          and group.items[at].standing == :outsider
          and every j in 0..i { outsiders[j] > at }
      }
    })
    and (every at, item in group.items {
      if item.verdict is :stays_out(_) { @by_category[item.category].has(at) }
    })
    and is_heap(@called.items(), ranks_above)
    and every at in @called.items() { at < group.items.size }
}

// Nobody has lost a turn.
spec fn Line.follows(self, before: Line) -> Bool {
  every at in before.called.items() { @called.items().has(at) }
}

// This outsider has a turn coming, or a better one of its category has.
spec fn Line.has_called(self, outsider: Int, group: Group) -> Bool {
  any at in @called.items() {
    at <= outsider < group.items.size
      and group.items[at].verdict is :stays_out(_)
      and group.items[at].category == group.items[outsider].category
  }
}

spec fn Line.has_called_category(self, category: Int, group: Group) -> Bool {
  opaque

  every outsider, item in group.items {
    if item.verdict is :stays_out(_) and item.category == category { @has_called(outsider, group) }
  }
}

// The lists are in order, and each member who's still in `all` is in its category's list too.
// Everyone below the size is listed, and with loose caps, nobody else is.
spec fn Replaceable.suits(self, group: Group, rules: Rules) -> Bool {
  opaque

  @by_category.size == group.quotas.size
    and (every i, at in @all {
      at < group.items.size
        and group.items[at].standing == :replaceable
        and (at >= rules.size or not group.has_loose_caps(rules))
        and every j in 0..i { @all[j] < at }
    })
    and (every category, members in @by_category {
      every i, at in members {
        at < group.items.size
          and group.items[at].standing == :replaceable
          and group.items[at].category == category
          and every j in 0..i { members[j] < at }
      }
    })
    and (every at in @all {
      if group.items[at].verdict is :stays_in(_) { @by_category[group.items[at].category].has(at) }
    })
    and every at in 0..group.items.size {
      if group.may_make_way(at, rules) { @all.has(at) }
    }
}

// Neither has moved, and the outsider has room or is of the member's category.
spec fn Group.could_swap(self, outsider: Int, member: Int) -> Bool {
  0 <= outsider < @items.size
    and 0 <= member < @items.size
    and @items[outsider].verdict is :stays_out(_)
    and @items[member].verdict is :stays_in(_)
    and (@quotas[@items[outsider].category].has_room()
      or @items[outsider].category == @items[member].category)
}

// No lower member could make way for this outsider.
spec fn Replaceable.offers(self, member: Size, outsider: Size, group: Group) -> Bool {
  group.could_swap(outsider, member)
    and group.items[member].standing == :replaceable
    and (@all.has(member) or not group.quotas[group.items[outsider].category].has_room())
    and every at in @all {
      if group.could_swap(outsider, at) { at <= member }
    }
}

// The outsider is held up, whether or not this is its category's lowest replaceable member.
spec fn Group.may_be_held_up(
  self,
  outsider: Size,
  member: Size,
  best_with_room: Size,
  rules: Rules,
) -> Bool {
  outsider < @items.size
    and @quotas[@items[outsider].category].is_over()
    and best_with_room < @items.size
    and (outsider >= rules.entry_rank
      or member < rules.exit_rank
      or any at in best_with_room..@items.size { @is_rival(at, outsider) })
}

// There's no member that this outsider may replace.
spec fn Replaceable.has_nobody_for(
  self,
  outsider: Size,
  group: Group,
  best_with_room: Size,
  rules: Rules,
) -> Bool {
  every at in @all {
    if group.could_swap(outsider, at) and may_replace(outsider, at, rules) {
      group.may_be_held_up(outsider, at, best_with_room, rules)
    }
  }
}

spec fn Replaceable.has_nobody_above(
  self,
  end: Size,
  group: Group,
  best_with_room: Size,
  rules: Rules,
) -> Bool {
  opaque

  every outsider in 0..end { @has_nobody_for(outsider, group, best_with_room, rules) }
}

// Every outsider who could use a turn has one coming.
spec fn Line.misses_nobody(
  self,
  replaceable: Replaceable,
  group: Group,
  best_with_room: Size,
  rules: Rules,
) -> Bool {
  opaque

  every at in 0..group.items.size {
    @has_called(at, group) or replaceable.has_nobody_for(at, group, best_with_room, rules)
  }
}

// The same, except for the outsider whose turn it is, and those behind it in its category.
spec fn Line.only_misses(
  self,
  outsider: Size,
  replaceable: Replaceable,
  group: Group,
  best_with_room: Size,
  rules: Rules,
) -> Bool {
  opaque

  outsider < group.items.size and every at, item in group.items {
    @has_called(at, group)
      or replaceable.has_nobody_for(at, group, best_with_room, rules)
      or (at >= outsider and item.category == group.items[outsider].category)
  }
}

// The swap may be made, and no better outsider may make one.
spec fn Line.has_chosen(
  self,
  swap: Swap,
  replaceable: Replaceable,
  group: Group,
  best_with_room: Size,
  rules: Rules,
) -> Bool {
  replaceable.offers(swap.leaver, swap.entrant, group)
    and may_replace(swap.entrant, swap.leaver, rules)
    and not group.is_held_up(swap.entrant, swap.leaver, best_with_room, rules)
    and replaceable.has_nobody_above(swap.entrant, group, best_with_room, rules)
    and @only_misses(swap.entrant, replaceable, group, best_with_room, rules)
}

spec fn Group.none_has_room_above(self, end: Int) -> Bool {
  every at, item in @items {
    if at < end and item.verdict is :stays_out(_) { not @quotas[item.category].has_room() }
  }
}

// It's the best outsider with room, or the number of items if there isn't one.
spec fn Group.is_best_with_room(self, at: Size) -> Bool {
  opaque

  @none_has_room_above(at)
    and at <= @items.size
    and (at == @items.size
      or (@items[at].verdict is :stays_out(_) and @quotas[@items[at].category].has_room()))
}

// Whoever has entered a category that's over its cap did so in a due swap above this position.
spec fn Group.only_trades_above(self, end: Size, rules: Rules) -> Bool {
  opaque

  end >= @items.size or every at, item in @items {
    if item.verdict is :enters(_) and @quotas[item.category].is_over() {
      any swap in @swaps {
        swap.entrant == at
          and at < rules.entry_rank
          and rules.exit_rank <= swap.leaver < end
          and @items[swap.leaver].category == item.category
      }
    }
  }
}

// Nothing but fair swaps has changed the group since it was filled.
spec fn Group.comes_from(self, filled: Group, rules: Rules) -> Bool {
  @is_like(filled)
    and @size == filled.size
    and @leavers() == filled.leavers() + @swaps.size
    and (not filled.keeps_protected() or @keeps_protected())
    and @has_no_deferrals()
    and @swaps_are_fair(rules)
}

// The one swap has been made, and nothing else has changed.
spec fn Group.has_swapped(self, before: Group, entrant: Size, leaver: Size, rules: Rules) -> Bool {
  @is_like(before)
    and @size == before.size
    and @swaps == before.swaps + [Swap { entrant, leaver }]
    and entrant < @items.size
    and leaver < @items.size
    and (every category, quota in @quotas {
      quota.members + Int(category == @items[leaver].category)
        == before.quotas[category].members + Int(category == @items[entrant].category)
    })
    and every at, item in @items {
      item.verdict
        == if at == entrant {
          :enters(if at < rules.entry_rank { :reached_entry_rank } else { :best_outsider })
        } else if at == leaver {
          :leaves(if at >= rules.exit_rank { :past_exit_rank } else { :displaced })
        } else {
          before.items[at].verdict
        }
    }
}

proof fn first_turns(
  group: Group,
  line: Line,
  replaceable: Replaceable,
  best_with_room: Size,
  rules: Rules,
) {
  require group.swaps.is_empty() and group.respects_caps(rules)
  require group.is_best_with_room(best_with_room)
  require every item in group.items { line.has_called_category(item.category, group) }

  claim line.misses_nobody(replaceable, group, best_with_room, rules)
  claim group.only_trades_above(best_with_room, rules)
}

proof fn best_called_goes_first(
  line: Line,
  before: Line,
  entrant: Size,
  replaceable: Replaceable,
  group: Group,
  best_with_room: Size,
  rules: Rules,
) {
  require before.misses_nobody(replaceable, group, best_with_room, rules)
    and entrant < group.items.size
  require every at in before.called.items() {
    at == entrant or (at > entrant and line.called.items().has(at))
  }

  claim replaceable.has_nobody_above(entrant, group, best_with_room, rules)
  claim line.only_misses(entrant, replaceable, group, best_with_room, rules)
  claim group.is_outsider(entrant) or line.misses_nobody(replaceable, group, best_with_room, rules)
}

// An outsider with room only enters if it's the best of them, and it gives none above it room.
proof fn swap_keeps_order(
  group: Group,
  before: Group,
  entrant: Size,
  leaver: Size,
  line: Line,
  replaceable: Replaceable,
  best_with_room: Size,
  rules: Rules,
) {
  require group.has_swapped(before, entrant, leaver, rules)
  require replaceable.offers(leaver, entrant, before) and may_replace(entrant, leaver, rules)
  require replaceable.has_nobody_above(entrant, before, best_with_room, rules)
  require before.is_best_with_room(best_with_room)
  require line.suits(before) and replaceable.suits(before, rules)

  claim line.suits(group)
  claim replaceable.suits(group, rules)
  claim if before.quota_at(entrant).has_room() {
    entrant == best_with_room and group.none_has_room_above(entrant)
  } else {
    entrant != best_with_room and group.is_best_with_room(best_with_room)
  }
}

proof fn swap_misses_nobody(
  group: Group,
  before: Group,
  entrant: Size,
  leaver: Size,
  line: Line,
  waiting: Line,
  replaceable: Replaceable,
  best_with_room: Size,
  was_best: Size,
  rules: Rules,
) {
  require group.has_swapped(before, entrant, leaver, rules)
  require waiting.only_misses(entrant, replaceable, before, was_best, rules)
    and line.follows(waiting)
  require every at, item in group.items {
    if at == entrant
        or at == leaver
        or was_best <= at < best_with_room
        or was_best < group.items.size <= best_with_room {
      line.has_called_category(item.category, group)
    }
  }

  claim line.misses_nobody(replaceable, group, best_with_room, rules)
}

proof fn swap_respects_caps(
  group: Group,
  before: Group,
  entrant: Size,
  leaver: Size,
  best_with_room: Size,
  was_best: Size,
  rules: Rules,
) {
  require group.has_swapped(before, entrant, leaver, rules) and before.could_swap(entrant, leaver)
  require not before.is_held_up(entrant, leaver, was_best, rules)
  require before.only_trades_above(was_best, rules) and was_best <= best_with_room

  claim group.only_trades_above(best_with_room, rules)
}

proof fn trades_respect_caps(group: Group, best_with_room: Size, rules: Rules) {
  require group.is_best_with_room(best_with_room) and group.only_trades_above(best_with_room, rules)

  claim group.respects_caps(rules)
}

proof fn nothing_is_frozen(
  group: Group,
  replaceable: Replaceable,
  best_with_room: Size,
  rules: Rules,
) {
  require rules.entry_rank <= rules.size <= rules.exit_rank
  require replaceable.suits(group, rules) and group.is_best_with_room(best_with_room)
  require replaceable.has_nobody_above(group.items.size, group, best_with_room, rules)

  claim group.is_not_frozen(rules)
}
