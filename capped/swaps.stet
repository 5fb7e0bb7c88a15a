// The step that makes the usual replacements, each of which is a swap. line.stet finds the outsider
// for the next one, and replaceable.stet finds the member.
part of capped_selection

// Has the best outsider that may replace someone do so, up to the turnover limit.
//
// The lowest replaceable member only gets better, overall and in each category, so an outsider who
// can't replace that member never will. The best outsider with room only gets worse, since a
// category gains room by losing a member that its own better outsiders would have replaced first.
fn Group.make_swaps(edit self, limit: Size, rules: Rules) {
  proved require rules.entry_rank <= rules.size <= rules.exit_rank
  proved require @is_before_swaps() and @respects_caps(rules)

  spec is_loose = (old self).is_at_stage(rules)
  spec due = (old self).swaps_due(rules)

  claim @comes_from(old self, rules) and @swaps.size <= limit and @respects_caps(rules)
  claim @swaps.size == limit or @is_not_frozen(rules)
  claim if is_loose { @is_at_stage(rules) and @swaps.size == min(due, limit) }

  var line = Line.of(self), replaceable = @replaceable_members(rules)
  var best_with_room = @next_with_room(0)

  // Without this, the proof takes a long search.
  proof first_turns(self, line, replaceable, best_with_room, rules)
  while @swaps.size < limit {
    invariant @comes_from(old self, rules) and @swaps.size <= limit

    // The line and the lists of members stay true to the group.
    invariant line.suits(self) and replaceable.suits(self, rules)

    // Whoever may replace someone has a turn coming, so nobody is overtaken.
    invariant line.misses_nobody(replaceable, self, best_with_room, rules)

    // So no outsider with room turns up above a member who left under the exception.
    invariant @is_best_with_room(best_with_room) and @only_trades_above(best_with_room, rules)

    // Under loose caps, each swap is the next one that there would be without caps.
    invariant if is_loose { @is_at_stage(rules) and @swaps_due(rules) == due }
    decreases limit - @swaps.size

    next = line.next_swap(edit replaceable, self, best_with_room, rules)
    proof if is_loose {
      next_swap_is_due(self, next, replaceable, best_with_room, rules)
    }

    proof if next is none { nothing_is_frozen(self, replaceable, best_with_room, rules) }
    swap = next else break
    spec before = self
    @take_turn(swap, edit line, replaceable, edit best_with_room, rules)
    proof if is_loose {
      swap_ends_stage(self, before, swap.entrant, swap.leaver, rules)
    }
  }

  proof if is_loose { swap_is_due(self, none, none, rules) }
  proof trades_respect_caps(self, best_with_room, rules)
}

// Makes the swap, and calls each category that may have one of its own as a result. `replaceable`
// is just for the claims.
fn Group.take_turn(
  edit self,
  swap: Swap,
  edit line: Line,
  replaceable: Replaceable,
  edit best_with_room: Size,
  rules: Rules,
) {
  proved require rules.entry_rank <= rules.size <= rules.exit_rank
  proved require line.suits(self) and replaceable.suits(self, rules)
  proved require line.has_chosen(swap, replaceable, self, best_with_room, rules)
  proved require @is_best_with_room(best_with_room) and @only_trades_above(best_with_room, rules)

  claim @has_swapped(old self, swap.entrant, swap.leaver, rules)
  claim @leavers() == (old self).leavers() + 1
  claim if (old self).swaps_are_fair(rules) { @swaps_are_fair(rules) }
  claim line.suits(self) and replaceable.suits(self, rules)
  claim line.misses_nobody(replaceable, self, best_with_room, rules)
  claim @is_best_with_room(best_with_room) and @only_trades_above(best_with_room, rules)

  Swap { entrant, leaver } = swap
  @swap(entrant, leaver, rules)
  proof swap_keeps_order(self, old self, entrant, leaver, line, replaceable, best_with_room, rules)
  line.call(@category_at(entrant), self)
  line.call(@category_at(leaver), self)

  // Once an outsider with room has entered, a category may no longer be held up: if it has a member
  // above the next such outsider, or if there's no next one.
  if entrant == best_with_room {
    best_with_room = @next_with_room(entrant)
    if best_with_room < @items.size {
      line.call_between(entrant, best_with_room, self)
    } else {
      line.call_all(self)
    }
  }

  spec was_best = old best_with_room
  proof swap_misses_nobody(
    self,
    old self,
    entrant,
    leaver,
    line,
    old line,
    replaceable,
    best_with_room,
    was_best,
    rules,
  )

  // If the entrant's category is over its cap, the swap came under the exception.
  proof swap_respects_caps(self, old self, entrant, leaver, best_with_room, was_best, rules)
}

// Returns the position of the first outsider from `first` on whose category has room, or the number
// of items if there's none.
fn Group.next_with_room(self, first: Size) -> Size {
  claim if first <= @items.size { first <= result }
  claim if @none_has_room_above(first) { @is_best_with_room(result) }

  for at in first..@items.size {
    if @is_outsider(at) and @quota_at(at).has_room() { return at }
  }

  @items.size
}

// A category that's over its cap leaves its places to the outsiders with room, while there are any.
// The exception is for two items that are both due, if none of those outsiders is above the member.
fn Group.is_held_up(
  self,
  outsider: Size,
  member: Size,
  best_with_room: Size,
  rules: Rules,
) -> Bool {
  proved require outsider < @items.size

  are_both_due = outsider + 1 <= rules.entry_rank and member + 1 > rules.exit_rank
  @quota_at(outsider).is_over()
    and best_with_room < @items.size
    and not (are_both_due and member < best_with_room)
}

fn Group.swap(edit self, entrant: Size, leaver: Size, rules: Rules) {
  proved require rules.entry_rank <= rules.size <= rules.exit_rank
  proved require entrant < @items.size and @is_outsider(entrant)
  proved require leaver < @items.size and @items[leaver].verdict is :stays_in(_)
  proved require @items[leaver].standing == :replaceable
  proved require @quota_at(entrant).has_room()
    or @items[entrant].category == @items[leaver].category
  proved require may_replace(entrant, leaver, rules)

  claim @swaps.size == old @swaps.size + 1
  claim @has_swapped(old self, entrant, leaver, rules)
  claim @leavers() == (old self).leavers() + 1
  claim if (old self).swaps_are_fair(rules) { @swaps_are_fair(rules) }

  has_reached = entrant + 1 <= rules.entry_rank
  @leave(leaver, if leaver + 1 > rules.exit_rank { :past_exit_rank } else { :displaced })
  @enter(entrant, if has_reached { :reached_entry_rank } else { :best_outsider })
  @swaps.push(Swap { entrant, leaver })
}

// Takes the two items' positions, each of which is one less than its rank.
fn may_replace(outsider: Size, member: Size, rules: Rules) -> Bool {
  margin = min(rules.size - rules.entry_rank, rules.exit_rank - rules.size)
  is_either_due = outsider + 1 <= rules.entry_rank or member + 1 > rules.exit_rank
  is_either_due and member - outsider > margin
}
