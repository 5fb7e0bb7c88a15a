// The step in which outsiders take the empty places.
part of capped_selection

fn Group.fill(edit self, rules: Rules) {
  proved require @is_before_swaps() and @no_entrant_is_over()

  spec is_loose = (old self).has_loose_caps(rules)
    and old @size <= rules.size
    and every item in old @items { item.verdict is not :enters(_) }

  claim @is_like(old self) and @is_before_swaps() and @respects_caps(rules)
  claim if is_loose { @is_filled_to(@items.size, old self, rules) }
  claim @leavers() == (old self).leavers()
  claim if (old self).keeps_protected() { @keeps_protected() }
  claim if old @size <= rules.size { @size == min(rules.size, @items.size - @leavers()) }

  // Filling a place never makes room, so an outsider who's passed over stays passed over.
  for at in 0..@items.size {
    invariant @is_like(old self) and @is_before_swaps() and @no_entrant_is_over()
    invariant @leavers() == (old self).leavers()
    invariant if (old self).keeps_protected() { @keeps_protected() }
    invariant old @size <= @size <= max(old @size, rules.size)
    invariant @size >= rules.size or every i, item in @items {
      if i < at and item.verdict is :stays_out(_) { not @quotas[item.category].has_room() }
    }

    invariant if is_loose { @is_filled_to(at, old self, rules) }

    proof loose_caps_have_room(self, rules)
    if @size < rules.size and @is_outsider(at) and @quota_at(at).has_room() { @enter(at, :vacancy) }
  }

  // The size wins over the caps.
  proof loose_caps_have_room(self, rules)
  spec within_caps = self
  for at in 0..@items.size {
    invariant @is_like(old self) and @is_before_swaps()
    invariant @no_outsider_has_room() or (@size >= rules.size and @no_entrant_is_over())
    invariant @leavers() == (old self).leavers()
    invariant if (old self).keeps_protected() { @keeps_protected() }
    invariant old @size <= @size <= max(old @size, rules.size)
    invariant @size >= rules.size or every i, item in @items {
      if i < at { item.verdict is not :stays_out(_) }
    }

    invariant if is_loose { identical(self, within_caps) }

    if @size < rules.size and @is_outsider(at) { @enter(at, :vacancy) }
  }

  proof verdicts_add_up(@items)
}
