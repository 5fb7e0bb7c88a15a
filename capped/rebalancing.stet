// The step that spends what's left of the turnover limit on categories that are over their caps.
part of capped_selection

// Has the best outsider with room replace the lowest unprotected member of any category that's over
// its cap, until there are `limit` swaps in all. It stops where the two ranks cross, since no
// member may be displaced by an outsider who ranks below it.
//
// This gives no category room, and puts none over its cap, so whoever is passed over stays so.
fn Group.rebalance(edit self, limit: Size) {
  proved require @swaps.size <= limit and @swaps_are_allowed()

  claim @is_rebalanced(old self) and @swaps_are_allowed()
  claim @size == old @size and @swaps.size <= limit and (old @swaps).is_prefix_of(@swaps)
  claim @leavers() - @swaps.size == (old self).leavers() - old @swaps.size
  claim @swaps.size == limit or @has_nothing_to_rebalance()

  // Only the positions in entrant..end are still to be looked at.
  var entrant = 0, end = @items.size
  while @swaps.size < limit and entrant < end {
    // Nobody who has been passed over could move now.
    invariant every at in 0..entrant { not (@is_outsider(at) and @quota_at(at).has_room()) }
    invariant every at in end..@items.size { not @may_leave_for_cap(at) }
    decreases (limit - @swaps.size, end - entrant)

    leaver = end - 1
    if not (@is_outsider(entrant) and @quota_at(entrant).has_room()) {
      entrant += 1
    } else if not @may_leave_for_cap(leaver) {
      end -= 1
    } else {
      @leave(leaver, :category_over_cap)
      @enter(entrant, :rebalanced)
      @swaps.push(Swap { entrant, leaver })
    }
  }
}

// It's an unprotected member who hasn't moved, and whose category is over its cap.
fn Group.may_leave_for_cap(self, at: Size) -> Bool {
  proved require at < @items.size

  element(@items, at).standing == :replaceable and not @has_moved(at) and @quota_at(at).is_over()
}
