// The terms and lemmas for the claims about rebalancing.
part of capped_selection

// Places have only gone from categories that were over their caps to those that had room. None has
// been taken below its cap, or put over it.
pub spec fn Group.is_rebalanced(self, before: Group) -> Bool {
  opaque

  @is_like(before)
    and (every at, item in @items {
      earlier = before.items[at].verdict
      if item.verdict is :enters(_) and earlier is :stays_out(_) {
        before.quotas[item.category].has_room()
      } else if item.verdict is :leaves(_) and earlier is :stays_in(_) {
        before.quotas[item.category].is_over() and item.standing == :replaceable
      } else {
        item.verdict == earlier
      }
    })
    and every category, quota in @quotas {
      earlier = before.quotas[category]
      if earlier.is_over() { not quota.has_room() } else { not quota.is_over() }
        and (earlier.has_room() or not quota.has_room())
    }
}

// Each swap is fair or rebalances, and has been made. Nobody is in two.
pub spec fn Group.swaps_are_allowed(self) -> Bool {
  opaque

  (every swap in @swaps {
    swap.entrant < swap.leaver < @items.size
      and @items[swap.entrant].verdict is :enters(_)
      and @items[swap.leaver].verdict is :leaves(_)
      and @items[swap.leaver].standing == :replaceable
  })
    and every i, swap in @swaps {
      every j in 0..i {
        @swaps[j].entrant != swap.entrant and @swaps[j].leaver != swap.leaver
      }
    }
}

// No outsider with room ranks above an unprotected member whose category is over its cap.
pub spec fn Group.has_nothing_to_rebalance(self) -> Bool {
  opaque

  every i, member in @items {
    every j in 0..i {
      not (member.verdict is :stays_in(_)
        and member.standing == :replaceable
        and @quotas[member.category].is_over()
        and @items[j].verdict is :stays_out(_)
        and @quotas[@items[j].category].has_room())
    }
  }
}

proof fn deferrals_move_nobody(group: Group, limited: Group, unlimited: Group, rules: Rules) {
  require group.is_like(limited) and unlimited.items.size == limited.items.size
  require group.quotas == limited.quotas and group.swaps == limited.swaps
  require every at, item in group.items {
    item.verdict == with_deferral(limited.items[at].verdict, at, unlimited, rules)
  }

  claim if limited.has_nothing_to_rebalance() or not limited.is_over_a_cap() {
    group.has_nothing_to_rebalance()
  }

  claim if limited.swaps_are_allowed() { group.swaps_are_allowed() }
  claim if limited.swaps_are_fair(rules) { group.swaps_are_fair(rules) }
}
