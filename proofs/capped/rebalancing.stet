// The terms and lemmas for the claims about rebalancing.
part of capped_selection

// Places have only gone from categories that were over their caps to those that had room. None has
// been taken below its cap, or put over it.
pub spec fn Group.is_rebalanced(self, before: Group) -> Bool {
  opaque

  @is_like(before)
    and (every at, item in @items {
      earlier = before.items[at].verdict
      if item.verdict is :enters(_) and earlier is :stays_out(_) {
        before.quotas[item.category].has_room()
      } else if item.verdict is :leaves(_) and earlier is :stays_in(_) {
        before.quotas[item.category].is_over() and item.standing == :replaceable
      } else {
        item.verdict == earlier
      }
    })
    and every category, quota in @quotas {
      earlier = before.quotas[category]
      if earlier.is_over() { not quota.has_room() } else { not quota.is_over() }
        and (earlier.has_room() or not quota.has_room())
    }
}

// No outsider with room ranks above an unprotected member whose category is over its cap.
pub spec fn Group.has_nothing_to_rebalance(self) -> Bool {
  opaque

  every i, member in @items {
    every j in 0..i {
      not (member.verdict is :stays_in(_)
        and member.standing == :replaceable
        and @quotas[member.category].is_over()
        and @items[j].verdict is :stays_out(_)
        and @quotas[@items[j].category].has_room())
    }
  }
}

proof fn rebalancing_respects_caps(group: Group, before: Group, rules: Rules) {
  require group.is_rebalanced(before) and before.swaps.is_prefix_of(group.swaps)
  require before.respects_caps(rules)

  claim group.respects_caps(rules)
}
