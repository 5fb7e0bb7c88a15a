// The terms that several steps share. Most of them are update_with_caps's promises in terms of
// positions, since a Group has no ids.
part of capped_selection

// The group is for these inputs.
pub spec fn Group.is_for(self, standings: [Standing], categories: [Size], caps: [Size?]) -> Bool {
  @items.size == standings.size == categories.size
    and @quotas.size == caps.size
    and (every at, item in @items {
      item.standing == standings[at] and item.category == categories[at]
    })
    and every category, quota in @quotas { quota.cap == caps[category] }
}

// The two groups are for the same inputs.
spec fn Group.is_like(self, other: Group) -> Bool {
  @items.size == other.items.size
    and @quotas.size == other.quotas.size
    and (every at, item in @items {
      item.standing == other.items[at].standing and item.category == other.items[at].category
    })
    and every category, quota in @quotas { quota.cap == other.quotas[category].cap }
}

pub spec fn Group.verdicts(self) -> [Verdict] { @items.map(item => item.verdict) }

spec fn Group.standings(self) -> [Standing] { @items.map(item => item.standing) }

// Says whether each item may be a reserve.
pub spec fn Group.reserve_marks(self) -> [Bool] {
  @items.map(item => not item.verdict.is_in_group() and @quotas[item.category].has_room())
}

pub spec fn Group.leavers(self) -> Int { @items.count(item => item.verdict is :leaves(_)) }

pub spec fn Group.keeps_protected(self) -> Bool {
  every item in @items {
    if item.standing == :protected { item.verdict is :stays_in(_) }
  }
}

// The size is exact, and the turnover limit and the minimum stays are kept.
pub spec fn Group.keeps_rules(self, standings: [Standing], rules: Rules) -> Bool {
  opaque

  surplus = max(standings.count(standing => standing != :outsider) - rules.size, 0)
  protected = standings.count(standing => standing == :protected)
  @size == min(rules.size, standings.size)
    and @swaps.size <= rules.turnover_limit
    and @leavers() == @swaps.size + surplus
    and (protected > rules.size or @keeps_protected())
}

// While an outsider has room, whoever enters a category that's over its cap does so in a due swap.
pub spec fn Group.respects_caps(self, rules: Rules) -> Bool {
  opaque

  every i, entrant in @items {
    every j, outsider in @items {
      if entrant.verdict is :enters(_)
          and @quotas[entrant.category].is_over()
          and outsider.verdict is :stays_out(_)
          and @quotas[outsider.category].has_room() {
        any swap in @swaps {
          swap.entrant == i
            and i < rules.entry_rank
            and rules.exit_rank <= swap.leaver < j
            and @items[swap.leaver].category == entrant.category
        }
      }
    }
  }
}

// It's an unprotected member who hasn't left, of this outsider's category.
spec fn Group.is_rival(self, member: Int, outsider: Int) -> Bool {
  0 <= member < @items.size
    and 0 <= outsider < @items.size
    and @items[member].standing == :replaceable
    and @items[member].verdict is :stays_in(_)
    and @items[member].category == @items[outsider].category
}

// A due outsider only has a rival who is due if an outsider with room ranks above one of its
// rivals.
pub spec fn Group.is_not_frozen(self, rules: Rules) -> Bool {
  opaque

  every i, outsider in @items {
    every due in rules.exit_rank..@items.size {
      if i < rules.entry_rank and outsider.verdict is :stays_out(_) and @is_rival(due, i) {
        any j, other in @items {
          other.verdict is :stays_out(_)
            and @quotas[other.category].has_room()
            and any lower in j + 1..@items.size { @is_rival(lower, i) }
        }
      }
    }
  }
}

// In each swap, a better outsider has replaced an unprotected member. Nobody is in two.
pub spec fn Group.swaps_are_allowed(self) -> Bool {
  opaque

  (every swap in @swaps {
    swap.entrant < swap.leaver < @items.size
      and @items[swap.entrant].verdict is :enters(_)
      and @items[swap.leaver].verdict is :leaves(_)
      and @items[swap.leaver].standing == :replaceable
  })
    and every i, swap in @swaps {
      every j in 0..i {
        @swaps[j].entrant != swap.entrant and @swaps[j].leaver != swap.leaver
      }
    }
}

// Besides that, each swap is one of the usual replacements, and nobody else has been replaced.
pub spec fn Group.swaps_are_fair(self, rules: Rules) -> Bool {
  opaque

  @swaps_are_allowed()
    and (every swap in @swaps {
      swap.leaver - swap.entrant > min(rules.size - rules.entry_rank, rules.exit_rank - rules.size)
        and (swap.entrant < rules.entry_rank or swap.leaver >= rules.exit_rank)
        and @items[swap.entrant].verdict is :enters(:reached_entry_rank | :best_outsider)
        and @items[swap.leaver].verdict is :leaves(:past_exit_rank | :displaced)
    })
    and every at, item in @items {
      if item.verdict is :leaves(reason) and reason != :group_shrank {
        any swap in @swaps { swap.leaver == at }
      }
    }
}

// The only moves so far are those that have no limit, and nobody has been deferred.
spec fn Group.is_before_swaps(self) -> Bool {
  @swaps.is_empty() and every item in @items {
    item.verdict is :enters(:vacancy) | :leaves(:group_shrank) | :stays_in(none) | :stays_out(none)
  }
}
