// The step in which members leave a group that has more of them than places.
part of capped_selection

fn Group.after_shrinking(
  standings: [Standing],
  categories: [Size],
  caps: [Size?],
  rules: Rules,
) -> Group {
  proved require rules.entry_rank <= rules.size <= rules.exit_rank
  proved require categories.size == standings.size
  proved require every category in categories { category < caps.size }

  spec surplus = max(standings.count(standing => standing != :outsider) - rules.size, 0)

  claim result.is_for(standings, categories, caps)
  claim result.is_before_swaps() and every item in result.items { item.verdict is not :enters(_) }
  claim result.leavers() == surplus
  claim if result.has_loose_caps(rules) { result.has_shrunk(standings, rules) }
  claim result.size == standings.count(standing => standing != :outsider) - surplus
  claim if standings.count(standing => standing == :protected) <= rules.size {
    result.keeps_protected()
  }

  var group = Group.of(standings, categories, caps)
  group.cut(:replaceable, rules, only_over_cap: true)
  group.cut(:replaceable, rules, only_over_cap: false)
  proof only_protected_are_left(group, standings)
  group.cut(:protected, rules, only_over_cap: true)
  group.cut(:protected, rules, only_over_cap: false)
  proof if group.has_loose_caps(rules) { shrinking_is_the_same(group, standings, rules) }
  group
}

// Has members of this standing leave, lowest first, while the group has too many. Leaving puts no
// category over its cap, so whoever is passed over stays so.
fn Group.cut(edit self, standing: Standing, rules: Rules, only_over_cap: Bool) {
  proved require standing != :outsider
  proved require standing == :replaceable or @size <= rules.size or @has_lost_all(:replaceable)

  spec is_loose = (old self).has_loose_caps(rules) and (old self).has_lost_only_surplus(rules)

  claim @is_cut_from(old self, standing, rules)
  claim only_over_cap or @size <= rules.size or @has_lost_all(standing)
  claim if is_loose { @has_lost_only_surplus(rules) }

  for at in reverse 0..@items.size {
    invariant @is_cut_from(old self, standing, rules)
    invariant every i, item in @items {
      if i >= at and item.standing == standing and item.verdict is :stays_in(_) {
        only_over_cap and not @quotas[item.category].is_over()
      }
    }

    if @size <= rules.size { return }
    if @items[at].standing != standing or @has_moved(at) { continue }
    if only_over_cap and not @quota_at(at).is_over() { continue }

    spec before = self
    @leave(at, :group_shrank)
    proof if is_loose { leaver_is_surplus(self, before, at, rules, only_over_cap) }
  }
}
