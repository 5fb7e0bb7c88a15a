// The terms and the lemma for the claims about filling empty places.
part of capped_selection

pub spec fn Group.no_outsider_has_room(self) -> Bool {
  every item in @items {
    if item.verdict is :stays_out(_) { not @quotas[item.category].has_room() }
  }
}

pub spec fn Group.no_entrant_is_over(self) -> Bool {
  every item in @items {
    if item.verdict is :enters(_) { not @quotas[item.category].is_over() }
  }
}

proof fn verdicts_add_up(items: [Item]) {
  claim items.size
    == items.count(item => item.verdict.is_in_group())
      + items.count(item => item.verdict is :leaves(_))
      + items.count(item => item.verdict is :stays_out(_))
}
