// Caps that are all above the size change nothing.
import random
import tenure { Caps }

import ./weeks { random_week, small_weeks, week_to_shrink }

test "every update of up to five items is the same under a cap that's just above the size" {
  set_time_limit(120s)
  for week in small_weeks(each(0..=5)) {
    categories = Map.of(week.ranking, id => (id, 0))
    caps = Caps<Int> { all: week.rules.size + 1 }
    capped = tenure.update_with_caps(week.ranking, week.members, week.rules, categories, caps)
    expect capped.outcome == week.uncapped()
  }
}

test "caps that are all above the size change nothing" (seed: u64) {
  shrinks = each(false, true)
  rebalance = each(false, true)
  var rng = random.new(seed)
  for _ in 0..100 {
    var week = if shrinks { week_to_shrink(edit rng) } else { random_week(edit rng, 24) }
    week.caps.rebalance = rebalance
    week.caps.all = week.caps.all.map(cap => cap + week.rules.size + 1)
    for category in week.caps.named.keys() { week.caps.named[category] += week.rules.size + 1 }

    update = week.update()
    expect update.outcome == tenure.update(week.ranking, week.members, week.rules)
    expect update.over_cap.is_empty()
  }
}
