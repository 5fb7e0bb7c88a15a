// Decides what happens at each rank when categories have caps. There are no ids here, and a
// category is a number.
//
// Each move changes which categories have room, so the moves are made one at a time.

import ./reasons { DeferralReason }
import ./selection { Standing, Verdict }
import ./tenure { Rules }

// A category's cap, if it has one, and how many of its items the group holds.
pub data Quota { cap: Size?, members: Size = 0 }

pub fn Quota.has_room(self) -> Bool {
  if @cap is some(cap) { @members < cap } else { true }
}

// A verdict for each rank, and each category's quota in the new group.
pub data Decision { verdicts: List<Verdict>, quotas: List<Quota> }

// `standings` and `categories` are in the ranking's order. Each category is an index into `caps`.
pub fn decide(standings: [Standing], categories: [Size], caps: [Size?], rules: Rules) -> Decision {
  proved require rules.entry_rank <= rules.size <= rules.exit_rank

  var group = Group.after_shrinking(standings, categories, caps, rules)
  group.fill(rules)

  verdicts = List.filled_by(standings.size, at => group.final_verdict(at, rules))
  Decision { verdicts, quotas: group.quotas }
}

// The verdict is where the item is so far. It has no deferral until all the moves have been made.
data Item { standing: Standing, category: Size, verdict: Verdict }

// The group as it stands. It has an item for each rank, and a quota for each category.
type Group { items: List<Item>, quotas: List<Quota>, size: Size }

fn Group.after_shrinking(
  standings: [Standing],
  categories: [Size],
  caps: [Size?],
  rules: Rules,
) -> Group {
  proved require rules.entry_rank <= rules.size <= rules.exit_rank

  // Caps play no part in shrinking, and with a limit of 0 nobody leaves for any other reason.
  uncapped = selection.decide(standings, Rules { ..rules, turnover_limit: 0 })
  var items = List<Item>(), quotas = caps.map(cap => Quota { cap }), size = 0
  for at, category in categories {
    verdict: Verdict = match uncapped[at] {
      :leaves(_) => :leaves(:group_shrank)
      :stays_in(_) => :stays_in(none)
      :enters(_) | :stays_out(_) => :stays_out(none)
    }

    items.push(Item { standing: standings[at], category, verdict })
    if verdict.is_in_group() {
      quotas[category].members += 1
      size += 1
    }
  }

  Group { items, quotas, size }
}

fn Group.quota_at(self, at: Size) -> Quota { @quotas[@items[at].category] }

// Nobody moves twice, so a member who has left isn't an outsider until the next update.
fn Group.is_outsider(self, at: Size) -> Bool { @items[at].verdict is :stays_out(_) }

fn Group.fill_place(edit self, at: Size) {
  @items[at].verdict = :enters(:vacancy)
  @quotas[@items[at].category].members += 1
  @size += 1
}

fn Group.fill(edit self, rules: Rules) {
  // Filling a place never makes room, so an outsider who's passed over stays passed over.
  for at in 0..@items.size {
    if @size < rules.size and @is_outsider(at) and @quota_at(at).has_room() { @fill_place(at) }
  }

  // The size wins over the caps.
  for at in 0..@items.size {
    if @size < rules.size and @is_outsider(at) { @fill_place(at) }
  }
}

// Adds a deferral to the item's verdict, if it's still due to move.
fn Group.final_verdict(self, at: Size, rules: Rules) -> Verdict {
  match @items[at].verdict {
    :stays_out(_) if at + 1 <= rules.entry_rank => :stays_out(@why_not_in(at))
    :stays_in(_) if at + 1 > rules.exit_rank => :stays_in(@why_not_out(at))
    else => @items[at].verdict
  }
}

fn Group.why_not_in(self, at: Size) -> DeferralReason {
  if @quota_at(at).has_room() { :entry_behind_stay } else { :entry_category_full }
}

fn Group.why_not_out(self, at: Size) -> DeferralReason {
  if @items[at].standing == :protected { :exit_within_stay } else { :exit_no_replacement }
}
