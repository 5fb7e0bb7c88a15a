// What the hand-written cases share. A ranking or a group is written as its ids, with spaces
// between them. Under caps, an id's letter is its category, except that an x has none.
import tenure { CappedOutcome, Caps, Member, Rules }

// Each of these is named for its size.

pub const three = Rules {
  size: 3,
  entry_rank: 2,
  exit_rank: 4,
  turnover_limit: 3,
  reserve_size: 2,
  minimum_stay: 2,
}

pub const four = Rules { ..three, size: 4, entry_rank: 3, exit_rank: 6, turnover_limit: 1 }

pub fn ids(names: Str) -> List<Text> { names.words().map(id => copy id) }

pub fn serving(names: Str, served: Int = 5) -> List<Member<Text>> {
  ids(names).map(id => Member { id, served })
}

pub fn categories_in(ranking: Str) -> Map<Text, Text> {
  Map.of(ids(ranking).filter(id => not id.starts_with("x")), id => (id, copy id[..1]))
}

const two_each = Caps<Text> { all: 2 }

pub fn capped(
  ranking: Str,
  members: [Member<Text>],
  rules: Rules = four,
  caps: Caps<Text> = two_each,
) -> CappedOutcome<Text, Text> {
  tenure.update_with_caps(ids(ranking), members, rules, categories_in(ranking), caps)
}

// Gives a line for each list in the outcome that isn't empty. A member's number is its `served`.
pub fn report<Id: Owned + Shown>(update: CappedOutcome<Id, Text>) -> List<Text> {
  outcome = update.outcome
  lists: List<(Text, List<Text>)> = [
    ("group", outcome.members.map(member => "{member.id} ({member.served})")),
    ("entries", outcome.entries.map(entry => "{entry.id} {entry.reason.name}")),
    ("exits", outcome.exits.map(exit => "{exit.id} {exit.reason.name}")),
    ("replacements", update.replacements.map(pair => "{pair.entrant} for {pair.leaver}")),
    ("deferrals", outcome.deferrals.map(put_off => "{put_off.id} {put_off.reason.name}")),
    ("reserves", outcome.reserves.map(id => "{id}")),
    ("over cap", update.over_cap.map(over => "{over.category} {over.count}/{over.cap}")),
  ]

  lists.filter(list => not list.1.is_empty()).map(((title, items)) => "{title}: {items.join(", ")}")
}

// Reports on an update that has to be the same with `rebalance` off and on.
pub fn either_way(
  ranking: Str,
  members: [Member<Text>],
  rules: Rules = three,
  cap: Size = 2,
) -> List<Text> {
  off = capped(ranking, members, rules, Caps { all: cap })
  expect capped(ranking, members, rules, Caps { all: cap, rebalance: true }) == off
  report(off)
}
