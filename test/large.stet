// Updates a million items in 100,000 categories, in the shapes that would make a search for each
// move take hours.
import tenure { Caps, Member, Rules }

const items = 1_000_000

data TooSlow { took: Duration }
data WrongCount { replacements: Int }

// The members are the lowest items, and there's no turnover limit, so all of them are replaced.
fn run(title: Str, size: Size, cap: Size, category_of: fn(Int) -> Int) {
  time_update(title, no_margin(size), Caps<Text> { all: cap }, size, lowest(size), category_of)
}

// Nobody is due, so every replacement is made by rebalancing.
fn run_rebalancing(title: Str, cap: Size, expected: Int, category_of: fn(Int) -> Int) {
  rules = Rules { ..no_margin(500_000), entry_rank: 0, exit_rank: items }
  caps = Caps<Text> { all: cap, rebalance: true }
  time_update(title, rules, caps, expected, lowest(rules.size), category_of)
}

// 50,000 categories are over their caps, and each has four due outsiders and four due members. An
// outsider with room follows each category's members, so each one that enters frees the next.
fn run_held_up() {
  members = List.filled_by(200_000, nth => member_at(500_000 + nth + nth / 4, 1)) + lowest(50_000)
  rules = Rules { ..no_margin(250_000), entry_rank: 200_000 }
  time_update("categories are freed one by one", rules, Caps { all: 1 }, 250_000, members, at => {
    if at >= 950_000 {
      100_000
    } else if not 500_000 <= at < 750_000 {
      at % 50_000
    } else {
      (at - 500_000) / 5 + if at % 5 == 4 { 50_000 } else { 0 }
    }
  })
}

// Every item is a member, and half are protected. Every category starts over its cap.
fn run_shrinking() {
  members = List.filled_by(items, at => member_at(at, 1 + at % 2))
  rules = Rules { ..no_margin(100_000), minimum_stay: 2 }
  time_update("the group shrinks", rules, Caps { all: 3 }, 0, members, at => at / 10)
}

fn member_at(at: Int, served: Int) -> Member<Text> { Member { id: "item {at}", served } }

fn lowest(size: Size) -> List<Member<Text>> {
  List.filled_by(size, nth => member_at(items - size + nth, 1))
}

fn no_margin(size: Size) -> Rules {
  Rules { size, entry_rank: size, exit_rank: size, turnover_limit: size, reserve_size: items }
}

fn time_update(
  title: Str,
  rules: Rules,
  caps: Caps<Text>,
  expected: Int,
  members: [Member<Text>],
  category_of: fn(Int) -> Int,
) {
  ranking = List.filled_by(items, at => "item {at}")
  var categories = Map<Text, Text>()
  for at, id in ranking { categories[id] = "brand {category_of(at)}" }

  start = Clock.monotonic()
  update = tenure.update_with_caps(ranking, members, rules, categories, caps)
  took = Clock.monotonic() - start
  Console.print("{title}: {update.replacements.size} replacements in {took}")

  if update.replacements.size != expected {
    fail WrongCount { replacements: update.replacements.size }
  }

  // That's many times what it needs, since the machine may be slow or busy.
  if took > 30s { fail TooSlow { took } }
}

fn main() {
  run("a small group", 20, 4, at => at / 10)
  run("every outsider has room", 500_000, 10, at => at / 10)
  run("every category is at its cap", 500_000, 5, at => at % 100_000)
  run("every category is over its cap", 500_000, 0, at => at % 100_000)

  // The best 250,000 items wait until an outsider from the next 250,000 has brought their category
  // down to its cap.
  run("categories come down to their caps one by one", 500_000, 9, at => {
    if at < 250_000 {
      at / 5
    } else if at < 500_000 {
      50_000 + at % 50_000
    } else {
      (at - 500_000) / 10
    }
  })

  run_held_up()
  run_shrinking()
  run_rebalancing("rebalancing halves 50,000 categories", 5, 250_000, at => at / 10)
  run_rebalancing("rebalancing empties most of one category", 10, 499_990, at => {
    min(at / 10, 50_000)
  })
}
