// Updates a million items in 100,000 categories, in the shapes that would make a search for each
// move take hours.
import tenure { Caps, Member, Rules }

const items = 1_000_000

data TooSlow { took: Duration }
data WrongCount { replacements: Int }

// The members are the lowest items, and there's no turnover limit, so all of them are replaced.
fn run(title: Str, size: Size, cap: Size, category_of: fn(Int) -> Int) {
  ranking = List.filled_by(items, at => "item {at}")
  members = ranking.last_items(size).map(id => Member { id, served: 1 })
  var categories = Map<Text, Text>()
  for at, id in ranking { categories[id] = "brand {category_of(at)}" }
  rules = Rules {
    size,
    entry_rank: size,
    exit_rank: size,
    turnover_limit: size,
    reserve_size: items,
  }

  start = Clock.monotonic()
  update = tenure.update_with_caps(ranking, members, rules, categories, Caps<Text> { all: cap })
  took = Clock.monotonic() - start
  Console.print("{title}: {update.replacements.size} replacements in {took}")

  if update.replacements.size != size { fail WrongCount { replacements: update.replacements.size } }

  // That's many times what it needs, since the machine may be slow or busy.
  if took > 30s { fail TooSlow { took } }
}

fn main() {
  run("a small group", 20, 4, at => at / 10)
  run("every outsider has room", 500_000, 10, at => at / 10)
  run("every category is at its cap", 500_000, 5, at => at % 100_000)
  run("every category is over its cap", 500_000, 0, at => at % 100_000)

  // The best 250,000 items wait until an outsider from the next 250,000 has brought their category
  // down to its cap.
  run("categories come down to their caps one by one", 500_000, 9, at => {
    if at < 250_000 {
      at / 5
    } else if at < 500_000 {
      50_000 + at % 50_000
    } else {
      (at - 500_000) / 10
    }
  })
}
