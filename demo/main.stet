// Five weeks of a bookshop's table of four featured books.
import tenure { Member, Outcome, Rules }

const rules = Rules {
  size: 4,
  entry_rank: 2,
  exit_rank: 5,
  turnover_limit: 1,
  reserve_size: 2,
  minimum_stay: 2,
}

// The books in stock each week, in order of sales.
const weeks: List<Text> = [
  "Emma Dracula Ulysses Beloved Walden Ivanhoe Rebecca",
  // Walden edges past Beloved, which isn't enough to change the table.
  "Emma Dracula Ulysses Walden Beloved Ivanhoe Rebecca",
  // Two books take off at once, and one has to wait.
  "Rebecca Ivanhoe Emma Dracula Walden Ulysses Beloved",
  // Rebecca's sales collapse, and Dracula goes out of stock.
  "Ivanhoe Emma Walden Ulysses Beloved Rebecca",
  "Ivanhoe Emma Walden Ulysses Beloved Rebecca",
]

fn print_week(number: Int, outcome: Outcome<Text>) {
  Console.print("Week {number}: {outcome.members.map(member => member.id).join(", ")}")
  for entry in outcome.entries { Console.print("  {entry.id} enters: {entry.reason}") }
  for exit in outcome.exits { Console.print("  {exit.id} leaves: {exit.reason}") }
  for deferral in outcome.deferrals { Console.print("  {deferral.id} waits: {deferral.reason}") }
  Console.print("  Reserves: {outcome.reserves.join(", ")}")
}

fn main() {
  var members = List<Member<Text>>()
  for index, week in weeks {
    ranking = week.words().map(title => copy title)
    outcome = tenure.update(ranking, members, rules)
    print_week(index + 1, outcome)
    members = outcome.members
  }
}
