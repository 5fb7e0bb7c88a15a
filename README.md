# tenure
This Stet package keeps a top group, such as a weekly featured list, from flickering. If you simply take the top of each week's ranking, the last few members keep swapping over tiny differences. Here an outsider needs a better rank to enter than a member needs to stay, a new member gets a minimum stay, and each update replaces only so many.

You get back the new members, a list of reserves, and a reason for every entry, exit and deferral. You can also [cap](#caps) the places that one brand or author may hold.

## Running a weekly update
Add the package to a program, or to a package of your own, with `stet add PATH_TO_THIS_FOLDER local/tenure`. Put this in src/main.stet, and `stet run` prints what follows it.

```stet
import local/tenure { Member, Rules }

const rules = Rules {
  size: 3,
  entry_rank: 2,
  exit_rank: 4,
  turnover_limit: 1,
  reserve_size: 2,
  minimum_stay: 2,
}

fn main() {
  weeks: List<List<Text>> = [
    ["ash", "birch", "cedar", "elm", "fir"],
    ["ash", "elm", "birch", "fir", "cedar"],
    ["ash", "elm", "birch", "fir", "cedar"],
  ]

  // The first week has no members. Each later one is passed those of the week before.
  var members = List<Member<Text>>()
  for index, ranking in weeks {
    outcome = tenure.update(ranking, members, rules)
    members = outcome.members

    Console.print("Week {index + 1}: {members.map(member => member.id).join(", ")}")
    for entry in outcome.entries { Console.print("  {entry.id} enters: {entry.reason}") }
    for exit in outcome.exits { Console.print("  {exit.id} leaves: {exit.reason}") }
    for deferral in outcome.deferrals { Console.print("  {deferral.id} waits: {deferral.reason}") }
    Console.print("  Reserves: {outcome.reserves.join(", ")}")
  }
}
```
```text
Week 1: ash, birch, cedar
  ash enters: a place was empty
  birch enters: a place was empty
  cedar enters: a place was empty
  Reserves: elm, fir
Week 2: ash, birch, cedar
  elm waits: it's due to enter, but its place is held by a member's minimum stay
  cedar waits: it's due to leave, but hasn't served its minimum stay
  Reserves: elm, fir
Week 3: ash, elm, birch
  elm enters: it has reached the entry rank
  cedar leaves: it has fallen past the exit rank
  Reserves: fir, cedar
```
To keep the members and the rules between weeks, put them in a record of your own that `is Json`. A reason has no JSON form, and so neither has a whole outcome. Store the reason's `name`, such as `"vacancy"`.

### What you pass
**The ranking** lists every eligible item, best first, with any ties already broken. The first has rank 1. A member that isn't in it is ineligible, so don't cut it short: an empty ranking, as from a feed that failed, empties the group. An id can be a Text, an Int or any other key of a Map that owns its data.

**The members** may be in any order. Each has a count, `served`, of the updates in a row that have chosen it, which is 1 for a new member.

**The rules** may change from one update to the next.

| Rule | Meaning |
|-|-|
| `size` | The group should have this many members. |
| `entry_rank` | An outsider at this rank or better is *due* to enter. It's at most `size`. |
| `exit_rank` | A member ranked worse than this is *due* to leave. It's at least `size`. |
| `turnover_limit` | One update replaces at most this many eligible members. For no limit, pass `size`. |
| `reserve_size` | There are at most this many reserves. |
| `minimum_stay` | A member is *protected* while `served` is below this. It's 0 if you leave it out. |

Set both ranks apart from `size`. Either one can start a replacement, so the *margin* that stops flicker is the smaller of `size - entry_rank` and `exit_rank - size`. A group of 10 with ranks of 8 and 15 has a margin of 2, but with ranks of 10 and 15 it has none.

`update` fails with a `Problem` if `size` isn't between the two ranks, an id is repeated in either list, or a `served` is negative or the largest Int.

### How an update goes
1. **Shrink.** Ineligible members leave (`ineligible`). If there are still too many, the lowest leave, and protected ones go last (`group_shrank`).
2. **Fill.** The best outsiders take any empty places (`vacancy`).
3. **Swap.** The best outsider replaces the lowest unprotected member below the top `size`, if the outsider is due (`reached_entry_rank`, or else `best_outsider`) or the member is (`past_exit_rank`, or else `displaced`). This repeats up to the turnover limit, which the first two steps don't use.
4. **Defer.** Whoever is still due is told that it waits for the limit if a higher one would have moved it (`entry_over_limit`, `exit_over_limit`), and otherwise for a minimum stay (`entry_behind_stay`, `exit_within_stay`). The next update judges it afresh.
5. **Pick reserves.** They're the best items left outside.

The members and the reports are listed best first. Ineligible members have no rank, so their exits come last, in the order that you passed them. Time and memory grow in step with the lists, and a million items take under a second, with or without caps.

## What's proved and what's only tested
These are proved for every update, with or without caps:
- It comes to an end, and never panics. It fails only for the bad input above, and always for that. The `Problem` names the first fault: in the rules, or else the ranking, or else the members.
- The group has exactly `size` members, or every eligible item if there are fewer. All of them are eligible, none is there twice, and they're best first.
- No more eligible members leave than the turnover limit, plus any that there's no room for.
- Whoever replaces a member ranks above it. Unless you switch on `rebalance`, it's by more than the margin, and one of the two was due.
- An eligible member who is protected stays, unless there are more such members than places. `served` is counted correctly.
- Every entry, exit and deferral is reported exactly once, best first and with the right rank, and nothing else is.

Without caps, it's also proved that the right items move, and that each reason is true. **With caps, those two are only tested.** The tests compare whole outcomes with slow models that follow the steps on this page. [The proofs in detail](#the-proofs-in-detail) has the rest.

## Caps
`update_with_caps` limits the places that one category may hold. It takes what `update` does, and then the categories and the caps.

```stet
import local/tenure { Caps, Member, Rules }

fn main() {
  rules = Rules { size: 4, entry_rank: 3, exit_rank: 6, turnover_limit: 1, reserve_size: 2 }
  ranking: List<Text> = ["kettle", "toaster", "lamp", "mixer", "grill", "clock", "iron", "radio"]
  members = ["kettle", "toaster", "mixer", "iron"].map(id => Member<Text> { id, served: 5 })

  // The clock has no brand.
  var brands = Map<Text, Text>.of_pairs([("lamp", "Brio"), ("radio", "Coda")])
  for id in ["kettle", "toaster", "mixer", "grill", "iron"] { brands[id] = "Acme" }
  caps = Caps<Text> { all: 2, named: Map.of_pairs([("Coda", 1)]) }

  capped = tenure.update_with_caps(ranking, members, rules, brands, caps)
  Console.print(capped.outcome.members.map(member => member.id).join(", "))
  for pair in capped.replacements { Console.print("{pair.entrant} replaces {pair.leaver}") }
  for over in capped.over_cap { Console.print("{over.category} has {over.count}, with a cap of {over.cap}") }
  Console.print("Reserves: {capped.outcome.reserves.join(", ")}")
}
```
```text
kettle, toaster, lamp, mixer
lamp replaces iron
Acme has 3, with a cap of 2
Reserves: clock, radio
```
- **The categories** are a Map from id to category, and may change between updates. An id that isn't in it has no category. A category can be of any type that an id can.
- **The caps** are `all`, for every category, and `named`, for those that have their own. You can leave either out. A cap for an unknown or misspelled category is ignored, with no warning.
- **The result** has the usual `outcome`. Its `replacements` say who replaced whom, in the order that it happened. `over_cap` lists the categories that end over their caps, in the order of their best members.

**A cap may never be met,** so watch `over_cap`. The size wins over a cap, and a member only gives way to an outsider who ranks above it. Above, Acme keeps three places for as long as no other item overtakes the mixer. For the same reasons, a cap of 0 isn't a ban. To keep an item out, leave it out of the ranking.

To meet a cap sooner, switch on step 4 below, as in `Caps<Text> { all: 2, rebalance: true }`.

### How an update goes with caps
A category *has room* while the group, as it stands, holds fewer of its items than its cap. Uncapped categories, and items with none, always have room. Ranks are still positions in the whole ranking. Nobody moves twice in one update, so a member who has just left isn't an outsider.

1. **Shrink.** Ineligible members leave. If there are still too many, they leave one at a time, and protected ones go last. The next to go is the lowest whose category is over its cap, or else the lowest.
2. **Fill.** Each empty place goes to the best outsider with room, or else to the best outsider.
3. **Swap.** The best outsider that may replace someone does so, and this repeats up to the turnover limit.
   - A member is *replaceable* if it isn't protected, and either ranks below the top `size`, or has at least as many items of its category above it as the cap.
   - An outsider with room may replace only the lowest replaceable member. Any other may replace only the lowest replaceable member of its own category. One of the two must be due, and the outsider must be ahead by more than the margin.
   - The outsiders of a category that's over its cap are *held up* while any outsider has room. The exception is a pair who are both due, if the member ranks above every outsider with room.
4. **Rebalance,** if it's switched on. The best outsider with room (`rebalanced`) replaces the lowest unprotected member of all the categories that are over their caps (`category_over_cap`). Neither has to be due, and the margin doesn't apply. This repeats until the turnover limit is used up, there's no such pair, or the outsider ranks below the member. The swaps don't start again.
5. **Defer.** Whoever hasn't moved and is still due waits for the limit if a higher one would have moved it. Otherwise an outsider gets `entry_behind_stay` if it would have entered with no limit and no minimum stay, or else `entry_category_full`. A member gets `exit_within_stay` if it's protected, or else `exit_no_replacement`.
6. **Pick reserves.** They're the best items left outside that have room, so any one of them fits, though two may not. A group whose categories are all at their caps has no reserves.

`update` never gives the four reasons that are new here, but a `match` on a reason has to cover them.

## Limits
- A program that says `must not panic` can call `update`, but can't use caps. `stet add` counts a few guards and a `panic` in their code, though none is ever reached. `must only panic explicitly` works.
- An `Outcome` can't be exported to Python or Rust. Export its members and each reason's `name` instead.
- `stet publish` passes, but prints `malformed-claim` errors.
- A program's first release proves some of the package again, which takes about fifteen seconds with caps. `stet prove deps` proves all of it.

## The proofs in detail
Stet proves a generic function one type at a time. `update` is proved for Int ids, Text ids and one record. `update_with_caps` is proved for Int ids with Int categories, and Text ids with Text categories. Whatever compares two calls, or follows a run of them, is proved only for Int. No proof covers time or memory, or a call that runs out of memory.

### Proved only without caps
Caps can break these:
- Those who enter are the best outsiders, and rank within the top `size`. The eligible members who leave are the lowest, and protected ones go last.
- Take any entrant and any eligible leaver, and not just a pair. The entrant is ahead by more than the margin, and one of the two was due.
- A member within the top `size` leaves only if the group has to shrink, and then nobody enters.
- A swap that's due is put off only once the turnover limit is used up.
- The best entrants are the ones who fill vacancies, and the lowest leavers are the ones without room.
- The reserves are the best items outside the new group, in order, up to `reserve_size`.
- While the ranking and the rules hold still, no move is undone, except that a member within the top `size` who left a shrinking group may come back.

With caps, these are only tested:
- Each reason is true, and no replacement is passed off as `vacancy` or `group_shrank`. A move that's put down to the limit would have been made without one, and an entry that's put down to a minimum stay wouldn't.
- If nobody is due and there's room, every eligible member stays, unless you switch on `rebalance`.
- The exits of ineligible members are in the order that you passed them.
- If you start with no members and pass each update's members to the next, they're never refused. A new member is chosen until it has served its minimum stay, as long as it's eligible and `size` isn't cut.

### Proved with caps
- There's one replacement for each eligible member who leaves, less those there's no room for, and nobody is in two.
- While an outsider with room is left, nobody enters a category that ends over its cap, except in place of a member of that category who ranks above every such outsider, with both of them due.
- Without `rebalance`, and with turnover to spare, a due outsider and a due, unprotected member of its category are left waiting only if an outsider with room ranks above one of that category's unprotected members.
- The reserves are the ones that step 6 calls for.
- `over_cap` lists just the categories that end over their caps, once each, with the right count and cap.
- If every cap is above the size, the `outcome` is exactly what `update` returns.
- With `rebalance` and turnover to spare, no outsider with room ranks above an unprotected member who has stayed and whose category is over its cap.
- `rebalance` leaves the usual replacements first, in the same order. It takes places only from categories that would have ended over their caps, and none below its cap. It gives them only to categories that would have had room, and puts none over. If no category would have ended over its cap, it changes nothing.

### Also only tested
The tests alone check the wording of the reasons and problems, the order of `over_cap`, saving as JSON, and other types of id and category. They also check that a group stops changing while the ranking and the rules hold still. Without caps, nobody is then left waiting, unless the turnover limit is 0. With caps, a member can stay past the exit rank for good.

## Working on the package
`stet prove` proves the claims, and `stet test --scripts` runs the tests. Its scripts add the package to new programs, run this page's examples, and fail if a proof takes a long search.

| Where | What it holds |
|-|-|
| tenure.stet, caps.stet | These have the two updates, and outcome.stet builds what they return. |
| selection.stet | This decides who moves without caps. |
| capped_selection.stet | This decides who moves with caps, and capped/ has a file for each step. |
| promises*.stet, proved.stet | These word what's proved of one call, and of several. |
| proofs/ | This has each module's lemmas. proofs/tenure/update.stet says how to add a promise. |
| tenure.tests, tests/, test/ | These have the cases without caps, the other tests by subject, and the scripts. |
| demo/ | This runs five weeks of a bookshop's table. |
