# tenure
Updates a top group, such as a weekly featured list, from a new ranking, without its last few members flickering in and out. Outsiders need a better rank to enter than members need to stay, a new member gets a minimum stay, and each update replaces only so many. You get the new members, a reserve list, and a reason for every entry, exit and deferral. You can also [cap](#caps) the places that one brand or author may hold.

Add it to a Stet program with `stet add PATH_TO_THIS_FOLDER local/tenure`. You can add it to a package of your own in the same way. A program's first release proves some of the package again, which takes about fifteen seconds with caps. `stet prove deps` proves all of it.

```stet
import local/tenure { Member, Rules }

fn main() {
  rules = Rules { size: 3, entry_rank: 2, exit_rank: 4, turnover_limit: 1, reserve_size: 2, minimum_stay: 2 }
  ranking: List<Text> = ["ash", "birch", "cedar", "elm", "fir"]
  members: List<Member<Text>> = [
    Member { id: "ash", served: 5 },
    Member { id: "elm", served: 3 },
    Member { id: "fir", served: 1 },
  ]

  outcome = tenure.update(ranking, members, rules)
  Console.print(outcome.members.map(member => member.id).join(", "))
  for entry in outcome.entries { Console.print("{entry.id} enters: {entry.reason}") }
  for exit in outcome.exits { Console.print("{exit.id} leaves: {exit.reason}") }
  for deferral in outcome.deferrals { Console.print("{deferral.id} waits: {deferral.reason}") }
  Console.print("Reserves: {outcome.reserves.join(", ")}")
}
```
```text
ash, birch, fir
birch enters: it has reached the entry rank
elm leaves: a better outsider has reached the entry rank
fir waits: it's due to leave, but hasn't served its minimum stay
Reserves: cedar, elm
```
Keep `outcome.members`, and pass it to the next update. The first time, pass an empty list. demo/main.stet does that for five weeks.

To save the members or the rules, put them in a record of your own that `is Json`. A reason has no JSON form, so store its `name`, such as `"vacancy"`.

## What you pass
- **The ranking** lists every eligible item, best first, with any ties already broken. The first has rank 1. Don't cut it short, since a member that isn't in it is ineligible. An id is a Text, an Int or any other key of a Map that owns its data, such as a record, a tuple or a variant. A Str is borrowed, so copy it to a Text.
- **The members** may be in any order. `served` counts the updates in a row that have chosen a member: a new one comes back with 1, and each update adds 1.
- **The rules** may change from one update to the next.

| Rule | Meaning |
|-|-|
| `size` | How many members the group should have. |
| `entry_rank` | An outsider at this rank or better is due to enter. At most `size`. |
| `exit_rank` | A member ranked worse than this is due to leave. At least `size`. |
| `turnover_limit` | The most eligible members that one update may replace. For no limit, pass `size`. |
| `reserve_size` | The most items that the reserve list may have. |
| `minimum_stay` | A member is protected while `served` is below this. It's 0 if you leave it out. |

**Set both ranks apart from `size`.** Either rank can start a replacement, so the *margin* that stops flicker is the smaller of `size - entry_rank` and `exit_rank - size`. A group of 10 with ranks of 8 and 15 has a margin of 2. With ranks of 10 and 15 it has none: the items at 10 and 11 trade places whenever they trade ranks, unless a minimum stay or the turnover limit stops them.

`update` fails with a `Problem` if `size` isn't between the two ranks, an id is repeated in either list, or a `served` is negative or the largest Int.

## How an update goes
1. Ineligible members leave (`ineligible`).
2. If there are still too many members, the lowest leave, and protected ones go last (`group_shrank`).
3. The best outsiders fill any empty places (`vacancy`).
4. The best outsider replaces the lowest unprotected member, if the outsider is due to enter (`reached_entry_rank`, or else `best_outsider`) or the member is due to leave (`past_exit_rank`, or else `displaced`). This repeats up to the turnover limit, which only this step uses. A member ranked within the top `size` is never replaced.
5. Whoever is still due to move is deferred: by the limit if a higher one would have moved them (`entry_over_limit`, `exit_over_limit`), and otherwise by a minimum stay (`entry_behind_stay`, `exit_within_stay`). A deferral isn't remembered, so the next update judges it afresh.
6. The best items left outside are the reserves.

Time and memory grow in step with the two lists. Five million Text ids take about three seconds.

## Caps
`update_with_caps` limits the places that one category may hold. It takes what `update` does, and then each item's category and the caps.

```stet
import local/tenure { Caps, Member, Rules }

fn main() {
  rules = Rules { size: 4, entry_rank: 3, exit_rank: 6, turnover_limit: 1, reserve_size: 2 }
  ranking: List<Text> = ["kettle", "toaster", "lamp", "mixer", "grill", "clock", "iron", "radio"]
  members = ["kettle", "toaster", "mixer", "iron"].map(id => Member<Text> { id, served: 5 })

  // The clock has no brand.
  var brands = Map<Text, Text>.of_pairs([("lamp", "Brio"), ("radio", "Coda")])
  for id in ["kettle", "toaster", "mixer", "grill", "iron"] { brands[id] = "Acme" }
  caps = Caps<Text> { all: 2, named: Map.of_pairs([("Coda", 1)]) }

  capped = tenure.update_with_caps(ranking, members, rules, brands, caps)
  Console.print(capped.outcome.members.map(member => member.id).join(", "))
  for pair in capped.replacements { Console.print("{pair.entrant} replaces {pair.leaver}") }
  for over in capped.over_cap { Console.print("{over.category} has {over.count}, with a cap of {over.cap}") }
  Console.print("Reserves: {capped.outcome.reserves.join(", ")}")
}
```
```text
kettle, toaster, lamp, mixer
lamp replaces iron
Acme has 3, with a cap of 2
Reserves: clock, radio
```
**A new cap can take many updates to be met, and may never be.** By default it forces nobody out, though a group that shrinks takes from categories over their caps first. Otherwise a member only gives way to an outsider who ranks above it, when one of them is due, within the turnover limit and after its minimum stay. Above, Acme keeps three places for as long as no other item overtakes the mixer. Watch `over_cap`.

**To meet a cap sooner, set `rebalance`,** as in `Caps<Text> { all: 2, rebalance: true }`. Whatever is left of the turnover limit after the usual replacements then goes to bringing categories down to their caps (step 7 below). Neither item has to be due, and the margin doesn't apply, but the limit and minimum stays do. **The outsider still has to rank above the member,** so even then a cap isn't met while its category's unprotected members outrank every outsider with room. For a strong brand, the switch may gain you little. Above, it would take Acme's third place only in an update that has turnover to spare, and in which the clock or the radio has overtaken the mixer.

- **The categories** are a Map from id to category, and may change between updates. An id that isn't in it has no category. A category can be of any type that an id can.
- **The caps** are `all`, for every category, and `named`, for those that have their own. You can leave either out, and a cap may be 0. `rebalance` is off unless you set it.
- **The result** has the usual `outcome`. Its `replacements` say who replaced whom, in the order that it happened. `over_cap` lists the categories that end over their caps, in the order of their best members.

A category *has room* while the group, as it stands, holds fewer of its items than its cap. Uncapped categories, and items with none, always have room. Ranks are still positions in the whole ranking, and bad input is refused as it is by `update`.

1. Ineligible members leave. If there are still too many, they leave one at a time (`group_shrank`), and protected ones go last. Among the unprotected, and then among the protected, the next to go is the lowest whose category is over its cap, as the group stands, or else the lowest. That uses no turnover. Nobody moves twice in one update, so a member who has just left isn't an outsider.
2. Each empty place goes to the best outsider whose category has room. If there's none, the size wins, and the best outsider takes it.
3. A member is *replaceable* if it isn't protected, and either ranks below the top `size`, or has at least as many items of its category above it as the cap.
4. An outsider whose category has room may replace only the lowest replaceable member. Any other may replace only the lowest replaceable member of its own category. One of the two must be due, and the outsider's rank must be better by more than the margin.
5. The outsiders of a category that's over its cap replace nobody while any outsider's category has room. The one exception is an outsider who is due to enter, if the lowest replaceable member of its category is due to leave, and ranks above every outsider with room.
6. The best outsider that may replace someone does so, with the same reasons as without caps. That repeats up to the turnover limit.
7. With `rebalance`, the best outsider whose category has room (`rebalanced`) then replaces the lowest unprotected member of all the categories that are over their caps (`category_over_cap`). That repeats until the turnover limit is used up, there's no such outsider or member, or the outsider ranks below the member. Step 6 doesn't start again.
8. Whoever hasn't moved and is still due is deferred: by the limit if a higher one would have moved them, in step 6 or 7. Otherwise an outsider gets `entry_behind_stay` if the same call, with no turnover limit and a `minimum_stay` of 0, would have let it in, or else `entry_category_full`. A member gets `exit_within_stay` if it's protected, or else `exit_no_replacement`.
9. The reserves skip items whose category has no room in the new group, so any one of them can take any place. Two of them together may not fit.

`update` never gives `rebalanced`, `category_over_cap`, `entry_category_full` or `exit_no_replacement`, but a `match` on a reason has to cover them.

Time and memory still grow in step with the lists, whatever the size and the limit. A million Text ids in 100,000 categories take about a second, with or without `rebalance`.

## What's proved
The proofs cover Int and Text ids, but not every type of id or category. [Where the proofs stop](#where-the-proofs-stop) has the list.

These hold for every call of `update`:
- It comes to an end, and never panics.
- It fails for the inputs listed above, and for no others. The `Problem` names the first fault and its index: in the rules, or else the ranking, or else the members.
- The group has exactly `size` members, or every eligible item if there are fewer. All of them are eligible, none is there twice, and they're listed best first.
- No more eligible members leave than the turnover limit, plus any that a smaller `size` has no room for.
- Everyone who enters ranks above every eligible member who leaves.
- Those who enter are the best outsiders, and rank within the top `size`. The eligible members who leave are the lowest, and protected ones go last.
- A member within the top `size` is never replaced. It leaves only if the group has to shrink, and then nobody enters.
- An eligible member who is protected stays, unless there are more such members than places.
- A new member comes back with a `served` of 1, and one who stays with one more than before.
- Take any outsider who enters and any eligible member who leaves: at least one of the two was due to, and their ranks differ by more than the margin. If nobody is due and there's room, every eligible member stays.
- A replacement that step 4 calls for is put off only once the turnover limit is used up.
- The reserves are the best items outside the new group, in order, up to `reserve_size`. So they're eligible, and none is a member or is there twice.
- Every entry, exit and deferral is reported exactly once, and nothing else is. Each list is best first, and each report gives the item's rank, or none if it's ineligible. The ineligible exits come last, in the order that you passed them.
- Each report's reason is true. There are as many `vacancy` entries as there were empty places to fill, and as many `group_shrank` exits as eligible members without room. Those go to the best entrants and the lowest leavers.

These hold across calls of `update` (proved.stet):
- If you start with no members and pass each update's members to the next, they're never refused.
- In a run of updates, a new member is chosen until it has served its minimum stay, as long as it's eligible and `size` isn't cut. The rankings and the other rules may change.
- A move that's put down to the turnover limit would have been made with a limit of `size`. An entry that's put down to a minimum stay wouldn't.
- While the ranking and the rules hold still, no move is undone. The one exception is a member within the top `size` who left a shrinking group, and may come back.

### With caps
These promises carry over, and are proved for every call of `update_with_caps`, with or without `rebalance`:
- It comes to an end, and never panics. It fails for the same inputs, with the same `Problem`.
- The group has exactly `size` members, or every eligible item if there are fewer. All of them are eligible, none is there twice, and they're listed best first.
- No more eligible members leave than the turnover limit, plus any that a smaller `size` has no room for.
- An eligible member who is protected stays, unless there are more such members than places. `served` is counted in the same way.
- Whoever replaces a member ranks above it. Without `rebalance`, it's by more than the margin, and one of the two was due. There's one replacement for each eligible member who leaves, less those there's no room for, and nobody is in two.
- Every entry, exit and deferral is reported exactly once, and nothing else is. Each list is best first, and each report gives the item's rank, or none if it's ineligible.

These are new, and proved too:
- While an outsider with room is left, nobody enters a category that ends over its cap, except in place of a member of that category who ranks above every such outsider, with both of them due. A member who has just left doesn't count as an outsider.
- A category doesn't freeze behind an outsider who ranks below its members. Take a call without `rebalance` that leaves some of the limit unused. If an outsider who is due stays out, and an unprotected member of its category who is due stays in, then an outsider with room ranks above one of that category's unprotected members.
- The reserves are the best items outside the new group whose categories have room in it, in order, up to `reserve_size`.
- `over_cap` lists just the categories that end over their caps, once each, with the right count and cap.
- If every cap is above the size, the `outcome` is exactly what `update` returns.

These are proved of `rebalance`. The first three compare a call that sets it with the same call that doesn't:
- The usual replacements still come first, in the same order. Only the extra ones can be within the margin, or have neither item due.
- The switch only takes places from categories that would have ended over their caps, and takes none of them below its cap. It only gives places to categories that would have had room, and puts none of them over.
- If no category would have ended over its cap, the whole result is the same.
- If some of the turnover limit is left, no outsider with room ranks above an unprotected member who has stayed and whose category is over its cap.

**None of this says that a cap is ever met.** Even with `rebalance`, a category can stay over its cap for good, and that includes a cap of 0.

These promises don't hold with caps:
- That every entrant ranks above every leaver, by the margin and with one of them due. That's only so within each replacement, and one that rebalances needs only the better rank.
- With `rebalance`, that every eligible member stays if nobody is due.
- That the best outsiders enter, from within the top `size`, and the lowest members leave.
- That a member within the top `size` is never replaced, and that a replacement is put off only by the limit or a minimum stay.
- That the entrants who fill vacancies are the best ones, and that the reserves are the best items outside the group.
- That while the ranking holds still, no move is undone and nobody is left waiting. A member can stay past the exit rank for good. One outsider with room, who ranks too low to enter, can still hold up the outsiders of a category that's over its cap, if it ranks above that category's lowest replaceable member or either of the pair isn't due.

The rest hold with caps, but aren't proved for them. They're under "What's only tested".

### Where the proofs stop
- Stet proves a generic function one type at a time. `update` is proved for Int ids, Text ids and one record, which holds an Int, a Text and an optional. `update_with_caps` is proved for Int ids with Int categories, and Text ids with Text categories, but not for a mix, such as Int ids with Text categories. The promises across calls, and those that compare a call with and without caps or `rebalance`, are proved only for Int.
- `stet add` counts a few guards and calls of `panic` in the code for caps. The proofs show that none of them is reached. Even so, a program that says `must not panic` can only be released with `update`, and not with `update_with_caps`.
- The proofs don't cover a call that runs out of memory. Time and memory aren't proved.
- They take the ranking and the `served` counts as you pass them. Both functions check at run time only for the `Problem`s above.

### What's only tested
- The wording of the reasons and problems.
- That while the ranking and the rules hold still, and the turnover limit isn't 0, the group settles with nobody left waiting.
- Other kinds of id: tuples, variants, optionals, lists of bytes, u64 and a second record.
- With caps, that the moves are just the ones that the steps call for: who leaves a shrinking group, who fills a place, and who replaces whom, in what order. That includes making the replacements that step 6 calls for at all, beyond the promise that a category doesn't freeze, and, without `rebalance`, making none if nobody is due.
- With caps, a record as an id, and an optional as a category.
- With caps, that each reason is the one that the steps give. That includes which of `entry_behind_stay` and `entry_category_full` an outsider gets.
- With caps, the order of `over_cap` and of the ineligible exits.
- With caps, over a run of updates: that the members are never refused, that a new member serves its whole minimum stay, and that the group stops changing while the ranking holds still.

The tests also compare whole outcomes with a slow model, on every mix of outsiders and members among up to five ranked items, and on random runs of larger updates. A second model follows the steps for caps, with and without `rebalance`, on random updates of up to 30 items. Each reason that an outsider gets for waiting is also tried, by making the call again with no limit, and with no stays.

`stet test --scripts` runs six scripts. These four start with no saved proof results:
- test/add.sh adds the package to a new program, and releases and runs the examples above.
- test/add_inside.sh does that with a package that uses this one, with and without caps.
- test/prove_deps.sh proves the whole package in a new program.
- test/short_proofs.sh fails if any proof takes a long search, which it does well before a user's release would. proofs/tenure/update.stet says how to add a rule and keep the searches short.

test/plain_guards.sh fails if any guard needs a claim, since that would stop the package from being added inside another. test/large.stet times a million items with caps, with rebalancing, and in a group that shrinks.
