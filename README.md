# tenure
Updates a top group, such as a weekly featured list, from a new ranking, without its last few members flickering in and out. Outsiders need a better rank to enter than members need to stay, a new member gets a minimum stay, and each update replaces only so many. You get the new members, a reserve list, and a reason for every entry, exit and deferral.

Add it to a Stet program with `stet add PATH_TO_THIS_FOLDER local/tenure`. That proves some of the package again on your machine, which takes ten to thirty seconds. `stet prove deps` proves all of it.

```stet
import local/tenure { Member, Rules }

fn main() {
  rules = Rules { size: 3, entry_rank: 2, exit_rank: 4, turnover_limit: 1, reserve_size: 2, minimum_stay: 2 }
  ranking: List<Text> = ["ash", "birch", "cedar", "elm", "fir"]
  members: List<Member<Text>> = [
    Member { id: "ash", served: 5 },
    Member { id: "elm", served: 3 },
    Member { id: "fir", served: 1 },
  ]

  outcome = tenure.update(ranking, members, rules)
  Console.print(outcome.members.map(member => member.id).join(", "))
  for entry in outcome.entries { Console.print("{entry.id} enters: {entry.reason}") }
  for exit in outcome.exits { Console.print("{exit.id} leaves: {exit.reason}") }
  for deferral in outcome.deferrals { Console.print("{deferral.id} waits: {deferral.reason}") }
  Console.print("Reserves: {outcome.reserves.join(", ")}")
}
```
```text
ash, birch, fir
birch enters: it has reached the entry rank
elm leaves: a better outsider has reached the entry rank
fir waits: it's due to leave, but hasn't served its minimum stay
Reserves: cedar, elm
```
Keep `outcome.members`, and pass it to the next update. The first time, pass an empty list. demo/main.stet does that for five weeks.

To save the members or the rules, put them in a record of your own that `is Json`. A reason has no JSON form, so store its `name`, such as `"vacancy"`.

## What you pass
- **The ranking** lists every eligible item, best first, with any ties already broken. The first has rank 1. Don't cut it short, since a member that isn't in it is ineligible. An id is a Text, an Int or any other key of a Map that owns its data, such as a record, a tuple or a variant. A Str is borrowed, so copy it to a Text.
- **The members** may be in any order. `served` counts the updates in a row that have chosen a member: a new one comes back with 1, and each update adds 1.
- **The rules** may change from one update to the next.

| Rule | Meaning |
|-|-|
| `size` | How many members the group should have. |
| `entry_rank` | An outsider at this rank or better is due to enter. At most `size`. |
| `exit_rank` | A member ranked worse than this is due to leave. At least `size`. |
| `turnover_limit` | The most eligible members that one update may replace. For no limit, pass `size`. |
| `reserve_size` | The most items that the reserve list may have. |
| `minimum_stay` | A member is protected while `served` is below this. It's 0 if you leave it out. |

**Set both ranks apart from `size`.** Either rank can start a replacement, so the *margin* that stops flicker is the smaller of `size - entry_rank` and `exit_rank - size`. A group of 10 with ranks of 8 and 15 has a margin of 2. With ranks of 10 and 15 it has none: the items at 10 and 11 trade places whenever they trade ranks, unless a minimum stay or the turnover limit stops them.

`update` fails with a `Problem` if `size` isn't between the two ranks, an id is repeated in either list, or a `served` is negative or the largest Int.

## How an update goes
1. Ineligible members leave (`ineligible`).
2. If there are still too many members, the lowest leave, and protected ones go last (`group_shrank`).
3. The best outsiders fill any empty places (`vacancy`).
4. The best outsider replaces the lowest unprotected member, if the outsider is due to enter (`reached_entry_rank`, or else `best_outsider`) or the member is due to leave (`past_exit_rank`, or else `displaced`). This repeats up to the turnover limit, which only this step uses. A member ranked within the top `size` is never replaced.
5. Whoever is still due to move is deferred: by the limit if a higher one would have moved them (`entry_over_limit`, `exit_over_limit`), and otherwise by a minimum stay (`entry_behind_stay`, `exit_within_stay`). A deferral isn't remembered, so the next update judges it afresh.
6. The best items left outside are the reserves.

Time and memory grow in step with the two lists. Five million Text ids take about three seconds.

## What's proved
These hold for every call of `update`:
- It comes to an end, and never panics.
- It fails for the inputs listed above, and for no others. The `Problem` names the first fault and its index: in the rules, or else the ranking, or else the members.
- The group has exactly `size` members, or every eligible item if there are fewer. All of them are eligible, none is there twice, and they're listed best first.
- No more eligible members leave than the turnover limit, plus any that a smaller `size` has no room for.
- Everyone who enters ranks above every eligible member who leaves.
- Those who enter are the best outsiders, and rank within the top `size`. The eligible members who leave are the lowest, and protected ones go last.
- A member within the top `size` is never replaced. It leaves only if the group has to shrink, and then nobody enters.
- An eligible member who is protected stays, unless there are more such members than places.
- A new member comes back with a `served` of 1, and one who stays with one more than before.
- Take any outsider who enters and any eligible member who leaves: at least one of the two was due to, and their ranks differ by more than the margin. If nobody is due and there's room, every eligible member stays.
- A replacement that step 4 calls for is put off only once the turnover limit is used up.
- The reserves are the best items outside the new group, in order, up to `reserve_size`. So they're eligible, and none is a member or is there twice.
- Every entry, exit and deferral is reported exactly once, and nothing else is. Each list is best first, and each report gives the item's rank, or none if it's ineligible. The ineligible exits come last, in the order that you passed them.
- Each report's reason is true. There are as many `vacancy` entries as there were empty places to fill, and as many `group_shrank` exits as eligible members without room. Those go to the best entrants and the lowest leavers.

These hold across calls (proved.stet):
- If you start with no members and pass each update's members to the next, they're never refused.
- In a run of updates, a new member is chosen until it has served its minimum stay, as long as it's eligible and `size` isn't cut. The rankings and the other rules may change.
- A move that's put down to the turnover limit would have been made with a limit of `size`. An entry that's put down to a minimum stay wouldn't.
- While the ranking and the rules hold still, no move is undone. The one exception is a member within the top `size` who left a shrinking group, and may come back.

### Where the proofs stop
- Stet proves a generic function one type at a time. `update` is proved for Int ids, Text ids and one record, which holds an Int, a Text and an optional. The laws across calls are proved for Int ids.
- They don't cover a call that runs out of memory. Time and memory aren't proved.
- They take the ranking and the `served` counts as you pass them. `update` checks at run time only for the `Problem`s above.

### What's only tested
- The wording of the reasons and problems.
- That while the ranking and the rules hold still, and the turnover limit isn't 0, the group settles with nobody left waiting.
- Other kinds of id: tuples, variants, optionals, lists of bytes, u64 and a second record.

The tests also compare whole outcomes with a slow model, on every mix of outsiders and members among up to five ranked items, and on random runs of larger updates.

Two scripts, which `stet test --scripts` runs, start with no saved proof results. test/add.sh adds the package to a new program, releases and runs the example above, and proves the package there. test/short_proofs.sh fails if any proof takes a long search, which it does well before adding the package would. proofs/rules.stet says how to add a rule and keep the searches short.
