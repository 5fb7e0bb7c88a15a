# Reviews

## 2027-01-09, at 01e4597
**No bug found.** I tried these from a separate program that had added the package:
- 400,000 random updates of up to 40 items, against a model written from the tickets and NOTES.md,
  which tries each higher limit to judge a deferral. Each went through `update`, and through
  `update_with_caps`, half with `rebalance`. They included empty rankings, sizes, limits and caps of
  0, ineligible members, and groups that grow or shrink. Every whole result agreed.
- 20,000 runs under caps with a ranking that holds still. All had stopped changing after 18 updates.
- Releasing and running a caller with 15 pairs of id and category types, such as Int with Text,
  records, tuples, variants, optionals and byte arrays. All gave the same, right answer.
- A million items in eight shapes, such as one category, a category each, and the largest size and
  limit. Each had four starting groups, with the switch on and off. No call took half a second.
  Five million Text ids took two seconds without caps.
- Saving the rules, the members and the caps as JSON, and reading them back.

### For the owner to decide
Each of these follows a written rule or a known gap, but could hurt a user. An item's letter is its
category. Members have served 5 and aren't protected, unless a case says otherwise.

1. **One low outsider can freeze a list that's over its cap, even with `rebalance`.** Size 3, entry
   rank 2, exit rank 4, limit 3, cap 2. The ranking is a1 to a9 and then b1, and the members are a7,
   a8 and a9. Nobody moves in 50 updates, though every member is past the exit rank. b1 has room, so
   it holds up a1, a2 and a3 (step 5), but it ranks too low to enter itself. Without b1 in the
   ranking, those three enter at once. Should an outsider who can't enter hold anyone up?
2. **`rebalance` stops sooner than its ticket says,** which is the open question in NOTES.md. Size 4,
   ranks 1 and 8, limit 2, cap 2. The ranking is a1, a2, a3, b1, c1, and the members are the first
   four. The ticket's step has c1 replace a3, and SPEC.md forbids that. The package follows SPEC.md,
   so a still has three places after 20 updates. The ticket's step would also let b1 into case 1.
3. **A cap of 0 isn't a ban.** Size 2, ranks 1 and 3, limit 1, a cap of 0 for a, and `rebalance`.
   With a ranking of a1, b1, c1, d1, the member a1 is still there after 20 updates. With a ranking of
   a1, a2, b1 and no members, a1 enters. Both list a in `over_cap`. Only leaving an item out of the
   ranking keeps it out.
4. **Shrinking can leave one category with every place.** Size 3, ranks 2 and 4, limit 3, cap 2, and
   `rebalance`. The ranking is a1, a2, a3, b1, c1, and all five are members. b1 and c1 leave, and
   neither is back after 20 updates. Should shrinking take from categories over their caps first?
5. **`entry_behind_stay` can promise a place that the cap won't give.** Size 2, ranks 2 and 3, limit
   2, minimum stay 2, cap 1. The ranking is a1, a2, b1, c1, d1, and the members c1 and d1 have served
   1. Both a1 and a2 are told that a stay holds their place. When the stays end, a1 and b1 enter,
   and a2 gets `entry_category_full`.
6. **A program that says `must not panic` can't use caps.** With that line, README.md's first example
   releases. Its second is refused with "`update_with_caps` may panic", although the package proves
   that it doesn't. `must only panic explicitly` works.

## 2027-01-09, at 2f14497
**One bug, in adding the package. No update gave a wrong answer.** I looked where the last review
didn't, from callers that had added the package:
- 28 million small updates under caps, with every mix of members and three categories among up to six
  items, and 50,000 runs of 60 weeks in which the ranking, the size, the caps and the categories
  changed. I used no model, but tested each reason against the group and against every higher limit.
  In the runs, no stay was cut short, the order of the members and of the map decided no place, and
  two neighbors who trade ranks every week caused no lasting flicker.
- A million ids in 11 patterns, most of which would defeat a weak hash. No call took two seconds.
- JavaScript and Wasm builds, which agreed on 30,000 random inputs, each with four pairs of id and
  category types. A million items took three to six seconds in them.
- Releasing callers that rest a claim of their own on the package's, save its types, or call it from
  64 tasks. Adding it to a server, from a published archive, and inside another package.

### Bug: a package that uses this one can't be added cleanly
**Input.** Run `stet new featured package`, delete its examples/ and featured.tests, and in it run
`stet add PATH_TO_THIS_FOLDER local/tenure`. Put this in featured.stet. `stet release` passes there.
```stet
pub module

import local/tenure { Problem, Rules }

pub fn pick(ranking: [Text]) -> List<Text> fails Problem {
  rules = Rules { size: 2, entry_rank: 1, exit_rank: 3, turnover_limit: 1, reserve_size: 0 }
  tenure.update(ranking, [], rules).members.map(member => member.id)
}
```
Beside it, run `stet new app tool empty`, and in app run `stet add ../featured local/featured`.

**The right answer** is exit 0 and "add: passed". Rule 8 in NOTES.md asks that of adding the package
to a new program. Here it arrives inside another package, but the harm is the one in the ticket
behind that rule (647353f): it stops a setup script, and says that the package isn't proved.

**What happened.** It exits with 3, with or without saved proof results, and prints:
```text
deps/local.tenure/capped_selection.stet:198:3: error: unproved: This index may be out of range, and `must only panic explicitly` covers it. This is in package `local/tenure`. Its author needs to fix it.
NOT PROVED: `local/featured` is installed, but isn't fully proved, so a build that uses the files above may be rejected. Its author has to fix that.
add: NOT READY: it's installed; next: follow the instructions above.
```
If `pick` calls `update_with_caps`, it names 22 places. Adding tenure to app first doesn't help. It
also fails at 0e12264, before caps, on another line. The same steps pass with Stet's starter package
in tenure's place. Only the `add` fails: app still releases and prints the right answer, and
`stet prove deps` passes there.

### For the owner to decide
The last review's six still stand. An item's letter is its category. Unless a case says otherwise,
the size is 4, the ranks are 3 and 5, the limit is 1, the minimum stay is 2, the cap is 2, and members
have served 5.

1. **`entry_category_full` can blame the cap for a wait that a stay causes.** The ranking is a1, a2,
   b1, c1, d1, e1, a3, and the members are a1, b1, c1 and a3, which has served 1. a2 is told that the
   cap leaves no place for it, and enters in the next update, when a3's stay has ended. With e1 in
   a1's place and a limit of 0, a2 is told the same while a holds one place of its two, and the same
   result lists a2 as a reserve. Both follow step 8.
2. **A full group can have no reserves, with eligible items left.** The ranking is a1, a2, a3, b1, b2,
   b3, and the members are a1, a2, b1 and b2. There are none (step 9), though a3 could take a1's place.
3. **A misspelled cap is ignored without a sign.** With just a named cap of 2 for "A", no members and
   a ranking of a1, a2, a3, a4, b1, c1, category "a" takes every place, and `over_cap` is empty.
4. **An empty ranking, as from a feed that failed, empties the group.** The call succeeds, every
   member leaves as ineligible whatever the limit, and all their `served` counts are gone.
5. **A wrapper can't hand an `Outcome` to Python or Rust.** `stet build --lib python` refuses an
   `export fn` that returns one, since `EntryReason` "isn't pub, or is in a private module".
   JavaScript, Wasm and C builds accept it, and Python accepts the members and each reason's `name`.
   README.md only promises Stet callers.
6. **`stet publish` passes, but prints `malformed-claim` errors** for capped_selection.stet and
   caps.stet. It says that programs will have to prove the claims that they rely on themselves.
   Releasing such a program took me up to 13 seconds.
