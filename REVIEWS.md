# Reviews

## 2027-01-09, at 01e4597
**No bug found.** I tried these from a separate program that had added the package:
- 400,000 random updates of up to 40 items, against a model written from the tickets and NOTES.md,
  which tries each higher limit to judge a deferral. Each went through `update`, and through
  `update_with_caps`, half with `rebalance`. They included empty rankings, sizes, limits and caps of
  0, ineligible members, and groups that grow or shrink. Every whole result agreed.
- 20,000 runs under caps with a ranking that holds still. All had stopped changing after 18 updates.
- Releasing and running a caller with 15 pairs of id and category types, such as Int with Text,
  records, tuples, variants, optionals and byte arrays. All gave the same, right answer.
- A million items in eight shapes, such as one category, a category each, and the largest size and
  limit. Each had four starting groups, with the switch on and off. No call took half a second.
  Five million Text ids took two seconds without caps.
- Saving the rules, the members and the caps as JSON, and reading them back.

### For the owner to decide
Each of these follows a written rule or a known gap, but could hurt a user. An item's letter is its
category. Members have served 5 and aren't protected, unless a case says otherwise.

1. **One low outsider can freeze a list that's over its cap, even with `rebalance`.** Size 3, entry
   rank 2, exit rank 4, limit 3, cap 2. The ranking is a1 to a9 and then b1, and the members are a7,
   a8 and a9. Nobody moves in 50 updates, though every member is past the exit rank. b1 has room, so
   it holds up a1, a2 and a3 (step 5), but it ranks too low to enter itself. Without b1 in the
   ranking, those three enter at once. Should an outsider who can't enter hold anyone up?
2. **`rebalance` stops sooner than its ticket says,** which is the open question in NOTES.md. Size 4,
   ranks 1 and 8, limit 2, cap 2. The ranking is a1, a2, a3, b1, c1, and the members are the first
   four. The ticket's step has c1 replace a3, and SPEC.md forbids that. The package follows SPEC.md,
   so a still has three places after 20 updates. The ticket's step would also let b1 into case 1.
3. **A cap of 0 isn't a ban.** Size 2, ranks 1 and 3, limit 1, a cap of 0 for a, and `rebalance`.
   With a ranking of a1, b1, c1, d1, the member a1 is still there after 20 updates. With a ranking of
   a1, a2, b1 and no members, a1 enters. Both list a in `over_cap`. Only leaving an item out of the
   ranking keeps it out.
4. **Shrinking can leave one category with every place.** Size 3, ranks 2 and 4, limit 3, cap 2, and
   `rebalance`. The ranking is a1, a2, a3, b1, c1, and all five are members. b1 and c1 leave, and
   neither is back after 20 updates. Should shrinking take from categories over their caps first?
5. **`entry_behind_stay` can promise a place that the cap won't give.** Size 2, ranks 2 and 3, limit
   2, minimum stay 2, cap 1. The ranking is a1, a2, b1, c1, d1, and the members c1 and d1 have served
   1. Both a1 and a2 are told that a stay holds their place. When the stays end, a1 and b1 enter,
   and a2 gets `entry_category_full`.
6. **A program that says `must not panic` can't use caps.** With that line, README.md's first example
   releases. Its second is refused with "`update_with_caps` may panic", although the package proves
   that it doesn't. `must only panic explicitly` works.
