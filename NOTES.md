# Notes

## Open questions about the spec
None.

## Rules that must always hold
These hold with and without caps, and with `rebalance` on or off.

1. The group has exactly the size that I asked for, or every eligible item if there are too few.
   Nobody is in it twice.
2. An ineligible member always leaves, and nothing ineligible ever gets in.
3. No more eligible members are replaced than my turnover limit allows.
4. Whoever replaces a member ranks above it.
5. An eligible member serves its minimum stay, unless I shrink the group until there's no room.
6. Borderline members don't flicker: in every replacement, the outsider has reached the entry rank,
   or the member has fallen past the exit rank. Only rebalancing, if I switch it on, is exempt.
7. Every entry, exit and deferral is reported once, with a reason that's true. An outsider is told
   that a minimum stay holds its place only if it would have entered with no stays and no limit.
   It's told that its category is full only if it wouldn't.
8. I can add the package to a new program, directly or inside another package, on a machine that
   has never seen it, and the command passes.
9. While an outsider with room is left, nobody enters a category that ends over its cap, except in
   place of a member of that category who ranks above every such outsider, with both of them due.
10. If every cap is above the size, the members, reserves and reasons are the same as without caps.
11. Rebalancing takes places only from categories that are over their caps, and puts no other
    category over its cap. If no category would end over its cap without it, it changes nothing.

## Other rules
- An entry rank of 0 means that no outsider is ever due to enter, and a size of 0 empties the group.
- `served` doesn't stop counting. A member passed with one less than the largest Int comes back with
  the largest, which the next update refuses.
- A member who has just left can be a reserve. If it comes back, its service starts again at 1.
- A member who left a shrinking group, to let a worse one finish its minimum stay, may be back when
  that stay ends. Its return counts toward the turnover limit.
- A named cap takes the place of the cap for all categories, whether it's higher or lower.
- The category of an id that isn't ranked is ignored.
- The items of its category above a member are counted in the ranking, members or not.
- Who replaced whom lists just the replacements that count toward the turnover limit. An outsider
  who takes an ineligible member's place fills a vacancy.
- An outsider who's told that its category is full can still be a reserve. The reason is about the
  group that there would be with no stays and no limit, and the reserves are for the one there is.
