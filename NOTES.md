# Notes

## Open questions about the spec
None.

## Rules that must always hold
1. The group has exactly the size that I asked for, or every eligible item if there are too few.
   Nobody is in it twice.
2. An ineligible member always leaves, and nothing ineligible ever gets in.
3. No more eligible members are replaced than my turnover limit allows.
4. No member is displaced by an outsider who ranks below it.
5. An eligible member serves its minimum stay, unless I shrink the group until there's no room.
6. Borderline members don't flicker: in every replacement, the outsider has reached the entry rank,
   or the member has fallen past the exit rank. Only rebalancing, if I switch it on, is exempt.
7. Every entry, exit and deferral is reported once, with a reason that's true.
8. I can add the package to a new program, directly or inside another package, on a machine that
   has never seen it, and the command passes.
9. While an outsider with room is left, nobody enters a category that ends over its cap, except in
   place of a member of that category who ranks above every such outsider, with both of them due.
10. With caps too, the size is exact, ineligible members leave, the turnover limit and minimum stays
    are kept, and whoever replaces a member ranks above it.
11. If every cap is above the size, the members, reserves and reasons are the same as without caps.
12. Rebalancing takes places only from categories that are over their caps, and puts no other
    category over its cap.
13. Rebalancing keeps the turnover limit and minimum stays.
14. If no category would end over its cap without rebalancing, the switch changes nothing.
15. Rebalancing never replaces a member with an outsider who ranks below it.
16. An outsider is told that a minimum stay holds its place only if it would have entered with no
    stays and no limit. It's told that its category is full only if it wouldn't.

## Other rules
- Rules with either rank at the size are accepted, though they stop no flicker.
- A reason has no JSON form, so neither has a whole outcome. A caller stores the reason's `name`.
- `served` doesn't stop counting. A member passed with one less than the largest Int comes back with
  the largest, which the next update refuses.
- Either rank can start a replacement, since the group's size is exact. An outsider at the entry
  rank can displace a member who hasn't passed the exit rank. A member past the exit rank can give
  way to an outsider who hasn't reached the entry rank.
- An item is eligible if it's in the ranking. So a caller who cuts the ranking short makes the
  members below the cut ineligible.
- Replacing an ineligible member doesn't use up the turnover limit. Nor does filling an empty place,
  or shrinking.
- If the requested size is below the number of members, the size wins over the turnover limit. It
  wins over a minimum stay only when there are more such members than places. So a member within the
  top `size` can leave a shrinking group, to let a worse one finish its minimum stay. It may be back
  when that stay ends, though the ranking hasn't changed, and that counts toward the turnover limit.
- When a minimum stay blocks a replacement, the outsider waits. It doesn't displace a member ranked
  within the group's size instead, since that member would only be back when the stay had ended.
  With caps it can, if that member has at least as many items of its category above it as the cap.
  So can rebalancing, if that member's category is over its cap.
- An entry rank of 0 means that no outsider is ever due to enter, and a size of 0 empties the group.
- The new members and each list of reports are best first. The exits end with the ineligible
  members, which have no rank, in the order that they were passed.
- A member who has just left isn't an outsider until the next update. So it can't come back in by
  rebalancing, and it doesn't hold up the outsiders of a category that's over its cap.
- An outsider who's told that its category is full can still be a reserve. The reason is about the
  group that there would be with no stays and no limit, and the reserves are for the one there is.
- A member who has just left can be a reserve. If it comes back, its service starts again at 1.
- The items of its category above a member are counted in the ranking, members or not.
- A named cap takes the place of the cap for all categories, whether it's higher or lower. A cap for
  a category that no ranked item has is ignored, and so is the category of an id that isn't ranked.
- Who replaced whom lists just the replacements that count toward the turnover limit. An outsider
  who takes an ineligible member's place fills a vacancy.
- Rebalancing stops once the best outsider with room ranks below the member that it would replace.
