# Notes

## Open questions about the spec
1. **Should rules that can't stop flicker be refused?** If either rank equals the size, the other
   holds nobody in or out. With size 3, entry rank 3 and exit rank 100, the items at 3 and 4 trade
   places whenever they trade ranks. We accept such rules, since a caller may want only the minimum
   stay or the turnover limit, and README.md warns of it. The alternative is to refuse them.
2. **Should a caller be able to write a whole outcome as JSON?** Today the members and the rules can
   be, but the compiler refuses anything that holds a reason, so the caller stores its `name`. The
   alternative is to give the reasons a JSON form, which the package would then have to keep.
3. **Should `served` stop counting at its limit?** A member passed with one less than the largest
   Int comes back with the largest, which the next update refuses. Only a made-up count gets there.
   The alternative is to accept the largest Int, and return it unchanged.

## Rules that must always hold
1. The group has exactly the size that I asked for, or every eligible item if there are too few.
   Nobody is in it twice.
2. An ineligible member always leaves, and nothing ineligible ever gets in.
3. No more eligible members are replaced than my turnover limit allows.
4. No member is displaced by an outsider who ranks below it.
5. An eligible member serves its minimum stay, unless I shrink the group until there's no room.
6. Borderline members don't flicker: in every replacement, the outsider has reached the entry rank,
   or the member has fallen past the exit rank.
7. Every entry, exit and deferral is reported once, with a reason that's true.
8. I can add the package to a new program, on a machine that has never seen it, and the command
   passes.

## Other rules
- Either rank can start a replacement, since the group's size is exact. An outsider at the entry
  rank displaces the lowest member, even one who hasn't passed the exit rank. A member past the exit
  rank gives way to the best outsider, even one who hasn't reached the entry rank.
- An item is eligible if it's in the ranking. So a caller who cuts the ranking short makes the
  members below the cut ineligible.
- Replacing an ineligible member doesn't use up the turnover limit. Nor does filling an empty place,
  or shrinking.
- If the requested size is below the number of members, the size wins over the turnover limit. It
  wins over a minimum stay only when there are more such members than places. So a member within the
  top `size` can leave a shrinking group, to let a worse one finish its minimum stay. It may be back
  when that stay ends, though the ranking hasn't changed, and that counts toward the turnover limit.
- When a minimum stay blocks a replacement, the outsider waits. It doesn't displace a member ranked
  within the group's size instead, since that member would only be back when the stay had ended.
- An entry rank of 0 means that no outsider is ever due to enter, and a size of 0 empties the group.
- The new members and each list of reports are best first. The exits end with the ineligible
  members, which have no rank, in the order that they were passed.
- A member who has just left can be a reserve. If it comes back, its service starts again at 1.
