// Cases without caps. The rest of the tests are in tests/.
import ./tests/helpers { ids, serving, three }

fn group_after(ranking: Str, members: [Member<Text>], rules: Rules) -> Text {
  update(ids(ranking), members, rules).members.map(member => member.id).join(" ")
}

// Lists the entries, the exits and the deferrals, as "+a1 vacancy", "-x ineligible" and so on.
fn reasons_for(ranking: Str, members: [Member<Text>], rules: Rules) -> List<Text> {
  outcome = update(ids(ranking), members, rules)
  entries = outcome.entries.map(entry => "+{entry.id}{entry.rank} {entry.reason.name}")
  exits = outcome.exits.map(exit => {
    rank = if exit.rank is some(number) { "{number}" } else { "" }
    "-{exit.id}{rank} {exit.reason.name}"
  })

  entries
    + exits
    + outcome.deferrals.map(put_off => "{put_off.id}{put_off.rank} {put_off.reason.name}")
}

const frozen = Rules { ..three, turnover_limit: 0 }

test "the first group is the top of the ranking" {
  expect group_after("a b c d e", [], three) == "a b c"
}

test "with too few eligible items, all of them are members" {
  expect group_after("a b", serving("b x y"), three) == "a b"
  expect group_after("", serving("a b c"), three) == ""
}

test "an ineligible member's place goes to the best outsider" {
  expect group_after("a b c d e", serving("x d a"), three) == "a b d"
}

test "a group that shrinks loses its lowest members" {
  expect group_after("a b c d e", serving("e d c b a"), three) == "a b c"
}

test "each update adds one to a member's service, and a new member starts at one" {
  outcome = update([7, 8], [Member { id: 8, served: 4 }], three)
  expect outcome.members == [Member { id: 7, served: 1 }, Member { id: 8, served: 5 }]
}

test "a repeated id is refused" {
  expect group_after("a b c b", [], three) fails :repeated_in_ranking(3)
  expect group_after("a b c", serving("x a x"), three) fails :repeated_in_members(2)
}

test "an id of several parts is repeated only if all of them are" {
  ranking: List<(Int, Text)> = [(1, "a"), (1, "b"), (2, "a"), (1, "b")]
  members = ranking.map(id => Member { id, served: 1 })
  expect update(ranking[..3], members[..3], three).members.size == 3
  expect update(ranking, [], three) fails :repeated_in_ranking(3)
  expect update(ranking[..3], members, three) fails :repeated_in_members(3)
}

test "a length of service that can't be counted on from is refused" {
  members = serving("a") + serving("b", each(-1, Int.max_value()))
  expect group_after("a b c", members, three) fails :served_out_of_range(1)
}

test "of several faults, the first is reported" {
  members = serving("a") + serving("b", -1) + serving("a c")
  expect group_after("a b a b", members, Rules { ..three, size: 9 }) fails :ranks_out_of_order
  expect group_after("a b a b", members, three) fails :repeated_in_ranking(2)
  expect group_after("a b", members, three) fails :served_out_of_range(1)
  expect group_after("a b", serving("a") + members, three) fails :repeated_in_members(1)
}

test "a member at the exit rank keeps its place from an outsider just short of the entry rank" {
  expect group_after("a b c d e", serving("a b d"), three) == "a b d"
}

test "an outsider at the entry rank displaces the lowest member" {
  expect group_after("a b c d e", serving("a c d"), three) == "a b c"
}

test "a member past the exit rank gives way to the best outsider" {
  expect group_after("a b c d e", serving("a b e"), three) == "a b c"
}

test "neighbors who trade ranks don't trade places, if both ranks are clear of the size" {
  expect group_after("a b d c", serving("a b c"), three) == "a b c"
}

test "either rank at the size leaves no buffer, however far off the other is" {
  (entry_rank, exit_rank) = each((3, 100), (0, 3))
  rules = Rules { ..three, entry_rank, exit_rank }
  expect group_after("a b d c", serving("a b c"), rules) == "a b d"
  expect group_after("a b c d", serving("a b d"), rules) == "a b c"
}

test "one replacement settles both an entry and an exit that are due" {
  expect group_after("a b c d e", serving("a d e"), three) == "a b d"
}

test "a replacement that's due doesn't bring others with it, though the limit has room" {
  wide = Rules { ..three, entry_rank: 1, exit_rank: 5 }
  expect group_after("a b c d e f", serving("c d e"), wide) == "a c d"
  expect group_after("a b c d e f", serving("a e f"), wide) == "a b e"
}

test "an outsider at the entry rank takes an empty place before anyone else's" {
  expect group_after("a b c d e", serving("a d x"), three) == "a b d"
}

test "under the turnover limit, the best outsiders replace the lowest members" {
  expect group_after("a b c d e f g", serving("e f g"), three) == "a b c"
  expect group_after("a b c d e f g", serving("e f g"), Rules { ..three, turnover_limit: 2 })
    == "a b e"
  expect group_after("a b c d e f g", serving("e f g"), Rules { ..three, turnover_limit: 1 })
    == "a e f"
  expect group_after("a b c d e f g", serving("e f g"), frozen) == "e f g"
}

test "ineligible members are replaced without using up the turnover limit" {
  expect group_after("a b c d e f g", serving("x y z"), frozen) == "a b c"
  expect group_after("a b c d e f g", serving("x f g"), Rules { ..three, turnover_limit: 1 })
    == "a b f"
}

test "the turnover limit doesn't stop a group from growing or shrinking" {
  expect group_after("a b c d e f g", serving("g"), frozen) == "a b g"
  expect group_after("a b c d e f g", serving("c d e f g"), frozen) == "c d e"
}

test "a group can have no places" {
  expect group_after("a b", serving("a b"), Rules { ..three, size: 0, entry_rank: 0 }) == ""
}

test "the size has to lie between the two ranks" {
  expect group_after("a b c", [], Rules { ..three, size: each(1, 5) }) fails :ranks_out_of_order
  expect group_after("a b c d e", [], Rules { ..three, size: 2 }) == "a b"
  expect group_after("a b c d e", [], Rules { ..three, size: 4 }) == "a b c d"
}

test "a member can be replaced once it has served exactly the minimum stay" {
  expect group_after("a b c d e", serving("a b") + serving("e", 1), three) == "a b e"
  expect group_after("a b c d e", serving("a b") + serving("e", 2), three) == "a b c"
}

test "a new member is chosen by exactly its minimum stay of updates, however far it falls" {
  rules = Rules { ..three, minimum_stay: each(1..=4) }
  var members = update(ids("a b e c d"), [], rules).members
  for _ in 1..rules.minimum_stay {
    expect group_after("a b c d e", members, rules) == "a b e"
    members = update(ids("a b c d e"), members, rules).members
  }

  expect group_after("a b c d e", members, rules) == "a b c"
}

test "nobody is protected if the minimum stay is left out" {
  rules = Rules { size: 3, entry_rank: 2, exit_rank: 4, turnover_limit: 3, reserve_size: 2 }
  expect group_after("a b c d e", serving("a b e", each(0, 1)), rules) == "a b c"
}

test "a minimum stay doesn't keep an ineligible member" {
  expect group_after("a b c d e", serving("a b x", 1), three) == "a b c"
}

test "an outsider passes over a protected member, and displaces the next lowest" {
  expect group_after("a b c d e", serving("a d") + serving("e", 1), three) == "a b e"
}

test "a member who ranks within the size doesn't pay for a worse one's minimum stay" {
  expect group_after("a b c d e", serving("b c") + serving("e", 1), three) == "b c e"
}

test "a group that shrinks keeps its protected members while it has room" {
  expect group_after("a b c d e f", serving("a b") + serving("e f", 1), three) == "a e f"
  expect group_after("a b c d e f", serving("a") + serving("c d e f", 1), three) == "c d e"
}

test "there's nothing to report while everyone is between the two ranks" {
  expect reasons_for("a b c d e", serving("a b d"), three).is_empty()
}

test "each entry and exit has its reason" {
  expect reasons_for("a b c d e", serving("a c d"), three)
    == ["+b2 reached_entry_rank", "-d4 displaced"]
  expect reasons_for("a b c d e", serving("a b e"), three)
    == ["+c3 best_outsider", "-e5 past_exit_rank"]
  expect reasons_for("a b c d e", serving("a b x"), three) == ["+c3 vacancy", "-x ineligible"]
  expect reasons_for("a b c d e", serving("y x a b c d"), three)
    == ["-d4 group_shrank", "-y ineligible", "-x ineligible"]
}

test "a replacement comes after the empty places are filled, or the group has shrunk" {
  expect reasons_for("a b c d e", serving("b e"), three)
    == ["+a1 vacancy", "+c3 best_outsider", "-e5 past_exit_rank"]
  expect reasons_for("a b c d e", serving("b c d e"), three)
    == ["+a1 reached_entry_rank", "-d4 displaced", "-e5 group_shrank"]
}

test "the turnover limit defers both sides of a replacement" {
  expect reasons_for("a b c d e", serving("a c e"), frozen)
    == ["b2 entry_over_limit", "e5 exit_over_limit"]
}

test "a minimum stay defers both sides of a replacement, whatever the limit" {
  expect reasons_for("a b c d e", serving("a c e", 1), each(three, frozen))
    == ["b2 entry_behind_stay", "e5 exit_within_stay"]
}

test "two outsiders can be waiting for different reasons" {
  expect reasons_for("a b c d e", serving("c d") + serving("e", 1), frozen)
    == ["a1 entry_over_limit", "b2 entry_behind_stay", "e5 exit_within_stay"]
}

const two = Rules {
  size: 2,
  entry_rank: 1,
  exit_rank: 3,
  turnover_limit: 0,
  reserve_size: 1,
  minimum_stay: 2,
}

test "a member within the size leaves a shrinking group, so that a worse one can finish its stay" {
  expect update(ids("a b c d"), serving("a b", 5) + serving("d", 1), two) == Outcome {
    members: serving("a", 6) + serving("d", 2),
    reserves: ids("b"),
    entries: [],
    exits: [Exit { id: "b", rank: 2, reason: :group_shrank }],
    deferrals: [Deferral { id: "d", rank: 4, reason: :exit_within_stay }],
  }
}

test "a member who left for a worse one's stay can come back, though the ranking holds still" {
  rules = Rules { ..two, turnover_limit: 1 }
  shrunk = update(ids("a b c d"), serving("a b", 5) + serving("d", 1), rules).members
  expect shrunk == serving("a", 6) + serving("d", 2)
  expect update(ids("a b c d"), shrunk, rules).members == serving("a", 7) + serving("b", 1)
}

test "an ineligible member is replaced even under a limit of 0, and nothing is deferred" {
  rules = Rules { ..two, minimum_stay: 0 }
  expect update(ids("a b c"), serving("c", 3) + serving("x", 1), rules) == Outcome {
    members: serving("a", 1) + serving("c", 4),
    reserves: ids("b"),
    entries: [Entry { id: "a", rank: 1, reason: :vacancy }],
    exits: [Exit { id: "x", rank: none, reason: :ineligible }],
    deferrals: [],
  }
}

test "the outsider waits for a minimum stay to end, though the limit has room" {
  rules = Rules { ..two, turnover_limit: 1 }
  expect update(ids("a b c d"), serving("b", 5) + serving("d", 1), rules) == Outcome {
    members: serving("b", 6) + serving("d", 2),
    reserves: ids("a"),
    entries: [],
    exits: [],
    deferrals: [
      Deferral { id: "a", rank: 1, reason: :entry_behind_stay },
      Deferral { id: "d", rank: 4, reason: :exit_within_stay },
    ],
  }
}

test "reasons and problems print as sentences" {
  expect "{EntryReason.vacancy}" == "a place was empty"
  expect "{EntryReason.rebalanced}" == "it took a place from a category that was over its cap"
  expect "{ExitReason.category_over_cap}" == "its category was over its cap"
  expect "{ExitReason.ineligible}" == "it isn't eligible"
  expect "{ExitReason.group_shrank}" == "the group had more members than places"
  expect "{ExitReason.displaced}" == "a better outsider has reached the entry rank"
  expect "{DeferralReason.entry_behind_stay}"
    == "it's due to enter, but its place is held by a member's minimum stay"
  expect "{DeferralReason.exit_within_stay}"
    == "it's due to leave, but hasn't served its minimum stay"
  expect "{DeferralReason.entry_category_full}"
    == "it's due to enter, but its category's cap leaves no place for it"
  expect "{DeferralReason.exit_no_replacement}"
    == "it's due to leave, but no outsider may replace it"
  expect "{Problem.repeated_in_ranking(3)}" == "ranking[3] repeats an earlier id"
  expect "{Problem.repeated_in_members(2)}" == "members[2] repeats an earlier id"
  expect "{Problem.served_out_of_range(1)}"
    == "members[1].served is negative, or too large to add 1 to"
  expect "{Problem.ranks_out_of_order}" == "the rules need entry_rank <= size <= exit_rank"
}

test "the reserves are the best items left outside, even one that has just left" {
  expect update(ids("a b c d e f g"), serving("a b d"), three).reserves == ["c", "e"]
  expect update(ids("a b c d e f g"), serving("a c d"), three).reserves == ["d", "e"]
}

test "the reserve list is short if too few eligible items are left" {
  expect update(ids("a b c d"), serving("x"), three).reserves == ["d"]
  expect update(ids("a b c d"), [], Rules { ..three, reserve_size: 0 }).reserves.is_empty()
}

test "a large group is turned over up to its limit" {
  ranking = List.filled_by(200_000, id => id)
  members = List.filled_by(100_000, at => Member { id: 100_000 + at, served: 2 })
  rules = Rules { ..three, size: 100_000, exit_rank: 150_000, turnover_limit: 30_000 }
  outcome = update(ranking, members, rules)
  expect outcome.members.map(member => member.id) == ranking[..30_000] + ranking[100_000..170_000]
  expect outcome.deferrals.size == 20_000
}

test "the largest rules and length of service are accepted" {
  most = 1 << 56
  rules = Rules {
    size: most,
    entry_rank: most,
    exit_rank: most,
    turnover_limit: most,
    reserve_size: most,
    minimum_stay: most,
  }

  outcome = update([7], [Member { id: 7, served: Int.max_value() - 1 }], rules)
  expect outcome.members == [Member { id: 7, served: Int.max_value() }]
  expect update([7], outcome.members, rules) fails :served_out_of_range(0)
}

test "one update can have an entry, an exit and a deferral" {
  ranking: List<Text> = ["ash", "birch", "cedar", "elm", "fir"]
  members: List<Member<Text>> = [
    Member { id: "ash", served: 5 },
    Member { id: "elm", served: 3 },
    Member { id: "fir", served: 1 },
  ]

  outcome = update(ranking, members, Rules { ..three, turnover_limit: 1 })
  expect outcome.members.map(member => member.id) == ["ash", "birch", "fir"]
  expect outcome.entries == [Entry { id: "birch", rank: 2, reason: :reached_entry_rank }]
  expect outcome.exits == [Exit { id: "elm", rank: 4, reason: :displaced }]
  expect outcome.deferrals == [Deferral { id: "fir", rank: 5, reason: :exit_within_stay }]
  expect outcome.reserves == ["cedar", "elm"]
}
