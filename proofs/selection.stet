// Terms and lemmas about the plan, and the verdicts that it gives.
part of selection

// This is 1 for the best item of each standing, 2 for the next, and so on.
spec fn turn(standings: [Standing], at: Int) -> Int {
  require 0 <= at < standings.size

  tally(standings[..at], standings[at]) + 1
}

spec fn Plan.verdict_at(self, standings: [Standing], at: Int, rules: Rules) -> Verdict {
  require 0 <= at < standings.size <= 1 << 56

  match standings[at] {
    :outsider => @for_outsider(turn(standings, at), at + 1, rules)
    :protected => @for_protected(turn(standings, at), at + 1, rules)
    :replaceable => @for_replaceable(turn(standings, at), at + 1, rules)
  }
}

// The plan counts turns and the rules count ranks. This takes a fact from one to the other.
proof fn turns_follow_ranks(standings: [Standing], last_rank: Size) {
  claim every at, standing in standings {
    (at < last_rank) == (turn(standings, at) <= tally_in_top(standings, last_rank, standing))
  }
}

proof fn turn_is_taken(standings: [Standing], wanted: Standing, nth: Int) {
  claim if 1 <= nth <= tally(standings, wanted) {
    any at, standing in standings { standing == wanted and turn(standings, at) == nth }
  }

  if standings.size > 0 { turn_is_taken(standings[..standings.size - 1], wanted, nth) }
}

proof fn turns_are_in_order(standings: [Standing]) {
  claim every at, standing in standings { 1 <= turn(standings, at) <= tally(standings, standing) }

  claim every i, standing in standings {
    every j in i + 1..standings.size {
      if standings[j] == standing { turn(standings, i) < turn(standings, j) }
    }
  } by {
    tally_grows(standings, i + 1, j, standing)
  }
}

proof fn tallies_add_up(standings: [Standing]) {
  claim tally(standings, :protected) + tally(standings, :replaceable)
    == standings.count(standing => standing != :outsider)
  claim tally(standings, :outsider) + tally(standings, :protected) + tally(standings, :replaceable)
    == standings.size
}

proof fn tally_grows(standings: [Standing], shorter: Int, longer: Int, wanted: Standing) {
  claim if 0 <= shorter <= longer <= standings.size {
    tally(standings[..shorter], wanted) <= tally(standings[..longer], wanted)
  }
}
