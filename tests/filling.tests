// Who takes the empty places in a group with caps.
import ./helpers { capped, report, serving }

test "the first fill passes over a full category" {
  expect report(capped("a1 a2 a3 b1 b2 b3 c1", [])) == [
    "group: a1 (1), a2 (1), b1 (1), b2 (1)",
    "entries: a1 vacancy, a2 vacancy, b1 vacancy, b2 vacancy",
    "deferrals: a3 entry_category_full",
    "reserves: c1",
  ]
}

test "the size wins over a cap" {
  expect report(capped("a1 a2 a3 a4 b1", [])) == [
    "group: a1 (1), a2 (1), a3 (1), b1 (1)",
    "entries: a1 vacancy, a2 vacancy, a3 vacancy, b1 vacancy",
    "over cap: a 3/2",
  ]
}

test "an empty place can go to a worse outsider than a replacement does" {
  expect report(capped("a1 a2 a3 a4 b1 c1", serving("a3 a4")))
    .has("entries: a1 reached_entry_rank, b1 vacancy, c1 vacancy")
}
