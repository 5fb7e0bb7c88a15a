// In these tests an id is one letter, so that a ranking or a group can be written as a word.
fn letters(word: Str) -> List<Text> { word.char_list().map(letter => "{letter}") }

fn serving(word: Str, served: Int = 9) -> List<Member<Text>> {
  letters(word).map(id => Member { id, served })
}

fn group_after(ranking: Str, members: [Member<Text>], rules: Rules) -> Text {
  update(letters(ranking), members, rules).members.map(member => member.id).join("")
}

const three = Rules { size: 3 }

test "the first group is the top of the ranking" { expect group_after("abcde", [], three) == "abc" }

test "with too few eligible items, all of them are members" {
  expect group_after("ab", serving("bxy"), three) == "ab"
  expect group_after("", serving("abc"), three) == ""
}

test "an ineligible member's place goes to the best outsider" {
  expect group_after("abcde", serving("xda"), three) == "abd"
}

test "a group that shrinks loses its lowest members" {
  expect group_after("abcde", serving("edcba"), three) == "abc"
}

test "each update adds one to a member's service, and a new member starts at one" {
  outcome = update([7, 8], [Member { id: 8, served: 4 }], three)
  expect outcome.members == [Member { id: 7, served: 1 }, Member { id: 8, served: 5 }]
}

test "a repeated id is refused" {
  expect group_after("abcb", [], three) fails :repeated_in_ranking(3)
  expect group_after("abc", serving("xax"), three) fails :repeated_in_members(2)
}

test "a length of service that can't be counted on from is refused" {
  members = serving("a") + serving("b", each(-1, Int.max_value()))
  expect group_after("abc", members, three) fails :served_out_of_range(1)
}
