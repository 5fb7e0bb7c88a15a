// A generic function is only proved for the types that the package calls it with. These calls have
// update's claims proved for the two usual kinds of id.
import ./tenure { Member, Outcome, Rules }

pub fn update_numbers(ranking: [Int], members: [Member<Int>], rules: Rules) -> Outcome<Int> {
  tenure.update(ranking, members, rules)
}

pub fn update_names(ranking: [Text], members: [Member<Text>], rules: Rules) -> Outcome<Text> {
  tenure.update(ranking, members, rules)
}
