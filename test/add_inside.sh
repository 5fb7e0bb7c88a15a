#!/bin/sh
# Makes a package that uses this one, and adds it to a new program, on a machine with no saved proof
# results. It then releases and runs that program. It does so without caps, and then with them.
. test/support/new_user.sh

# $1 names the case, $2 is the outcome that the package picks from, and $3 is what it should pick.
add_inside() {
  mkdir "$work/$1"
  cd "$work/$1"
  export STET_CACHE="$work/$1/author"
  passes stet new featured package
  cd featured
  rm -r examples featured.tests
  passes stet add "$package" local/tenure
  cat > featured.stet <<END
pub module

import local/tenure { Problem, Rules }

pub fn pick(ranking: [Text]) -> List<Text> fails Problem {
  rules = Rules { size: 2, entry_rank: 1, exit_rank: 3, turnover_limit: 1, reserve_size: 0 }
  outcome = $2
  outcome.members.map(member => member.id)
}
END

  cd ..
  export STET_CACHE="$work/$1/user"
  passes stet new program tool empty
  cd program
  passes stet add ../featured local/featured
  grep 'add: passed' "$work/log"

  cat > src/main.stet <<END
import local/featured

fn main() {
  ranking: List<Text> = ["a1", "a2", "b1"]
  Console.print(featured.pick(ranking).join(" "))
}
END
  passes stet release
  out/main > "$work/printed"
  echo "$3" | diff - "$work/printed"
}

add_inside uncapped 'tenure.update(ranking, [], rules)' 'a1 a2'
add_inside capped 'tenure.update_with_caps(
    ranking,
    [],
    rules,
    Map.of(ranking, id => (id, copy id[..1])),
    tenure.Caps<Text> { all: 1 },
  ).outcome' 'a1 b1'
