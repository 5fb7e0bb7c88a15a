#!/bin/sh
# Does what a new user does: adds the package to a program that holds README.md's example, on a
# machine with no saved proof results, and then releases and runs that program. It then does the
# same with the example of caps, and with a program that says `must not panic`.
. test/support/new_user.sh

add_to_new_program
for example in 1 2; do
  readme_block stet "$example" > src/main.stet
  passes stet release
  out/main > "$work/printed"
  readme_block text "$example" | diff - "$work/printed"
done

cat > src/main.stet <<END
must not panic

import local/tenure { Rules }

fn main() {
  rules = Rules { size: 2, entry_rank: 1, exit_rank: 3, turnover_limit: 1, reserve_size: 0 }
  Console.print("{tenure.update([7, 8, 9], [], rules).members.size}")
}
END
passes stet release
[ "$(out/main)" = 2 ]
