#!/bin/sh
# Does what a new user does: adds the package to a program that holds README.md's example, on a
# machine with no saved proof results, and then releases and runs that program. It then does the
# same with the example of caps.
. test/support/new_user.sh

add_to_new_program
for example in 1 2; do
  readme_block stet "$example" > src/main.stet
  passes stet release
  out/main > "$work/printed"
  readme_block text "$example" | diff - "$work/printed"
done
