#!/bin/sh
# Adds the package to a new program, on a machine with no saved proof results, and proves all of it
# there.
. test/support/new_user.sh

add_to_new_program
passes stet prove deps
grep 'local/tenure: [1-9][0-9]* claims are proved' "$work/log"
