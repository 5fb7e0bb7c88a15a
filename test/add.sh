#!/bin/sh
# Does what a new user does: adds the package to a program that holds README.md's example, on a
# machine with no saved proof results, and then releases and runs that program.
set -eu

package=$PWD
work=$(mktemp -d)
trap 'rm -rf "$work"' EXIT
export STET_CACHE="$work/cache"

# Prints README.md's code block in the given language.
readme_block() {
  sed -n '/^```'"$1"'$/,/^```$/p' "$package/README.md" | sed '1d;$d'
}

# Runs a command, which has to exit with 0 and report nothing as unproved.
passes() {
  status=0
  "$@" > "$work/log" 2>&1 || status=$?
  if [ "$status" -ne 0 ] || grep -q -e 'NOT PROVED' -e 'NOT READY' -e ': not proved' "$work/log"; then
    cat "$work/log"
    echo "'$*' didn't pass. It exited with $status."
    exit 1
  fi
}

cd "$work"
passes stet new program tool empty
cd program
readme_block stet > src/main.stet
passes stet add "$package" local/tenure

passes stet release
out/main > "$work/printed"
readme_block text | diff - "$work/printed"

passes stet prove deps
grep 'local/tenure: [1-9][0-9]* claims are proved' "$work/log"
