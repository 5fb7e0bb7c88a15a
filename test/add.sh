#!/bin/sh
# Does what a new user does: adds the package to a program that holds README.md's example, on a
# machine with no saved proof results, and then releases and runs that program. It then does the
# same with the example of caps.
set -eu

package=$PWD
work=$(mktemp -d)
trap 'rm -rf "$work"' EXIT
export STET_CACHE="$work/cache"

# Prints README.md's code block in the given language: the first if $2 is 1, and so on.
readme_block() {
  awk -v fence='```'"$1" -v wanted="$2" '
    $0 == "```" { inside = 0 }
    inside && seen == wanted { print }
    $0 == fence { inside = 1; seen++ }
  ' "$package/README.md"
}

# Runs a command, which has to exit with 0 and report nothing as unproved.
passes() {
  status=0
  "$@" > "$work/log" 2>&1 || status=$?
  if [ "$status" -ne 0 ] || grep -q -e 'NOT PROVED' -e 'NOT READY' -e ': not proved' "$work/log"; then
    cat "$work/log"
    echo "'$*' didn't pass. It exited with $status."
    exit 1
  fi
}

cd "$work"
passes stet new program tool empty
cd program
readme_block stet 1 > src/main.stet
passes stet add "$package" local/tenure

for example in 1 2; do
  readme_block stet "$example" > src/main.stet
  passes stet release
  out/main > "$work/printed"
  readme_block text "$example" | diff - "$work/printed"
done
