#!/bin/sh
# Adds the package to a new program, on a machine with no saved proof results, and proves all of it
# there.
set -eu

package=$PWD
work=$(mktemp -d)
trap 'rm -rf "$work"' EXIT
export STET_CACHE="$work/cache"

cd "$work"
stet new program tool empty
cd program
awk '$0 == "```" && inside { exit } inside { print } $0 == "```stet" { inside = 1 }' \
  "$package/README.md" > src/main.stet
stet add "$package" local/tenure

status=0
stet prove deps > "$work/log" 2>&1 || status=$?
cat "$work/log"
[ "$status" -eq 0 ]
if grep -e 'NOT PROVED' -e 'NOT READY' -e ': not proved' "$work/log"; then exit 1; fi
grep -q 'local/tenure: [1-9][0-9]* claims are proved' "$work/log"
