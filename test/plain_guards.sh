#!/bin/sh
# No guard may need a claim to show that it can't fail. When this package arrives inside another,
# `stet add` holds it to `must only panic explicitly` without its claims. add_inside.sh only finds
# that in the code that its two callers reach, and this covers all of it.
set -eu

report=$(stet check -v 2>&1) || { echo "$report"; exit 1; }
if echo "$report" | grep -e 'left to the prover of claims' -e 'needs\? claims'; then
  echo "Give each of those a plain \`require\`, or an \`else panic\` that \`never panics\` rules out."
  exit 1
fi
