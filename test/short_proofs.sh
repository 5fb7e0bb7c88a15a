#!/bin/sh
# Every claim has to be proved from nothing by a short search, since a release or `stet prove deps`
# proves the package again on the user's machine, and `stet add` doesn't copy proofs/found/. Stet
# saves a proof in that folder well before its search is long enough to fail, so this gives warning
# before add.sh or prove_deps.sh would.
. test/support/new_user.sh

mkdir "$work/tenure"
tar -c --exclude ./.git --exclude ./tmp --exclude ./out --exclude ./proofs/found . |
  tar -x -C "$work/tenure"
cd "$work/tenure"
stet prove

if ls proofs/found/*.found 2> /dev/null; then
  echo "Those proofs took a long search. Move some of each function's work into lemmas."
  exit 1
fi
