#!/bin/sh
# Runs the built program, $PROGRAM, with --in-order on a million parts.
set -eu
. "$(dirname "$0")/helpers.sh"

# Takes a number of bays and a seed. It leaves the plan that's in order in `plan`.
check() {
  bays partition million.hgr -k "$1" --seed "$2" --out plain 2> plain_report
  bays partition million.hgr -k "$1" --seed "$2" --in-order --out plan 2> report
  awk '!($1 in number) { number[$1] = used++ } { print number[$1] }' plain | cmp - plan ||
    fail "$*: it isn't the same plan in order"
  recount million.hgr plan "$1" $(($(even_share million.hgr "$1") * 103 / 100)) | diff - report
  [ "$(tail -n 1 report)" = "$(tail -n 1 plain_report)" ] || fail "$*: the cost has changed"
}

"$PROGRAM" generate --out million.hgr
check 4 1
mv plan first
check 4 2
[ "$(paste first plan | awk '$1 != $2 { count++ } END { print count }')" = 53354 ] ||
  fail "the two seeds' plans don't differ on 53,354 lines"

# A revision's bays all have their numbers already.
bays partition million.hgr -k 16 --out old 2> report
bays partition million.hgr -k 16 --from old --out plain 2> plain_report
bays partition million.hgr -k 16 --from old --in-order --out plan 2> report
cmp -s plain plan || fail "with --in-order, the revision has $(tail -n 1 report)"
head -n 1 report | grep -q '^bays: not put in order' || fail "it doesn't say that it isn't in order"
tail -n +2 report | diff - plain_report

check 300 1
(export STET_CORES=3; bays partition -k 300 --in-order < million.hgr 2> again) | cmp - plan
diff report again
