#!/bin/sh
# Runs the built program, $PROGRAM, with --in-order on a million parts.
set -eu
. "$(dirname "$0")/helpers.sh"

# Takes some options, and runs them without --in-order and then with it. The first run's results are
# left in `plain` and `plain_report`.
partition_both_ways() {
  partition million.hgr "$@"
  mv plan plain
  mv report plain_report
  partition million.hgr "$@" --in-order
}

expect_same_plan_in_order() {
  awk '!($1 in number) { number[$1] = used++ } { print number[$1] }' plain | cmp - plan ||
    fail "$run: it isn't the same plan in order"
  expect_valid_plan
  [ "$(cost_in report)" = "$(cost_in plain_report)" ] || fail "$run: the cost has changed"
}

"$PROGRAM" generate --out million.hgr
partition_both_ways -k 4 --seed 1
expect_same_plan_in_order
mv plan first
partition_both_ways -k 4 --seed 2
expect_same_plan_in_order
[ "$(differences first)" = 53354 ] || fail "the two seeds' plans don't differ on 53,354 lines"

# A revision's bays all have their numbers already.
partition million.hgr -k 16
mv plan old
partition_both_ways -k 16 --from old
cmp -s plain plan || fail "with --in-order, the revision has $(tail -n 1 report)"
head -n 1 report | grep -q '^bays: not put in order' || fail "it doesn't say that it isn't in order"
tail -n +2 report | diff - plain_report

partition_both_ways -k 300 --seed 1
expect_same_plan_in_order
expect_same_on_threads 3 '-k 300 --in-order < million.hgr'
