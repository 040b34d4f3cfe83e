#!/bin/sh
# Runs the built program, $PROGRAM, with fixed parts and earlier plans, on a million parts.
set -eu
. "$(dirname "$0")/helpers.sh"

"$PROGRAM" generate --out million.hgr
partition million.hgr -k 16
mv plan first
first_cost=$(cost_in report)
partition million.hgr -k 16 --seed 2
mv plan second
second_cost=$(cost_in report)

reweighed million.hgr 'part <= 5000 ? 2 * $1 : $1' > heavier.hgr
partition heavier.hgr -k 16 --from first --max-moves 200
expect_valid_plan
expect_cost_at_most $((first_cost * 101 / 100))
expect_checksum 1534805259
expect_same_on_threads 3

awk '{ print NR % 100 == 0 ? $1 : -1 }' second > fixed
partition million.hgr -k 16 --fixed fixed
expect_valid_plan
expect_cost_at_most $((second_cost * 125 / 100))
expect_checksum 4044938790
expect_same_on_threads '1 13'

# Parts 8 and 9 can no longer share a bay, so light parts have to make way for one of them.
reweighed million.hgr 'part == 8 || part == 9 ? 420000 : $1' > two.hgr
for limit in 500000 100000; do
  partition two.hgr -k 16 --from first --max-moves $limit
  expect_valid_plan
  expect_cost_at_most 100000
done
expect_checksum 4113012811
expect_same_on_threads 3

# The time doesn't grow much faster than the moves, even if every part starts in one bay.
"$PROGRAM" generate --parts 250000 --out medium.hgr
yes 0 | head -n 250000 > heap
partition medium.hgr -k 16 --from heap
expect_valid_plan

# Here are all at once: overfull bays, new parts, forced moves and too few moves for every saving.
"$PROGRAM" generate --parts 50000 --seed 2 --out small.hgr
partition small.hgr -k 37
reweighed small.hgr 'part <= 500 ? 2 * $1 : $1' > heavier.hgr
awk '{ print NR % 50 == 1 ? -1 : $1 }' plan > earlier
awk '{ print NR % 1000 == 0 ? ($1 + 1) % 37 : NR % 100 == 0 ? $1 : -1 }' plan > fixed
partition heavier.hgr -k 37 --fixed fixed --from earlier --max-moves 150
expect_valid_plan
expect_checksum 3988160889
expect_same_on_threads '1 2 3 4 13'
