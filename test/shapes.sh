#!/bin/sh
# Runs the built program, $PROGRAM, on shapes whose work could grow much faster than their size.
set -eu
. "$(dirname "$0")/helpers.sh"

# Takes an awk expression for the weight of each `part` of a chain, and fills two bays exactly.
split_chain() {
  reweighed chain.hgr "$1" > alike.hgr
  partition alike.hgr -k 2 -c "$(capacity_for alike.hgr 2 0)"
  expect_valid_plan
}

# With no room to spare, heavy parts that differ very little need very many trades. That takes
# seconds whether there are two weights, a range of them, or many sizes with two weights each.
chain 11 > chain.hgr
split_chain '1000000000 - (part > 500000)'
expect_checksum 943234173
split_chain '900000000 + int((part - 1) / 100)'
expect_checksum 3602001932
split_chain '100000 * (1 + (part - 1) % 9999) + (part > 500000)'
expect_checksum 3779969898

# A million parts take seconds even if they won't coarsen, as when they're all wired to just one.
awk 'BEGIN { print 999999, 1000000, 11
  for (part = 2; part <= 1000000; part++) print 1, 1, part
  for (part = 1; part <= 1000000; part++) print 1 }' > star.hgr
partition star.hgr -k 16 -c 62500
expect_valid_plan
[ "$(cost_in report)" = 937500 ] || fail "the star's hub isn't in a full bay"

# Prints a hub that's wired to each of 19,999 other parts, and is on many buses with this many more.
hub() {
  awk -v others="$1" 'BEGIN { buses = 1600000 / others; print 19999 + buses, 20000, 11
    for (part = 2; part <= 20000; part++) print 1, 1, part
    for (bus = 0; bus < buses; bus++) {
      printf "1 1"
      for (pin = 0; pin < others; pin++) printf " %d", 2 + (bus + pin) % 19999
      print ""
    }
    for (part = 1; part <= 20000; part++) print 1 }'
}

# A hub's time doesn't grow with its nets times the bays, whether those nets are small or large.
for others in 10 16; do
  hub $others > hub_$others.hgr
  for count in 100 20000; do
    partition hub_$others.hgr -k $count -c $((20000 / count))
    expect_valid_plan
  done
done
