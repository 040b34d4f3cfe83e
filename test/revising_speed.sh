#!/bin/sh
# Runs the built program, $PROGRAM, on revisions whose work could grow much faster than their size.
# Each has to end within the time that helpers.sh allows.
set -eu
. "$(dirname "$0")/helpers.sh"

# A million parts are in a chain, and each is on a power net and a ground net.
chain '' 2 > buses.hgr
partition buses.hgr -k 16
mv plan old
partition buses.hgr --from old -k 16
expect_cost_at_most 45
cmp old plan

# The aircraft's weights get five more digits, so that few are equal, and bay 0 shrinks.
"$PROGRAM" generate --out million.hgr
reweighed million.hgr '$1 * 100000 + part % 100000' > fine.hgr
partition fine.hgr -k 2
mv plan old
partition fine.hgr --from old -k 2 -c 120000000000 -c 1120000000000
expect_cost_at_most 2783

# So it is however the weights are spread, and whichever bays shrink. A chain's plan needs one wire
# for each bay, and may take two.
chain 10 > chain.hgr
for weight in 'part * 1000' '1 + part * 48271 % 999999937' '998000000 + part * 7919 % 1000003'; do
  reweighed chain.hgr "$weight" > spread.hgr
  tenth=$(capacity_for spread.hgr 10 0)
  for shares in '1 10' '1 1 9'; do
    count=$(echo $shares | wc -w)
    awk -v bays=$count 'BEGIN { for (p = 0; p < 1000000; p++) print int(p * bays / 1000000) }' > old
    capacities=$(for share in $shares; do echo -c $((share * tenth)); done)
    partition spread.hgr --from old -k $count $capacities
    expect_cost_at_most $((2 * count))
  done
done
