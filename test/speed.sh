#!/bin/sh
# Runs the built program, $PROGRAM, on revisions whose work could grow much faster than their size.
# Each has to end within the time that helpers.sh allows.
set -eu
. "$(dirname "$0")/helpers.sh"

# Takes an input, the highest acceptable cost and some options. It revises the plan in `old`.
check() {
  input=$1 most=$2
  shift 2
  bays partition "$input" --from old "$@" -o plan 2> report || fail "$input $*: it exited with $?"
  [ "$(cost_in report)" -le "$most" ] || fail "$input $*: it costs $(cost_in report)"
}

# A million parts are in a chain, and each is on a power net and a ground net.
awk 'BEGIN { n = 1000000; print n + 1, n; for (p = 1; p < n; p++) print p, p + 1
  for (bus = 0; bus < 2; bus++) { for (p = 1; p < n; p++) printf "%d ", p; print n } }' > buses.hgr
bays partition buses.hgr -k 16 --out old 2> report
check buses.hgr 45 -k 16
cmp old plan

# The aircraft's weights get five more digits, so that few are equal, and bay 0 shrinks.
"$PROGRAM" generate --out million.hgr
reweighed million.hgr '$1 * 100000 + part % 100000' > fine.hgr
bays partition fine.hgr -k 2 --out old 2> report
check fine.hgr 2783 -k 2 -c 120000000000 -c 1120000000000

# So it is however the weights are spread, and whichever bays shrink. A chain's plan needs one wire
# for each bay, and may take two.
awk 'BEGIN { n = 1000000; print n - 1, n, 10; for (p = 1; p < n; p++) print p, p + 1
  for (p = 1; p <= n; p++) print 1 }' > chain.hgr
for weight in 'part * 1000' '1 + part * 48271 % 999999937' '998000000 + part * 7919 % 1000003'; do
  reweighed chain.hgr "$weight" > spread.hgr
  tenth=$(even_share spread.hgr 10)
  for shares in '1 10' '1 1 9'; do
    count=$(echo $shares | wc -w)
    awk -v bays=$count 'BEGIN { for (p = 0; p < 1000000; p++) print int(p * bays / 1000000) }' > old
    capacities=$(for share in $shares; do echo -c $((share * tenth)); done)
    check spread.hgr $((2 * count)) -k $count $capacities
  done
done
