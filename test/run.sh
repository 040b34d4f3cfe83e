#!/bin/sh
# Runs the built program, $PROGRAM, on a million parts. Only here does it have real threads.
set -eu
. "$(dirname "$0")/helpers.sh"

# Takes an input, a number of bays, their capacity, the highest acceptable cost and the checksum of
# the plan that earlier releases gave.
check() {
  bays partition "$1" -k "$2" -c "$3" --threads 1 --out plan 2> report
  recount "$1" plan "$2" "$3" > expected || fail "$*: the plan is invalid"
  diff expected report
  [ "$(sed -n 's/^wiring cost //p' report)" -le "$4" ] || fail "$*: $(tail -n 1 report)"
  [ "$(cksum < plan | cut -d ' ' -f 1)" = "$5" ] || fail "$*: the seed's plan has changed"

  for threads in 2 3 4 13; do
    (export STET_CORES=$threads; bays partition -k "$2" -c "$3" < "$1" > again 2> report)
    cmp plan again || fail "$*: the plan differs on $threads threads"
    diff expected report
  done
}

"$PROGRAM" generate --out million.hgr
STET_CORES=1 "$PROGRAM" generate | cmp - million.hgr
check million.hgr 16 $(($(even_share million.hgr 16) * 103 / 100)) 40000 886079969

# With many bays, clusters fill up early, and some buses reach too many bays to be estimated.
bays partition million.hgr -k 256 --out plan 2> report
[ "$(cksum < plan | cut -d ' ' -f 1)" = 3324317241 ] || fail "the plan for 256 bays has changed"

# A large file is read in pieces, which mustn't mind comments or lose a mistake's line.
bays partition million.hgr -k 3 --out plan 2> expected
sed '5000s/$/ % a comment/; 900000s/^/  /' million.hgr > untidy.hgr
bays partition untidy.hgr -k 3 2> report | cmp - plan
diff expected report

code=0
sed '700000s/$/ 1000001/' million.hgr > damaged.hgr
bays partition damaged.hgr -k 3 --out none 2> report || code=$?
[ "$code" = 2 ] && [ ! -e none ] && grep -q 'line 700000: parts are numbered' report ||
  fail "expected a mistake on line 700000"

# With no room to spare, rebalancing has work to do as well.
"$PROGRAM" generate --parts 100000 --seed 2 --out small.hgr
check small.hgr 37 "$(even_share small.hgr 37)" 13500 674346882

code=0
bays partition small.hgr -k 2 -c 1000 --out none 2> report || code=$?
[ "$code" = 1 ] && [ ! -e none ] && grep -q 'found no plan' report || fail "expected no plan"

# Makes up what an aircraft lacks: weights too large for a net's head, pins that are out of order, a
# part that's on very many nets, and a net that has every part.
tangle() {
  awk -v parts="$1" '
    function below(limit) { state = state * 48271 % 2147483647; return state % limit }
    BEGIN {
      state = 1
      printf "%d %d 11\n7", parts - 49, parts
      for (part = 1; part <= parts; part++) printf " %d", part
      for (part = 51; part <= parts; part++) {
        weight = below(below(2) ? 3 : 1000000001)
        printf "\n%d %d %d", weight, part, part - 1 - below(49)
        if (below(10) == 0) printf " 1"
      }
      for (part = 1; part <= parts; part++) printf "\n%d", below(1000000001)
    }'
}

tangle 300000 > tangle.hgr
check tangle.hgr 9 $(($(even_share tangle.hgr 9) * 101 / 100)) 6000000000000 329370928

# A million parts take seconds even if they won't coarsen, as when they're all wired to just one.
awk 'BEGIN { print 999999, 1000000, 11
  for (part = 2; part <= 1000000; part++) print 1, 1, part
  for (part = 1; part <= 1000000; part++) print 1 }' > star.hgr
bays partition star.hgr -k 16 -c 62500 --out plan 2> report
recount star.hgr plan 16 62500 | diff - report
grep -qx 'wiring cost 937500' report || fail "the star's hub isn't in a full bay"
