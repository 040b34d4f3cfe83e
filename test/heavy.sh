#!/bin/sh
# Runs the built program, $PROGRAM, on a million parts, of which a few are very heavy.
set -eu
. "$(dirname "$0")/helpers.sh"

# Makes a number of the first parts weigh this much, and tries ten seeds. It leaves seed 1's results
# in `plan` and `report`.
check() {
  reweighed million.hgr "part <= $1 ? $2 : \$1" > heavy.hgr
  for seed in 10 9 8 7 6 5 4 3 2 1; do
    bays partition heavy.hgr -k 16 --seed $seed --out plan 2> report || fail "$*: it exited with $?"
    [ "$(cost_in report)" -le 50000 ] || fail "$*: seed $seed costs $(cost_in report)"
  done
}

"$PROGRAM" generate --out million.hgr
check 16 400000
recount heavy.hgr plan 16 $(($(even_share heavy.hgr 16) * 103 / 100)) | diff - report
for threads in 1 13; do
  (export STET_CORES=$threads; bays partition heavy.hgr -k 16 2> again) | cmp - plan
done

check 100 100000

# The search puts these two in different bays for seed 1, which keeps its plan.
check 2 500000
[ "$(cksum < plan | cut -d ' ' -f 1)" = 1985614864 ] || fail "the seed's plan has changed"
