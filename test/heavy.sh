#!/bin/sh
# Runs the built program, $PROGRAM, on a million parts, of which a few are very heavy. Any arguments
# are more seeds to try.
set -eu
. "$(dirname "$0")/helpers.sh"
more_seeds=$*

# Makes a number of the first parts weigh this much, and tries the seeds that follow. It leaves the
# last one's results in `plan` and `report`.
check() {
  count=$1 weight=$2
  shift 2
  reweighed million.hgr "part <= $count ? $weight : \$1" > heavy.hgr
  for seed in $more_seeds "$@"; do
    run="$count parts of $weight, seed $seed"
    bays partition heavy.hgr -k 16 --seed $seed -o plan 2> report || fail "$run: it exited with $?"
    [ "$(cost_in report)" -le 50000 ] || fail "$run: it costs $(cost_in report)"
  done
}

"$PROGRAM" generate --out million.hgr
check 16 400000 1
recount heavy.hgr plan 16 $(($(even_share heavy.hgr 16) * 103 / 100)) | diff - report
for threads in 1 13; do
  (export STET_CORES=$threads; bays partition heavy.hgr -k 16 2> again) | cmp - plan
done

check 100 100000 1

# The search puts these two in different bays for seed 1, which keeps its plan.
check 2 500000 3 1
[ "$(cksum < plan | cut -d ' ' -f 1)" = 1985614864 ] || fail "the seed's plan has changed"
