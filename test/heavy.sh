#!/bin/sh
# Runs the built program, $PROGRAM, on a million parts, of which a few are very heavy. Any arguments
# are more seeds to try.
set -eu
. "$(dirname "$0")/helpers.sh"
more_seeds=$*

# Makes a number of the first parts weigh this much, and tries the seeds that follow.
expect_low_wiring() {
  count=$1 weight=$2
  shift 2
  input=${count}_heavy.hgr
  reweighed million.hgr "part <= $count ? $weight : \$1" > "$input"
  for seed in $more_seeds "$@"; do
    partition "$input" -k 16 --seed "$seed"
    expect_cost_at_most 50000
  done
}

"$PROGRAM" generate --out million.hgr
expect_low_wiring 16 400000 1
expect_valid_plan
expect_same_on_threads '1 13' "$input -k 16"

expect_low_wiring 100 100000 1

# The search puts these two in different bays for seed 1, so they needn't be seated.
expect_low_wiring 2 500000 3 1
expect_checksum 1985614864
