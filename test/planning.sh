#!/bin/sh
# Runs the built program, $PROGRAM, on plans from scratch of up to a million parts.
set -eu
. "$(dirname "$0")/helpers.sh"

# Makes a plan for a number of bays with this percentage of slack, on one thread. Then it expects
# the same on several, with the input redirected.
expect_reproducible() {
  input=$1 bay_count=$2 slack=$3
  options="-k $bay_count -c $(capacity_for "$input" "$bay_count" "$slack")"
  partition "$input" $options --threads 1
  expect_valid_plan
  expect_same_on_threads '2 3 4 13' "$options < $input"
}

# Takes an exit code, a part of the message, and a command line that mustn't write a plan.
expect_refusal() {
  expected_code=$1 message=$2 code=0
  shift 2
  bays partition "$@" --out none 2> report || code=$?
  [ "$code" = "$expected_code" ] && [ ! -e none ] && grep -q "$message" report ||
    fail "$*: it exited with $code, and said: $(cat report)"
}

"$PROGRAM" generate --out million.hgr
STET_CORES=1 "$PROGRAM" generate | cmp - million.hgr
expect_reproducible million.hgr 16 3
expect_cost_at_most 40000
expect_checksum 886079969

# With many bays, clusters fill up early, and some buses reach too many bays to be estimated.
partition million.hgr -k 256
expect_checksum 3324317241

# A large file is read in pieces, which mustn't mind comments or lose a mistake's line.
partition million.hgr -k 3
sed '5000s/$/ % a comment/; 900000s/^/  /' million.hgr > untidy.hgr
bays partition untidy.hgr -k 3 2> untidy_report | cmp - plan
diff report untidy_report

sed '700000s/$/ 1000001/' million.hgr > damaged.hgr
expect_refusal 2 'line 700000: parts are numbered' damaged.hgr -k 3

# With no room to spare, rebalancing has work to do as well.
"$PROGRAM" generate --parts 100000 --seed 2 --out small.hgr
expect_reproducible small.hgr 37 0
expect_cost_at_most 13500
expect_checksum 674346882

expect_refusal 1 'found no plan' small.hgr -k 2 -c 1000

# Makes up what an aircraft lacks: weights too large for a net's head, pins that are out of order, a
# part that's on very many nets, and a net that has every part.
tangle() {
  awk -v parts="$1" '
    function below(limit) { state = state * 48271 % 2147483647; return state % limit }
    BEGIN {
      state = 1
      printf "%d %d 11\n7", parts - 49, parts
      for (part = 1; part <= parts; part++) printf " %d", part
      for (part = 51; part <= parts; part++) {
        weight = below(below(2) ? 3 : 1000000001)
        printf "\n%d %d %d", weight, part, part - 1 - below(49)
        if (below(10) == 0) printf " 1"
      }
      for (part = 1; part <= parts; part++) printf "\n%d", below(1000000001)
    }'
}

tangle 300000 > tangle.hgr
expect_reproducible tangle.hgr 9 1
expect_cost_at_most 6000000000000
expect_checksum 329370928
