#!/bin/sh
# Runs the built program, $PROGRAM, with fixed parts and earlier plans, on a million parts.
set -eu
. "$(dirname "$0")/helpers.sh"

# Prints how many parts a plan has in another bay than a file of bays gives them.
differences() {
  paste "$1" "$2" | awk '$2 != -1 && $1 != $2 { count++ } END { print count + 0 }'
}

# Takes an input, a number of bays, the files of fixed parts and of the earlier plan, and the limit
# on moves. Any of the last three may be empty. It leaves the results in `plan` and `report`.
check() {
  options="-k $2 ${3:+--fixed $3} ${4:+--from $4} ${5:+--max-moves $5}"
  bays partition "$1" $options --out plan 2> report || fail "$*: it exited with $?"
  recount "$1" plan "$2" $(($(even_share "$1" "$2") * 103 / 100)) > expected ||
    fail "$*: the plan is invalid"
  [ -z "$3" ] || [ "$(differences plan "$3")" = 0 ] || fail "$*: a fixed part is out of its bay"
  [ -z "$4" ] || echo "parts moved $(differences plan "$4")" >> expected
  [ -z "$5" ] || [ "$(differences plan "$4")" -le "$5" ] || fail "$*: too many parts moved"
  diff expected report
}

# Takes the last check's input, the checksum of the plan that earlier releases gave, and some
# numbers of threads to try.
check_same() {
  input=$1
  [ "$(cksum < plan | cut -d ' ' -f 1)" = "$2" ] || fail "$options: the plan is $(cksum < plan)"
  shift 2
  for threads in "$@"; do
    (export STET_CORES=$threads; bays partition "$input" $options > again 2> report)
    cmp plan again || fail "$options: the plan differs on $threads threads"
    diff expected report
  done
}

# Prints an input with the weights of its first parts doubled.
doubled() {
  awk -v count="$2" 'NR == 1 { last = $1 + 1 } NR > last && NR <= last + count { $1 *= 2 } 1' "$1"
}

"$PROGRAM" generate --out million.hgr
bays partition million.hgr -k 16 --out first 2> first_report
bays partition million.hgr -k 16 --seed 2 --out second 2> second_report

doubled million.hgr 5000 > heavier.hgr
check heavier.hgr 16 '' first 200
[ $((100 * $(cost_in report))) -le $((101 * $(cost_in first_report))) ] ||
  fail "the revision costs $(cost_in report)"
check_same heavier.hgr 1534805259 3

awk '{ print NR % 100 == 0 ? $1 : -1 }' second > fixed
check million.hgr 16 fixed '' ''
[ $((4 * $(cost_in report))) -le $((5 * $(cost_in second_report))) ] ||
  fail "the plan with fixed parts costs $(cost_in report)"
check_same million.hgr 4044938790 1 13

# Parts 8 and 9 can no longer share a bay, so light parts have to make way for one of them.
reweighed million.hgr 'part == 8 || part == 9 ? 420000 : $1' > two.hgr
for limit in 500000 100000; do
  check two.hgr 16 '' first $limit
  [ "$(cost_in report)" -le 100000 ] || fail "$options: it costs $(cost_in report)"
done
check_same two.hgr 4113012811 3

# The time doesn't grow much faster than the moves, even if every part starts in one bay.
"$PROGRAM" generate --parts 250000 --out medium.hgr
yes 0 | head -n 250000 > heap
check medium.hgr 16 '' heap ''

# Here are all at once: overfull bays, new parts, forced moves and too few moves for every saving.
"$PROGRAM" generate --parts 50000 --seed 2 --out small.hgr
bays partition small.hgr -k 37 --out old 2> report
doubled small.hgr 500 > heavier.hgr
awk '{ print NR % 50 == 1 ? -1 : $1 }' old > earlier
awk '{ print NR % 1000 == 0 ? ($1 + 1) % 37 : NR % 100 == 0 ? $1 : -1 }' old > fixed
check heavier.hgr 37 fixed earlier 150
check_same heavier.hgr 3988160889 1 2 3 4 13
