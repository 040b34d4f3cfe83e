#!/bin/sh
# Runs the built program, $PROGRAM, on a million parts. Only here does it have real threads.
set -eu

fail() {
  echo "$1"
  exit 1
}

# An optimized build takes two seconds at most for any run here. The limit leaves room for a slow
# machine, or for the quick build that's tested without --thorough.
bays() {
  timeout 30 "$PROGRAM" "$@"
}

# Prints the report that a plan should have, counted from the two files alone, for bays that all
# have the given capacity. It exits with 1 if the plan is invalid.
recount() {
  awk -v bays="$3" -v capacity="$4" '
    NR == FNR { if ($0 !~ /^[0-9]+$/ || $1 >= bays) invalid = 1; bay_of[++placed] = $1; next }
    FNR == 1 { nets = $1; parts = $2; next }
    FNR <= nets + 1 {
      pins += NF - 1
      cost -= $1
      for (i = 2; i <= NF; i++) if (seen[bay_of[$i]] != FNR) { seen[bay_of[$i]] = FNR; cost += $1 }
      next
    }
    { load[bay_of[FNR - nets - 1]] += $1 }
    END {
      printf "parts %d, nets %d, pins %d\n", parts, nets, pins
      for (bay = 0; bay < bays; bay++) {
        printf "bay %d holds %.0f of %.0f\n", bay, load[bay], capacity
        if (load[bay] > capacity) invalid = 1
      }
      printf "wiring cost %.0f\n", cost
      exit invalid || placed != parts
    }' "$2" "$1"
}

# Takes an input, a number of bays, their capacity, the highest acceptable cost and the checksum of
# the plan that earlier releases gave.
check() {
  bays partition "$1" -k "$2" -c "$3" --threads 1 --out plan 2> report
  recount "$1" plan "$2" "$3" > expected || fail "$*: the plan is invalid"
  diff expected report
  [ "$(sed -n 's/^wiring cost //p' report)" -le "$4" ] || fail "$*: $(tail -n 1 report)"
  [ "$(cksum < plan | cut -d ' ' -f 1)" = "$5" ] || fail "$*: the seed's plan has changed"

  for threads in 2 3 4 13; do
    (export STET_CORES=$threads; bays partition -k "$2" -c "$3" < "$1" > again 2> report)
    cmp plan again || fail "$*: the plan differs on $threads threads"
    diff expected report
  done
}

# Prints an even share of an input's weight among a number of bays, rounded up.
even_share() {
  awk -v bays="$2" 'NR == 1 { nets = $1 } NR > nets + 1 { total += $1 }
    END { printf "%.0f\n", int((total + bays - 1) / bays) }' "$1"
}

"$PROGRAM" generate --out million.hgr
STET_CORES=1 "$PROGRAM" generate | cmp - million.hgr
check million.hgr 16 $(($(even_share million.hgr 16) * 103 / 100)) 40000 886079969

# With many bays, clusters fill up early, and some buses reach too many bays to be estimated.
bays partition million.hgr -k 256 --out plan 2> report
[ "$(cksum < plan | cut -d ' ' -f 1)" = 3324317241 ] || fail "the plan for 256 bays has changed"

# A large file is read in pieces, which mustn't mind comments or lose a mistake's line.
bays partition million.hgr -k 3 --out plan 2> expected
sed '5000s/$/ % a comment/; 900000s/^/  /' million.hgr > untidy.hgr
bays partition untidy.hgr -k 3 2> report | cmp - plan
diff expected report

code=0
sed '700000s/$/ 1000001/' million.hgr > damaged.hgr
bays partition damaged.hgr -k 3 --out none 2> report || code=$?
[ "$code" = 2 ] && [ ! -e none ] && grep -q 'line 700000: parts are numbered' report ||
  fail "expected a mistake on line 700000"

# With no room to spare, rebalancing has work to do as well.
"$PROGRAM" generate --parts 100000 --seed 2 --out small.hgr
check small.hgr 37 "$(even_share small.hgr 37)" 13500 674346882

code=0
bays partition small.hgr -k 2 -c 1000 --out none 2> report || code=$?
[ "$code" = 1 ] && [ ! -e none ] && grep -q 'found no plan' report || fail "expected no plan"

# Makes up what an aircraft lacks: weights too large for a net's head, pins that are out of order, a
# part that's on very many nets, and a net that has every part.
tangle() {
  awk -v parts="$1" '
    function below(limit) { state = state * 48271 % 2147483647; return state % limit }
    BEGIN {
      state = 1
      printf "%d %d 11\n7", parts - 49, parts
      for (part = 1; part <= parts; part++) printf " %d", part
      for (part = 51; part <= parts; part++) {
        weight = below(below(2) ? 3 : 1000000001)
        printf "\n%d %d %d", weight, part, part - 1 - below(49)
        if (below(10) == 0) printf " 1"
      }
      for (part = 1; part <= parts; part++) printf "\n%d", below(1000000001)
    }'
}

tangle 300000 > tangle.hgr
check tangle.hgr 9 $(($(even_share tangle.hgr 9) * 101 / 100)) 6000000000000 329370928

# A million parts take seconds even if they won't coarsen, as when they're all wired to just one.
awk 'BEGIN { print 999999, 1000000, 11
  for (part = 2; part <= 1000000; part++) print 1, 1, part
  for (part = 1; part <= 1000000; part++) print 1 }' > star.hgr
bays partition star.hgr -k 16 -c 62500 --out plan 2> report
recount star.hgr plan 16 62500 | diff - report
grep -qx 'wiring cost 937500' report || fail "the star's hub isn't in a full bay"

# Prints a chain of a million parts. It takes an awk expression for the weight of each `part`.
chain() {
  awk 'BEGIN { print 999999, 1000000, 11
    for (part = 1; part < 1000000; part++) print 1, part, part + 1
    for (part = 0; part < 1000000; part++) printf "%d\n", '"$1"' }'
}

# Takes such an expression, and the checksum of the plan that earlier releases gave for two bays.
check_trades() {
  chain "$1" > alike.hgr
  share=$(even_share alike.hgr 2)
  bays partition alike.hgr -k 2 -c "$share" --out plan 2> report || fail "$1: it exited with $?"
  recount alike.hgr plan 2 "$share" > expected || fail "$1: the plan is invalid"
  diff expected report
  [ "$(cksum < plan | cut -d ' ' -f 1)" = "$2" ] || fail "$1: the seed's plan has changed"
}

# With no room to spare, heavy parts that differ very little need very many trades. That takes
# seconds whether there are two weights, a range of them, or many sizes with two weights each.
check_trades '1000000000 - int(part / 500000)' 943234173
check_trades '900000000 + int(part / 100)' 3602001932
check_trades '100000 * (1 + part % 9999) + int(part / 500000)' 3779969898

# Prints a hub that's wired to each of 19,999 other parts, and is on many buses with this many more.
hub() {
  awk -v others="$1" 'BEGIN { buses = 1600000 / others; print 19999 + buses, 20000, 11
    for (part = 2; part <= 20000; part++) print 1, 1, part
    for (bus = 0; bus < buses; bus++) {
      printf "1 1"
      for (pin = 0; pin < others; pin++) printf " %d", 2 + (bus + pin) % 19999
      print ""
    }
    for (part = 1; part <= 20000; part++) print 1 }'
}

# A hub's time doesn't grow with its nets times the bays, whether those nets are small or large.
for others in 10 16; do
  hub $others > hub.hgr
  for count in 100 20000; do
    bays partition hub.hgr -k $count -c $((20000 / count)) --out plan 2> report ||
      fail "hub $others in $count bays: it exited with $?"
    recount hub.hgr plan $count $((20000 / count)) > expected || fail "a hub's plan is invalid"
    diff expected report
  done
done
