#!/bin/sh
# Runs the built program, $PROGRAM, on a million parts. Only here does it have real threads.
set -eu

fail() {
  echo "$1"
  exit 1
}

# Prints the report that a plan should have, counted from the two files alone, for bays that all
# have the given capacity. It exits with 1 if the plan is invalid.
recount() {
  awk -v bays="$3" -v capacity="$4" '
    NR == FNR { if ($0 !~ /^[0-9]+$/ || $1 >= bays) invalid = 1; bay_of[++placed] = $1; next }
    FNR == 1 { nets = $1; parts = $2; next }
    FNR <= nets + 1 {
      pins += NF - 1
      cost -= $1
      for (i = 2; i <= NF; i++) if (seen[bay_of[$i]] != FNR) { seen[bay_of[$i]] = FNR; cost += $1 }
      next
    }
    { load[bay_of[FNR - nets - 1]] += $1 }
    END {
      printf "parts %d, nets %d, pins %d\n", parts, nets, pins
      for (bay = 0; bay < bays; bay++) {
        printf "bay %d holds %d of %d\n", bay, load[bay], capacity
        if (load[bay] > capacity) invalid = 1
      }
      printf "wiring cost %d\n", cost
      exit invalid || placed != parts
    }' "$2" "$1"
}

# Takes an input, a number of bays, their capacity, the highest acceptable cost and the checksum of
# the plan that earlier releases gave. Each run should take a few seconds at most, so the time limit
# leaves room for a slow machine.
check() {
  timeout 60 "$PROGRAM" partition "$1" -k "$2" -c "$3" --threads 1 --out plan 2> report
  recount "$1" plan "$2" "$3" > expected || fail "$*: the plan is invalid"
  diff expected report
  [ "$(sed -n 's/^wiring cost //p' report)" -le "$4" ] || fail "$*: $(tail -n 1 report)"
  [ "$(cksum < plan | cut -d ' ' -f 1)" = "$5" ] || fail "$*: the seed's plan has changed"

  for threads in 2 3 4; do
    STET_CORES=$threads timeout 60 "$PROGRAM" partition -k "$2" -c "$3" < "$1" > again 2> report
    cmp plan again || fail "$*: the plan differs on $threads threads"
    diff expected report
  done
}

# Prints an even share of an input's weight among a number of bays, rounded up.
even_share() {
  awk -v bays="$2" 'NR == 1 { nets = $1 } NR > nets + 1 { total += $1 }
    END { printf "%d\n", (total + bays - 1) / bays }' "$1"
}

"$PROGRAM" generate --out million.hgr
STET_CORES=1 "$PROGRAM" generate | cmp - million.hgr
check million.hgr 16 $(($(even_share million.hgr 16) * 103 / 100)) 40000 886079969

# With many bays, clusters fill up early, and some buses reach too many bays to be estimated.
timeout 60 "$PROGRAM" partition million.hgr -k 256 --out plan 2> report
[ "$(cksum < plan | cut -d ' ' -f 1)" = 3324317241 ] || fail "the plan for 256 bays has changed"

# A large file is read in pieces, which mustn't mind comments or lose a mistake's line.
"$PROGRAM" partition million.hgr -k 3 --out plan 2> expected
sed '5000s/$/ % a comment/; 900000s/^/  /' million.hgr > untidy.hgr
"$PROGRAM" partition untidy.hgr -k 3 2> report | cmp - plan
diff expected report

code=0
sed '700000s/$/ 1000001/' million.hgr > damaged.hgr
"$PROGRAM" partition damaged.hgr -k 3 --out none 2> report || code=$?
[ "$code" = 2 ] && [ ! -e none ] && grep -q 'line 700000: parts are numbered' report ||
  fail "expected a mistake on line 700000"

# With no room to spare, rebalancing has work to do as well.
"$PROGRAM" generate --parts 100000 --seed 2 --out small.hgr
check small.hgr 37 "$(even_share small.hgr 37)" 13500 674346882

code=0
"$PROGRAM" partition small.hgr -k 2 -c 1000 --out none 2> report || code=$?
[ "$code" = 1 ] && [ ! -e none ] && grep -q 'found no plan' report || fail "expected no plan"
