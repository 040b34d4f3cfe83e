# What the scripts in this folder share. A script calls `partition`, and then says what it expects
# of that run.

fail() {
  echo "$1"
  exit 1
}

# An optimized build takes a few seconds at most for any run here. The limit leaves room for a slow
# machine. The quick build that's tested without --thorough may need its script to be run alone, by
# --only. A run that's out of time exits with 124.
bays() {
  timeout 30 "$PROGRAM" "$@"
}

# partition INPUT OPTION...
# Expects a plan, and leaves it in `plan` and its report in `report`. It notes the command line for
# the functions below, which only know of one capacity for all the bays.
partition() {
  run=$* run_input=$1 run_bays= run_capacity= run_fixed= run_from= run_max_moves=
  bays partition "$@" --out plan 2> report || fail "$run: it exited with $?"
  while [ $# -gt 1 ]; do
    case $1 in
      -k) run_bays=$2 ;;
      -c) run_capacity=$2 ;;
      --fixed) run_fixed=$2 ;;
      --from) run_from=$2 ;;
      --max-moves) run_max_moves=$2 ;;
    esac
    shift
  done
}

# Expects the plan to be all that the options asked for, and the report to match a fresh count.
expect_valid_plan() {
  recount "$run_input" "$run_bays" "${run_capacity:-$(capacity_for "$run_input" "$run_bays")}" \
    > recounted || fail "$run: the plan is invalid"
  [ -z "$run_fixed" ] || [ "$(differences "$run_fixed")" = 0 ] ||
    fail "$run: a fixed part is out of its bay"
  if [ -n "$run_from" ]; then
    moved=$(differences "$run_from")
    [ -z "$run_max_moves" ] || [ "$moved" -le "$run_max_moves" ] || fail "$run: $moved parts moved"
    echo "parts moved $moved" >> recounted
  fi

  diff recounted report || fail "$run: the report is wrong"
}

# expect_cost_at_most COST
expect_cost_at_most() {
  [ "$(cost_in report)" -le "$1" ] || fail "$run: it costs $(cost_in report), which is over $1"
}

# expect_checksum CHECKSUM
# A seed keeps its plan, so this is the checksum of the plan that earlier releases gave.
expect_checksum() {
  [ "$(cksum < plan | cut -d ' ' -f 1)" = "$1" ] || fail "$run: the plan is now $(cksum < plan)"
}

# expect_same_on_threads 'COUNT...' ['COMMAND LINE']
# Repeats the run on each number of threads, and expects the same plan and report. It may be given
# another way to ask for that plan, such as with the input redirected.
expect_same_on_threads() {
  for threads in $1; do
    (export STET_CORES=$threads; eval "bays partition ${2:-$run}") > plan_again 2> report_again ||
      fail "$run: it exited with $? on $threads threads"
    cmp plan plan_again && diff report report_again || fail "$run: it differs on $threads threads"
  done
}

# recount INPUT BAYS CAPACITY
# Prints the report that `plan` should have, counted from the two files alone. It exits with 1 if
# the plan is invalid.
recount() {
  awk -v bays="$2" -v capacity="$3" '
    NR == FNR { if ($0 !~ /^[0-9]+$/ || $1 >= bays) invalid = 1; bay_of[++placed] = $1; next }
    FNR == 1 { nets = $1; parts = $2; next }
    FNR <= nets + 1 {
      pins += NF - 1
      cost -= $1
      for (i = 2; i <= NF; i++) if (seen[bay_of[$i]] != FNR) { seen[bay_of[$i]] = FNR; cost += $1 }
      next
    }
    { load[bay_of[FNR - nets - 1]] += $1 }
    END {
      printf "parts %d, nets %d, pins %d\n", parts, nets, pins
      for (bay = 0; bay < bays; bay++) {
        printf "bay %d holds %.0f of %.0f\n", bay, load[bay], capacity
        if (load[bay] > capacity) invalid = 1
      }
      printf "wiring cost %.0f\n", cost
      exit invalid || placed != parts
    }' plan "$1"
}

# differences FILE
# Prints how many parts `plan` has in another bay than this file of bays gives them.
differences() {
  paste plan "$1" | awk '$2 != -1 && $1 != $2 { count++ } END { print count + 0 }'
}

# cost_in REPORT
cost_in() {
  sed -n 's/^wiring cost //p' "$1"
}

# capacity_for INPUT BAYS [SLACK]
# Prints an even share of the weight, rounded up, plus this percentage of it, or else the default.
capacity_for() {
  even_share=$(awk -v bays="$2" 'NR == 1 { nets = $1 } NR > nets + 1 { total += $1 }
    END { printf "%.0f\n", int((total + bays - 1) / bays) }' "$1")
  echo $((even_share * (100 + ${3:-3}) / 100))
}

# reweighed INPUT EXPRESSION
# Prints the input with this awk expression as the weight of each `part`. Parts are numbered from 1,
# and $1 is the weight that it had.
reweighed() {
  awk 'NR == 1 { last = $1 + 1 } NR > last { part = NR - last; $1 = sprintf("%.0f", '"$2"') }
    1' "$1"
}

# chain CODE [BUSES]
# Prints a chain of a million parts, which are all on this many more nets too. Every weight is 1,
# and the code is the header's, which says which of them are written. It may be empty.
chain() {
  awk -v code="$1" -v buses="${2:-0}" 'BEGIN {
    parts = 1000000
    weight = code % 10 == 1 ? "1 " : ""
    print parts - 1 + buses, parts (code == "" ? "" : " " code)
    for (part = 1; part < parts; part++) print weight part, part + 1
    for (bus = 0; bus < buses; bus++) {
      printf "%s1", weight
      for (part = 2; part <= parts; part++) printf " %d", part
      print ""
    }
    if (code + 0 >= 10) for (part = 1; part <= parts; part++) print 1
  }'
}
