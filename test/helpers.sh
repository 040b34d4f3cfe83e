# What the scripts in this folder share.

fail() {
  echo "$1"
  exit 1
}

# An optimized build takes a few seconds at most for any run here. The limit leaves room for a slow
# machine, or for the quick build that's tested without --thorough.
bays() {
  timeout 30 "$PROGRAM" "$@"
}

# Prints the report that a plan should have, counted from the two files alone, for bays that all
# have the given capacity. It exits with 1 if the plan is invalid.
recount() {
  awk -v bays="$3" -v capacity="$4" '
    NR == FNR { if ($0 !~ /^[0-9]+$/ || $1 >= bays) invalid = 1; bay_of[++placed] = $1; next }
    FNR == 1 { nets = $1; parts = $2; next }
    FNR <= nets + 1 {
      pins += NF - 1
      cost -= $1
      for (i = 2; i <= NF; i++) if (seen[bay_of[$i]] != FNR) { seen[bay_of[$i]] = FNR; cost += $1 }
      next
    }
    { load[bay_of[FNR - nets - 1]] += $1 }
    END {
      printf "parts %d, nets %d, pins %d\n", parts, nets, pins
      for (bay = 0; bay < bays; bay++) {
        printf "bay %d holds %.0f of %.0f\n", bay, load[bay], capacity
        if (load[bay] > capacity) invalid = 1
      }
      printf "wiring cost %.0f\n", cost
      exit invalid || placed != parts
    }' "$2" "$1"
}

# Prints an even share of an input's weight among a number of bays, rounded up.
even_share() {
  awk -v bays="$2" 'NR == 1 { nets = $1 } NR > nets + 1 { total += $1 }
    END { printf "%.0f\n", int((total + bays - 1) / bays) }' "$1"
}

cost_in() {
  sed -n 's/^wiring cost //p' "$1"
}

# Takes an input and an awk expression, and prints the input with that as the weight of each `part`.
# Parts are numbered from 1, and $1 is the weight that it had.
reweighed() {
  awk 'NR == 1 { last = $1 + 1 } NR > last { part = NR - last; $1 = sprintf("%.0f", '"$2"') }
    1' "$1"
}
