#!/bin/sh
# Runs the built program, $PROGRAM, on shapes whose work could grow much faster than their size.
set -eu
. "$(dirname "$0")/helpers.sh"

# Prints a chain of a million parts. It takes an awk expression for the weight of each `part`.
chain() {
  awk 'BEGIN { print 999999, 1000000, 11
    for (part = 1; part < 1000000; part++) print 1, part, part + 1
    for (part = 0; part < 1000000; part++) printf "%d\n", '"$1"' }'
}

# Takes such an expression, and the checksum of the plan that earlier releases gave for two bays.
check_trades() {
  chain "$1" > alike.hgr
  share=$(even_share alike.hgr 2)
  bays partition alike.hgr -k 2 -c "$share" --out plan 2> report || fail "$1: it exited with $?"
  recount alike.hgr plan 2 "$share" > expected || fail "$1: the plan is invalid"
  diff expected report
  [ "$(cksum < plan | cut -d ' ' -f 1)" = "$2" ] || fail "$1: the seed's plan has changed"
}

# With no room to spare, heavy parts that differ very little need very many trades. That takes
# seconds whether there are two weights, a range of them, or many sizes with two weights each.
check_trades '1000000000 - int(part / 500000)' 943234173
check_trades '900000000 + int(part / 100)' 3602001932
check_trades '100000 * (1 + part % 9999) + int(part / 500000)' 3779969898

# Prints a hub that's wired to each of 19,999 other parts, and is on many buses with this many more.
hub() {
  awk -v others="$1" 'BEGIN { buses = 1600000 / others; print 19999 + buses, 20000, 11
    for (part = 2; part <= 20000; part++) print 1, 1, part
    for (bus = 0; bus < buses; bus++) {
      printf "1 1"
      for (pin = 0; pin < others; pin++) printf " %d", 2 + (bus + pin) % 19999
      print ""
    }
    for (part = 1; part <= 20000; part++) print 1 }'
}

# A hub's time doesn't grow with its nets times the bays, whether those nets are small or large.
for others in 10 16; do
  hub $others > hub.hgr
  for count in 100 20000; do
    bays partition hub.hgr -k $count -c $((20000 / count)) --out plan 2> report ||
      fail "hub $others in $count bays: it exited with $?"
    recount hub.hgr plan $count $((20000 / count)) > expected || fail "a hub's plan is invalid"
    diff expected report
  done
done
