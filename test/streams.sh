#!/bin/sh
# Runs the built program, $PROGRAM, with what only a shell can give it: links and redirected streams.
set -eu

fail() {
  echo "$1"
  exit 1
}

"$PROGRAM" generate --parts 200 --out original

cp original parts
"$PROGRAM" partition -k 2 --out parts < parts 2> report || true
cmp original parts || fail "the plan replaced its input"
