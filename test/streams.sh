#!/bin/sh
# Runs the built program, $PROGRAM, with what only a shell can give it: links and redirected streams.
set -eu
. "$(dirname "$0")/helpers.sh"

"$PROGRAM" generate --parts 200 --out original
"$PROGRAM" partition original -k 2 > expected 2> report
cp original parts
ln -s parts soft
ln parts hard

# Takes the rest of a command line, with its redirections, and prints the exit code.
exit_code() {
  code=0
  eval "\"\$PROGRAM\" $1" > printed 2> report || code=$?
  echo "$code"
}

# However the two are named, a plan never replaces its input, and may go anywhere else.
for input in parts soft hard '< parts' '< soft' '< hard' '/dev/stdin < parts'; do
  for out in parts ./parts soft hard; do
    run="partition -k 2 --out $out $input"
    [ "$(exit_code "$run")" = 2 ] || fail "$run: it wasn't refused"
    grep -qx 'bays: --out is the input file' report || fail "$run: $(cat report)"
    cmp original "$out" || fail "$run: the input has changed"
  done

  rm -f new
  cp original twin
  for out in new twin; do
    run="partition -k 2 --out $out $input"
    [ "$(exit_code "$run")" = 0 ] && cmp expected "$out" || fail "$run: $(cat report)"
  done

  run="partition -k 2 --out /dev/stdout $input"
  [ "$(exit_code "$run")" = 0 ] && cmp expected printed || fail "$run: $(cat report)"
done

# Nothing that's lost goes unnoticed, and only the report has the wiring cost.
for run in 'generate -n 5 >' 'partition parts -k 2 >' 'partition parts -k 2 --out new 2>'; do
  code=$(exit_code "$run /dev/full")
  [ "$code" = 3 ] || fail "$run /dev/full: it exited with $code"
done
