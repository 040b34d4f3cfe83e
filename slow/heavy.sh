#!/bin/sh
# Runs test/heavy.sh on seeds 1 to 10. Start it in an empty folder, with the built program's path
# in $PROGRAM.
exec "$(dirname "$0")/../test/heavy.sh" 2 3 4 5 6 7 8 9 10
