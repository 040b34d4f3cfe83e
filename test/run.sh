#!/bin/sh
# Tries the built program, $PROGRAM, with real files and pipes. It runs in an empty folder.
set -eu

"$PROGRAM" generate --parts 50000 --out parts.hgr
STET_CORES=1 "$PROGRAM" generate --parts 50000 | cmp - parts.hgr
