#!/bin/sh
# Tests the built program, $PROGRAM. It runs in an empty folder.
set -eu

expect_text() {
  grep -qF -- "$2" "$1" || { echo "expected '$2' in $1, but got: $(cat "$1")"; exit 1; }
}

"$PROGRAM" --help > out
expect_text out usage
expect_text out tea@5+3
expect_text out 'stop button'

"$PROGRAM" --cold --slots 8 > out
expect_text out '7  panel    BPGN   BPGN 4:0 etmw'
