#!/bin/sh
# Checks that tens of thousands of options add little to a long run of the built program, $PROGRAM.
# It goes by processor time, which other work on the machine hardly changes.
set -eu

# Times a quick run, and allows later runs twice as long, plus a second or two.
set_limit() {
  ("$PROGRAM" "$@" > /dev/null; times > used)
  limit=$(awk -F '[ms ]+' 'NR == 2 { print int(2 * (60 * ($1 + $3) + $2 + $4)) + 2 }' used)
}

# Runs this many slots, with the options in this file.
expect_quick() {
  options=$(cat "$2")
  (ulimit -t "$limit"; exec "$PROGRAM" -n "$1" $options > /dev/null) ||
    { echo "$1 slots with $2 failed, or took over $limit s"; exit 1; }
}

set_limit -n 2000000
seq -f '--order=tea@%.0f+2' 0 40 1999999 > regular_orders
expect_quick 2000000 regular_orders

"$PROGRAM" -n 2000000 --miss-rate 0.008 |
  awk '$1 != "*" { slot = $1 } $3 == "misses" { print "--miss=" $2 "@" slot }' > noted_misses
[ "$(wc -l < noted_misses)" -eq 46749 ] || { echo "the noted misses have changed"; exit 1; }
expect_quick 2000000 noted_misses

seq -f '--reset=pump@%.0f' 0 50 1999999 > regular_resets
expect_quick 2000000 regular_resets
