#!/bin/sh
# Checks that tens of thousands of options add little to a long run of the built program, $PROGRAM.
# It goes by processor time, which other work on the machine hardly changes.
set -eu
. "$(dirname "$0")/common.sh"

# Times a quick run, and allows later runs twice as long, plus a second or two.
set_limit() {
  ("$PROGRAM" "$@" > /dev/null; times > used)
  limit=$(awk -F '[ms ]+' 'NR == 2 { print int(2 * (60 * ($1 + $3) + $2 + $4)) + 2 }' used)
}

# Runs this many slots, with the options in this file.
expect_quick() {
  options=$(cat "$2")
  (ulimit -t "$limit"; exec "$PROGRAM" -n "$1" $options > /dev/null) ||
    fail "$1 slots with $2 failed, or took over $limit s"
}

set_limit -n 2000000
seq -f '--order=tea@%.0f+2' 0 40 1999999 > regular_orders
expect_quick 2000000 regular_orders

"$PROGRAM" -n 2000000 --miss-rate 0.008 |
  awk '$1 != "*" { slot = $1 } $3 == "misses" { print "--miss=" $2 "@" slot }' > noted_misses
[ "$(wc -l < noted_misses)" -eq 46749 ] || fail "the noted misses have changed"
expect_quick 2000000 noted_misses

seq -f '--reset=pump@%.0f' 0 50 1999999 > regular_resets
expect_quick 2000000 regular_resets

# Prints 40,000 of one option for 500,000 slots. Their ranges are short, overlap widely or run far
# past the last slot.
draw_options() {
  draw 1 '
    function first_slot(i) {
      if (arrangement == "rising") return 12 * i
      if (arrangement == "falling") return 499999 - 12 * i
      return arrangement == "together" ? 250000 : below(500000)
    }

    function value(slot,    kind) {
      kind = below(3)
      if (option == "stop") return slot
      if (option == "order") return any_drink() "@" slot (kind ? "+" kind : "")
      return boards[1 + below(5)] "@" slot "-" \
        (kind ? slot + below(kind == 1 ? 4 : 500000) : "9223372036854775807")
    }

    BEGIN {
      split("boiler pump grinder panel all", boards)
      for (i = 0; i < 40000; i++) print "--" option "=" value(first_slot(i))
    }
  ' -v option="$1" -v arrangement="$2"
}

set_limit -n 500000
for option in miss reset order stop; do
  for arrangement in rising falling shuffled together; do
    draw_options $option $arrangement > "${option}_$arrangement"
    expect_quick 500000 "${option}_$arrangement"
  done
done
