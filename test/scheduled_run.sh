#!/bin/sh
# Runs the built program, $PROGRAM, with faults and orders that this script chooses, so model.awk
# works out the whole table without taking anything from it.
set -eu
. "$(dirname "$0")/common.sh"

# Prints overlapping spells in no order, and an order for each slot.
events() {
  draw "$1" '
    function spell(option, longest,    first) {
      first = below(2000)
      printf "%s %s@%d-%d ", option, boards[1 + below(8)], first, first + below(longest)
    }

    BEGIN {
      split("boiler pump grinder panel boiler,pump pump,panel panel,grinder,boiler all", boards)
      for (i = 0; i < 150; i++) spell("--miss", 4)
      for (i = 0; i < 50; i++) spell("--reset", 6)
      for (slot = 0; slot < 2000; slot++) printf "--order %s@%d ", any_drink(), slot
    }
  '
}

for seed in 1 2 3; do
  for start in "" --cold; do
    echo "seed $seed $start"
    run_against_model 2000 $start $(events "$seed")
    expect_notes starts ': missing' 'off the bus' 'goes quiet' 'stays quiet' joins misses reset
  done
done
