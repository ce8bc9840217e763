#!/bin/sh
# Runs the built program, $PROGRAM, with faults and orders that this script chooses, so model.awk
# works out the whole table without taking anything from it.
set -eu

# Prints overlapping spells in no order, and an order for each slot.
events() {
  awk -v state="$1" '
    function below(limit) { state = state * 16807 % 2147483647; return state % limit }

    function spell(option, longest,    first) {
      first = below(2000)
      printf "%s %s@%d-%d ", option, boards[1 + below(8)], first, first + below(longest)
    }

    BEGIN {
      split("boiler pump grinder panel boiler,pump pump,panel panel,grinder,boiler all", boards)
      split("espresso tea milk water", drink)
      for (i = 0; i < 150; i++) spell("--miss", 4)
      for (i = 0; i < 50; i++) spell("--reset", 6)
      for (slot = 0; slot < 2000; slot++) printf "--order %s@%d ", drink[1 + below(4)], slot
    }
  '
}

for seed in 1 2 3; do
  for start in "" --cold; do
    options="$start $(events "$seed")"
    "$PROGRAM" --slots 2000 $options > table
    awk -v options="$options" -f "$(dirname "$0")/model.awk" table > checked
    [ "$(grep -vc '\*' checked)" -eq 2000 ] || { echo "seed $seed: slots are missing"; exit 1; }
    for note in starts ': missing' 'off the bus' 'goes quiet' 'stays quiet' joins misses reset; do
      grep -q "$note" checked || { echo "seed $seed: no line says '$note'"; exit 1; }
    done
  done
done
