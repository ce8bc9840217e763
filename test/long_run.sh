#!/bin/sh
# Runs the built program, $PROGRAM, for a million noisy slots. model.awk works out every list, count
# and answer from the faults. Then the rules are checked against nothing but the printed table.
set -eu
. "$(dirname "$0")/common.sh"

# Orders each drink in each of 100 slots, which fall all through the run and are out of order.
orders=$(awk 'BEGIN {
  for (i = 1; i <= 100; i++) {
    slot = i * 370003 % 1000000
    printf "--order water@%d --order espresso@%d ", slot, slot
    printf "--order milk@%d --order tea@%d ", slot, slot
  }
}')

run_against_model 1000000 --miss-rate 0.08 --reset-rate 0.01 --seed 7 $orders
check_table bus_rules.awk

expect_notes starts 'refuses.*missing' 'refuses.*off the bus'
grep -q ':[0-9] quiet' table || fail "no board was ever quiet"
[ "$(grep -cE 'starts|refuses' table)" -eq 400 ] || fail "the orders don't have an answer each"
