#!/bin/sh
# Runs the built program, $PROGRAM, for long noisy runs with timed orders, with and without the stop
# button. model.awk works out every line from the faults. Then the drinks' safety is checked against
# nothing but the printed table.
set -eu
. "$(dirname "$0")/common.sh"

slots=100000

# Orders in no order, of which one in five takes no time.
orders=$(draw 1 'BEGIN {
  for (i = 0; i < 15000; i++) {
    rounds = below(5)
    printf "--order %s@%d%s\n", any_drink(), below(slots), rounds ? "+" rounds : ""
  }
}' -v slots=$slots)

# Presses of the stop button in no order, some of them in the same slot.
presses=$(draw 2 'BEGIN {
  for (i = 0; i < 10000; i++) print "--stop", below(slots)
}' -v slots=$slots)

# Prints the table without its notes on drinks, and with every drink in lower case.
without_drinks() {
  grep -vE 'starts|refuses|begins|stops|ends|serves|delays|^Timed|^$' |
    sed 's/+[etmw]/  /' | tr ETMW etmw
}

check_run() {
  noise=$1 events=$2
  run_against_model $slots $noise $events
  check_table drink_rules.awk
  expect_notes begins ends serves 'busy with' 'pump refuses' 'stops.*missing' 'stops.*off the'

  # Drinks and the button change no list, count, vote or random fault.
  "$PROGRAM" --slots $slots $noise | without_drinks > plain
  without_drinks < table | cmp - plain
}

for rates in "--miss-rate 0.02 --reset-rate 0.005" "--miss-rate 0.1 --reset-rate 0.01 --seed 2"; do
  echo "$rates"
  check_run "$rates" "$orders"
  check_run "$rates" "$orders $presses"
  expect_notes 'stop button' delays
done
