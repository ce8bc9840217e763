#!/bin/sh
# Runs the built program, $PROGRAM, for long noisy runs with timed orders, with and without the stop
# button. model.awk works out every line from the faults. Then the drinks' safety is checked against
# nothing but the printed table.
set -eu
. "$(dirname "$0")/common.sh"

slots=100000

# Orders in no order, of which one in five takes no time.
orders=$(draw 1 'BEGIN {
  for (i = 0; i < 15000; i++) {
    rounds = below(5)
    printf "--order %s@%d%s\n", any_drink(), below(slots), rounds ? "+" rounds : ""
  }
}' -v slots=$slots)

# Presses of the stop button in no order, some of them in the same slot.
presses=$(draw 2 'BEGIN {
  for (i = 0; i < 10000; i++) print "--stop", below(slots)
}' -v slots=$slots)

# Prints the table without its notes on drinks, and with every drink in lower case.
without_drinks() {
  grep -vE 'starts|refuses|begins|stops|ends|serves|delays|^Timed|^$' |
    sed 's/+[etmw]/  /' | tr ETMW etmw
}

check_run() {
  noise=$1 events=$2
  run_against_model $slots $noise $events
  expect_notes begins ends serves 'busy with' 'pump refuses' 'stops.*missing' 'stops.*off the'

  # Drinks and the button change no list, count, vote or random fault.
  "$PROGRAM" --slots $slots $noise | without_drinks > plain
  without_drinks < table | cmp - plain

  awk '
    function broken(rule) { print "slot " slot ": " rule ": " $0; exit 1 }

    BEGIN {
      split("boiler pump grinder panel", name)
      split("B P G N", letter)
      needs["E"] = "BPGN"; needs["T"] = "BPN"; needs["M"] = "BN"; needs["W"] = "PN"
      cup = 0
    }

    # A drink ordered after the button goes in a new cup, while a board may still be filling
    # the old one.
    $1 ~ /^[0-9]+$/ {
      slot = $1
      named = toupper(substr($3, 6))
      if (named != "") frames++
      field = 4
      for (b = 1; b <= 4; b++) {
        making = ""
        if ($field == "restarting") field++
        else {
          list = $field
          if (match($(field + 2), /[ETMW]/)) making = substr($(field + 2), RSTART, 1)
          field += 3
        }

        is_needed = named != "" && index(needs[named], letter[b])
        if (is_needed && making != named) over[slot + 3, named, cup] = 1
        if (b == 4 || !was_making[b]) filling[b] = cup
        was_making[b] = making != ""
        if (making == "") continue
        if ((slot, making, filling[b]) in over) {
          broken("a drink outlived a stop or a failure to begin it")
        }
        for (i = 1; i <= length(needs[making]); i++) {
          if (!index(list, substr(needs[making], i, 1))) broken("a drink lacks a board")
        }
        worked[b]++
      }
    }

    $3 == "stops" {
      stopped = toupper(substr($4, 1, 1))
      for (b = 1; b <= 4; b++) if ($2 == name[b]) over[slot + 3, stopped, filling[b]] = 1
    }

    /stop button/ { cup++ }
    $3 == "begins" { for (b = 1; b <= 3; b++) if ($2 == name[b]) worked[b] = 1 }

    $3 == "serves" {
      if (cup != ordered_cup) broken("served a drink that the button stopped")
      for (b = 1; b <= 3; b++) {
        if (!index(needs[toupper(substr($4, 1, 1))], letter[b])) continue
        if (!frames || worked[b] != 4 * frames) broken("served without " name[b] " all the way")
      }
    }

    $3 == "starts" { ordered_cup = cup; frames = 0; for (b = 1; b <= 3; b++) worked[b] = 0 }
  ' table
}

for rates in "--miss-rate 0.02 --reset-rate 0.005" "--miss-rate 0.1 --reset-rate 0.01 --seed 2"; do
  echo "$rates"
  check_run "$rates" "$orders"
  check_run "$rates" "$orders $presses"
  expect_notes 'stop button' delays
done
