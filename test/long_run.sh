#!/bin/sh
# Runs the built program, $PROGRAM, for a million noisy slots. model.awk works out every list, count
# and answer from the faults. Then the rules are checked against nothing but the printed table.
set -eu
. "$(dirname "$0")/common.sh"

# Orders each drink in each of 100 slots, which fall all through the run and are out of order.
orders=$(awk 'BEGIN {
  for (i = 1; i <= 100; i++) {
    slot = i * 370003 % 1000000
    printf "--order water@%d --order espresso@%d ", slot, slot
    printf "--order milk@%d --order tea@%d ", slot, slot
  }
}')

run_against_model 1000000 --miss-rate 0.08 --reset-rate 0.01 --seed 7 $orders
awk '
  function broken(rule) { print "slot " slots ": " rule ": " $0; failed = 1; exit 1 }

  BEGIN {
    split("boiler pump grinder panel", name)
    split("B P G N", letter)
    split("e t m w", drink)
    split("BPGN BPN BN PN", needs)
    slots = 0
    for (b = 1; b <= 4; b++) { spoke[letter[b]] = 1; agreeing[b] = 4 }
  }

  $1 ~ /^[0-9]+$/ {
    owner = slots % 4 + 1
    if ($1 != slots || $2 != name[owner]) broken("the slots are out of order")
    spoke[letter[owner]] = ($3 != "none")
    if ($3 != "none" && agreeing[owner] <= disagreeing[owner]) broken("sent without a majority")

    field = 4
    for (b = 1; b <= 4; b++) {
      if ($field == "restarting") { agreeing[b] = 0; field++; continue }
      list = $field
      split($(field + 1), vote, ":")
      agreeing[b] = vote[1] + 0
      disagreeing[b] = vote[2] + 0
      menu = $(field + 2)
      field += 3
      if (b == owner && $3 != "none" && $3 != list) broken("the frame is not the list")
      if (menu == "quiet") { quiet++; continue }

      for (d = 1; d <= 4; d++) {
        offered = (index(menu, drink[d]) > 0)
        listed = 1
        for (i = 1; i <= length(needs[d]); i++) {
          needed = substr(needs[d], i, 1)
          if (!index(list, needed)) listed = 0
          if (offered && !spoke[needed]) broken("a drink counts on a silent board")
        }
        if (offered != listed) broken("the drinks do not match the list")
      }
    }
    slots++
  }

  $3 == "starts" {
    d = index("etmw", substr($4, 1, 1))
    for (i = 1; i <= length(needs[d]); i++) {
      needed = substr(needs[d], i, 1)
      if (!index(list, needed)) broken("started a drink whose board is not on the list")
      if (!spoke[needed]) broken("started a drink that counts on a silent board")
    }
    started++
  }

  $3 == "refuses" { if ($5 == "missing") short++; else off_bus++ }

  END {
    if (failed) exit 1
    if (slots != 1000000 || quiet == 0) { print slots " slots, " quiet + 0 " quiet"; exit 1 }
    if (started + short + off_bus != 400 || !started || !short || !off_bus) {
      printf "orders: %d started, %d short of boards, %d off the bus\n", started, short, off_bus
      exit 1
    }
  }
' table
