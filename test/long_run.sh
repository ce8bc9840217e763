#!/bin/sh
# Runs the built program, $PROGRAM, for a million noisy slots, and checks the rules against nothing
# but the table that it prints.
set -eu

"$PROGRAM" --slots 1000000 --miss-rate 0.08 --reset-rate 0.01 --seed 7 | awk '
  function broken(rule) { print "slot " slots ": " rule ": " $0; failed = 1; exit 1 }

  BEGIN {
    split("boiler pump grinder panel", name)
    split("B P G N", letter)
    split("e t m w", drink)
    split("BPGN BPN BN PN", needs)
    slots = 0
    for (b = 1; b <= 4; b++) { spoke[letter[b]] = 1; agreeing[b] = 4 }
  }

  $1 ~ /^[0-9]+$/ {
    owner = slots % 4 + 1
    if ($1 != slots || $2 != name[owner]) broken("the slots are out of order")
    spoke[letter[owner]] = ($3 != "none")
    if ($3 != "none" && agreeing[owner] <= disagreeing[owner]) broken("sent without a majority")

    field = 4
    for (b = 1; b <= 4; b++) {
      if ($field == "restarting") { agreeing[b] = 0; field++; continue }
      list = $field
      split($(field + 1), vote, ":")
      agreeing[b] = vote[1] + 0
      disagreeing[b] = vote[2] + 0
      menu = $(field + 2)
      field += 3
      if (b == owner && $3 != "none" && $3 != list) broken("the frame is not the list")
      if (menu == "quiet") { quiet++; continue }

      for (d = 1; d <= 4; d++) {
        offered = (index(menu, drink[d]) > 0)
        listed = 1
        for (i = 1; i <= length(needs[d]); i++) {
          needed = substr(needs[d], i, 1)
          if (!index(list, needed)) listed = 0
          if (offered && !spoke[needed]) broken("a drink counts on a silent board")
        }
        if (offered != listed) broken("the drinks do not match the list")
      }
    }
    slots++
  }

  END {
    if (failed) exit 1
    if (slots != 1000000 || quiet == 0) { print slots " slots, " quiet + 0 " quiet"; exit 1 }
  }
'
