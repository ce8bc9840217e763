# Checks that timed drinks stop in time, and are served only when they're whole. Load it after
# read_table.awk.
#
# A drink ordered after the button goes in a new `cup`, while a board may still be `filling` the old
# one. `over` has the slot by which a drink in a cup must have stopped everywhere.

BEGIN { cup = 0 }

function check_board(b, named,    making) {
  making = match(menu[b], /[ETMW]/) ? tolower(substr(menu[b], RSTART, 1)) : ""
  if (named != "" && is_needed(b, named) && making != named) over[slot + 3, named, cup] = 1
  if (b == panel || !was_making[b]) filling[b] = cup
  was_making[b] = making != ""
  if (making == "") return

  if ((slot, making, filling[b]) in over) broken("a drink outlived a stop or a failure to begin it")
  if (!has_boards_for(list[b], making)) broken("a drink lacks a board")
  worked[b]++
}

is_row {
  named = substr(frame, 6)
  if (named != "") frames++
  for (b = 1; b <= 4; b++) check_board(b, named)
}

$3 == "starts" { ordered_cup = cup; frames = 0; for (b = 1; b < panel; b++) worked[b] = 0 }
$3 == "begins" { worked[number[$2]] = 1 }
$3 == "stops" { over[slot + 3, noted_drink(), filling[number[$2]]] = 1 }
/stop button/ { cup++ }

$3 == "serves" {
  if (cup != ordered_cup) broken("served a drink that the button stopped")
  for (b = 1; b < panel; b++) {
    if (!is_needed(b, noted_drink())) continue
    if (!frames || worked[b] != 4 * frames) broken("served without " name[b] " all the way")
  }
}
