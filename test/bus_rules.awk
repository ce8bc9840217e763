# Checks who sends, and which drinks are offered and started, in a run with no --cold and no timed
# order. Load it after read_table.awk.

BEGIN {
  spoke = "BPGN"  # the boards that sent a frame in their last slot
  for (b = 1; b <= 4; b++) had_majority[b] = 1
}

function check_menu(b,    drink, is_offered) {
  for (drink in needs) {
    is_offered = index(menu[b], drink) > 0
    if (is_offered && !has_boards_for(spoke, drink)) broken("a drink counts on a silent board")
    if (is_offered != has_boards_for(list[b], drink)) broken("the drinks do not match the list")
  }
}

is_row {
  if (slot != rows++ || owner != slot % 4 + 1) broken("the slots are out of order")
  is_sent = frame != "none"
  if (is_sent && !had_majority[owner]) broken("sent without a majority")
  if (is_sent && frame != list[owner]) broken("the frame is not the list")
  spoke = substr(spoke, 1, owner - 1) (is_sent ? letter[owner] : "-") substr(spoke, owner + 1)

  for (b = 1; b <= 4; b++) {
    had_majority[b] = agreeing[b] > disagreeing[b]
    if (menu[b] != "quiet") check_menu(b)
  }
}

$3 == "starts" {
  started = noted_drink()
  if (!has_boards_for(list[panel], started)) broken("started a drink whose board is not listed")
  if (!has_boards_for(spoke, started)) broken("started a drink that counts on a silent board")
}
