# Reads the command's table for the checks that go by nothing else, which are loaded after it. They
# share nothing with model.awk, so that one slip can't mislead both.
#
# Each row sets `slot`, `owner` and `frame`. For each board, numbered from 1, it also sets `list`,
# `agreeing`, `disagreeing` and `menu`, which are empty or 0 while that board is restarting.

BEGIN {
  split("boiler pump grinder panel", name)
  split("B P G N", letter)
  for (b = 1; b <= 4; b++) number[name[b]] = b
  panel = number["panel"]
  needs["e"] = "BPGN"; needs["t"] = "BPN"; needs["m"] = "BN"; needs["w"] = "PN"
}

function broken(rule) { print "slot " slot ": " rule ": " $0; exit 1 }

# A drink goes by its first letter.
function is_needed(b, drink) { return index(needs[drink], letter[b]) > 0 }

# Returns whether these letters include every board that the drink needs.
function has_boards_for(letters, drink,    i) {
  for (i = 1; i <= length(needs[drink]); i++) {
    if (!index(letters, substr(needs[drink], i, 1))) return 0
  }
  return 1
}

# Returns the drink of a note such as "* panel starts tea".
function noted_drink() { return substr($4, 1, 1) }

function read_row(    field, b, vote) {
  slot = $1; owner = number[$2]; frame = $3
  field = 4
  for (b = 1; b <= 4; b++) {
    if ($field == "restarting") {
      list[b] = menu[b] = ""
      agreeing[b] = disagreeing[b] = 0
      field++
    } else {
      split($(field + 1), vote, ":")
      list[b] = $field; menu[b] = $(field + 2)
      agreeing[b] = vote[1] + 0; disagreeing[b] = vote[2] + 0
      field += 3
    }
  }
}

{ is_row = $1 ~ /^[0-9]+$/ }
is_row { read_row() }
