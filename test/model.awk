# A plain model of the boards, written from SPEC.md, README.md and NOTES.md. It works out every line
# of the command's table from the faults and orders, and fails at the first slot that differs.
#
# Set `options_file` to a file of the command's options, with a word on each line. If they ask for
# random faults, it has to take the faults from the table's own notes.

BEGIN {
  split("boiler pump grinder panel", name)
  split("B P G N", letter)
  split("espresso tea milk water", drink)
  needs["espresso"] = "BPGN"; needs["tea"] = "BP-N"; needs["milk"] = "B--N"; needs["water"] = "-P-N"
  for (b = 1; b <= 4; b++) { number[name[b]] = b; start(b, "member", "BPGN"); agreeing[b] = 5 - b }

  while ((getline line < options_file) > 0) word[++words] = line
  for (w = 1; w <= words; w++) {
    if (word[w] == "--cold") for (b = 1; b <= 4; b++) start(b, "restarting", "----")
    if (word[w] == "--miss") schedule(misses, word[w + 1])
    if (word[w] == "--reset") schedule(resets, word[w + 1])
    if (word[w] == "--miss-rate" || word[w] == "--reset-rate") noisy = 1
    if (word[w] == "--stop") presses[word[w + 1]] = 1
    if (word[w] == "--order") {
      split(word[w + 1], part, "@")
      if (split(part[2], timing, "+") == 2) has_timed_order = 1
      orders[timing[1]] = orders[timing[1]] " " part[1] "+" (timing[2] + 0)
    }
  }
  slot = 0
}

function schedule(spells, spell,    part, boards, count, ends, last, s, i) {
  split(spell, part, "@")
  count = split(part[1] == "all" ? "boiler,pump,grinder,panel" : part[1], boards, ",")
  last = split(part[2], ends, "-")
  for (s = ends[1] + 0; s <= ends[last] + 0; s++) {
    for (i = 1; i <= count; i++) spells[s, number[boards[i]]] = 1
  }
}

function start(b, new_mode, new_list) {
  mode[b] = new_mode; list[b] = new_list; agreeing[b] = 1; disagreeing[b] = 0
}

function has(boards, b) { return substr(boards, b, 1) != "-" }
function mark(boards, b, text) { return substr(boards, 1, b - 1) text substr(boards, b + 1) }
function note(text) { notes = notes "      * " text "\n" }

# Returns the frame that the owner sends, and notes any change of its standing in `vote_note`.
function take_slot(owner,    vote, was) {
  was = mode[owner]
  vote = ": " agreeing[owner] " agreeing, " disagreeing[owner] " disagreeing"
  if (was != "restarting" && agreeing[owner] > disagreeing[owner]) {
    if (was == "quiet") vote_note = " joins" vote
    start(owner, "member", mark(list[owner], owner, letter[owner]))
    return list[owner]
  }

  if (was != "restarting") vote_note = (was == "member" ? " goes quiet" : " stays quiet") vote
  start(owner, "quiet", "----")
  return "none"
}

# Returns whether a listener that has only agreed with a board on its own hears from the other two.
function hears_a_pair(b, owner, frame,    first, last) {
  first = b % 4 + 1; last = owner % 4 + 1
  return mode[b] == "quiet" && owner == first % 4 + 1 && agreeing[b] == 2 &&
    list[b] == mark("----", first, letter[first]) &&
    frame == mark(mark("----", owner, letter[owner]), last, letter[last])
}

function hear(b, owner, frame,    later) {
  list[b] = mark(list[b], owner, "-")
  if (frame == "none") return
  if (mode[b] == "quiet" && agreeing[b] + disagreeing[b] == 1) {
    for (later = owner % 4 + 1; later != b; later = later % 4 + 1) {
      list[b] = mark(list[b], later, substr(frame, later, 1))
    }
  }

  if (hears_a_pair(b, owner, frame)) { list[b] = frame; disagreeing[b]++ }
  else if (frame == mark(list[b], owner, letter[owner])) { list[b] = frame; agreeing[b]++ }
  else disagreeing[b]++
}

# Returns the names of the boards that the drink needs and the list lacks.
function missing(boards, wanted,    b, names) {
  for (b = 1; b <= 4; b++) {
    if (has(needs[wanted], b) && !has(boards, b)) names = names (names == "" ? "" : ", ") name[b]
  }
  return names
}

function menu(boards,    d, text) {
  if (!(boards in menus)) {
    for (d = 1; d <= 4; d++) {
      text = text (missing(boards, drink[d]) == "" ? substr(drink[d], 1, 1) : "-")
    }
    menus[boards] = text
  }
  return menus[boards]
}

function cell(b,    drinks, initial) {
  if (mode[b] == "restarting") return "restarting"
  drinks = mode[b] == "quiet" ? "quiet" : menu(list[b])
  initial = substr(making[b], 1, 1)
  if (initial != "") sub(initial, toupper(initial), drinks)
  return list[b] " " agreeing[b] ":" disagreeing[b] " " drinks
}

# Returns why the board can't make the drink, or nothing if it can.
function obstacle(b, wanted) {
  if (mode[b] != "member") return "it's off the bus"
  return missing(list[b], wanted) == "" ? "" : "missing " missing(list[b], wanted)
}

# An order that takes no time has 0 rounds. For any other, this works out the slot of the panel's
# first frame that won't name the drink.
function answer(wanted, rounds,    reason) {
  reason = obstacle(4, wanted)
  if (reason == "" && making[4] != "") reason = "busy with " making[4]
  if (reason == "" && !rounds && last_named != "") reason = "busy with " last_named
  if (reason != "") {
    if (rounds) refused++
    return "refuses " wanted ": " reason
  }

  if (rounds) {
    making[4] = wanted
    for (closing_slot = slot + 1; closing_slot % 4 != 3; closing_slot++) continue
    closing_slot += 4 * rounds
  }
  return "starts " wanted
}

# Returns the drink that the panel names in its slot. A new drink is put off by a round if this
# frame has to end one that the button stopped, which is then left in `ending`.
function name_drink(frame,    is_put_off) {
  is_put_off = left_running != "" && obstacle(4, left_running) == ""
  if (is_put_off) { closing_slot += 4; ending = left_running }
  left_running = ""
  return frame == "none" || is_put_off || (slot in presses) || slot >= closing_slot ? "" : making[4]
}

# Notes what the board does about a drink. `named` is the drink in the slot's frame, if any.
function tend_drink(b, heard_panel, named,    current) {
  current = making[b]
  if (current != "" && obstacle(b, current) != "") {
    note(name[b] " stops " current ": " obstacle(b, current))
    making[b] = ""
    if (b == 4) stopped++
  } else if (b == 4 && current != "" && (slot in presses)) {
    note("panel stops " current ": stop button")
    making[b] = ""
    stopped++
    left_running = last_named
  } else if (b == 4 && current != "" && ending != "") {
    note("panel delays " current ": ending " ending " first")
  } else if (b == 4) {
    if (current == "" || slot != closing_slot + 3) return
    note("panel serves " current)
    making[b] = ""
    served++
  } else if (heard_panel && current != "" && named == "") {
    note(name[b] " ends " current)
    making[b] = ""
  } else if (heard_panel && current == "" && named != "") {
    if (mode[b] != "member" || !has(needs[named], b)) return
    if (obstacle(b, named) != "") note(name[b] " refuses " named ": " obstacle(b, named))
    else { note(name[b] " begins " named); making[b] = named }
  }
}

function is_missed(b) {
  return noisy ? index(printed, "* " name[b] " misses") : ((slot, b) in misses)
}

function is_reset(b) {
  return noisy ? index(printed, "* " name[b] " is ") : ((slot, b) in resets)
}

# Runs the model for one slot, and returns the lines that the command should have printed.
function run_slot(    owner, frame, named, b, row, count, wanted, order, i) {
  owner = slot % 4 + 1
  notes = vote_note = ending = ""
  frame = is_reset(owner) ? "none" : take_slot(owner)
  if (owner == 4) named = last_named = name_drink(frame)

  for (b = 1; b <= 4; b++) {
    if (is_reset(b)) {
      if (mode[b] != "restarting") note(name[b] " is reset")
      else if (b == owner) note(name[b] " is down for its slot, and waits another round")
      start(b, "restarting", "----")
    } else if (b != owner && mode[b] != "restarting") {
      if (frame != "none" && is_missed(b)) note(name[b] " misses the frame")
      hear(b, owner, is_missed(b) ? "none" : frame)
    }
  }

  if (vote_note != "") note(name[owner] vote_note)
  for (b = 1; b <= 4; b++) tend_drink(b, owner == 4 && frame != "none" && !is_missed(b), named)
  row = sprintf("%" slot_width "d  %-9s%-7s%-16s%-16s%-16s%s\n", slot, name[owner],
    frame (named == "" ? "" : "+" substr(named, 1, 1)), cell(1), cell(2), cell(3), cell(4))

  count = (slot in orders) ? split(orders[slot], wanted) : 0
  for (i = 1; i <= count; i++) {
    split(wanted[i], order, "+")
    note("panel " answer(order[1], order[2] + 0))
  }
  return row notes
}

function summary() {
  if (!has_timed_order) return ""
  return sprintf("\nTimed orders: %d served, %d stopped, %d refused, %d unfinished\n",
    served, stopped, refused, making[4] != "")
}

function check_slot(is_last,    expected) {
  expected = run_slot()
  if (is_last) expected = expected summary()
  if (printed != expected) {
    printf "expected:\n%sbut got:\n%s", expected, printed > "/dev/stderr"
    failed = 1
    exit 1
  }

  printed = ""
  slot++
}

NR == 4 { slot_width = index($0, "slot") + 3; owner_column = index($0, "owner") }
NR <= 4 { next }
$0 == "" || $1 == "Timed" { printed = printed $0 "\n"; next }
$1 != "*" && index($0, $2) != owner_column {
  print "this row isn't under the titles: " $0 > "/dev/stderr"
  failed = 1
  exit 1
}
$1 != "*" && printed != "" { check_slot(0) }
{ printed = printed $0 "\n" }
END { if (!failed) check_slot(1) }
