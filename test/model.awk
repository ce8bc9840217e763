# A plain model of the boards, written from SPEC.md and NOTES.md. It works out every line of the
# command's table from the faults and orders, and passes each slot on only if it matches.
#
#   options  the command's options, of which it reads --cold, --miss, --reset and --order
#   noisy    1 if the faults are random, so that it has to take them from the table's own notes

BEGIN {
  split("boiler pump grinder panel", name)
  split("B P G N", letter)
  split("espresso tea milk water", drink)
  needs["espresso"] = "BPGN"; needs["tea"] = "BP-N"; needs["milk"] = "B--N"; needs["water"] = "-P-N"
  for (b = 1; b <= 4; b++) { number[name[b]] = b; start(b, "member", "BPGN"); agreeing[b] = 5 - b }

  words = split(options, word)
  for (w = 1; w <= words; w++) {
    if (word[w] == "--cold") for (b = 1; b <= 4; b++) start(b, "restarting", "----")
    if (word[w] == "--miss") schedule(misses, word[w + 1])
    if (word[w] == "--reset") schedule(resets, word[w + 1])
    if (word[w] == "--order") {
      split(word[w + 1], part, "@")
      orders[part[2]] = orders[part[2]] " " part[1]
    }
  }
  slot = 0
}

function schedule(spells, spell,    part, boards, count, ends, last, s, i) {
  split(spell, part, "@")
  count = split(part[1] == "all" ? "boiler,pump,grinder,panel" : part[1], boards, ",")
  last = split(part[2], ends, "-")
  for (s = ends[1] + 0; s <= ends[last] + 0; s++) {
    for (i = 1; i <= count; i++) spells[s, number[boards[i]]] = 1
  }
}

function start(b, new_mode, new_list) {
  mode[b] = new_mode; list[b] = new_list; agreeing[b] = 1; disagreeing[b] = 0
}

function has(boards, b) { return substr(boards, b, 1) != "-" }
function mark(boards, b, text) { return substr(boards, 1, b - 1) text substr(boards, b + 1) }
function note(text) { notes = notes "      * " text "\n" }

# Returns the frame that the owner sends, and notes any change of its standing in `vote_note`.
function take_slot(owner,    vote, was) {
  was = mode[owner]
  vote = ": " agreeing[owner] " agreeing, " disagreeing[owner] " disagreeing"
  if (was != "restarting" && agreeing[owner] > disagreeing[owner]) {
    if (was == "quiet") vote_note = " joins" vote
    start(owner, "member", mark(list[owner], owner, letter[owner]))
    return list[owner]
  }

  if (was != "restarting") vote_note = (was == "member" ? " goes quiet" : " stays quiet") vote
  start(owner, "quiet", "----")
  return "none"
}

# Returns whether a listener that has only agreed with a board on its own hears from the other two.
function hears_a_pair(b, owner, frame,    first, last) {
  first = b % 4 + 1; last = owner % 4 + 1
  return mode[b] == "quiet" && owner == first % 4 + 1 && agreeing[b] == 2 &&
    list[b] == mark("----", first, letter[first]) &&
    frame == mark(mark("----", owner, letter[owner]), last, letter[last])
}

function hear(b, owner, frame,    later) {
  list[b] = mark(list[b], owner, "-")
  if (frame == "none") return
  if (mode[b] == "quiet" && agreeing[b] + disagreeing[b] == 1) {
    for (later = owner % 4 + 1; later != b; later = later % 4 + 1) {
      list[b] = mark(list[b], later, substr(frame, later, 1))
    }
  }

  if (hears_a_pair(b, owner, frame)) { list[b] = frame; disagreeing[b]++ }
  else if (frame == mark(list[b], owner, letter[owner])) { list[b] = frame; agreeing[b]++ }
  else disagreeing[b]++
}

# Returns the names of the boards that the drink needs and the list lacks.
function missing(boards, wanted,    b, names) {
  for (b = 1; b <= 4; b++) {
    if (has(needs[wanted], b) && !has(boards, b)) names = names (names == "" ? "" : ", ") name[b]
  }
  return names
}

function menu(boards,    d, text) {
  if (!(boards in menus)) {
    for (d = 1; d <= 4; d++) {
      text = text (missing(boards, drink[d]) == "" ? substr(drink[d], 1, 1) : "-")
    }
    menus[boards] = text
  }
  return menus[boards]
}

function cell(b,    drinks) {
  if (mode[b] == "restarting") return "restarting"
  drinks = mode[b] == "quiet" ? "quiet" : menu(list[b])
  return list[b] " " agreeing[b] ":" disagreeing[b] " " drinks
}

function answer(wanted) {
  if (mode[4] != "member") return "refuses " wanted ": it's off the bus"
  if (missing(list[4], wanted) == "") return "starts " wanted
  return "refuses " wanted ": missing " missing(list[4], wanted)
}

function is_missed(b) {
  return noisy ? index(printed, "* " name[b] " misses") : ((slot, b) in misses)
}

function is_reset(b) {
  return noisy ? index(printed, "* " name[b] " is ") : ((slot, b) in resets)
}

# Runs the model for one slot, and returns the lines that the command should have printed.
function run_slot(    owner, frame, b, count, wanted, i) {
  owner = slot % 4 + 1
  notes = vote_note = ""
  frame = is_reset(owner) ? "none" : take_slot(owner)

  for (b = 1; b <= 4; b++) {
    if (is_reset(b)) {
      if (mode[b] != "restarting") note(name[b] " is reset")
      else if (b == owner) note(name[b] " is down for its slot, and waits another round")
      start(b, "restarting", "----")
    } else if (b != owner && mode[b] != "restarting") {
      if (frame != "none" && is_missed(b)) note(name[b] " misses the frame")
      hear(b, owner, is_missed(b) ? "none" : frame)
    }
  }

  if (vote_note != "") note(name[owner] vote_note)
  count = (slot in orders) ? split(orders[slot], wanted) : 0
  for (i = 1; i <= count; i++) note("panel " answer(wanted[i]))
  return sprintf("%" slot_width "d  %-9s%-7s%-16s%-16s%-16s%s\n", slot, name[owner], frame,
    cell(1), cell(2), cell(3), cell(4)) notes
}

function check_slot(    expected) {
  expected = run_slot()
  if (printed != expected) {
    printf "expected:\n%sbut got:\n%s", expected, printed > "/dev/stderr"
    failed = 1
    exit 1
  }

  printf "%s", printed
  printed = ""
  slot++
}

NR == 4 { slot_width = index($0, "slot") + 3; owner_column = index($0, "owner") }
NR <= 4 { next }
$1 != "*" && index($0, $2) != owner_column {
  print "this row isn't under the titles: " $0 > "/dev/stderr"
  failed = 1
  exit 1
}
$1 != "*" && printed != "" { check_slot() }
{ printed = printed $0 "\n" }
END { if (!failed) check_slot() }
