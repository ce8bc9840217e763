// Events that the user schedules on the command line.
import ./drinks { Drink }
import ./job { Rounds }
import ./roster { BoardId, Roster, everyone, nobody }

pub type Slot = Int where it >= 0

// Some boards over a run of slots, as in "pump@5", "pump,grinder@4-11" or "all@0".
pub data Spell { boards: Roster, first: Slot, last: Slot } where boards != nobody, first <= last

pub Spell is Shown {
  fn text(self) -> Text {
    "{@boards.ids().map(id => id.name).join(",")}@{@first}-{@last}"
  }
}

pub Spell is FromText {
  misfit = "must be boards and slots, such as pump@5, boiler,grinder@4-11 or all@0"

  fn read(text: Str) -> Spell? {
    (names, slots) = text.cut('@')
    boards = try parse_boards(names)
    (from, to) = (try slots).cut('-')
    first = try parse_slot(from)
    last = try parse_slot(to else from)
    if first > last or boards == nobody { return none }
    Spell { boards, first, last }
  }
}

// A press of a drink's button at the end of a slot, as in "espresso@5". A timed order also has its
// rounds, as in "tea@5+3".
pub data Order { drink: Drink, slot: Slot, rounds: Rounds? = none }

pub Order is Shown {
  fn text(self) -> Text {
    "{@drink.name}@{@slot}" + if @rounds is some(count) { "+{count}" } else { "" }
  }
}

pub Order is FromText {
  misfit = "must be espresso, tea, milk or water, and a slot, such as tea@5, "
    + "or tea@5+3 for 1 or more rounds"

  fn read(text: Str) -> Order? {
    (name, timing) = text.cut('@')
    (slot, length) = (try timing).cut('+')
    rounds: Rounds? = if length is some(digits) { try parse_rounds(digits) } else { none }
    Order { drink: try Drink.from_name(name), slot: try parse_slot(slot), rounds }
  }
}

// A press of the stop button at the start of a slot, as in "8".
pub data Press { slot: Slot }

pub Press is Shown {
  fn text(self) -> Text { "{@slot}" }
}

pub Press is FromText {
  misfit = "must be one slot, such as 8"

  fn read(text: Str) -> Press? { Press { slot: try parse_slot(text) } }
}

fn parse_boards(names: Str) -> Roster? {
  if names == "all" { return everyone }
  var boards = nobody
  for name in names.split(',') { boards = boards.plus(try BoardId.from_name(name)) }
  boards
}

fn parse_slot(digits: Str) -> Slot? { Slot.of(try digits.parse_digits(10)) }

fn parse_rounds(digits: Str) -> Rounds? { Rounds.of(try digits.parse_digits(10)) }
