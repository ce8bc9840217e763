// The text of the table that the command prints.
import ./board { Board, Frame }
import ./bus { Bus, Faults, Outcome }
import ./drinks { Drink, Obstacle }
import ./job { Event, Job, Refusal }
import ./roster { BoardId }

// The widths that depend on the run.
pub type Layout { slot_width: Int }

pub fn Layout.new(last_slot: Int) -> Layout {
  Layout { slot_width: max("slot".size, "{last_slot}".size) }
}

// Returns the key and the column titles.
pub fn Layout.heading(self) -> Text {
  boards = BoardId.all.map(id => "{id.letter} {id.name}").join(", ")
  menu = Drink.all.map(drink => "{drink.letter} {drink.name}").join(", ")
  "Each board shows its list, agreeing:disagreeing frames and drinks after the slot.\n"
    + "Lists: {boards}. Drinks: {menu}.\n\n"
    + @columns("slot", "owner", "frame", BoardId.all.map(id => "{id.name}"))
}

// Returns the line for one slot, given the bus after it.
pub fn Layout.row(self, slot: Int, owner: BoardId, wire: Frame?, bus: Bus) -> Text {
  sent = if wire is some(frame) { frame_text(frame) } else { "none" }
  @columns("{slot}", owner.name, sent, BoardId.all.map(id => cell(bus.board(id), bus.job(id))))
}

// Returns a line for each fault that made a difference, given the bus before the slot.
pub fn fault_notes(before: Bus, faults: Faults, wire: Frame?) -> Text {
  var notes = ""
  for id in BoardId.all {
    if before.board(id).mode == :restarting {
      // It has nothing to lose but its own slot, where it would have begun to listen.
      if faults.reset.has(id) and id == before.owner {
        notes += note("{id.name} is down for its slot, and waits another round")
      }
    } else if faults.reset.has(id) {
      notes += note("{id.name} is reset")
    } else if faults.missed_by.has(id) and wire is not none and id != before.owner {
      notes += note("{id.name} misses the frame")
    }
  }

  notes
}

// Returns a line if the slot's owner joined the bus or lost its vote, and otherwise nothing.
pub fn vote_note(before: Board, after: Board) -> Text {
  name = before.id.name
  vote = "{before.agreeing()} agreeing, {before.disagreeing()} disagreeing"
  match (before.mode, after.mode) {
    (:member, :listening) => note("{name} goes quiet: {vote}")
    (:listening, :listening) => note("{name} stays quiet: {vote}")
    (:listening, :member) => note("{name} joins: {vote}")
    else => ""
  }
}

// Returns a line for each board that did something about a drink in the slot.
pub fn drink_notes(outcome: Outcome) -> Text {
  var notes = ""
  for id in BoardId.all {
    if outcome.event(id) is some(event) { notes += note("{id.name} {describe(event)}") }
  }

  notes
}

// Returns a line with the panel's answer to an order.
pub fn order_note(drink: Drink, refusal: Refusal?) -> Text {
  match refusal {
    none => note("panel starts {drink.name}")
    some(:unavailable(obstacle)) => note("panel refuses {drink.name}: {explain(obstacle)}")
    some(:busy(other)) => note("panel refuses {drink.name}: busy with {other.name}")
  }
}

fn describe(event: Event) -> Text {
  match event {
    :begins(drink) => "begins {drink.name}"
    :refuses(drink, obstacle) => "refuses {drink.name}: {explain(obstacle)}"
    :stops(drink, :unavailable(obstacle)) => "stops {drink.name}: {explain(obstacle)}"
    :stops(drink, :stop_button) => "stops {drink.name}: stop button"
    :ends(drink) => "ends {drink.name}"
    :serves(drink) => "serves {drink.name}"
    :delays(drink, earlier) => "delays {drink.name}: ending {earlier.name} first"
  }
}

fn explain(obstacle: Obstacle) -> Text {
  match obstacle {
    :quiet => "it's off the bus"
    :missing(boards) => "missing {boards.ids().map(id => id.name).join(", ")}"
  }
}

fn note(text: Str) -> Text { "      * {text}\n" }

fn Layout.columns(self, slot: Str, owner: Str, frame: Str, cells: [Text]) -> Text {
  var boards = ""
  for text in cells { boards += text.pad_end(16) }
  "{slot.pad_start(@slot_width)}  {owner.pad_end(9)}{frame.pad_end(7)}{boards.trim_end()}\n"
}

fn frame_text(frame: Frame) -> Text {
  list = frame.live.letters()
  if frame.drink is some(drink) { "{list}+{drink.letter}" } else { list }
}

fn cell(board: Board, job: Job) -> Text {
  view = "{board.live.letters()} {board.agreeing()}:{board.disagreeing()}"
  match board.mode {
    :restarting => "restarting"
    :listening => "{view} quiet"
    :member => "{view} {drink_letters(board, job)}"
  }
}

fn drink_letters(board: Board, job: Job) -> Text {
  var letters = ""
  for drink in Drink.all {
    letters += if job.drink() == drink {
      drink.capital
    } else if drinks.is_available(board, drink) {
      drink.letter
    } else {
      "-"
    }
  }

  letters
}
