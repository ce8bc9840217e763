// The simulated network: four boards on one wire, run a slot at a time.
import ./board { Board, Frame }
import ./drinks { Drink }
import ./job { Event, Job, Refusal, Rounds }
import ./roster { BoardId, Roster, nobody }

// What goes wrong in one slot.
pub data Faults {
  missed_by: Roster = nobody,  // These boards don't hear the slot's frame.
  reset: Roster = nobody,      // These boards are down for the slot, and lose all that they knew.
}

pub fn Faults.union(self, other: Faults) -> Faults {
  Faults { missed_by: @missed_by.union(other.missed_by), reset: @reset.union(other.reset) }
}

// What happened in one slot.
pub data Outcome {
  wire: Frame?,         // the frame that was sent
  events: [Event?; 4],  // what each board did about a drink
}

pub fn Outcome.event(self, id: BoardId) -> Event? { @events[Int(id)] }

// Once the faults stop, all four boards are back within this many slots.
const recovery_slots = 12

pub type Bus {
  boards: [Board; 4],
  jobs: [Job; 4],
  pub readonly owner: BoardId,  // whose slot is next
}
  claim @boards[0].id == :boiler and @boards[1].id == :pump
  claim @boards[2].id == :grinder and @boards[3].id == :panel
  // Each board has been run for every slot since its own.
  claim every id: BoardId { @boards[Int(id)].is_in_step(@owner) }
  // No board is making a drink while it's off the bus, or lacks a board that the drink needs.
  claim every id: BoardId { @jobs[Int(id)].suits(@boards[Int(id)]) }

// Returns a machine that has just been switched on.
pub fn Bus.cold() -> Bus {
  claim every id: BoardId {
    result.board(id) == Board.new(id) and result.job(id) == Job {}
  }

  boards = [Board.new(:boiler), Board.new(:pump), Board.new(:grinder), Board.new(:panel)]
  Bus { boards, jobs: [Job {}; 4], owner: :boiler }
}

// Returns a machine that has been running without faults, at the start of a round.
pub fn Bus.warm() -> Bus {
  var bus = Bus.cold()
  for _ in 0..recovery_slots { _ = bus.run_slot(Faults {}) }
  bus
}

pub fn Bus.board(self, id: BoardId) -> Board {
  claim result.id == id and result.is_in_step(@owner)

  @boards[Int(id)]
}

pub fn Bus.job(self, id: BoardId) -> Job {
  claim result.suits(@board(id))

  @jobs[Int(id)]
}

// Puts an order to the panel, between slots. Returns why it's refused, or none if it's started.
pub fn Bus.order(edit self, drink: Drink, rounds: Rounds?) -> Refusal? {
  // Only the panel's job learns of the order.
  claim (@job(:panel), result) == (old self).job(:panel).after_order(@board(:panel), drink, rounds)
  claim every id: BoardId { id == :panel or @job(id) == (old self).job(id) }
  claim @owner == old @owner and every id: BoardId { @board(id) == (old self).board(id) }

  panel = @board(:panel)
  @jobs[Int(panel.id)].take_order(panel, drink, rounds)
}

// Presses the panel's stop button, at the start of the next slot.
pub fn Bus.press_stop(edit self) {
  // Only the panel's job learns of the press.
  claim @job(:panel) == (old self).job(:panel).after_press()
  claim every id: BoardId { id == :panel or @job(id) == (old self).job(id) }
  claim @owner == old @owner and every id: BoardId { @board(id) == (old self).board(id) }

  @jobs[Int(BoardId.panel)].press_stop()
}

// Runs the next slot. Every board gets the chance to send, so it's the boards that keep to their
// slots, and not the wire that makes them.
pub fn Bus.run_slot(edit self, faults: Faults) -> Outcome {
  // No two boards talk at once.
  claim never panics

  // The slots come in order.
  claim @owner == (old @owner).next()

  // The frame on the wire is the owner's, and a board that's being reset sends nothing.
  claim result.wire == if faults.reset.has(old @owner) { none } else { (old self).owners_frame() }

  // A reset board forgets everything. Every other board is run once, and hears what's on the wire
  // unless it misses the frame.
  claim every id: BoardId {
    @board(id)
      == if faults.reset.has(id) {
        Board.new(id)
      } else {
        (old self).board(id).after_slot(old @owner, faults.heard_by(id, result.wire))
      }
  }

  // Each board's job goes by that board's new list, and by what that board heard.
  claim every id: BoardId {
    (@job(id), result.event(id))
      == (old self).job(id).after_slot(@board(id), old @owner, faults.heard_by(id, result.wire))
  }

  var wire: Frame? = none
  for edit board in @boards {
    if faults.reset.has(board.id) {
      board = Board.new(board.id)
    } else if board.begin_slot(@owner, @jobs[Int(board.id)].named_drink(board)) is some(frame) {
      if wire is not none { panic("two boards sent in one slot") }
      wire = frame
    }
  }

  var events: [Event?; 4] = [none; 4]
  for at in 0..4 {
    heard = if faults.missed_by.has(@boards[at].id) { none } else { wire }
    @boards[at].end_slot(@owner, heard)
    events[at] = @jobs[at].end_slot(@boards[at], @owner, heard)
  }

  prove every id: BoardId { @boards[Int(id)].is_in_step(@owner.next()) } by {
    before = (old self).board(id)
    heard = if faults.missed_by.has(id) { none } else { wire }
    if faults.reset.has(id) {
      prove @boards[Int(id)] == Board.new(id)
      board.a_reset_board_is_in_step(id, @owner.next())
    } else {
      prove @boards[Int(id)] == before.after_slot(@owner, heard)
      board.a_slot_keeps_it_in_step(before, @owner, heard)
    }
  }

  prove every id: BoardId { @jobs[Int(id)].suits(@boards[Int(id)]) } by {
    before = (old self).job(id)
    heard = faults.heard_by(id, wire)
    prove @jobs[Int(id)] == before.after_slot(@boards[Int(id)], @owner, heard).0
    job.a_slot_keeps_it_suited(before, (old self).board(id), @boards[Int(id)], @owner, heard)
  }

  @owner = @owner.next()
  Outcome { wire, events }
}

pub spec fn Faults.heard_by(self, id: BoardId, wire: Frame?) -> Frame? {
  if @missed_by.has(id) { none } else { wire }
}

// Returns the frame that the next slot's owner sends, unless it's reset.
pub spec fn Bus.owners_frame(self) -> Frame? {
  @board(@owner).next_frame(@job(@owner).named_drink(@board(@owner)))
}

// Returns the bus as it is after its next slot.
pub spec fn Bus.after(self, faults: Faults) -> Bus {
  var bus = self
  _ = bus.run_slot(faults)
  bus
}

// Returns the bus as it is after an order.
pub spec fn Bus.after_order(self, drink: Drink, rounds: Rounds?) -> Bus {
  var bus = self
  _ = bus.order(drink, rounds)
  bus
}

// Returns the bus as it is after a press of the stop button.
pub spec fn Bus.after_press(self) -> Bus {
  var bus = self
  bus.press_stop()
  bus
}

// Returns why the panel would refuse an order, or none if it would start it.
pub spec fn Bus.answer(self, drink: Drink, rounds: Rounds?) -> Refusal? {
  var bus = self
  bus.order(drink, rounds)
}

// Returns what happens in the next slot.
pub spec fn Bus.next_outcome(self, faults: Faults) -> Outcome {
  var bus = self
  bus.run_slot(faults)
}

// Returns the frame that's on the wire in the next slot.
pub spec fn Bus.next_frame(self, faults: Faults) -> Frame? { @next_outcome(faults).wire }
