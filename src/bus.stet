// The simulated network: four boards on one wire, run a slot at a time.
import ./board { Board, Frame }
import ./roster { BoardId, Roster, nobody }

// What goes wrong in one slot.
pub data Faults {
  missed_by: Roster = nobody,  // These boards don't hear the slot's frame.
  reset: Roster = nobody,      // These boards are down for the slot, and lose all that they knew.
}

// Once the faults stop, all four boards are back within this many slots.
const recovery_slots = 12

pub type Bus {
  boards: [Board; 4],
  pub readonly owner: BoardId,  // whose slot is next
}
  claim @boards[0].id == :boiler and @boards[1].id == :pump
  claim @boards[2].id == :grinder and @boards[3].id == :panel
  // Each board has been run for every slot since its own.
  claim every id: BoardId { @boards[Int(id)].is_in_step(@owner) }

// Returns a machine that has just been switched on.
pub fn Bus.cold() -> Bus {
  claim every id: BoardId { result.board(id) == Board.new(id) }

  boards = [Board.new(:boiler), Board.new(:pump), Board.new(:grinder), Board.new(:panel)]
  Bus { boards, owner: :boiler }
}

// Returns a machine that has been running without faults, at the start of a round.
pub fn Bus.warm() -> Bus {
  var bus = Bus.cold()
  for _ in 0..recovery_slots { _ = bus.run_slot(Faults {}) }
  bus
}

pub fn Bus.board(self, id: BoardId) -> Board {
  claim result.id == id and result.is_in_step(@owner)

  @boards[Int(id)]
}

// Runs the next slot, and returns the frame that was on the wire. Every board gets the chance to
// send, so it's the boards that keep to their slots, and not the wire that makes them.
pub fn Bus.run_slot(edit self, faults: Faults) -> Frame? {
  // No two boards talk at once.
  claim never panics

  // The slots come in order.
  claim @owner == (old @owner).next()

  // The frame on the wire is the owner's, and a board that's being reset sends nothing.
  claim result
    == if faults.reset.has(old @owner) { none } else { (old self).board(old @owner).next_frame() }

  // A reset board forgets everything. Every other board is run once, and hears what's on the wire
  // unless it misses the frame.
  claim every id: BoardId {
    @board(id)
      == if faults.reset.has(id) {
        Board.new(id)
      } else {
        heard = if faults.missed_by.has(id) { none } else { result }
        (old self).board(id).after_slot(old @owner, heard)
      }
  }

  spec before = @boards
  spec sent = if faults.reset.has(@owner) { none } else { @board(@owner).next_frame() }
  var wire: Frame? = none
  for at, edit board in @boards {
    invariant every i in 0..at { @boards[i] == begun(before[i], @owner, faults) }
    invariant every i in at..4 { @boards[i] == before[i] }
    invariant wire == if Int(@owner) < at { sent } else { none }

    if faults.reset.has(board.id) {
      board = Board.new(board.id)
    } else if board.begin_slot(@owner) is some(frame) {
      if wire is not none { panic("two boards sent in one slot") }
      wire = frame
    }
  }

  for at, edit board in @boards {
    invariant every i in 0..at { @boards[i] == ended(before[i], @owner, faults, wire) }
    invariant every i in at..4 { @boards[i] == begun(before[i], @owner, faults) }

    board.end_slot(@owner, if faults.missed_by.has(board.id) { none } else { wire })
  }

  prove every id: BoardId { @boards[Int(id)].is_in_step(@owner.next()) } by {
    ends_in_step(before[Int(id)], @owner, faults, wire)
  }

  @owner = @owner.next()
  wire
}

// Returns the bus as it is after its next slot.
pub spec fn Bus.after(self, faults: Faults) -> Bus {
  var bus = self
  _ = bus.run_slot(faults)
  bus
}

// Returns the frame that's on the wire in the next slot.
pub spec fn Bus.next_frame(self, faults: Faults) -> Frame? {
  var bus = self
  bus.run_slot(faults)
}

// These two return a board as it is after each of `run_slot`'s loops.
spec fn begun(before: Board, owner: BoardId, faults: Faults) -> Board {
  if faults.reset.has(before.id) { return Board.new(before.id) }
  var now = before
  _ = now.begin_slot(owner)
  now
}

spec fn ended(before: Board, owner: BoardId, faults: Faults, wire: Frame?) -> Board {
  if faults.reset.has(before.id) { return Board.new(before.id) }
  before.after_slot(owner, if faults.missed_by.has(before.id) { none } else { wire })
}

proof fn ends_in_step(before: Board, owner: BoardId, faults: Faults, wire: Frame?) {
  require before.is_in_step(owner)

  claim ended(before, owner, faults, wire).is_in_step(owner.next())

  heard = if faults.missed_by.has(before.id) { none } else { wire }
  board.a_reset_board_is_in_step(before.id, owner.next())
  board.a_slot_keeps_it_in_step(before, owner, heard)
}
