// The simulated network: four boards on one wire, run a slot at a time.
import ./board { Board, Frame }
import ./roster { BoardId, Roster, nobody }

// What goes wrong in one slot.
pub data Faults {
  missed_by: Roster = nobody,  // These boards don't hear the slot's frame.
  reset: Roster = nobody,      // These boards are down for the slot, and lose all that they knew.
}

// Once the faults stop, all four boards are back within this many slots.
const recovery_slots = 12

pub type Bus {
  boards: [Board; 4],
  pub readonly owner: BoardId,  // whose slot is next
}
  claim @boards[0].id == :boiler and @boards[1].id == :pump
  claim @boards[2].id == :grinder and @boards[3].id == :panel
  // Each board has been run for every slot since its own.
  claim every id: BoardId { @boards[Int(id)].is_in_step(@owner) }

// Returns a machine that has just been switched on.
pub fn Bus.cold() -> Bus {
  claim every id: BoardId { result.board(id) == Board.new(id) }

  boards = [Board.new(:boiler), Board.new(:pump), Board.new(:grinder), Board.new(:panel)]
  Bus { boards, owner: :boiler }
}

// Returns a machine that has been running without faults, at the start of a round.
pub fn Bus.warm() -> Bus {
  var bus = Bus.cold()
  for _ in 0..recovery_slots { _ = bus.run_slot(Faults {}) }
  bus
}

pub fn Bus.board(self, id: BoardId) -> Board {
  claim result.id == id and result.is_in_step(@owner)

  @boards[Int(id)]
}

// Runs the next slot, and returns the frame that was on the wire. Every board gets the chance to
// send, so it's the boards that keep to their slots, and not the wire that makes them.
pub fn Bus.run_slot(edit self, faults: Faults) -> Frame? {
  // No two boards talk at once.
  claim never panics

  // The slots come in order.
  claim @owner == (old @owner).next()

  // The frame on the wire is the owner's, and a board that's being reset sends nothing.
  claim result
    == if faults.reset.has(old @owner) { none } else { (old self).board(old @owner).next_frame() }

  // A reset board forgets everything. Every other board is run once, and hears what's on the wire
  // unless it misses the frame.
  claim every id: BoardId {
    @board(id)
      == if faults.reset.has(id) {
        Board.new(id)
      } else {
        heard = if faults.missed_by.has(id) { none } else { result }
        (old self).board(id).after_slot(old @owner, heard)
      }
  }

  var wire: Frame? = none
  for edit board in @boards {
    if faults.reset.has(board.id) {
      board = Board.new(board.id)
    } else if board.begin_slot(@owner) is some(frame) {
      if wire is not none { panic("two boards sent in one slot") }
      wire = frame
    }
  }

  for edit board in @boards {
    board.end_slot(@owner, if faults.missed_by.has(board.id) { none } else { wire })
  }

  prove every id: BoardId { @boards[Int(id)].is_in_step(@owner.next()) } by {
    before = (old self).board(id)
    heard = if faults.missed_by.has(id) { none } else { wire }
    if faults.reset.has(id) {
      prove @boards[Int(id)] == Board.new(id)
      board.a_reset_board_is_in_step(id, @owner.next())
    } else {
      prove @boards[Int(id)] == before.after_slot(@owner, heard)
      board.a_slot_keeps_it_in_step(before, @owner, heard)
    }
  }

  @owner = @owner.next()
  wire
}

// Returns the bus as it is after its next slot.
pub spec fn Bus.after(self, faults: Faults) -> Bus {
  var bus = self
  _ = bus.run_slot(faults)
  bus
}

// Returns the frame that's on the wire in the next slot.
pub spec fn Bus.next_frame(self, faults: Faults) -> Frame? {
  var bus = self
  bus.run_slot(faults)
}
