// Proves how the loss of one board reaches the others, a slot at a time. A board that can't go on
// with a drink has been reset, or has dropped a board since its own slot. So its next slot is empty
// or has a frame without that board, and nobody can have both of them on a list after that.
// safety.stet applies this to whole runs.
import ../bus { Bus, Faults }
import ../drinks { Drink }
import ../roster { BoardId, Roster, nobody }
import ./slot_facts { can_make, is_making, nobody_makes }

// The drink needs the board, whose next slot will show that it isn't making it.
pub spec fn has_dropped_out(bus: Bus, id: BoardId, drink: Drink) -> Bool {
  board = bus.board(id)
  lost = drink.needs.difference(board.live).intersection(Roster.between(id, bus.owner))
  drink.needs.has(id) and (board.mode == :restarting or (board.mode == :member and lost != nobody))
}

pub proof fn a_dropout_makes_nothing(bus: Bus, id: BoardId, drink: Drink) {
  require has_dropped_out(bus, id, drink)

  claim not is_making(bus, id, drink) and not drinks.is_available(bus.board(id), drink)
}

pub proof fn a_dropout_lasts_until_its_slot(bus: Bus, faults: Faults, id: BoardId, drink: Drink) {
  require has_dropped_out(bus, id, drink), id != bus.owner

  claim has_dropped_out(bus.after(faults), id, drink)

  slot_facts.list_after_slot(bus, faults, id)
  before = bus.board(id)
  now = bus.after(faults).board(id)
  if now.mode == :member {
    passed = Roster.between(id, bus.owner)
    prove Roster.between(id, bus.owner.next()) == passed.plus(bus.owner)
    losses_add_up(drink.needs, before.live, now.live, passed, bus.owner)
  }
}

proof fn losses_add_up(needs: Roster, before: Roster, now: Roster, passed: Roster, owner: BoardId) {
  require now.minus(owner) == before.minus(owner), not passed.has(owner)
  require needs.difference(before).intersection(passed) != nobody

  claim needs.difference(now).intersection(passed.plus(owner)) != nobody
}

proof fn a_frame_without_its_boards_stops_everyone(bus: Bus, faults: Faults, drink: Drink) {
  require drink.needs.has(bus.owner)
  require if bus.next_frame(faults) is some(frame) { drink.needs.difference(frame.live) != nobody }

  claim nobody_makes(bus.after(faults), drink)
  claim not drinks.is_available(bus.after(faults).board(:panel), drink)

  slot_facts.list_after_slot(bus, faults, :panel)
  prove every id: BoardId { not is_making(bus.after(faults), id, drink) } by {
    slot_facts.list_after_slot(bus, faults, id)
    prove if is_making(bus.after(faults), id, drink) {
      can_make(bus.after(faults).board(id), drink)
    }
  }
}

pub proof fn a_dropouts_slot_stops_everyone(bus: Bus, faults: Faults, drink: Drink) {
  require has_dropped_out(bus, bus.owner, drink)

  claim nobody_makes(bus.after(faults), drink)
  claim not drinks.is_available(bus.after(faults).board(:panel), drink)

  slot_facts.list_after_slot(bus, faults, bus.owner)
  prove not Roster.between(bus.owner, bus.owner).has(bus.owner)
  a_frame_without_its_boards_stops_everyone(bus, faults, drink)
}

// A board that a fault stops in its own slot stops everyone at once. Otherwise it drops out.
pub proof fn stopping_is_dropping_out(bus: Bus, faults: Faults, id: BoardId, drink: Drink) {
  require drink.needs.has(id), drinks.is_available(bus.board(id), drink)
  require not drinks.is_available(bus.after(faults).board(id), drink)

  claim if id == bus.owner {
    nobody_makes(bus.after(faults), drink)
  } else {
    has_dropped_out(bus.after(faults), id, drink)
  }

  slot_facts.list_after_slot(bus, faults, id)
  prove can_make(bus.board(id), drink) and drink.needs.has(id)
  prove not can_make(bus.after(faults).board(id), drink)
  if id == bus.owner {
    a_frame_without_its_boards_stops_everyone(bus, faults, drink)
  } else {
    prove Roster.between(id, bus.owner.next()).has(bus.owner)
  }
}
