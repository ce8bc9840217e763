// Proves how the loss of one board reaches the others, a slot at a time. A board that can't go on
// with a drink has been reset, or has dropped a board since its own slot. So its next slot is empty
// or has a frame without that board, and nobody can have both of them on a list after that.
// safety.stet applies this to whole runs.
import ./board { Board, Frame }
import ./bus { Bus, Faults }
import ./drinks { Drink }
import ./freshness { LastSlot }
import ./job { Event }
import ./roster { BoardId, Roster, nobody }

spec fn can_make(board: Board, drink: Drink) -> Bool {
  board.mode == :member and drink.needs.difference(board.live) == nobody
}

pub spec fn is_making(bus: Bus, id: BoardId, drink: Drink) -> Bool { bus.job(id).drink() == drink }

pub spec fn nobody_makes(bus: Bus, drink: Drink) -> Bool {
  every id: BoardId { not is_making(bus, id, drink) }
}

// The drink needs the board, whose next slot will show that it isn't making it.
pub spec fn has_dropped_out(bus: Bus, id: BoardId, drink: Drink) -> Bool {
  board = bus.board(id)
  lost = drink.needs.difference(board.live).intersection(Roster.between(id, bus.owner))
  drink.needs.has(id) and (board.mode == :restarting or (board.mode == :member and lost != nobody))
}

spec fn heard(bus: Bus, faults: Faults, id: BoardId) -> Frame? {
  faults.heard_by(id, bus.next_frame(faults))
}

spec fn next_named(bus: Bus) -> Drink? { bus.job(:panel).named_drink(bus.board(:panel)) }

// What a slot does to a board's list.
pub proof fn list_after_slot(bus: Bus, faults: Faults, id: BoardId) {
  spec before = bus.board(id)
  spec now = bus.after(faults).board(id)
  spec wire = bus.next_frame(faults)
  claim if faults.reset.has(id) { now.mode == :restarting }
  claim if id == bus.owner { (now.mode == :member) == (wire is not none) }
  claim if id == bus.owner and wire is some(frame) {
    before.mode != :restarting and frame.live == before.live.plus(id)
  }

  claim if id != bus.owner and not faults.reset.has(id) {
    now.mode == before.mode
      and (now.mode != :member or now.live.minus(bus.owner) == before.live.minus(bus.owner))
  }

  // Whoever lists the owner has the list that it sent.
  claim if now.live.has(bus.owner) {
    wire is some(frame)
      and now.live == frame.live
      and (id == bus.owner or heard(bus, faults, id) == wire)
  }

  if id != bus.owner and not faults.reset.has(id) {
    board.listing_is_agreeing(before, bus.owner, heard(bus, faults, id))
  }
}

// What a slot does to a board's job.
pub proof fn job_after_slot(bus: Bus, faults: Faults, id: BoardId) {
  spec now = bus.after(faults)
  claim (now.job(id), bus.next_outcome(faults).event(id))
    == bus.job(id).after_slot(now.board(id), bus.owner, heard(bus, faults, id))
}

// A frame names just the drink that the panel is leading.
pub proof fn only_the_panel_names_a_drink(bus: Bus, faults: Faults) {
  claim if bus.next_frame(faults) is some(frame) {
    frame.drink == if bus.owner == :panel { next_named(bus) } else { none }
  }
}

// The panel remembers the drink that its frame really named.
pub proof fn the_panel_remembers_its_frame(bus: Bus, faults: Faults) {
  require bus.owner == :panel

  claim bus.after(faults).job(:panel).last_named == bus.next_frame(faults)?.drink

  job_after_slot(bus, faults, :panel)
  list_after_slot(bus, faults, :panel)
  only_the_panel_names_a_drink(bus, faults)
  if bus.next_frame(faults) is not none and bus.job(:panel).stage != :idle {
    prove bus.after(faults).board(:panel).live == bus.board(:panel).live
  }
}

pub proof fn a_dropout_makes_nothing(bus: Bus, id: BoardId, drink: Drink) {
  require has_dropped_out(bus, id, drink)

  claim not is_making(bus, id, drink) and not drinks.is_available(bus.board(id), drink)
}

pub proof fn a_dropout_lasts_until_its_slot(bus: Bus, faults: Faults, id: BoardId, drink: Drink) {
  require has_dropped_out(bus, id, drink), id != bus.owner

  claim has_dropped_out(bus.after(faults), id, drink)

  list_after_slot(bus, faults, id)
  before = bus.board(id)
  now = bus.after(faults).board(id)
  if now.mode == :member {
    passed = Roster.between(id, bus.owner)
    prove Roster.between(id, bus.owner.next()) == passed.plus(bus.owner)
    losses_add_up(drink.needs, before.live, now.live, passed, bus.owner)
  }
}

proof fn losses_add_up(needs: Roster, before: Roster, now: Roster, passed: Roster, owner: BoardId) {
  require now.minus(owner) == before.minus(owner), not passed.has(owner)
  require needs.difference(before).intersection(passed) != nobody

  claim needs.difference(now).intersection(passed.plus(owner)) != nobody
}

proof fn a_frame_without_its_boards_stops_everyone(bus: Bus, faults: Faults, drink: Drink) {
  require drink.needs.has(bus.owner)
  require if bus.next_frame(faults) is some(frame) { drink.needs.difference(frame.live) != nobody }

  claim nobody_makes(bus.after(faults), drink)
  claim not drinks.is_available(bus.after(faults).board(:panel), drink)

  list_after_slot(bus, faults, :panel)
  prove every id: BoardId { not is_making(bus.after(faults), id, drink) } by {
    list_after_slot(bus, faults, id)
    prove if is_making(bus.after(faults), id, drink) {
      can_make(bus.after(faults).board(id), drink)
    }
  }
}

pub proof fn a_dropouts_slot_stops_everyone(bus: Bus, faults: Faults, drink: Drink) {
  require has_dropped_out(bus, bus.owner, drink)

  claim nobody_makes(bus.after(faults), drink)
  claim not drinks.is_available(bus.after(faults).board(:panel), drink)

  list_after_slot(bus, faults, bus.owner)
  prove not Roster.between(bus.owner, bus.owner).has(bus.owner)
  a_frame_without_its_boards_stops_everyone(bus, faults, drink)
}

// A board that a fault stops in its own slot stops everyone at once. Otherwise it drops out.
pub proof fn stopping_is_dropping_out(bus: Bus, faults: Faults, id: BoardId, drink: Drink) {
  require drink.needs.has(id), drinks.is_available(bus.board(id), drink)
  require not drinks.is_available(bus.after(faults).board(id), drink)

  claim if id == bus.owner {
    nobody_makes(bus.after(faults), drink)
  } else {
    has_dropped_out(bus.after(faults), id, drink)
  }

  list_after_slot(bus, faults, id)
  prove can_make(bus.board(id), drink) and drink.needs.has(id)
  prove not can_make(bus.after(faults).board(id), drink)
  if id == bus.owner {
    a_frame_without_its_boards_stops_everyone(bus, faults, drink)
  } else {
    prove Roster.between(id, bus.owner.next()).has(bus.owner)
  }
}

// Only the panel can bring a drink back, and only with an order.
pub proof fn a_stopped_drink_stays_stopped(bus: Bus, faults: Faults, drink: Drink) {
  require nobody_makes(bus, drink)

  claim nobody_makes(bus.after(faults), drink)

  only_the_panel_names_a_drink(bus, faults)
  prove not is_making(bus, :panel, drink)
}

// Unless the panel has been reset since its last slot, the board works only on the drink that it
// named there. The panel still lists that drink's boards, or has dropped out of it.
pub spec fn follows_the_panel(bus: Bus, id: BoardId) -> Bool {
  :working(drink) = bus.job(id).stage else return true
  if bus.board(:panel).mode == :restarting { return true }
  bus.job(:panel).last_named == drink
    and (drinks.is_available(bus.board(:panel), drink) or has_dropped_out(bus, :panel, drink))
}

pub proof fn it_keeps_following_the_panel(bus: Bus, faults: Faults, id: BoardId) {
  require follows_the_panel(bus, id)

  claim follows_the_panel(bus.after(faults), id)

  now = bus.after(faults)
  if now.job(id).stage is :working(drink) {
    job_after_slot(bus, faults, id)
    job_after_slot(bus, faults, :panel)
    only_the_panel_names_a_drink(bus, faults)
    list_after_slot(bus, faults, id)
    prove is_making(now, id, drink) and now.board(id).live.has(:panel)
    if has_dropped_out(bus, :panel, drink) {
      if bus.owner == :panel {
        a_dropouts_slot_stops_everyone(bus, faults, drink)
      } else {
        a_dropout_lasts_until_its_slot(bus, faults, :panel, drink)
      }
    } else if not drinks.is_available(now.board(:panel), drink) {
      stopping_is_dropping_out(bus, faults, :panel, drink)
    }
  }
}

pub spec fn is_led(bus: Bus, drink: Drink) -> Bool {
  bus.job(:panel).stage is :leading(led, _) and led == drink
}

// The panel first names a drink only when no other board is making it.
pub proof fn a_new_drink_is_unmade(bus: Bus, id: BoardId, drink: Drink) {
  require follows_the_panel(bus, id), not is_led(bus, drink), id != :panel

  claim if next_named(bus) == drink { not is_making(bus, id, drink) }

  if has_dropped_out(bus, :panel, drink) { a_dropout_makes_nothing(bus, :panel, drink) }
}

// In the panel's slot, a board leaves a drink that's no longer led, whatever it hears.
pub proof fn the_panels_slot_ends_it(bus: Bus, faults: Faults, id: BoardId, drink: Drink) {
  require follows_the_panel(bus, id), not is_led(bus, drink), id != :panel, bus.owner == :panel

  claim if is_making(bus, id, drink) { not is_making(bus.after(faults), id, drink) }

  if has_dropped_out(bus, :panel, drink) {
    a_dropouts_slot_stops_everyone(bus, faults, drink)
  } else if is_making(bus, id, drink) {
    only_the_panel_names_a_drink(bus, faults)
    list_after_slot(bus, faults, id)
    job_after_slot(bus, faults, id)
    prove bus.job(id).stage == :working(drink) and drink.needs.has(:panel)
    if is_making(bus.after(faults), id, drink) {
      // To go on it has to list the panel, so it has heard the frame that ends the drink.
      prove heard(bus, faults, id) is some(frame) and frame.drink is none
    }
  }
}

// Once the panel is done with a drink, nobody takes it up or makes it past the panel's slot.
pub proof fn the_panels_stop_reaches_everyone(bus: Bus, faults: Faults, drink: Drink) {
  require every id: BoardId { follows_the_panel(bus, id) }
  require bus.job(:panel).stage == :stopping(drink) or not is_making(bus, :panel, drink)

  spec now = bus.after(faults)
  claim not is_making(now, :panel, drink)
  claim if bus.owner == :panel or nobody_makes(bus, drink) { nobody_makes(now, drink) }

  only_the_panel_names_a_drink(bus, faults)
  prove every id: BoardId {
    if is_making(now, id, drink) {
      is_making(bus, id, drink) and id != :panel and bus.owner != :panel
    }
  } by {
    job_after_slot(bus, faults, id)
    if id != :panel and bus.owner == :panel { the_panels_slot_ends_it(bus, faults, id, drink) }
  }
}

// The panel doesn't count on a board that let its last slot pass.
pub spec fn is_listed_fairly(bus: Bus, id: BoardId) -> Bool {
  last = LastSlot { peer: id, had_frame: bus.board(id).mode != :listening }
  freshness.is_fresh(bus.board(:panel), bus.owner, last)
}

pub proof fn it_stays_listed_fairly(bus: Bus, faults: Faults, id: BoardId) {
  require is_listed_fairly(bus, id)

  claim is_listed_fairly(bus.after(faults), id)

  list_after_slot(bus, faults, id)
  last = LastSlot { peer: id, had_frame: bus.board(id).mode != :listening }
  freshness.a_slot_keeps_it_fresh(bus.board(:panel), bus.owner, heard(bus, faults, :panel), last)
}

// A board that isn't making a drink after a frame has named it has dropped out.
pub proof fn failing_to_begin_is_dropping_out(bus: Bus, faults: Faults, id: BoardId, drink: Drink) {
  require follows_the_panel(bus, id), is_listed_fairly(bus, id)
  require bus.next_frame(faults)?.drink == drink, drink.needs.has(id)
  require not is_making(bus.after(faults), id, drink)

  claim id != :panel and has_dropped_out(bus.after(faults), id, drink)

  now = bus.after(faults)
  only_the_panel_names_a_drink(bus, faults)
  list_after_slot(bus, faults, id)
  list_after_slot(bus, faults, :panel)
  job_after_slot(bus, faults, id)
  prove bus.owner == :panel and can_make(bus.board(:panel), drink)

  // The panel lists the board, so it can't be a listener that would rejoin with a full list.
  prove bus.board(id).mode != :listening
  if now.board(id).mode == :member and now.board(id).live.has(:panel) {
    // It agreed with the frame, so only another drink could have kept it from beginning.
    prove now.board(id).live == bus.board(:panel).live
    prove drinks.is_available(now.board(id), drink)
    if bus.job(id).stage is :working(other) {
      prove can_make(bus.board(id), other)
      prove can_make(bus.board(:panel), other)
    }
  } else if id != :panel {
    prove Roster.between(id, :boiler).has(:panel)
  }
}
