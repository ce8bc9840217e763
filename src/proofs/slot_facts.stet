// The terms that the proofs about drinks share, and general facts about one slot of the bus.
import ../board { Board, Frame }
import ../bus { Bus, Faults }
import ../drinks { Drink }
import ../roster { BoardId, nobody }

pub spec fn can_make(board: Board, drink: Drink) -> Bool {
  board.mode == :member and drink.needs.difference(board.live) == nobody
}

pub spec fn is_making(bus: Bus, id: BoardId, drink: Drink) -> Bool { bus.job(id).drink() == drink }

pub spec fn nobody_makes(bus: Bus, drink: Drink) -> Bool {
  every id: BoardId { not is_making(bus, id, drink) }
}

pub spec fn is_led(bus: Bus, drink: Drink) -> Bool {
  bus.job(:panel).stage is :leading(led, _) and led == drink
}

pub spec fn heard(bus: Bus, faults: Faults, id: BoardId) -> Frame? {
  faults.heard_by(id, bus.next_frame(faults))
}

pub spec fn next_named(bus: Bus) -> Drink? { bus.job(:panel).named_drink(bus.board(:panel)) }

// What a slot does to a board's list.
pub proof fn list_after_slot(bus: Bus, faults: Faults, id: BoardId) {
  spec before = bus.board(id)
  spec now = bus.after(faults).board(id)
  spec wire = bus.next_frame(faults)
  claim if faults.reset.has(id) { now.mode == :restarting }
  claim if id == bus.owner { (now.mode == :member) == (wire is not none) }
  claim if id == bus.owner and wire is some(frame) {
    before.mode != :restarting and frame.live == before.live.plus(id)
  }

  claim if id != bus.owner and not faults.reset.has(id) {
    now.mode == before.mode
      and (now.mode != :member or now.live.minus(bus.owner) == before.live.minus(bus.owner))
  }

  // Whoever lists the owner has the list that it sent.
  claim if now.live.has(bus.owner) {
    wire is some(frame)
      and now.live == frame.live
      and (id == bus.owner or heard(bus, faults, id) == wire)
  }

  if id != bus.owner and not faults.reset.has(id) {
    board.listing_is_agreeing(before, bus.owner, heard(bus, faults, id))
  }
}

// What a slot does to a board's job.
pub proof fn job_after_slot(bus: Bus, faults: Faults, id: BoardId) {
  spec now = bus.after(faults)
  claim (now.job(id), bus.next_outcome(faults).event(id))
    == bus.job(id).after_slot(now.board(id), bus.owner, heard(bus, faults, id))
}

// A frame names just the drink that the panel is leading.
pub proof fn only_the_panel_names_a_drink(bus: Bus, faults: Faults) {
  claim if bus.next_frame(faults) is some(frame) {
    frame.drink == if bus.owner == :panel { next_named(bus) } else { none }
  }
}

// The panel remembers the drink that its frame really named.
pub proof fn the_panel_remembers_its_frame(bus: Bus, faults: Faults) {
  require bus.owner == :panel

  claim bus.after(faults).job(:panel).last_named == bus.next_frame(faults)?.drink

  job_after_slot(bus, faults, :panel)
  list_after_slot(bus, faults, :panel)
  only_the_panel_names_a_drink(bus, faults)
  if bus.next_frame(faults) is not none and bus.job(:panel).stage != :idle {
    prove bus.after(faults).board(:panel).live == bus.board(:panel).live
  }
}

// Only the panel can bring a drink back, and only with an order.
pub proof fn a_stopped_drink_stays_stopped(bus: Bus, faults: Faults, drink: Drink) {
  require nobody_makes(bus, drink)

  claim nobody_makes(bus.after(faults), drink)

  only_the_panel_names_a_drink(bus, faults)
  prove not is_making(bus, :panel, drink)
}
