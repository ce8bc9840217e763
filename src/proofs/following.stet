// Proves that the other boards follow the panel, a slot at a time. Each works only on the drink
// that the panel last named, and one that fails to begin a named drink has dropped out of it.
import ../bus { Bus, Faults }
import ../drinks { Drink }
import ../roster { BoardId, Roster }
import ./dropout { has_dropped_out }
import ./freshness { LastSlot }
import ./slot_facts { can_make, heard, is_led, is_making, next_named }

// Unless the panel has been reset since its last slot, the board works only on the drink that it
// named there. The panel still lists that drink's boards, or has dropped out of it.
pub spec fn follows_the_panel(bus: Bus, id: BoardId) -> Bool {
  :working(drink) = bus.job(id).stage else return true
  if bus.board(:panel).mode == :restarting { return true }
  bus.job(:panel).last_named == drink
    and (drinks.is_available(bus.board(:panel), drink) or has_dropped_out(bus, :panel, drink))
}

pub proof fn it_keeps_following_the_panel(bus: Bus, faults: Faults, id: BoardId) {
  require follows_the_panel(bus, id)

  claim follows_the_panel(bus.after(faults), id)

  now = bus.after(faults)
  if now.job(id).stage is :working(drink) {
    slot_facts.job_after_slot(bus, faults, id)
    slot_facts.job_after_slot(bus, faults, :panel)
    slot_facts.only_the_panel_names_a_drink(bus, faults)
    slot_facts.list_after_slot(bus, faults, id)
    prove is_making(now, id, drink) and now.board(id).live.has(:panel)
    if has_dropped_out(bus, :panel, drink) {
      if bus.owner == :panel {
        dropout.a_dropouts_slot_stops_everyone(bus, faults, drink)
      } else {
        dropout.a_dropout_lasts_until_its_slot(bus, faults, :panel, drink)
      }
    } else if not drinks.is_available(now.board(:panel), drink) {
      dropout.stopping_is_dropping_out(bus, faults, :panel, drink)
    } else if bus.owner == :panel {
      // The board is working after this frame, so the frame named its drink.
      prove bus.next_frame(faults)?.drink == drink
      slot_facts.the_panel_remembers_its_frame(bus, faults)
    }
  }
}

// The panel first names a drink only when no other board is making it.
pub proof fn a_new_drink_is_unmade(bus: Bus, id: BoardId, drink: Drink) {
  require follows_the_panel(bus, id), not is_led(bus, drink), id != :panel

  claim if next_named(bus) == drink { not is_making(bus, id, drink) }

  if has_dropped_out(bus, :panel, drink) { dropout.a_dropout_makes_nothing(bus, :panel, drink) }
}

// The panel doesn't count on a board that let its last slot pass.
pub spec fn is_listed_fairly(bus: Bus, id: BoardId) -> Bool {
  last = LastSlot { peer: id, had_frame: bus.board(id).mode != :listening }
  freshness.is_fresh(bus.board(:panel), bus.owner, last)
}

pub proof fn it_stays_listed_fairly(bus: Bus, faults: Faults, id: BoardId) {
  require is_listed_fairly(bus, id)

  claim is_listed_fairly(bus.after(faults), id)

  slot_facts.list_after_slot(bus, faults, id)
  last = LastSlot { peer: id, had_frame: bus.board(id).mode != :listening }
  freshness.a_slot_keeps_it_fresh(bus.board(:panel), bus.owner, heard(bus, faults, :panel), last)
}

// A board that isn't making a drink after a frame has named it has dropped out.
pub proof fn failing_to_begin_is_dropping_out(bus: Bus, faults: Faults, id: BoardId, drink: Drink) {
  require follows_the_panel(bus, id), is_listed_fairly(bus, id)
  require bus.next_frame(faults)?.drink == drink, drink.needs.has(id)
  require not is_making(bus.after(faults), id, drink)

  claim id != :panel and has_dropped_out(bus.after(faults), id, drink)

  now = bus.after(faults)
  slot_facts.only_the_panel_names_a_drink(bus, faults)
  slot_facts.list_after_slot(bus, faults, id)
  slot_facts.list_after_slot(bus, faults, :panel)
  slot_facts.job_after_slot(bus, faults, id)
  prove bus.owner == :panel and can_make(bus.board(:panel), drink)

  // The panel lists the board, so it can't be a listener that would rejoin with a full list.
  prove bus.board(id).mode != :listening
  if now.board(id).mode == :member and now.board(id).live.has(:panel) {
    // It agreed with the frame, so only another drink could have kept it from beginning.
    prove now.board(id).live == bus.board(:panel).live
    prove drinks.is_available(now.board(id), drink)
    if bus.job(id).stage is :working(other) {
      prove can_make(bus.board(id), other)
      prove can_make(bus.board(:panel), other)
    }
  } else if id != :panel {
    prove Roster.between(id, :boiler).has(:panel)
  }
}
