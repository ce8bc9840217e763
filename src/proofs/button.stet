// Proves how a stop by the button reaches the other boards. No board drops out of the drink then,
// so it's the panel's next slot that takes everyone off it.
import ../bus { Bus, Faults }
import ../drinks { Drink }
import ../roster { BoardId }
import ./dropout { has_dropped_out }
import ./following { follows_the_panel }
import ./slot_facts { heard, is_led, is_making, nobody_makes }

// In the panel's slot, a board leaves a drink that's no longer led, whatever it hears.
pub proof fn the_panels_slot_ends_it(bus: Bus, faults: Faults, id: BoardId, drink: Drink) {
  require follows_the_panel(bus, id), not is_led(bus, drink), id != :panel, bus.owner == :panel

  claim if is_making(bus, id, drink) { not is_making(bus.after(faults), id, drink) }

  if has_dropped_out(bus, :panel, drink) {
    dropout.a_dropouts_slot_stops_everyone(bus, faults, drink)
  } else if is_making(bus, id, drink) {
    slot_facts.only_the_panel_names_a_drink(bus, faults)
    slot_facts.list_after_slot(bus, faults, id)
    slot_facts.job_after_slot(bus, faults, id)
    prove bus.job(id).stage == :working(drink) and drink.needs.has(:panel)
    if is_making(bus.after(faults), id, drink) {
      // To go on it has to list the panel, so it has heard the frame that ends the drink.
      prove heard(bus, faults, id) is some(frame) and frame.drink is none
    }
  }
}

// Once the panel is done with a drink, nobody takes it up or makes it past the panel's slot.
pub proof fn the_panels_stop_reaches_everyone(bus: Bus, faults: Faults, drink: Drink) {
  require every id: BoardId { follows_the_panel(bus, id) }
  require bus.job(:panel).stage == :stopping(drink) or not is_making(bus, :panel, drink)

  spec now = bus.after(faults)
  claim not is_making(now, :panel, drink)
  claim if bus.owner == :panel or nobody_makes(bus, drink) { nobody_makes(now, drink) }

  slot_facts.only_the_panel_names_a_drink(bus, faults)
  prove every id: BoardId {
    if is_making(now, id, drink) {
      is_making(bus, id, drink) and id != :panel and bus.owner != :panel
    }
  } by {
    slot_facts.job_after_slot(bus, faults, id)
    if id != :panel and bus.owner == :panel { the_panels_slot_ends_it(bus, faults, id, drink) }
  }
}
