// Six results about drinks, for every run of the simulated bus, with any faults, orders and presses
// of the stop button:
//
// 1. A drink that fails on one board stops on all of them within three slots.
// 2. A new order doesn't put that off.
// 3. A drink that's served was made in full.
// 4. A drink that the button stopped is never served.
// 5. An order without rounds starts only while every board is free.
// 6. The panel reports every round by which a drink is delayed.
//
// watch.stet defines the terms that they're stated in. The lemmas are in stopping.stet for 1, 2 and
// 5, and in serving.stet for the others.
part watch, stopping, serving

import ../bus { Bus, Faults }
import ../drinks { Drink }
import ../job { Rounds }
import ../roster { BoardId }
import ./button
import ./dropout { has_dropped_out }
import ./following { follows_the_panel, is_listed_fairly }
import ./runs { Step }
import ./slot_facts { is_led, is_making, nobody_makes }

// Once a board stops a drink or fails to begin it, that board never takes it up again, and from
// three slots later no board is making it.
pub proof fn a_failed_drink_stops_everywhere(id: BoardId, drink: Drink, run: [Step]) {
  spec watch = watch_of(id, drink, run)
  claim if watch.slots_since_failing is some(slots) {
    not is_making(watch.bus, id, drink) and (slots < 3 or nobody_makes(watch.bus, drink))
  }

  every_run_is_safe(id, drink, run)
  if has_dropped_out(watch.bus, id, drink) { dropout.a_dropout_makes_nothing(watch.bus, id, drink) }
}

// A new order for the drink starts the watch again, but gives no board longer on the old one.
pub proof fn no_order_prolongs_a_failed_drink(
  id: BoardId,
  drink: Drink,
  run: [Step],
  peer: BoardId,
  later: [Step],
) {
  spec watch = watch_of(id, drink, run)
  claim if watch.slots_since_failing is some(slots)
      and keeps_making(watch.bus, peer, drink, later) {
    slots + slot_count(later) < 3
  }

  every_run_is_safe(id, drink, run)
  if watch.slots_since_failing is not none and keeps_making(watch.bus, peer, drink, later) {
    every_run_nears_the_stop(watch, peer, later)
  }
}

// The panel serves a drink only if it named it once for each round, and every other board that it
// needs worked on it for four slots a round, in one stretch. None of them ever stopped it.
pub proof fn a_served_drink_is_whole(id: BoardId, drink: Drink, run: [Step], faults: Faults) {
  spec watch = watch_of(id, drink, run)
  claim if watch.bus.next_outcome(faults).event(:panel) == :serves(drink) and drink.needs.has(id) {
    watch.frames == watch.rounds
      and watch.after_slot(faults).slots_since_failing is none
      and (id == :panel or watch.slots_worked == 4 * watch.rounds)
  }

  if watch.bus.next_outcome(faults).event(:panel) == :serves(drink) and drink.needs.has(id) {
    every_run_is_safe(id, drink, run)
    every_run_is_on_schedule(id, drink, run)
    serving_needs_everyone(watch, faults)
  }
}

// The panel never serves a drink if the button has been pressed since it started it, and isn't
// making it after the slot of the press.
pub proof fn a_stopped_drink_is_never_served(drink: Drink, run: [Step], faults: Faults) {
  spec watch = watch_of(:panel, drink, run)
  claim if watch.is_pressed {
    watch.bus.next_outcome(faults).event(:panel) != :serves(drink)
      and not is_making(watch.bus.after(faults), :panel, drink)
  }

  every_run_heeds_the_button(drink, run)
  slot_facts.job_after_slot(watch.bus, faults, :panel)
}

// An order without rounds starts only while no board is making any drink.
pub proof fn an_untimed_order_finds_every_board_free(id: BoardId, drink: Drink, run: [Step]) {
  spec bus = watch_of(id, drink, run).bus
  claim if bus.answer(drink, none) is none { bus.job(id).drink() is none }

  every_run_is_safe(id, drink, run)
}

// The panel reports a delay just when its slot goes by and leaves it making a drink that no frame
// has named yet.
pub proof fn a_delayed_drink_is_reported(drink: Drink, run: [Step], faults: Faults) {
  spec watch = watch_of(:panel, drink, run)
  spec now = watch.after_slot(faults)
  spec event = watch.bus.next_outcome(faults).event(:panel)
  claim (event is some(:delays(delayed, _)) and delayed == drink)
    == (watch.bus.owner == :panel and is_making(now.bus, :panel, drink) and now.frames == 0)

  every_run_is_on_schedule(:panel, drink, run)
  slot_facts.job_after_slot(watch.bus, faults, :panel)
}
