// Proves that timed drinks stop safely and are served whole, for every run of the simulated bus,
// with any faults, orders and presses of the stop button.
import ./bus { Bus, Faults }
import ./button
import ./drinks { Drink }
import ./dropout { has_dropped_out }
import ./following { follows_the_panel, is_listed_fairly }
import ./job { Rounds }
import ./roster { BoardId }
import ./runs { Step }
import ./slot_facts { is_led, is_making, nobody_makes }

// The bus at the end of a run, with what an onlooker has noted about one board, `id`, since the
// panel last started a timed order for `drink`.
pub spec data Watch {
  bus: Bus,
  id: BoardId,
  drink: Drink,
  rounds: Int,                // the rounds that were ordered
  frames: Int,                // the frames that have named the drink
  slots_worked: Int,          // the length of the board's latest unbroken stretch of making it
  slots_since_failing: Int?,  // the slots since it first stopped the drink or failed to begin it
  is_pressed: Bool,           // whether anyone has pressed the stop button
}

// Returns the watch over a run from a cold start. A warm start is a cold start and some calm slots,
// so its runs are among these.
pub spec fn watch_of(id: BoardId, drink: Drink, run: [Step]) -> Watch {
  claim result.id == id and result.drink == drink

  last = run.last() else return Watch.start(Bus.cold(), id, drink, 0)
  watch = watch_of(id, drink, run[..run.size - 1])
  match last {
    :slot(faults) => watch.after_slot(faults)
    :order(ordered, rounds) => watch.after_order(ordered, rounds)
    :press => watch.after_press()
  }
}

spec fn Watch.start(bus: Bus, id: BoardId, drink: Drink, rounds: Int) -> Watch {
  Watch {
    bus,
    id,
    drink,
    rounds,
    frames: 0,
    slots_worked: 0,
    slots_since_failing: none,
    is_pressed: false,
  }
}

spec fn Watch.after_order(self, drink: Drink, rounds: Rounds?) -> Watch {
  bus = @bus.after_order(drink, rounds)
  if drink == @drink and @bus.answer(drink, rounds) is none and rounds is some(count) {
    Watch.start(bus, @id, drink, count)
  } else {
    Watch { ..self, bus }
  }
}

spec fn Watch.after_press(self) -> Watch {
  Watch { ..self, bus: @bus.after_press(), is_pressed: true }
}

// Returns whether the board stops the drink in the next slot, or isn't making it after a frame that
// calls for it.
spec fn Watch.fails_in(self, faults: Faults) -> Bool {
  is_called_for = @bus.next_frame(faults)?.drink == @drink and @drink.needs.has(@id)
  (@bus.next_outcome(faults).event(@id) is some(:stops(stopped, _)) and stopped == @drink)
    or (is_called_for and not is_making(@bus.after(faults), @id, @drink))
}

spec fn Watch.after_slot(self, faults: Faults) -> Watch {
  bus = @bus.after(faults)
  stretch = if is_making(@bus, @id, @drink) { @slots_worked + 1 } else { 1 }
  Watch {
    ..self,
    bus,
    frames: if @bus.next_frame(faults)?.drink == @drink { @frames + 1 } else { @frames },
    slots_worked: if is_making(bus, @id, @drink) { stretch } else { @slots_worked },
    slots_since_failing: match @slots_since_failing {
      some(slots) => slots + 1
      none => if @fails_in(faults) { 0 } else { none }
    },
  }
}

// Once a board stops a drink or fails to begin it, that board never takes it up again, and from
// three slots later no board is making it.
pub proof fn a_failed_drink_stops_everywhere(id: BoardId, drink: Drink, run: [Step]) {
  spec watch = watch_of(id, drink, run)
  claim if watch.slots_since_failing is some(slots) {
    not is_making(watch.bus, id, drink) and (slots < 3 or nobody_makes(watch.bus, drink))
  }

  every_run_is_safe(id, drink, run)
  if has_dropped_out(watch.bus, id, drink) { dropout.a_dropout_makes_nothing(watch.bus, id, drink) }
}

// A new order for the drink starts the watch again, but gives no board longer on the old one.
pub proof fn no_order_prolongs_a_failed_drink(
  id: BoardId,
  drink: Drink,
  run: [Step],
  peer: BoardId,
  later: [Step],
) {
  spec watch = watch_of(id, drink, run)
  claim if watch.slots_since_failing is some(slots)
      and keeps_making(watch.bus, peer, drink, later) {
    slots + slot_count(later) < 3
  }

  every_run_is_safe(id, drink, run)
  if watch.slots_since_failing is not none and keeps_making(watch.bus, peer, drink, later) {
    every_run_nears_the_stop(watch, peer, later)
  }
}

spec fn slot_count(run: [Step]) -> Int { run.count(step => step is :slot(_)) }

// Returns whether the board is making the drink before the run, and after each of its steps.
spec fn keeps_making(start: Bus, id: BoardId, drink: Drink, run: [Step]) -> Bool {
  is_making(runs.after_run(start, run), id, drink)
    and (run.is_empty() or keeps_making(start, id, drink, run[..run.size - 1]))
}

// The next slot of board `id` will take `peer` off the drink.
spec fn will_stop(bus: Bus, id: BoardId, peer: BoardId, drink: Drink) -> Bool {
  follows_the_panel(bus, peer)
    and (has_dropped_out(bus, id, drink)
      or (id == :panel and peer != :panel and not is_led(bus, drink)))
}

proof fn every_run_nears_the_stop(watch: Watch, peer: BoardId, later: [Step]) {
  require watch.is_safe(), watch.slots_since_failing is not none
  require keeps_making(watch.bus, peer, watch.drink, later)

  spec now = runs.after_run(watch.bus, later)
  claim is_making(watch.bus, peer, watch.drink) and will_stop(now, watch.id, peer, watch.drink)
  claim slot_count(later) + now.owner.slots_until(watch.id) == watch.bus.owner.slots_until(watch.id)

  if later.last() is some(last) {
    earlier = later[..later.size - 1]
    every_run_nears_the_stop(watch, peer, earlier)
    a_step_nears_the_stop(runs.after_run(watch.bus, earlier), last, watch.id, peer, watch.drink)
  }
}

proof fn a_step_nears_the_stop(bus: Bus, step: Step, id: BoardId, peer: BoardId, drink: Drink) {
  require will_stop(bus, id, peer, drink)
  require is_making(bus, peer, drink), is_making(runs.after_step(bus, step), peer, drink)

  spec now = runs.after_step(bus, step)
  claim will_stop(now, id, peer, drink)
  claim now.owner.slots_until(id)
    == bus.owner.slots_until(id) - if step is :slot(_) { 1 } else { 0 }

  if step is :slot(faults) {
    following.it_keeps_following_the_panel(bus, faults, peer)
    if has_dropped_out(bus, id, drink) {
      if id == bus.owner {
        dropout.a_dropouts_slot_stops_everyone(bus, faults, drink)
      } else {
        dropout.a_dropout_lasts_until_its_slot(bus, faults, id, drink)
      }
    } else if bus.owner == :panel {
      button.the_panels_slot_ends_it(bus, faults, peer, drink)
    } else {
      slot_facts.job_after_slot(bus, faults, :panel)
    }
  }
}

// A board that failed has stopped everyone, or will by its own slot. The button stops the panel
// without its dropping out.
spec fn Watch.is_spreading(self) -> Bool {
  slots = @slots_since_failing else return true
  has_left =
    has_dropped_out(@bus, @id, @drink) or (@id == :panel and not is_making(@bus, :panel, @drink))
  nobody_makes(@bus, @drink) or (has_left and slots + @bus.owner.slots_until(@id) < 3)
}

spec fn Watch.is_safe(self) -> Bool {
  is_listed_fairly(@bus, @id)
    and @is_spreading()
    and every peer: BoardId { follows_the_panel(@bus, peer) }
}

proof fn every_run_is_safe(id: BoardId, drink: Drink, run: [Step]) {
  claim watch_of(id, drink, run).is_safe()

  if run.last() is some(last) {
    earlier = run[..run.size - 1]
    watch = watch_of(id, drink, earlier)
    every_run_is_safe(id, drink, earlier)
    match last {
      :slot(faults) => {
        prove every peer: BoardId { follows_the_panel(watch.bus.after(faults), peer) } by {
          following.it_keeps_following_the_panel(watch.bus, faults, peer)
        }

        following.it_stays_listed_fairly(watch.bus, faults, id)
        a_slot_keeps_it_spreading(watch, faults)
      }
      :order(ordered, rounds) => an_order_keeps_it_safe(watch, ordered, rounds)
      :press => a_press_keeps_it_safe(watch)
    }
  }
}

proof fn an_order_keeps_it_safe(watch: Watch, drink: Drink, rounds: Rounds?) {
  require watch.is_safe()

  claim watch.after_order(drink, rounds).is_safe()
}

proof fn a_press_keeps_it_safe(watch: Watch) {
  require watch.is_safe()

  claim watch.after_press().is_safe()
}

proof fn a_slot_keeps_it_spreading(watch: Watch, faults: Faults) {
  require watch.is_safe()

  claim watch.after_slot(faults).is_spreading()

  Watch { bus, id, drink, .. } = watch
  if id == :panel and (bus.job(id).stage == :stopping(drink) or not is_making(bus, id, drink)) {
    button.the_panels_stop_reaches_everyone(bus, faults, drink)
  } else if watch.slots_since_failing is none {
    slot_facts.job_after_slot(bus, faults, id)
    if bus.next_outcome(faults).event(id) is some(:stops(stopped, _)) and stopped == drink {
      dropout.stopping_is_dropping_out(bus, faults, id, drink)
    } else if watch.fails_in(faults) {
      following.failing_to_begin_is_dropping_out(bus, faults, id, drink)
    }
  } else if nobody_makes(bus, drink) {
    slot_facts.a_stopped_drink_stays_stopped(bus, faults, drink)
  } else if id == bus.owner {
    dropout.a_dropouts_slot_stops_everyone(bus, faults, drink)
  } else {
    dropout.a_dropout_lasts_until_its_slot(bus, faults, id, drink)
  }
}

// The panel serves a drink only if it named it once for each round, and every other board that it
// needs worked on it for four slots a round, in one stretch. None of them ever stopped it.
pub proof fn a_served_drink_is_whole(id: BoardId, drink: Drink, run: [Step], faults: Faults) {
  spec watch = watch_of(id, drink, run)
  claim if watch.bus.next_outcome(faults).event(:panel) == :serves(drink) and drink.needs.has(id) {
    watch.frames == watch.rounds
      and watch.after_slot(faults).slots_since_failing is none
      and (id == :panel or watch.slots_worked == 4 * watch.rounds)
  }

  if watch.bus.next_outcome(faults).event(:panel) == :serves(drink) and drink.needs.has(id) {
    every_run_is_safe(id, drink, run)
    every_run_is_on_schedule(id, drink, run)
    serving_needs_everyone(watch, faults)
  }
}

// While the panel makes the drink, the board has done all its work so far, or has failed in time
// for the panel to hear of it. `Int(@bus.owner)` is how many slots have passed since the panel's.
spec fn Watch.is_on_schedule(self) -> Bool {
  has_failed = @slots_since_failing is not none
  is_at_work = is_making(@bus, @id, @drink)
  match @bus.job(:panel).stage {
    :starting(drink, rounds) if drink == @drink => @frames == 0 and rounds == @rounds
    :leading(drink, frames_left) if drink == @drink => @frames + frames_left == @rounds
      and @frames >= 1
      and (has_failed
        or @id == :panel
        or (is_at_work and @slots_worked == 4 * (@frames - 1) + 1 + Int(@bus.owner)))
    :finishing(drink) if drink == @drink => @frames == @rounds
      and @bus.owner != :panel
      and if has_failed {
        Int(@bus.owner) <= Int(@id)
      } else {
        @id == :panel or (not is_at_work and @slots_worked == 4 * @rounds)
      }
    else => true
  }
}

proof fn every_run_is_on_schedule(id: BoardId, drink: Drink, run: [Step]) {
  require drink.needs.has(id)

  claim watch_of(id, drink, run).is_on_schedule()

  if run.last() is some(last) {
    earlier = run[..run.size - 1]
    watch = watch_of(id, drink, earlier)
    every_run_is_safe(id, drink, earlier)
    every_run_is_on_schedule(id, drink, earlier)
    match last {
      :slot(faults) => a_slot_keeps_it_on_schedule(watch, faults)
      :order(ordered, rounds) => an_order_keeps_it_on_schedule(watch, ordered, rounds)
      :press => a_press_keeps_it_on_schedule(watch)
    }
  }
}

proof fn an_order_keeps_it_on_schedule(watch: Watch, drink: Drink, rounds: Rounds?) {
  require watch.is_safe(), watch.is_on_schedule()

  claim watch.after_order(drink, rounds).is_on_schedule()
}

proof fn a_press_keeps_it_on_schedule(watch: Watch) { claim watch.after_press().is_on_schedule() }

proof fn a_slot_keeps_it_on_schedule(watch: Watch, faults: Faults) {
  require watch.is_safe(), watch.is_on_schedule(), watch.drink.needs.has(watch.id)

  claim watch.after_slot(faults).is_on_schedule()

  Watch { bus, id, drink, .. } = watch
  now = bus.after(faults)
  if is_making(now, :panel, drink) {
    slot_facts.job_after_slot(bus, faults, :panel)
    slot_facts.job_after_slot(bus, faults, id)
    slot_facts.only_the_panel_names_a_drink(bus, faults)
    slot_facts.list_after_slot(bus, faults, :panel)
    slot_facts.list_after_slot(bus, faults, id)
    if bus.owner == :panel { slot_facts.the_panel_remembers_its_frame(bus, faults) }
    if id != :panel and not is_led(bus, drink) { following.a_new_drink_is_unmade(bus, id, drink) }

    if id == bus.owner and has_dropped_out(bus, id, drink) {
      dropout.a_dropouts_slot_stops_everyone(bus, faults, drink)
    }
  }
}

proof fn serving_needs_everyone(watch: Watch, faults: Faults) {
  require watch.is_safe(), watch.is_on_schedule(), watch.drink.needs.has(watch.id)
  require watch.bus.next_outcome(faults).event(:panel) == :serves(watch.drink)

  claim watch.frames == watch.rounds and watch.after_slot(faults).slots_since_failing is none
  claim watch.id == :panel or watch.slots_worked == 4 * watch.rounds

  Watch { bus, id, drink, .. } = watch
  slot_facts.job_after_slot(bus, faults, :panel)
  slot_facts.job_after_slot(bus, faults, id)
  slot_facts.only_the_panel_names_a_drink(bus, faults)
  prove bus.job(:panel).stage == :finishing(drink) and bus.owner == :grinder

  // Stopping comes before serving, so even the last slot can still show a dropout.
  prove drinks.is_available(bus.after(faults).board(:panel), drink)
  if has_dropped_out(bus, id, drink) {
    dropout.a_dropout_makes_nothing(bus, id, drink)
    if id == bus.owner { dropout.a_dropouts_slot_stops_everyone(bus, faults, drink) }
  }
}

// The panel never serves a drink if the button has been pressed since it started it, and isn't
// making it after the slot of the press.
pub proof fn a_stopped_drink_is_never_served(drink: Drink, run: [Step], faults: Faults) {
  spec watch = watch_of(:panel, drink, run)
  claim if watch.is_pressed {
    watch.bus.next_outcome(faults).event(:panel) != :serves(drink)
      and not is_making(watch.bus.after(faults), :panel, drink)
  }

  every_run_heeds_the_button(drink, run)
  slot_facts.job_after_slot(watch.bus, faults, :panel)
}

proof fn every_run_heeds_the_button(drink: Drink, run: [Step]) {
  spec watch = watch_of(:panel, drink, run)
  claim if watch.is_pressed and is_making(watch.bus, :panel, drink) {
    watch.bus.job(:panel).stage == :stopping(drink)
  }

  if run.last() is some(last) {
    earlier = run[..run.size - 1]
    every_run_heeds_the_button(drink, earlier)
    if last is :slot(faults) {
      slot_facts.job_after_slot(watch_of(:panel, drink, earlier).bus, faults, :panel)
    }
  }
}

// An order without rounds starts only while no board is making any drink.
pub proof fn an_untimed_order_finds_every_board_free(id: BoardId, drink: Drink, run: [Step]) {
  spec bus = watch_of(id, drink, run).bus
  claim if bus.answer(drink, none) is none { bus.job(id).drink() is none }

  every_run_is_safe(id, drink, run)
}

// The panel reports a delay just when its slot goes by and leaves it making a drink that no frame
// has named yet.
pub proof fn a_delayed_drink_is_reported(drink: Drink, run: [Step], faults: Faults) {
  spec watch = watch_of(:panel, drink, run)
  spec now = watch.after_slot(faults)
  spec event = watch.bus.next_outcome(faults).event(:panel)
  claim (event is some(:delays(delayed, _)) and delayed == drink)
    == (watch.bus.owner == :panel and is_making(now.bus, :panel, drink) and now.frames == 0)

  every_run_is_on_schedule(:panel, drink, run)
  slot_facts.job_after_slot(watch.bus, faults, :panel)
}
