// Proves that timed drinks stop safely and are served whole, for every run of the simulated bus,
// with any faults and orders.
import ./bus { Bus, Faults }
import ./drinks { Drink }
import ./dropout { has_dropped_out, is_making, nobody_makes }
import ./job { Rounds }
import ./roster { BoardId }
import ./runs { Step }

// The bus at the end of a run, with what an onlooker has noted about one board, `id`, since the
// panel last started a timed order for `drink`.
pub spec data Watch {
  bus: Bus,
  id: BoardId,
  drink: Drink,
  rounds: Int,                // the rounds that were ordered
  frames: Int,                // the frames that have named the drink
  slots_worked: Int,          // the length of the board's latest unbroken stretch of making it
  slots_since_failing: Int?,  // the slots since it first stopped the drink or failed to begin it
}

// Returns the watch over a run from a cold start. A warm start is a cold start and some calm slots,
// so its runs are among these.
pub spec fn watch_of(id: BoardId, drink: Drink, run: [Step]) -> Watch {
  claim result.id == id and result.drink == drink

  last = run.last() else return Watch.start(Bus.cold(), id, drink, 0)
  watch = watch_of(id, drink, run[..run.size - 1])
  match last {
    :slot(faults) => watch.after_slot(faults)
    :order(ordered, rounds) => watch.after_order(ordered, rounds)
  }
}

spec fn Watch.start(bus: Bus, id: BoardId, drink: Drink, rounds: Int) -> Watch {
  Watch { bus, id, drink, rounds, frames: 0, slots_worked: 0, slots_since_failing: none }
}

spec fn Watch.after_order(self, drink: Drink, rounds: Rounds?) -> Watch {
  bus = @bus.after_order(drink, rounds)
  if drink == @drink and @bus.answer(drink, rounds) is none and rounds is some(count) {
    Watch.start(bus, @id, drink, count)
  } else {
    Watch { ..self, bus }
  }
}

// Returns whether the board stops the drink in the next slot, or isn't making it after a frame that
// calls for it.
spec fn Watch.fails_in(self, faults: Faults) -> Bool {
  is_called_for = @bus.next_frame(faults)?.drink == @drink and @drink.needs.has(@id)
  (@bus.next_outcome(faults).event(@id) is some(:stops(stopped, _)) and stopped == @drink)
    or (is_called_for and not is_making(@bus.after(faults), @id, @drink))
}

spec fn Watch.after_slot(self, faults: Faults) -> Watch {
  bus = @bus.after(faults)
  stretch = if is_making(@bus, @id, @drink) { @slots_worked + 1 } else { 1 }
  Watch {
    ..self,
    bus,
    frames: if @bus.next_frame(faults)?.drink == @drink { @frames + 1 } else { @frames },
    slots_worked: if is_making(bus, @id, @drink) { stretch } else { @slots_worked },
    slots_since_failing: match @slots_since_failing {
      some(slots) => slots + 1
      none => if @fails_in(faults) { 0 } else { none }
    },
  }
}

// Once a board stops a drink or fails to begin it, that board never takes it up again, and from
// three slots later no board is making it.
pub proof fn a_failed_drink_stops_everywhere(
  id: BoardId,
  drink: Drink,
  run: [Step],
  rounds: Rounds,
) {
  spec watch = watch_of(id, drink, run)
  claim if watch.slots_since_failing is some(slots) {
    not is_making(watch.bus, id, drink) and (slots < 3 or nobody_makes(watch.bus, drink))
  }

  // A new order for the drink starts the watch again, so no board may still be making the old one.
  claim if watch.bus.answer(drink, rounds) is none { not is_making(watch.bus, id, drink) }

  every_run_is_safe(id, drink, run)
  if has_dropped_out(watch.bus, id, drink) { dropout.a_dropout_makes_nothing(watch.bus, id, drink) }
}

proof fn a_free_drink_is_unmade(bus: Bus, id: BoardId, drink: Drink) {
  require dropout.follows_the_panel(bus, id)

  claim if bus.job(:panel).stage == :idle and drinks.is_available(bus.board(:panel), drink) {
    not is_making(bus, id, drink)
  }
}

// A board that failed has stopped everyone, or will by its own slot.
spec fn Watch.is_spreading(self) -> Bool {
  slots = @slots_since_failing else return true
  nobody_makes(@bus, @drink)
    or (has_dropped_out(@bus, @id, @drink) and slots + @bus.owner.slots_until(@id) < 3)
}

spec fn Watch.is_safe(self) -> Bool {
  dropout.follows_the_panel(@bus, @id) and dropout.is_listed_fairly(@bus, @id) and @is_spreading()
}

proof fn every_run_is_safe(id: BoardId, drink: Drink, run: [Step]) {
  claim watch_of(id, drink, run).is_safe()

  if run.last() is some(last) {
    earlier = run[..run.size - 1]
    watch = watch_of(id, drink, earlier)
    every_run_is_safe(id, drink, earlier)
    match last {
      :slot(faults) => {
        dropout.it_keeps_following_the_panel(watch.bus, faults, id)
        dropout.it_stays_listed_fairly(watch.bus, faults, id)
        a_slot_keeps_it_spreading(watch, faults)
      }
      :order(ordered, rounds) => an_order_keeps_it_safe(watch, ordered, rounds)
    }
  }
}

proof fn an_order_keeps_it_safe(watch: Watch, drink: Drink, rounds: Rounds?) {
  require watch.is_safe()

  claim watch.after_order(drink, rounds).is_safe()
}

proof fn a_slot_keeps_it_spreading(watch: Watch, faults: Faults) {
  require watch.is_safe()

  claim watch.after_slot(faults).is_spreading()

  Watch { bus, id, drink, .. } = watch
  if watch.slots_since_failing is none {
    dropout.job_after_slot(bus, faults, id)
    if bus.next_outcome(faults).event(id) is some(:stops(stopped, _)) and stopped == drink {
      dropout.stopping_is_dropping_out(bus, faults, id, drink)
    } else if watch.fails_in(faults) {
      dropout.failing_to_begin_is_dropping_out(bus, faults, id, drink)
    }
  } else if nobody_makes(bus, drink) {
    dropout.a_stopped_drink_stays_stopped(bus, faults, drink)
  } else if id == bus.owner {
    dropout.a_dropouts_slot_stops_everyone(bus, faults, drink)
  } else {
    dropout.a_dropout_lasts_until_its_slot(bus, faults, id, drink)
  }
}

// The panel serves a drink only if it named it once for each round, and every other board that it
// needs worked on it for four slots a round, in one stretch. None of them ever stopped it.
pub proof fn a_served_drink_is_whole(id: BoardId, drink: Drink, run: [Step], faults: Faults) {
  spec watch = watch_of(id, drink, run)
  claim if watch.bus.next_outcome(faults).event(:panel) == :serves(drink) and drink.needs.has(id) {
    watch.frames == watch.rounds
      and watch.after_slot(faults).slots_since_failing is none
      and (id == :panel or watch.slots_worked == 4 * watch.rounds)
  }

  if watch.bus.next_outcome(faults).event(:panel) == :serves(drink) and drink.needs.has(id) {
    every_run_is_safe(id, drink, run)
    every_run_is_on_schedule(id, drink, run)
    serving_needs_everyone(watch, faults)
  }
}

// While the panel makes the drink, the board has done all its work so far, or has failed in time
// for the panel to hear of it. `Int(@bus.owner)` is how many slots have passed since the panel's.
spec fn Watch.is_on_schedule(self) -> Bool {
  has_failed = @slots_since_failing is not none
  is_at_work = is_making(@bus, @id, @drink)
  match @bus.job(:panel).stage {
    :leading(drink, frames_left) if drink == @drink => @frames + frames_left == @rounds
      and if @frames == 0 {
        frames_left > 0 and not has_failed and (@id == :panel or not is_at_work)
      } else {
        @frames > 0
          and (has_failed
            or @id == :panel
            or (is_at_work and @slots_worked == 4 * (@frames - 1) + 1 + Int(@bus.owner)))
      }
    :waiting(drink) if drink == @drink => @frames == @rounds
      and @bus.owner != :panel
      and if has_failed {
        Int(@bus.owner) <= Int(@id)
      } else {
        @id == :panel or (not is_at_work and @slots_worked == 4 * @rounds)
      }
    else => true
  }
}

proof fn every_run_is_on_schedule(id: BoardId, drink: Drink, run: [Step]) {
  require drink.needs.has(id)

  claim watch_of(id, drink, run).is_on_schedule()

  if run.last() is some(last) {
    earlier = run[..run.size - 1]
    watch = watch_of(id, drink, earlier)
    every_run_is_safe(id, drink, earlier)
    every_run_is_on_schedule(id, drink, earlier)
    match last {
      :slot(faults) => a_slot_keeps_it_on_schedule(watch, faults)
      :order(ordered, rounds) => an_order_keeps_it_on_schedule(watch, ordered, rounds)
    }
  }
}

proof fn an_order_keeps_it_on_schedule(watch: Watch, drink: Drink, rounds: Rounds?) {
  require watch.is_safe(), watch.is_on_schedule()

  claim watch.after_order(drink, rounds).is_on_schedule()

  a_free_drink_is_unmade(watch.bus, watch.id, watch.drink)
}

proof fn a_slot_keeps_it_on_schedule(watch: Watch, faults: Faults) {
  require watch.is_safe(), watch.is_on_schedule(), watch.drink.needs.has(watch.id)

  claim watch.after_slot(faults).is_on_schedule()

  Watch { bus, id, drink, .. } = watch
  now = bus.after(faults)
  if is_making(now, :panel, drink) {
    dropout.job_after_slot(bus, faults, :panel)
    dropout.job_after_slot(bus, faults, id)
    dropout.only_the_panel_names_a_drink(bus, faults)
    dropout.list_after_slot(bus, faults, :panel)
    dropout.list_after_slot(bus, faults, id)
    prove is_making(bus, :panel, drink)
    if id == bus.owner and has_dropped_out(bus, id, drink) {
      dropout.a_dropouts_slot_stops_everyone(bus, faults, drink)
    }
  }
}

proof fn serving_needs_everyone(watch: Watch, faults: Faults) {
  require watch.is_safe(), watch.is_on_schedule(), watch.drink.needs.has(watch.id)
  require watch.bus.next_outcome(faults).event(:panel) == :serves(watch.drink)

  claim watch.frames == watch.rounds and watch.after_slot(faults).slots_since_failing is none
  claim watch.id == :panel or watch.slots_worked == 4 * watch.rounds

  Watch { bus, id, drink, .. } = watch
  dropout.job_after_slot(bus, faults, :panel)
  dropout.job_after_slot(bus, faults, id)
  dropout.only_the_panel_names_a_drink(bus, faults)
  prove bus.job(:panel).stage == :waiting(drink) and bus.owner == :grinder

  // Stopping comes before serving, so even the last slot can still show a dropout.
  prove drinks.is_available(bus.after(faults).board(:panel), drink)
  if has_dropped_out(bus, id, drink) {
    dropout.a_dropout_makes_nothing(bus, id, drink)
    if id == bus.owner { dropout.a_dropouts_slot_stops_everyone(bus, faults, drink) }
  }
}
