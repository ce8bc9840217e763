// What an onlooker notes about a run. The results in safety.stet are stated in these terms.
part of safety

// The bus at the end of a run, with what an onlooker has noted about one board, `id`, since the
// panel last started a timed order for `drink`.
pub spec data Watch {
  bus: Bus,
  id: BoardId,
  drink: Drink,
  rounds: Int,                // the rounds that were ordered
  frames: Int,                // the frames that have named the drink
  slots_worked: Int,          // the length of the board's latest unbroken stretch of making it
  slots_since_failing: Int?,  // the slots since it first stopped the drink or failed to begin it
  is_pressed: Bool,           // whether anyone has pressed the stop button
}

// Returns the watch over a run from a cold start. A warm start is a cold start and some calm slots,
// so its runs are among these.
pub spec fn watch_of(id: BoardId, drink: Drink, run: [Step]) -> Watch {
  claim result.id == id and result.drink == drink

  last = run.last() else return Watch.start(Bus.cold(), id, drink, 0)
  watch = watch_of(id, drink, run[..run.size - 1])
  match last {
    :slot(faults) => watch.after_slot(faults)
    :order(ordered, rounds) => watch.after_order(ordered, rounds)
    :press => watch.after_press()
  }
}

spec fn Watch.start(bus: Bus, id: BoardId, drink: Drink, rounds: Int) -> Watch {
  Watch {
    bus,
    id,
    drink,
    rounds,
    frames: 0,
    slots_worked: 0,
    slots_since_failing: none,
    is_pressed: false,
  }
}

spec fn Watch.after_order(self, drink: Drink, rounds: Rounds?) -> Watch {
  bus = @bus.after_order(drink, rounds)
  if drink == @drink and @bus.answer(drink, rounds) is none and rounds is some(count) {
    Watch.start(bus, @id, drink, count)
  } else {
    Watch { ..self, bus }
  }
}

spec fn Watch.after_press(self) -> Watch {
  Watch { ..self, bus: @bus.after_press(), is_pressed: true }
}

// Returns whether the board stops the drink in the next slot, or isn't making it after a frame that
// calls for it.
spec fn Watch.fails_in(self, faults: Faults) -> Bool {
  is_called_for = @bus.next_frame(faults)?.drink == @drink and @drink.needs.has(@id)
  (@bus.next_outcome(faults).event(@id) is some(:stops(stopped, _)) and stopped == @drink)
    or (is_called_for and not is_making(@bus.after(faults), @id, @drink))
}

spec fn Watch.after_slot(self, faults: Faults) -> Watch {
  bus = @bus.after(faults)
  stretch = if is_making(@bus, @id, @drink) { @slots_worked + 1 } else { 1 }
  Watch {
    ..self,
    bus,
    frames: if @bus.next_frame(faults)?.drink == @drink { @frames + 1 } else { @frames },
    slots_worked: if is_making(bus, @id, @drink) { stretch } else { @slots_worked },
    slots_since_failing: match @slots_since_failing {
      some(slots) => slots + 1
      none => if @fails_in(faults) { 0 } else { none }
    },
  }
}

spec fn slot_count(run: [Step]) -> Int { run.count(step => step is :slot(_)) }

// Returns whether the board is making the drink before the run, and after each of its steps.
spec fn keeps_making(start: Bus, id: BoardId, drink: Drink, run: [Step]) -> Bool {
  is_making(runs.after_run(start, run), id, drink)
    and (run.is_empty() or keeps_making(start, id, drink, run[..run.size - 1]))
}
