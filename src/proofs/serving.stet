// The lemmas behind safety.stet's results on serving. In every run, the panel's stage matches the
// frames that it has sent, the work that each board has done, and any press of the button.
part of safety

// While the panel makes the drink, the board has done all its work so far, or has failed in time
// for the panel to hear of it. `Int(@bus.owner)` is how many slots have passed since the panel's.
spec fn Watch.is_on_schedule(self) -> Bool {
  has_failed = @slots_since_failing is not none
  is_at_work = is_making(@bus, @id, @drink)
  match @bus.job(:panel).stage {
    :starting(drink, rounds) if drink == @drink => @frames == 0 and rounds == @rounds
    :leading(drink, frames_left) if drink == @drink => @frames + frames_left == @rounds
      and @frames >= 1
      and (has_failed
        or @id == :panel
        or (is_at_work and @slots_worked == 4 * (@frames - 1) + 1 + Int(@bus.owner)))
    :finishing(drink) if drink == @drink => @frames == @rounds
      and @bus.owner != :panel
      and if has_failed {
        Int(@bus.owner) <= Int(@id)
      } else {
        @id == :panel or (not is_at_work and @slots_worked == 4 * @rounds)
      }
    else => true
  }
}

proof fn every_run_is_on_schedule(id: BoardId, drink: Drink, run: [Step]) {
  require drink.needs.has(id)

  claim watch_of(id, drink, run).is_on_schedule()

  if run.last() is some(last) {
    earlier = run[..run.size - 1]
    watch = watch_of(id, drink, earlier)
    every_run_is_safe(id, drink, earlier)
    every_run_is_on_schedule(id, drink, earlier)
    match last {
      :slot(faults) => a_slot_keeps_it_on_schedule(watch, faults)
      :order(ordered, rounds) => an_order_keeps_it_on_schedule(watch, ordered, rounds)
      :press => a_press_keeps_it_on_schedule(watch)
    }
  }
}

proof fn an_order_keeps_it_on_schedule(watch: Watch, drink: Drink, rounds: Rounds?) {
  require watch.is_safe(), watch.is_on_schedule()

  claim watch.after_order(drink, rounds).is_on_schedule()
}

proof fn a_press_keeps_it_on_schedule(watch: Watch) { claim watch.after_press().is_on_schedule() }

proof fn a_slot_keeps_it_on_schedule(watch: Watch, faults: Faults) {
  require watch.is_safe(), watch.is_on_schedule(), watch.drink.needs.has(watch.id)

  claim watch.after_slot(faults).is_on_schedule()

  Watch { bus, id, drink, .. } = watch
  now = bus.after(faults)
  if is_making(now, :panel, drink) {
    slot_facts.job_after_slot(bus, faults, :panel)
    slot_facts.job_after_slot(bus, faults, id)
    slot_facts.only_the_panel_names_a_drink(bus, faults)
    slot_facts.list_after_slot(bus, faults, :panel)
    slot_facts.list_after_slot(bus, faults, id)
    if bus.owner == :panel { slot_facts.the_panel_remembers_its_frame(bus, faults) }
    if id != :panel and not is_led(bus, drink) { following.a_new_drink_is_unmade(bus, id, drink) }

    if id == bus.owner and has_dropped_out(bus, id, drink) {
      dropout.a_dropouts_slot_stops_everyone(bus, faults, drink)
    }
  }
}

proof fn serving_needs_everyone(watch: Watch, faults: Faults) {
  require watch.is_safe(), watch.is_on_schedule(), watch.drink.needs.has(watch.id)
  require watch.bus.next_outcome(faults).event(:panel) == :serves(watch.drink)

  claim watch.frames == watch.rounds and watch.after_slot(faults).slots_since_failing is none
  claim watch.id == :panel or watch.slots_worked == 4 * watch.rounds

  Watch { bus, id, drink, .. } = watch
  slot_facts.job_after_slot(bus, faults, :panel)
  slot_facts.job_after_slot(bus, faults, id)
  slot_facts.only_the_panel_names_a_drink(bus, faults)
  prove bus.job(:panel).stage == :finishing(drink) and bus.owner == :grinder

  // Stopping comes before serving, so even the last slot can still show a dropout.
  prove drinks.is_available(bus.after(faults).board(:panel), drink)
  if has_dropped_out(bus, id, drink) {
    dropout.a_dropout_makes_nothing(bus, id, drink)
    if id == bus.owner { dropout.a_dropouts_slot_stops_everyone(bus, faults, drink) }
  }
}

proof fn every_run_heeds_the_button(drink: Drink, run: [Step]) {
  spec watch = watch_of(:panel, drink, run)
  claim if watch.is_pressed and is_making(watch.bus, :panel, drink) {
    watch.bus.job(:panel).stage == :stopping(drink)
  }

  if run.last() is some(last) {
    earlier = run[..run.size - 1]
    every_run_heeds_the_button(drink, earlier)
    if last is :slot(faults) {
      slot_facts.job_after_slot(watch_of(:panel, drink, earlier).bus, faults, :panel)
    }
  }
}
