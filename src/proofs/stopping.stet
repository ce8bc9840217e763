// The lemmas behind safety.stet's results on stopping. In every run the boards follow the panel,
// and a board's failure reaches everyone by that board's next slot, whatever is ordered meanwhile.
part of safety

// A board that failed has stopped everyone, or will by its own slot. The button stops the panel
// without its dropping out.
spec fn Watch.is_spreading(self) -> Bool {
  slots = @slots_since_failing else return true
  has_left =
    has_dropped_out(@bus, @id, @drink) or (@id == :panel and not is_making(@bus, :panel, @drink))
  nobody_makes(@bus, @drink) or (has_left and slots + @bus.owner.slots_until(@id) < 3)
}

spec fn Watch.is_safe(self) -> Bool {
  is_listed_fairly(@bus, @id)
    and @is_spreading()
    and every peer: BoardId { follows_the_panel(@bus, peer) }
}

proof fn every_run_is_safe(id: BoardId, drink: Drink, run: [Step]) {
  claim watch_of(id, drink, run).is_safe()

  if run.last() is some(last) {
    earlier = run[..run.size - 1]
    watch = watch_of(id, drink, earlier)
    every_run_is_safe(id, drink, earlier)
    match last {
      :slot(faults) => {
        prove every peer: BoardId { follows_the_panel(watch.bus.after(faults), peer) } by {
          following.it_keeps_following_the_panel(watch.bus, faults, peer)
        }

        following.it_stays_listed_fairly(watch.bus, faults, id)
        a_slot_keeps_it_spreading(watch, faults)
      }
      :order(ordered, rounds) => an_order_keeps_it_safe(watch, ordered, rounds)
      :press => a_press_keeps_it_safe(watch)
    }
  }
}

proof fn an_order_keeps_it_safe(watch: Watch, drink: Drink, rounds: Rounds?) {
  require watch.is_safe()

  claim watch.after_order(drink, rounds).is_safe()
}

proof fn a_press_keeps_it_safe(watch: Watch) {
  require watch.is_safe()

  claim watch.after_press().is_safe()
}

proof fn a_slot_keeps_it_spreading(watch: Watch, faults: Faults) {
  require watch.is_safe()

  claim watch.after_slot(faults).is_spreading()

  Watch { bus, id, drink, .. } = watch
  if id == :panel and (bus.job(id).stage == :stopping(drink) or not is_making(bus, id, drink)) {
    button.the_panels_stop_reaches_everyone(bus, faults, drink)
  } else if watch.slots_since_failing is none {
    slot_facts.job_after_slot(bus, faults, id)
    if bus.next_outcome(faults).event(id) is some(:stops(stopped, _)) and stopped == drink {
      dropout.stopping_is_dropping_out(bus, faults, id, drink)
    } else if watch.fails_in(faults) {
      following.failing_to_begin_is_dropping_out(bus, faults, id, drink)
    }
  } else if nobody_makes(bus, drink) {
    slot_facts.a_stopped_drink_stays_stopped(bus, faults, drink)
  } else if id == bus.owner {
    dropout.a_dropouts_slot_stops_everyone(bus, faults, drink)
  } else {
    dropout.a_dropout_lasts_until_its_slot(bus, faults, id, drink)
  }
}

// The next slot of board `id` will take `peer` off the drink.
spec fn will_stop(bus: Bus, id: BoardId, peer: BoardId, drink: Drink) -> Bool {
  follows_the_panel(bus, peer)
    and (has_dropped_out(bus, id, drink)
      or (id == :panel and peer != :panel and not is_led(bus, drink)))
}

proof fn every_run_nears_the_stop(watch: Watch, peer: BoardId, later: [Step]) {
  require watch.is_safe(), watch.slots_since_failing is not none
  require keeps_making(watch.bus, peer, watch.drink, later)

  spec now = runs.after_run(watch.bus, later)
  claim is_making(watch.bus, peer, watch.drink) and will_stop(now, watch.id, peer, watch.drink)
  claim slot_count(later) + now.owner.slots_until(watch.id) == watch.bus.owner.slots_until(watch.id)

  if later.last() is some(last) {
    earlier = later[..later.size - 1]
    every_run_nears_the_stop(watch, peer, earlier)
    a_step_nears_the_stop(runs.after_run(watch.bus, earlier), last, watch.id, peer, watch.drink)
  }
}

proof fn a_step_nears_the_stop(bus: Bus, step: Step, id: BoardId, peer: BoardId, drink: Drink) {
  require will_stop(bus, id, peer, drink)
  require is_making(bus, peer, drink), is_making(runs.after_step(bus, step), peer, drink)

  spec now = runs.after_step(bus, step)
  claim will_stop(now, id, peer, drink)
  claim now.owner.slots_until(id)
    == bus.owner.slots_until(id) - if step is :slot(_) { 1 } else { 0 }

  if step is :slot(faults) {
    following.it_keeps_following_the_panel(bus, faults, peer)
    if has_dropped_out(bus, id, drink) {
      if id == bus.owner {
        dropout.a_dropouts_slot_stops_everyone(bus, faults, drink)
      } else {
        dropout.a_dropout_lasts_until_its_slot(bus, faults, id, drink)
      }
    } else if bus.owner == :panel {
      button.the_panels_slot_ends_it(bus, faults, peer, drink)
    } else {
      slot_facts.job_after_slot(bus, faults, :panel)
    }
  }
}
