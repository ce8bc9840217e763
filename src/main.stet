// The command: reads the options, runs the bus and prints a line for each slot.
import cli
import io
import ./bus { Bus }
import ./noise { Chance, Noise }
import ./report { Layout }
import ./schedule { Schedule }
import ./script { Order, Press, Spell }
import ./tally { Tally }

type SlotCount = Int where it >= 1, "must be at least 1"

// Simulates how an espresso machine's boards agree on which of them are working.
data Options {
  slots: SlotCount = 20,  // how many slots to run
  cold: Bool,             // start with the machine just switched on, and not already running
  misses: List<Spell>,    // these boards hear nothing in these slots, as in pump,panel@4 or all@4-7
  resets: List<Spell>,    // these boards are reset, and stay down through these slots
  // ask the panel for a drink at the end of a slot, as in espresso@5, or as in tea@5+3 for one that
  // takes 3 rounds and stops if it loses a board
  orders: List<Order>,
  // press the panel's stop button at the start of this slot, which stops the timed drink that it's
  // making, if any
  presses: List<Press>,
  miss_rate: Chance = 0.0,   // the chance that each board misses each frame
  reset_rate: Chance = 0.0,  // the chance that each board is reset in each slot
  seed: Int = 1,             // chooses the random faults
}
  where misses.all(spell => spell.first < slots), "a --miss is after the last slot: raise --slots",
    resets.all(spell => spell.first < slots), "a --reset is after the last slot: raise --slots",
    orders.all(order => order.slot < slots), "an --order is after the last slot: raise --slots",
    presses.all(press => press.slot < slots), "a --stop is after the last slot: raise --slots"

Options is cli.Cli {
  slots as "-n --slots N"
  misses as "--miss BOARDS@SLOTS"
  resets as "--reset BOARDS@SLOTS"
  orders as "--order DRINK@SLOT[+ROUNDS]"
  presses as "--stop SLOT"
  miss_rate as "--miss-rate P"
  reset_rate as "--reset-rate P"
}

fn simulate_bus(options: Options, print: fn([u8]) fails io.Error) {
  var bus = if options.cold { Bus.cold() } else { Bus.warm() }
  var noise = Noise.new(options.miss_rate, options.reset_rate, options.seed)
  var tally = Tally.new()
  schedule =
    Schedule.new(options.slots, options.misses, options.resets, options.orders, options.presses)
  layout = Layout.new(options.slots - 1)
  print(layout.heading())
  for plan in schedule {
    if plan.is_stop_pressed { bus.press_stop() }
    faults = plan.faults.union(noise.next_faults())
    before = bus
    outcome = bus.run_slot(faults)
    print(layout.row(plan.slot, before.owner, outcome.wire, bus))
    print(report.fault_notes(before, faults, outcome.wire))
    print(report.vote_note(before.board(before.owner), bus.board(before.owner)))
    print(report.drink_notes(outcome))
    tally.count_event(outcome.event(:panel))
    for order in plan.orders {
      refusal = bus.order(order.drink, order.rounds)
      print(report.order_note(order.drink, refusal))
      tally.count_answer(order, refusal)
    }
  }

  print(tally.summary())
}

fn main() -> u8 {
  options = cli.read<Options>("bus") catch e { return cli.report(e) }
  io.with_stdout(print => simulate_bus(options, print)) catch e {
    return io.report(1, "bus: the output is incomplete: {e}")
  }

  0
}
