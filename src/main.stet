// The command: reads the options, runs the bus and prints a line for each slot.
import cli
import io
import ./bus { Bus, Faults }
import ./report

type SlotCount = Int where it >= 1, "must be at least 1"

// Simulates how an espresso machine's boards agree on which of them are working.
data Options {
  slots: SlotCount = 20,  // how many slots to run
  cold: Bool,             // start with the machine just switched on, and not already running
}

Options is cli.Cli { slots as "-n --slots N" }

fn simulate_bus(options: Options, print: fn([u8]) fails io.Error) {
  var bus = if options.cold { Bus.cold() } else { Bus.warm() }
  print(report.heading())
  for slot in 0..options.slots {
    owner = bus.owner
    wire = bus.run_slot(Faults {})
    print(report.row(slot, owner, wire, bus))
  }
}

fn main() -> u8 {
  options = cli.read<Options>("bus") catch e { return cli.report(e) }
  io.with_stdout(print => simulate_bus(options, print)) catch e {
    return io.report(1, "bus: the output is incomplete: {e}")
  }

  0
}
