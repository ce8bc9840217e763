import ./job { StopReason }
import ./roster { everyone }

// Runs a slot for each of the faults, and then `calm` without any. Returns the frames' lists.
fn traffic(take bus: Bus, faults: [Faults], calm: Size) -> Text {
  var lists = List<Text>()
  for slot in 0..faults.size + calm {
    frame = bus.run_slot(faults.get(slot) else Faults {}).wire
    lists.push(if frame is some(sent) { sent.live.letters() } else { "." })
  }

  lists.join(" ")
}

fn missed_by(ids: [BoardId]) -> Faults { Faults { missed_by: Roster.of(ids) } }

test "after a cold start, the boards listen for a round and then join in turn" {
  expect traffic(Bus.cold(), [], 9) == ". . . . B--- BP-- BPG- BPGN BPGN"
}

test "without faults, every round is the same" {
  var bus = Bus.warm()
  for _ in 0..4 {
    expect bus.run_slot(Faults {}).wire == Frame { live: everyone }
  }

  expect bus == Bus.warm()
}

test "a board that misses a frame is outvoted, and rejoins a round later" {
  expect traffic(Bus.warm(), [missed_by([:panel])], 7) == "BPGN BPGN BPGN . BPG- BPG- BPG- BPGN"
}

test "a board that wins one more vote after its miss is outvoted in the next round" {
  expect traffic(Bus.warm(), [missed_by([:pump])], 9)
    == "BPGN -PGN B-GN B-GN B-GN . B-GN B-GN B-GN BPGN"

  expect traffic(Bus.warm(), [missed_by([:grinder])], 10)
    == "BPGN BPGN --GN BP-N BP-N BP-N . BP-N BP-N BP-N BPGN"
}

test "if everyone misses a frame, its sender is the minority" {
  expect traffic(Bus.warm(), [Faults { missed_by: everyone }], 8)
    == "BPGN -PGN -PGN -PGN . -PGN -PGN -PGN BPGN"
}

test "in an even split, the first pair to count a tie gives way" {
  expect traffic(Bus.warm(), [missed_by([:pump, :grinder])], 8)
    == "BPGN -PGN -PGN . . -PG- -PG- -PGN BPGN"
}

test "a reset board lets one slot pass, and rejoins in its next" {
  expect traffic(Bus.warm(), [Faults { reset: Roster.only(:pump) }], 5)
    == "BPGN . B-GN B-GN B-GN BPGN"
}

test "a board that's reset in its own slot sends nothing, and forgets all that it knew" {
  var bus = Bus.warm()
  for _ in 0..each(0..4) { _ = bus.run_slot(Faults {}) }
  owner = bus.owner
  expect bus.run_slot(Faults { reset: Roster.only(owner) }).wire is none
  expect bus.board(owner) == Bus.cold().board(owner)
}

// Orders a timed drink before slot 0, and runs a slot for each of the faults and then calm ones.
// Returns each slot in which a board did something about the drink.
fn drink_events(drink: Drink, rounds: Rounds, faults: [Faults]) -> List<(Int, BoardId, Event)> {
  var bus = Bus.warm(), events = List<(Int, BoardId, Event)>()
  expect bus.order(drink, rounds) is none
  for slot in 0..20 {
    outcome = bus.run_slot(faults.get(slot) else Faults {})
    for id in BoardId.all {
      if outcome.event(id) is some(event) { events.push((slot, id, event)) }
    }
  }

  events
}

// Returns the faults of a run that's calm until this slot.
fn in_slot(slot: Size, faults: Faults) -> List<Faults> { List.filled(slot, Faults {}) + [faults] }

test "the boards that a drink needs work on it for its rounds, and then the panel serves it" {
  expect drink_events(:tea, 2, []) == [
    (3, :boiler, :begins(:tea)),
    (3, :pump, :begins(:tea)),
    (11, :boiler, :ends(:tea)),
    (11, :pump, :ends(:tea)),
    (14, :panel, :serves(:tea)),
  ]
}

test "the boiler stops when the pump dies halfway through a tea" {
  no_pump = StopReason.unavailable(:missing(Roster.only(:pump)))
  expect drink_events(:tea, 3, in_slot(6, Faults { reset: Roster.only(:pump) })) == [
    (3, :boiler, :begins(:tea)),
    (3, :pump, :begins(:tea)),
    (6, :pump, :stops(:tea, :unavailable(:quiet))),
    (9, :boiler, :stops(:tea, no_pump)),
    (9, :panel, :stops(:tea, no_pump)),
  ]
}

test "a board learns nothing from a frame that it misses" {
  expect drink_events(:milk, 2, in_slot(3, missed_by([:boiler])))
    == [(4, :panel, :stops(:milk, :unavailable(:missing(Roster.only(:boiler)))))]
}

test "a panel that's deaf in its own slot still counts the round" {
  expect drink_events(:milk, 1, in_slot(3, missed_by([:panel]))) == drink_events(:milk, 1, [])
}

test "after the button, a frame ends the stopped drink before one names the next" {
  var bus = Bus.warm()
  expect bus.order(:tea, 5) is none
  for _ in 0..4 { _ = bus.run_slot(Faults {}) }
  bus.press_stop()
  expect bus.run_slot(Faults {}).event(:panel) == :stops(:tea, :stop_button)

  next = each(Drink.tea, Drink.milk)
  expect bus.order(next, 1) is none
  var boiler_events = List<(Int, Event)>()
  for slot in 5..20 {
    if bus.run_slot(Faults {}).event(:boiler) is some(event) { boiler_events.push((slot, event)) }
  }

  expect boiler_events == [(7, :ends(:tea)), (11, :begins(next)), (15, :ends(next))]
}
