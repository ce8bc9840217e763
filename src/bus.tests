import ./roster { everyone }

// Runs a slot for each of the faults, and then `calm` without any. Returns the frames' lists.
fn traffic(take bus: Bus, faults: [Faults], calm: Size) -> Text {
  var lists = List<Text>()
  for slot in 0..faults.size + calm {
    frame = bus.run_slot(faults.get(slot) else Faults {})
    lists.push(if frame is some(sent) { sent.live.letters() } else { "." })
  }

  lists.join(" ")
}

fn missed_by(ids: [BoardId]) -> Faults { Faults { missed_by: Roster.of(ids) } }

test "after a cold start, the boards listen for a round and then join in turn" {
  expect traffic(Bus.cold(), [], 9) == ". . . . B--- BP-- BPG- BPGN BPGN"
}

test "without faults, every round is the same" {
  var bus = Bus.warm()
  for _ in 0..4 { expect bus.run_slot(Faults {}) == Frame { live: everyone } }
  expect bus == Bus.warm()
}

test "a board that misses a frame is outvoted, and rejoins a round later" {
  expect traffic(Bus.warm(), [missed_by([:panel])], 7) == "BPGN BPGN BPGN . BPG- BPG- BPG- BPGN"
}

test "a board that wins one more vote after its miss is outvoted in the next round" {
  expect traffic(Bus.warm(), [missed_by([:pump])], 9)
    == "BPGN -PGN B-GN B-GN B-GN . B-GN B-GN B-GN BPGN"

  expect traffic(Bus.warm(), [missed_by([:grinder])], 10)
    == "BPGN BPGN --GN BP-N BP-N BP-N . BP-N BP-N BP-N BPGN"
}

test "if everyone misses a frame, its sender is the minority" {
  expect traffic(Bus.warm(), [Faults { missed_by: everyone }], 8)
    == "BPGN -PGN -PGN -PGN . -PGN -PGN -PGN BPGN"
}

test "in an even split, the first pair to count a tie gives way" {
  expect traffic(Bus.warm(), [missed_by([:pump, :grinder])], 8)
    == "BPGN -PGN -PGN . . -PG- -PG- -PGN BPGN"
}

test "a reset board lets one slot pass, and rejoins in its next" {
  expect traffic(Bus.warm(), [Faults { reset: Roster.only(:pump) }], 5)
    == "BPGN . B-GN B-GN B-GN BPGN"
}

test "a board that's reset in its own slot sends nothing, and forgets all that it knew" {
  var bus = Bus.warm()
  for _ in 0..each(0..4) { _ = bus.run_slot(Faults {}) }
  owner = bus.owner
  expect bus.run_slot(Faults { reset: Roster.only(owner) }) is none
  expect bus.board(owner) == Bus.cold().board(owner)
}
