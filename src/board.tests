import ./roster { everyone }

fn frame_of(ids: [BoardId]) -> Frame { Frame { live: Roster.of(ids) } }

const full = Frame { live: everyone }
const no_boiler = frame_of([:pump, :grinder, :panel])

// Has the boiler hear the other three slots, and returns what it then sends in its own.
fn Board.play_round(edit self, pump: Frame?, grinder: Frame?, panel: Frame?) -> Frame? {
  for (owner, heard) in [(BoardId.pump, pump), (BoardId.grinder, grinder), (BoardId.panel, panel)] {
    expect @begin_slot(owner) is none
    @end_slot(owner, heard)
  }

  sent = @begin_slot(:boiler)
  @end_slot(:boiler, sent)
  sent
}

fn listening_boiler() -> Board { Board.quiet(:boiler, :listening) }

fn member_boiler() -> Board {
  Board { id: :boiler, mode: :member, live: everyone, agreed: nobody, disagreed: nobody }
}

test "a board that everyone agrees with keeps sending" {
  var board = member_boiler()
  expect board.play_round(full, full, full) == full
}

test "a drink plays no part in whether a frame agrees" {
  var board = member_boiler()
  expect board.play_round(full, full, Frame { live: everyone, drink: :tea }) == full
}

test "a sender that's silent or disagrees leaves the list" {
  var board = member_boiler()
  no_pump = frame_of([:boiler, :grinder, :panel])
  expect board.play_round(each(none, no_boiler), no_pump, no_pump) == no_pump
}

test "its own frame breaks what would be a tie among the others" {
  var board = member_boiler()
  expect board.play_round(full, no_boiler, none) == frame_of([:boiler, :pump])
}

test "a tie silences a board" {
  var board = member_boiler()
  expect board.play_round(full, no_boiler, no_boiler) is none
  expect board == listening_boiler()
}

test "a board that hears nothing carries on alone" {
  var board = member_boiler()
  expect board.play_round(none, none, none) == frame_of([:boiler])
}

test "an outvoted board listens for a round, and rejoins" {
  var board = member_boiler()
  expect board.play_round(no_boiler, no_boiler, no_boiler) is none
  expect board.play_round(no_boiler, no_boiler, no_boiler) == full
}

test "a reset board lets its first slot pass, whatever it has heard" {
  var board = Board.new(:boiler)
  expect board.play_round(no_boiler, no_boiler, no_boiler) is none
  expect board.play_round(no_boiler, no_boiler, no_boiler) == full
}

test "a listener drops a board that it was told about, if that board's slot is empty" {
  var board = listening_boiler()
  sent = board.play_round(no_boiler, none, frame_of([:pump, :panel]))
  expect sent == frame_of([:boiler, :pump, :panel])
}

test "a listener that missed a frame which the others heard stays quiet" {
  var board = listening_boiler()
  expect board.play_round(none, no_boiler, no_boiler) is none
}

test "a listener that first hears a lone sender joins the pair that outnumbers it" {
  var board = listening_boiler()
  pair = frame_of([:grinder, :panel])
  expect board.play_round(frame_of([:pump]), pair, pair) == frame_of([:boiler, :grinder, :panel])
}

test "a listener that turns to a pair lists only those of them that it hears" {
  var board = listening_boiler()
  expect board.play_round(frame_of([:pump]), frame_of([:grinder, :panel]), none)
    == frame_of([:boiler, :grinder])
}

test "a listener doesn't turn to a group that includes the sender whom it follows" {
  var board = listening_boiler()
  board.end_slot(:panel, frame_of([:panel]))
  board.end_slot(:pump, frame_of([:pump, :grinder, :panel]))
  expect board.agreed == Roster.only(:panel) and board.disagreed == Roster.only(:pump)
}

test "a member doesn't turn to a pair that outnumbers it" {
  var board = member_boiler()
  expect board.play_round(none, none, none) == frame_of([:boiler])
  pair = frame_of([:grinder, :panel])
  expect board.play_round(frame_of([:boiler, :pump]), pair, pair) is none
}

test "a listener on an empty bus starts it" {
  var board = listening_boiler()
  expect board.play_round(none, none, none) == frame_of([:boiler])
}

test "a listener keeps to its first frame, if that names a board that's still to come" {
  var board = listening_boiler()
  board.end_slot(:pump, frame_of([:pump, :panel]))
  expect board.live == Roster.of([:pump, :panel])

  // The panel stays on the list through a slot that's empty, or whose frame disagrees.
  board.end_slot(:grinder, each(none, frame_of([:grinder]), full))
  expect board.live == Roster.of([:pump, :panel])
}

test "a first frame that disagrees is still the listener's first" {
  var board = listening_boiler()
  board.end_slot(:pump, frame_of([:boiler, :pump]))
  board.end_slot(:grinder, frame_of([:grinder, :panel]))
  expect board.live == nobody and board.disagreed == Roster.of([:pump, :grinder])
}
