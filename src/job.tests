import ./roster { Roster, everyone }

// Returns a board that has just joined the bus, with these boards on its list.
fn member(id: BoardId, live: Roster) -> Board {
  var board = Board.new(id)
  _ = board.begin_slot(id)
  var owner = id.next()
  while owner != id {
    if live.has(owner) { board.end_slot(owner, Frame { live: live.minus(id) }) }
    owner = owner.next()
  }

  expect board.begin_slot(id) == Frame { live }
  board
}

const plain = Frame { live: everyone }
const names_tea = Frame { live: everyone, drink: :tea }

test "the panel names a drink once a round, and serves it three slots after it names none" {
  panel = member(:panel, everyone)
  var job = Job {}, named = List<Drink?>(), events = List<(Int, Event)>()
  expect job.take_order(panel, :tea, 2) is none
  for slot in 0..16 {
    owner = BoardId.all[slot % 4]
    if owner == :panel { named.push(job.named_drink(panel)) }

    // It needn't hear its own frames.
    heard: Frame? = if owner == :panel { none } else { plain }
    if job.end_slot(panel, owner, heard) is some(event) { events.push((slot, event)) }
  }

  expect named == [:tea, :tea, none, none]
  expect events == [(14, :serves(:tea))]
}

test "an order without rounds leaves the panel free" {
  var job = Job {}
  expect job.take_order(member(:panel, everyone), :tea, none) is none
  expect job == Job {}
}

test "a busy panel refuses any order, and gives that reason last" {
  panel = member(:panel, everyone.minus(:grinder))
  busy = Job { stage: each(Stage.starting(:tea, 1), Stage.leading(:tea, 1), Stage.finishing(:tea)) }
  rounds: Rounds? = if each(true, false) { 3 } else { none }
  var job = copy busy
  expect job.take_order(panel, :milk, rounds) == :busy(:tea)
  expect job.take_order(panel, :espresso, rounds) == :unavailable(:missing(Roster.only(:grinder)))
  expect job == busy
}

test "a board works from the first frame that names its drink, until the panel names none" {
  pump = member(:pump, everyone)
  var job = Job {}
  expect job.end_slot(pump, :panel, names_tea) == :begins(:tea)
  expect job.end_slot(pump, :boiler, plain) is none
  expect job.end_slot(pump, :panel, names_tea) is none
  expect job.drink() == :tea and job.named_drink(pump) is none
  expect job.end_slot(pump, :panel, plain) == :ends(:tea)
  expect job == Job {}
}

test "a board refuses a drink by its own list" {
  var job = Job {}
  expect job.end_slot(member(:pump, everyone.minus(:panel)), :panel, names_tea)
    == :refuses(:tea, :missing(Roster.only(:panel)))
  expect job == Job {}
}

test "a board that's off the bus, or isn't needed, decides nothing" {
  var job = Job {}
  expect job.end_slot(each(Board.new(:pump), member(:grinder, everyone)), :panel, names_tea) is none
  expect job == Job {}
}

test "stopping comes before ending" {
  var job = Job { stage: :working(:tea) }
  expect job.end_slot(member(:boiler, everyone.minus(:panel)), :panel, plain)
    == :stops(:tea, :unavailable(:missing(Roster.only(:panel))))
  expect job == Job {}
}

test "stopping comes before serving" {
  var job = Job { stage: :finishing(:espresso) }
  expect job.end_slot(member(:panel, everyone.minus(:grinder)), :grinder, none)
    == :stops(:espresso, :unavailable(:missing(Roster.only(:grinder))))
}

test "a reset stops a drink, and the panel doesn't name it again" {
  var job = Job { stage: :leading(:milk, 5) }
  expect job.end_slot(Board.new(:panel), :pump, plain) == :stops(:milk, :unavailable(:quiet))
  expect job.named_drink(member(:panel, everyone)) is none
}

test "losing a board that the drink doesn't need stops nothing" {
  var job = Job { stage: :working(:tea) }
  expect job.end_slot(member(:pump, everyone.minus(:grinder)), :grinder, none) is none
  expect job.drink() == :tea
}

test "the panel has a drink to end from the frame that names it to the one that names none" {
  panel = member(:panel, everyone)
  var job = Job { stage: :starting(:tea, 1) }, to_end = List<Drink?>()
  for slot in 0..8 {
    expect job.end_slot(panel, BoardId.all[slot % 4], plain) is none
    to_end.push(job.drink_to_end(panel))
  }

  expect to_end == [none, none, none, :tea, :tea, :tea, :tea, none]
}

test "a drink that loses a board needs no frame to end it, so the next one is named at once" {
  panel = member(:panel, everyone.minus(:pump))
  var job = Job { stage: :leading(:tea, 1), last_named: :tea }
  expect job.end_slot(panel, :pump, none)
    == :stops(:tea, :unavailable(:missing(Roster.only(:pump))))
  expect job.take_order(panel, :milk, 1) is none
  expect job.named_drink(panel) == :milk
}

test "the button stops a drink at any stage and in any slot, even the one that would serve it" {
  panel = member(:panel, everyone)
  var job = Job {
    stage: each(Stage.starting(:tea, 2), Stage.leading(:tea, 1), Stage.finishing(:tea)),
  }

  for _ in 0..each(1, 2) { job.press_stop() }
  expect job.named_drink(panel) is none
  expect job.end_slot(panel, each(BoardId.all), plain) == :stops(:tea, :stop_button)
  expect job.drink() is none
}

test "a fault in the slot of a press is the reason for the stop" {
  var job = Job { stage: :leading(:tea, 1), last_named: :tea }
  job.press_stop()
  expect job.end_slot(Board.new(:panel), :pump, plain) == :stops(:tea, :unavailable(:quiet))
  expect job == Job {}
}

test "a press with no drink isn't remembered" {
  var job = Job {}
  job.press_stop()
  expect job == Job {}
}
