// Counts a run's timed orders by what the panel did with them.
import ./job { Event, Refusal }
import ./script { Order }

pub type Tally {
  pub readonly served: Int = 0,
  pub readonly stopped: Int = 0,
  pub readonly refused: Int = 0,
}

pub fn Tally.new() -> Tally { Tally {} }

pub fn Tally.count_answer(edit self, order: Order, refusal: Refusal?) {
  if order.rounds is not none and refusal is not none { @refused += 1 }
}

// Counts what the panel did in a slot.
pub fn Tally.count_event(edit self, event: Event?) {
  if event is some(:serves(_)) { @served += 1 }
  if event is some(:stops(_, _)) { @stopped += 1 }
}
