// The count that closes a run: its timed orders, by what the panel did with them.
import ./job { Event, Refusal }
import ./script { Order }

pub type Tally { ordered: Int = 0, served: Int = 0, stopped: Int = 0, refused: Int = 0 }

pub fn Tally.new() -> Tally { Tally {} }

pub fn Tally.count_answer(edit self, order: Order, refusal: Refusal?) {
  if order.rounds is none { return }
  @ordered += 1
  if refusal is not none { @refused += 1 }
}

// Counts what the panel did in a slot.
pub fn Tally.count_event(edit self, event: Event?) {
  if event is some(:serves(_)) { @served += 1 }
  if event is some(:stops(_, _)) { @stopped += 1 }
}

// Returns the lines that close the run, or nothing if it had no timed order.
pub fn Tally.summary(self) -> Text {
  if @ordered == 0 { return "" }
  unfinished = @ordered - @served - @stopped - @refused
  "\nTimed orders: {@served} served, {@stopped} stopped, {@refused} refused, "
    + "{unfinished} unfinished\n"
}
