// Runs that have orders and presses of the stop button between their slots. This proves that those
// change nothing but the drinks, so what history.stet and recovery.stet prove of the boards holds
// for these runs too.
import ../board
import ../bus { Bus, Faults }
import ../drinks { Drink }
import ../job { Rounds }
import ../roster { BoardId }

pub type Step = slot(Faults) | order(Drink, Rounds?) | press

pub spec fn after_step(bus: Bus, step: Step) -> Bus {
  match step {
    :slot(faults) => bus.after(faults)
    :order(drink, rounds) => bus.after_order(drink, rounds)
    :press => bus.after_press()
  }
}

pub spec fn after_run(start: Bus, run: [Step]) -> Bus {
  last = run.last() else return start
  after_step(after_run(start, run[..run.size - 1]), last)
}

spec fn after_its_slots(start: Bus, run: [Step]) -> Bus {
  last = run.last() else return start
  bus = after_its_slots(start, run[..run.size - 1])
  if last is :slot(faults) { bus.after(faults) } else { bus }
}

spec fn has_same_boards(left: Bus, right: Bus) -> Bool {
  left.owner == right.owner and every id: BoardId { left.board(id) == right.board(id) }
}

// Every board has the same list, counts and mode as it would have without the orders and presses,
// and the next slot has the same list on the wire, or is just as empty.
pub proof fn drinks_change_no_list(start: Bus, run: [Step], faults: Faults) {
  spec with_orders = after_run(start, run)
  spec without = after_its_slots(start, run)
  claim has_same_boards(with_orders, without)
  claim with_orders.next_frame(faults)?.live == without.next_frame(faults)?.live

  if run.last() is some(last) {
    earlier = run[..run.size - 1]
    drinks_change_no_list(start, earlier, faults)
    if last is :slot(last_faults) {
      a_slot_ignores_drinks(after_run(start, earlier), after_its_slots(start, earlier), last_faults)
    }
  }
}

proof fn a_slot_ignores_drinks(left: Bus, right: Bus, faults: Faults) {
  require has_same_boards(left, right)

  claim left.next_frame(faults)?.live == right.next_frame(faults)?.live
  claim has_same_boards(left.after(faults), right.after(faults))

  prove left.next_frame(faults)?.live == right.next_frame(faults)?.live
  prove every id: BoardId {
    left.after(faults).board(id) == right.after(faults).board(id)
  } by {
    board.hearing_ignores_drinks(
      left.board(id),
      left.owner,
      faults.heard_by(id, left.next_frame(faults)),
      faults.heard_by(id, right.next_frame(faults)),
    )
  }
}
