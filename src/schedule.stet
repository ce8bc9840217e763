// Goes through a run's slots, and gives all that the user has scheduled for each.
import ./bus { Faults }
import ./roster { BoardId, Roster, nobody }
import ./script { Order, Press, Slot, Spell }

// What's scheduled for one slot.
pub data SlotPlan {
  slot: Slot,
  is_stop_pressed: Bool = false,
  faults: Faults = Faults {},
  orders: List<Order> = [],  // in the order that they were given
}

type Entry = miss(Spell) | reset(Spell) | order(Order) | press(Press)

fn Entry.first_slot(self) -> Slot {
  match self {
    :miss(spell) | :reset(spell) => spell.first
    :order(order) => order.slot
    :press(press) => press.slot
  }
}

// It takes in each entry once, however long that lasts, so many entries don't slow every slot.
pub type Schedule {
  slots: Int,
  upcoming: List<Entry>,  // the entries that haven't begun, with the earliest last
  next_slot: Slot = 0,
  misses: BegunSpells = BegunSpells {},
  resets: BegunSpells = BegunSpells {},
}

pub fn Schedule.new(
  slots: Int,
  misses: [Spell] = [],
  resets: [Spell] = [],
  orders: [Order] = [],
  presses: [Press] = [],
) -> Schedule {
  var upcoming = List<Entry>()
  for spell in misses { upcoming.push(:miss(spell)) }
  for spell in resets { upcoming.push(:reset(spell)) }
  for order in orders { upcoming.push(:order(order)) }
  for press in presses { upcoming.push(:press(press)) }

  // The sort is stable, so a slot's orders stay as they were given.
  upcoming.sort_by_int(entry => entry.first_slot())
  upcoming.reverse()
  Schedule { slots, upcoming }
}

pub Schedule is Iterator {
  fn next(edit self) -> SlotPlan? {
    slot = @next_slot
    if slot >= @slots { return none }
    @next_slot += 1

    var plan = SlotPlan { slot }
    while @upcoming.last()?.first_slot() == slot and @upcoming.pop() is some(entry) {
      match entry {
        :miss(spell) => @misses.add(spell)
        :reset(spell) => @resets.add(spell)
        :order(order) => plan.orders.push(order)
        :press(_) => plan.is_stop_pressed = true
      }
    }

    plan.faults = Faults { missed_by: @misses.boards_in(slot), reset: @resets.boards_in(slot) }
    plan
  }
}

// For each board, the latest end of its spells that have begun.
type BegunSpells { last_slots: [Slot?; 4] = [none; 4] }

fn BegunSpells.add(edit self, spell: Spell) {
  for id in spell.boards.ids() {
    edit last_slot = @last_slots[Int(id)]
    last_slot = if last_slot is some(last) { max(last, spell.last) } else { spell.last }
  }
}

fn BegunSpells.boards_in(self, slot: Slot) -> Roster {
  var boards = nobody
  for id in BoardId.all {
    if @last_slots[Int(id)] is some(last) and slot <= last { boards = boards.plus(id) }
  }

  boards
}
