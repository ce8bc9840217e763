import ./drinks { Drink }

test "spells include both ends, and may overlap or be out of order" {
  spells = ["panel@2-3", "pump@1-2", "pump@2"].filter_map(text => Spell.read(text))
  lists = Schedule.new(5, misses: spells).map(plan => plan.faults.missed_by.letters())
  expect lists == ["----", "-P--", "-P-N", "---N", "----"]
}

// With so few slots, spells often begin together, touch or lie inside each other.
type NearSlot = Int where 0 <= it <= 15

// A spell with no length never ends.
data DrawnSpell { boards: Roster, first: NearSlot, length: NearSlot? }

fn DrawnSpell.spell(self) -> Spell? {
  last = if @length is some(slots) { @first + slots } else { Int.max_value() }
  if @boards == nobody { none } else { Spell { boards: @boards, first: @first, last } }
}

fn boards_of(spells: [Spell], slot: Int) -> Roster {
  current = spells.filter(spell => spell.first <= slot <= spell.last)
  Roster.of(current.flat_map(spell => spell.boards.ids()))
}

test "each slot's plan has just the faults, orders and press that were scheduled for it" (
  drawn_misses: List<DrawnSpell>,
  drawn_resets: List<DrawnSpell>,
  drawn_orders: List<(Drink, NearSlot)>,
  pressed_slots: List<NearSlot>,
) {
  misses = drawn_misses.filter_map(drawn => drawn.spell())
  resets = drawn_resets.filter_map(drawn => drawn.spell())
  orders = drawn_orders.map(((drink, slot)) => Order { drink, slot })
  presses = pressed_slots.map(slot => Press { slot })

  plans = Schedule.new(32, misses, resets, orders, presses).list()
  expect plans.size == 32
  for slot, plan in plans {
    expect plan == SlotPlan {
      slot,
      is_stop_pressed: presses.has(Press { slot }),
      faults: Faults { missed_by: boards_of(misses, slot), reset: boards_of(resets, slot) },
      orders: orders.filter(order => order.slot == slot),
    }
  }
}
