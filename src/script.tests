expect Spell.read("pump@5") == Spell { boards: Roster.only(:pump), first: 5, last: 5 }
expect Spell.read("all@0-7") == Spell { boards: everyone, first: 0, last: 7 }
expect Spell.read("panel,boiler@3-3")?.boards == Roster.of([:boiler, :panel])

test "a spell reads back from its text" (spell: Spell) { expect Spell.read("{spell}") == spell }

test "a malformed spell is refused" {
  bad_boards = ["", "@1", "kettle@1", "pump,@1", "all,pump@1"]
  bad_slots = ["pump", "pump@", "pump@-1", "pump@+1", "pump@3-", "pump@3-2", "pump@1-2-3"]
  too_large = ["pump@9223372036854775808", "pump@0-99999999999999999999"]
  for text in bad_boards[..] + bad_slots + too_large { expect Spell.read(text) is none }
}

expect Order.read("tea@5") == Order { drink: :tea, slot: 5 }
expect Order.read(each("", "tea", "tea@", "tea@1-2", "cocoa@1")) is none
expect Order.read("tea@5+3") == Order { drink: :tea, slot: 5, rounds: 3 }

test "rounds have to be a whole number from 1" {
  for rounds in ["", "0", "-1", "+1", "1.5", "1+1", " 1", "x", "9223372036854775808"] {
    expect Order.read("tea@5+{rounds}") is none
  }

  expect Order.read("tea@+5") is none
}

test "an order reads back from its text" (order: Order) { expect Order.read("{order}") == order }

expect Press.read("8") == Press { slot: 8 }

test "a press has to be one slot number" {
  for text in ["", "-1", "-0", "+8", " 8", "8.0", "4-7", "4,7", "panel@8", "9223372036854775808"] {
    expect Press.read(text) is none
  }
}
