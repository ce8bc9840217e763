// The four boards, the order of their slots, and sets of them.

// The boards take their slots in this order. One slot for each board makes a round.
pub table BoardId | letter: Str | bit: u8 {
  boiler          | "B"         | 1
  pump            | "P"         | 2
  grinder         | "G"         | 4
  panel           | "N"         | 8
}

// Returns the board whose slot follows this one's.
pub fn BoardId.next(self) -> BoardId {
  claim Int(result) == (Int(self) + 1) % 4

  match self {
    :boiler => :pump
    :pump => :grinder
    :grinder => :panel
    :panel => :boiler
  }
}

// Returns how many slots after this board's the other one's comes, from 0 to 3.
pub spec fn BoardId.slots_until(self, other: BoardId) -> Int {
  if Int(other) >= Int(self) { Int(other) - Int(self) } else { Int(other) + 4 - Int(self) }
}

type Bits = u8 where it < 16

// A set of boards, with a bit for each, as it travels in a frame.
pub type Roster { bits: Bits }

pub const nobody = Roster { bits: 0 }
pub const everyone = Roster { bits: 15 }

claim every id: BoardId { everyone.has(id) and not nobody.has(id) }

pub fn Roster.only(id: BoardId) -> Roster {
  claim every other: BoardId { result.has(other) == (other == id) }

  Roster { bits: id.bit }
}

pub fn Roster.of(ids: [BoardId]) -> Roster {
  claim every id: BoardId { result.has(id) == ids.has(id) }

  var roster = nobody
  for id in ids { roster = roster.plus(id) }
  roster
}

// Returns the boards whose slots come after `first`'s and before `last`'s next one.
pub fn Roster.between(first: BoardId, last: BoardId) -> Roster {
  claim every id: BoardId {
    result.has(id) == (first.next().slots_until(id) < first.next().slots_until(last))
  }

  var roster = nobody, id = first.next()
  for _ in 0..3 {
    if id != last {
      roster = roster.plus(id)
      id = id.next()
    }
  }

  roster
}

pub fn Roster.has(self, id: BoardId) -> Bool { @bits & id.bit != 0 }

// The boards compare their lists with `==`, so that has to depend on nothing but who's on them.
pub proof fn same_boards_are_equal(left: Roster, right: Roster) {
  claim (left == right) == BoardId.all.all(id => left.has(id) == right.has(id))
}

pub fn Roster.plus(self, id: BoardId) -> Roster {
  claim every other: BoardId { result.has(other) == (@has(other) or other == id) }

  Roster { bits: @bits | id.bit }
}

pub fn Roster.minus(self, id: BoardId) -> Roster {
  claim every other: BoardId { result.has(other) == (@has(other) and other != id) }

  Roster { bits: @bits & ~id.bit }
}

pub fn Roster.union(self, other: Roster) -> Roster {
  claim every id: BoardId { result.has(id) == (@has(id) or other.has(id)) }

  Roster { bits: @bits | other.bits }
}

pub fn Roster.intersection(self, other: Roster) -> Roster {
  claim every id: BoardId { result.has(id) == (@has(id) and other.has(id)) }

  Roster { bits: @bits & other.bits }
}

pub fn Roster.difference(self, other: Roster) -> Roster {
  claim every id: BoardId { result.has(id) == (@has(id) and not other.has(id)) }

  Roster { bits: @bits & ~other.bits }
}

pub fn Roster.size(self) -> Int {
  claim result == BoardId.all.count(id => @has(id))

  Int((@bits & 1) + ((@bits >> 1) & 1) + ((@bits >> 2) & 1) + (@bits >> 3))
}

// Returns the boards in slot order.
pub fn Roster.ids(self) -> List<BoardId> {
  claim every id: BoardId { result.has(id) == @has(id) }

  BoardId.all.filter(id => @has(id))
}

// Returns a letter for each board that's in the set, and a dash for each that isn't, as in "BP-N".
pub fn Roster.letters(self) -> Text {
  var letters = ""
  for id in BoardId.all {
    letters += if @has(id) { id.letter } else { "-" }
  }

  letters
}
