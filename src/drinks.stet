// The menu, and the rule for which drinks a board may start.
import ./board { Board }
import ./roster { Roster, nobody }

pub table Drink | letter: Str | capital: Str | needs: Roster {
  espresso      | "e"         | "E"          | Roster.of([:boiler, :pump, :grinder, :panel])
  tea           | "t"         | "T"          | Roster.of([:boiler, :pump, :panel])
  milk          | "m"         | "M"          | Roster.of([:boiler, :panel])
  water         | "w"         | "W"          | Roster.of([:pump, :panel])
}

// Why a board can't make a drink, by its own list.
pub type Obstacle =
  | quiet            // The board isn't sending, so nobody has confirmed its list.
  | missing(Roster)  // The drink needs these boards, which aren't on the list.

// Returns why the board's list rules out the drink, or none if it allows it.
pub fn obstacle(board: Board, drink: Drink) -> Obstacle? {
  // A board starts a drink just when it's sending, and has every required board on its list.
  claim (result is none)
    == (board.mode == :member and drink.needs.ids().all(id => board.live.has(id)))

  // A board that's on its own, perhaps because it's deaf, starts nothing.
  claim if board.live.size() <= 1 { result is not none }

  if board.mode != :member { return :quiet }
  missing = drink.needs.difference(board.live)
  if missing == nobody { none } else { :missing(missing) }
}

pub fn is_available(board: Board, drink: Drink) -> Bool { obstacle(board, drink) is none }
