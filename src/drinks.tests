import ./board { Frame }
import ./roster { BoardId }

// Returns a panel that has listened for a round to these boards, and is about to take its slot.
fn listening_panel(others: [BoardId]) -> Board {
  var panel = Board.new(:panel)
  _ = panel.begin_slot(:panel)
  for owner in others { panel.end_slot(owner, Frame { live: Roster.of(others) }) }
  panel
}

fn member_panel(others: [BoardId]) -> Board {
  var panel = listening_panel(others)
  expect panel.begin_slot(:panel) is not none
  panel
}

fn menu_with(others: [BoardId]) -> List<Drink> {
  panel = member_panel(others)
  Drink.all.filter(drink => is_available(panel, drink))
}

test "the menu shrinks with the list" {
  expect menu_with([:boiler, :pump, :grinder]) == [:espresso, :tea, :milk, :water]
  expect menu_with([:boiler, :pump]) == [:tea, :milk, :water]
  expect menu_with([:boiler, :grinder]) == [:milk]
  expect menu_with([:pump, :grinder]) == [:water]
  expect menu_with([:grinder]).is_empty()
  expect menu_with([]).is_empty()
}

test "an obstacle names just the required boards that are missing" {
  panel = member_panel([:pump])
  expect obstacle(panel, :espresso) == :missing(Roster.of([:boiler, :grinder]))
  expect obstacle(panel, :tea) == :missing(Roster.only(:boiler))
}

test "a quiet board starts nothing, whoever it has heard" {
  panel = each(Board.new(:panel), listening_panel([:boiler, :pump, :grinder]))
  expect obstacle(panel, each(Drink.all)) == :quiet
}
