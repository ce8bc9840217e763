// Four boards have few enough states to visit every one that any run of faults can reach. So these
// tests cover runs of any length.
import ./bus { Bus, Faults }
import ./drinks { Drink }
import ./roster { BoardId, Roster, everyone, nobody }

// The bus, and what an onlooker knows of it.
data World {
  bus: Bus,
  spoke: Roster,              // the boards that sent a frame in their last slot
  slots_to_listen: [Int; 4],  // how long each board has yet to listen before it may send
}

fn World.after(self, faults: Faults) -> World {
  var bus = @bus, slots_to_listen = @slots_to_listen
  wire = bus.run_slot(faults).wire
  owner = @bus.owner
  if wire is not none {
    expect slots_to_listen[Int(owner)] == 0 and not faults.reset.has(owner)
  }

  // A round of listening begins with the slot that a board lets pass, or the one after its reset.
  if wire is none { slots_to_listen[Int(owner)] = 4 }
  for at, id in BoardId.all {
    slots_to_listen[at] = if faults.reset.has(id) { 4 } else { max(slots_to_listen[at] - 1, 0) }
  }

  spoke = if wire is none { @spoke.minus(owner) } else { @spoke.plus(owner) }
  World { bus, spoke, slots_to_listen }
}

fn every_roster() -> List<Roster> {
  var rosters: List<Roster> = [nobody]
  for id in BoardId.all { rosters.append(rosters.map(roster => roster.plus(id))) }
  rosters
}

fn every_fault() -> List<Faults> {
  rosters = every_roster()
  rosters.flat_map(missed_by => rosters.map(reset => Faults { missed_by, reset }))
}

// A warm start is a cold start and some calm slots, so its runs are among these.
fn reachable_worlds() -> List<World> {
  all_faults = every_fault()
  start = World { bus: Bus.cold(), spoke: nobody, slots_to_listen: [4; 4] }
  var seen = Set.of([start]), unvisited: List<World> = [start]
  while unvisited.pop() is some(world) {
    for faults in all_faults {
      next = world.after(faults)
      if seen.add(next) { unvisited.push(next) }
    }
  }

  seen.keys()
}

fn members(bus: Bus) -> Roster {
  Roster.of(BoardId.all.filter(id => bus.board(id).mode == :member))
}

fn is_whole(bus: Bus) -> Bool { BoardId.all.all(id => bus.board(id).live == everyone) }

fn senders_agree(bus: Bus) -> Bool {
  Set.of(members(bus).ids().map(id => bus.board(id).live)).size <= 1
}

fn expect_no_drink_counts_on_a_silent_board(world: World) {
  for id in BoardId.all {
    for drink in Drink.all {
      if drinks.is_available(world.bus.board(id), drink) {
        expect drink.needs.difference(world.spoke) == nobody
      }
    }
  }
}

// The four rounds after the last fault. The last shows that the recovery holds.
fn expect_recovery(take bus: Bus) {
  for calm_slots in 1..=16 {
    _ = bus.run_slot(Faults {})
    if calm_slots >= 8 { expect senders_agree(bus) }
    if calm_slots >= 12 { expect is_whole(bus) }
  }
}

// Faults that don't stop: at most one board is deaf, and any of the others are down.
fn lasting_faults() -> List<Faults> {
  every_fault().filter(faults => {
    faults.missed_by.size() <= 1 and faults.missed_by.intersection(faults.reset) == nobody
  })
}

// If the working boards outnumber the deaf, then within four rounds they're all sending, and list
// just each other. The fifth round shows that this holds.
fn expect_working_boards_to_agree(take bus: Bus, faults: Faults) {
  working = everyone.difference(faults.missed_by).difference(faults.reset)
  if working.size() <= faults.missed_by.size() { return }
  for slots in 1..=20 {
    _ = bus.run_slot(faults)
    if slots >= 16 {
      expect working.ids().all(id => bus.board(id).live == working)
    }
  }
}

test "whatever the faults, boards listen first, drinks need no silent board, and the bus recovers" {
  set_time_limit(120s)
  expect every_fault().size == 256
  worlds = reachable_worlds()
  expect worlds.any(world => world.bus == Bus.warm())
  expect worlds.any(world => not senders_agree(world.bus))
  for world in worlds {
    expect_no_drink_counts_on_a_silent_board(world)
    expect_recovery(world.bus)
  }
}

test "boards that stay broken don't keep the working ones off the bus, from any state" {
  set_time_limit(120s)
  buses = Set.of(reachable_worlds().map(world => world.bus))
  expect lasting_faults().size == 48
  for faults in lasting_faults() {
    for bus in buses { expect_working_boards_to_agree(bus, faults) }
  }
}

test "one missed frame silences the board that missed it, and nobody else" {
  var bus = Bus.warm(), silenced = nobody
  for _ in 0..each(0..4) { _ = bus.run_slot(Faults {}) }
  unlucky = each(everyone.minus(bus.owner).ids())
  _ = bus.run_slot(Faults { missed_by: Roster.only(unlucky) })
  for calm_slots in 1..=16 {
    _ = bus.run_slot(Faults {})
    silenced = silenced.union(everyone.difference(members(bus)))
    if calm_slots >= 8 { expect silenced == Roster.only(unlucky) }
  }
}
