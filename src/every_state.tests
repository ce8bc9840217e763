// Four boards have few enough states to visit every one that any run of faults can reach. So these
// tests cover runs of any length.
import ./bus { Bus, Faults }
import ./drinks { Drink }
import ./roster { BoardId, Roster, everyone, nobody }

// The bus, and what an onlooker on the wire knows: which boards sent a frame in their last slot.
data World { bus: Bus, spoke: Roster }

fn World.after(self, faults: Faults) -> World {
  var bus = @bus
  wire = bus.run_slot(faults)
  owner = @bus.owner
  World { bus, spoke: if wire is none { @spoke.minus(owner) } else { @spoke.plus(owner) } }
}

fn every_roster() -> List<Roster> {
  var rosters: List<Roster> = [nobody]
  for id in BoardId.all { rosters.append(rosters.map(roster => roster.plus(id))) }
  rosters
}

fn every_fault() -> List<Faults> {
  rosters = every_roster()
  rosters.flat_map(missed_by => rosters.map(reset => Faults { missed_by, reset }))
}

// A warm start is a cold start and some calm slots, so its runs are among these.
fn reachable_worlds() -> List<World> {
  all_faults = every_fault()
  start = World { bus: Bus.cold(), spoke: nobody }
  var seen = Set.of([start]), unvisited: List<World> = [start]
  while unvisited.pop() is some(world) {
    for faults in all_faults {
      next = world.after(faults)
      if seen.add(next) { unvisited.push(next) }
    }
  }

  seen.keys()
}

fn members(bus: Bus) -> Roster {
  Roster.of(BoardId.all.filter(id => bus.board(id).mode == :member))
}

fn is_whole(bus: Bus) -> Bool { BoardId.all.all(id => bus.board(id).live == everyone) }

fn senders_agree(bus: Bus) -> Bool {
  Set.of(members(bus).ids().map(id => bus.board(id).live)).size <= 1
}

fn expect_no_drink_counts_on_a_silent_board(world: World) {
  for id in BoardId.all {
    for drink in Drink.all {
      if drinks.is_available(world.bus.board(id), drink) {
        expect drink.needs.difference(world.spoke) == nobody
      }
    }
  }
}

// The four rounds after the last fault. The last shows that the recovery holds.
fn expect_recovery(take bus: Bus) {
  for calm_slots in 1..=16 {
    _ = bus.run_slot(Faults {})
    if calm_slots >= 8 { expect senders_agree(bus) }
    if calm_slots >= 12 { expect is_whole(bus) }
  }
}

test "whatever the faults, no drink counts on a silent board, and the bus recovers" {
  set_time_limit(120s)
  expect every_fault().size == 256
  worlds = reachable_worlds()
  expect worlds.any(world => world.bus == Bus.warm())
  expect worlds.any(world => not senders_agree(world.bus))
  for world in worlds {
    expect_no_drink_counts_on_a_silent_board(world)
    expect_recovery(world.bus)
  }
}

test "one missed frame silences the board that missed it, and nobody else" {
  var bus = Bus.warm(), silenced = nobody
  for _ in 0..each(0..4) { _ = bus.run_slot(Faults {}) }
  unlucky = each(everyone.minus(bus.owner).ids())
  _ = bus.run_slot(Faults { missed_by: Roster.only(unlucky) })
  for calm_slots in 1..=16 {
    _ = bus.run_slot(Faults {})
    silenced = silenced.union(everyone.difference(members(bus)))
    if calm_slots >= 8 { expect silenced == Roster.only(unlucky) }
  }
}
