// Proves the rules that look back over earlier slots, for every run of the simulated bus.
import ./bus { Bus, Faults }
import ./drinks { Drink }
import ./freshness { LastSlot }
import ./roster { BoardId, Roster, nobody }

// The bus at the end of a run, with what an onlooker has noted about one board, `id`.
pub spec data History {
  bus: Bus,
  id: BoardId,
  spoke: Roster,  // the boards that had a frame on the wire in their last slot
  heard: Roster,  // those whose frame came from this board, or reached it
}

// Returns the history of a run that has these faults, slot by slot, from a cold start. A warm start
// is a cold start and some calm slots, so its runs are among these.
pub spec fn history_of(id: BoardId, run: [Faults]) -> History {
  claim result.id == id

  last = run.last() else return History { bus: Bus.cold(), id, spoke: nobody, heard: nobody }
  history_of(id, run[..run.size - 1]).after(last)
}

spec fn History.after(self, faults: Faults) -> History {
  owner = @bus.owner
  is_sent = @bus.next_frame(faults) is not none
  is_heard =
    is_sent and not faults.reset.has(@id) and (owner == @id or not faults.missed_by.has(@id))
  History {
    bus: @bus.after(faults),
    id: @id,
    spoke: if is_sent { @spoke.plus(owner) } else { @spoke.minus(owner) },
    heard: if is_heard { @heard.plus(owner) } else { @heard.minus(owner) },
  }
}

// A board starts a drink only if each board that it needs sent a frame in its last slot, and this
// board didn't miss it.
pub proof fn no_drink_counts_on_a_silent_board(
  id: BoardId,
  run: [Faults],
  drink: Drink,
  peer: BoardId,
) {
  spec history = history_of(id, run)
  claim if drinks.is_available(history.bus.board(id), drink) and drink.needs.has(peer) {
    history.spoke.has(peer) and history.heard.has(peer)
  }

  every_run_is_fresh(id, run, peer)
}

spec fn History.is_fresh(self, peer: BoardId) -> Bool {
  last = LastSlot { peer, had_frame: @heard.has(peer) }
  freshness.is_fresh(@bus.board(@id), @bus.owner, last) and (@spoke.has(peer) or not last.had_frame)
}

proof fn every_run_is_fresh(id: BoardId, run: [Faults], peer: BoardId) {
  claim history_of(id, run).is_fresh(peer)

  if run.last() is some(faults) {
    earlier = run[..run.size - 1]
    every_run_is_fresh(id, earlier, peer)
    a_slot_keeps_it_fresh(history_of(id, earlier), faults, peer)
  }
}

proof fn a_slot_keeps_it_fresh(history: History, faults: Faults, peer: BoardId) {
  require history.is_fresh(peer)

  claim history.after(faults).is_fresh(peer)

  heard = if faults.missed_by.has(history.id) { none } else { history.bus.next_frame(faults) }
  last = LastSlot { peer, had_frame: history.heard.has(peer) }
  freshness.a_slot_keeps_it_fresh(history.bus.board(history.id), history.bus.owner, heard, last)
}
