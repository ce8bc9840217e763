// Proves the rules that look back over earlier slots, for every run of the simulated bus.
import ../board { Mode }
import ../bus { Bus, Faults }
import ../drinks { Drink }
import ../roster { BoardId, Roster, nobody }
import ./freshness { LastSlot }

// The bus at the end of a run, with what an onlooker has noted about one board, `id`.
pub spec data History {
  bus: Bus,
  id: BoardId,
  spoke: Roster,          // the boards that had a frame on the wire in their last slot
  heard: Roster,          // those whose frame came from this board, or reached it
  has_gone_silent: Bool,  // Since its last frame, it has been reset or has let its slot pass.
  slots_listened: Int,    // the slots since its last frame or reset
}

// Returns the history of a run that has these faults, slot by slot, from a cold start. A warm start
// is a cold start and some calm slots, so its runs are among these.
pub spec fn history_of(id: BoardId, run: [Faults]) -> History {
  claim result.id == id

  last = run.last() else return History.cold(id)
  history_of(id, run[..run.size - 1]).after(last)
}

spec fn History.cold(id: BoardId) -> History {
  History {
    bus: Bus.cold(),
    id,
    spoke: nobody,
    heard: nobody,
    has_gone_silent: true,
    slots_listened: 0,
  }
}

spec fn History.after(self, faults: Faults) -> History {
  owner = @bus.owner
  is_sent = @bus.next_frame(faults) is not none
  is_reset = faults.reset.has(@id)
  is_heard = is_sent and not is_reset and (owner == @id or not faults.missed_by.has(@id))
  History {
    bus: @bus.after(faults),
    id: @id,
    spoke: if is_sent { @spoke.plus(owner) } else { @spoke.minus(owner) },
    heard: if is_heard { @heard.plus(owner) } else { @heard.minus(owner) },
    has_gone_silent: is_reset or if owner == @id { not is_sent } else { @has_gone_silent },
    slots_listened: if is_reset or (owner == @id and is_sent) { 0 } else { @slots_listened + 1 },
  }
}

// A board starts a drink only if each board that it needs sent a frame in its last slot, and this
// board didn't miss it.
pub proof fn no_drink_counts_on_a_silent_board(
  id: BoardId,
  run: [Faults],
  drink: Drink,
  peer: BoardId,
) {
  spec history = history_of(id, run)
  claim if drinks.is_available(history.bus.board(id), drink) and drink.needs.has(peer) {
    history.spoke.has(peer) and history.heard.has(peer)
  }

  every_run_is_fresh(id, run, peer)
}

spec fn History.is_fresh(self, peer: BoardId) -> Bool {
  last = LastSlot { peer, had_frame: @heard.has(peer) }
  freshness.is_fresh(@bus.board(@id), @bus.owner, last) and (@spoke.has(peer) or not last.had_frame)
}

proof fn every_run_is_fresh(id: BoardId, run: [Faults], peer: BoardId) {
  claim history_of(id, run).is_fresh(peer)

  if run.last() is some(faults) {
    earlier = run[..run.size - 1]
    every_run_is_fresh(id, earlier, peer)
    a_slot_keeps_it_fresh(history_of(id, earlier), faults, peer)
  }
}

proof fn a_slot_keeps_it_fresh(history: History, faults: Faults, peer: BoardId) {
  require history.is_fresh(peer)

  claim history.after(faults).is_fresh(peer)

  heard = if faults.missed_by.has(history.id) { none } else { history.bus.next_frame(faults) }
  last = LastSlot { peer, had_frame: history.heard.has(peer) }
  freshness.a_slot_keeps_it_fresh(history.bus.board(history.id), history.bus.owner, heard, last)
}

// A board that went quiet or was reset listens for a whole round before it sends again.
pub proof fn a_board_listens_before_it_rejoins(
  id: BoardId,
  run: [Faults],
  faults: Faults,
  peer: BoardId,
) {
  spec history = history_of(id, run)
  spec sends = history.bus.owner == id and history.bus.next_frame(faults) is not none
  claim if sends and history.has_gone_silent { history.slots_listened >= 4 }

  // Any sender has counted just the frames that reached it in the round before.
  claim if sends and peer != id {
    history.bus.board(id).has_counted(peer) == history.heard.has(peer)
  }

  every_run_keeps_listening(id, run, peer)
}

// The board has listened since its own slot, unless it's still waiting for that after a reset.
spec fn History.has_listened(self, peer: BoardId) -> Bool {
  board = @bus.board(@id)
  slots_passed = @id.next().slots_until(@bus.owner)
  has_peer_passed = @id.next().slots_until(peer) < slots_passed
  @has_gone_silent == (board.mode != :member)
    and @slots_listened >= (if board.mode == :listening { 1 + slots_passed } else { 0 })
    and (board.mode == :restarting
      or not has_peer_passed
      or board.has_counted(peer) == @heard.has(peer))
}

proof fn every_run_keeps_listening(id: BoardId, run: [Faults], peer: BoardId) {
  claim history_of(id, run).has_listened(peer)

  if run.last() is some(faults) {
    earlier = run[..run.size - 1]
    every_run_keeps_listening(id, earlier, peer)
    a_slot_keeps_it_listening(history_of(id, earlier), faults, peer)
  }
}

proof fn a_slot_keeps_it_listening(history: History, faults: Faults, peer: BoardId) {
  require history.has_listened(peer)

  claim history.after(faults).has_listened(peer)

  owner = history.bus.owner
  wire = history.bus.next_frame(faults)
  before = history.bus.board(history.id)
  now = history.bus.after(faults).board(history.id)
  if faults.reset.has(history.id) {
    // A reset starts the wait again.
    prove now.mode == :restarting
  } else if owner == history.id {
    prove now.mode == if wire is none { Mode.listening } else { Mode.member }
  } else {
    prove now.mode == before.mode
    prove if peer != owner { now.has_counted(peer) == before.has_counted(peer) }
    prove if before.mode != :restarting {
      now.has_counted(owner) == (wire is not none and not faults.missed_by.has(history.id))
    }
  }
}
