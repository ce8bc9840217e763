// Proves that a slot keeps one board's list fresh, whatever it hears: a sender lists no board that
// was silent in its last slot. history.stet applies this to whole runs.
import ../board { Board, Frame }
import ../roster { BoardId }

// History that a board doesn't keep: whether it heard, or sent, a frame in `peer`'s last slot.
pub data LastSlot { peer: BoardId, had_frame: Bool }

// Just before `owner`'s slot, the peer is on the list only if it was heard. A listener may also
// have been told about it, if it will listen to that peer's slot before its own.
pub spec fn is_fresh(board: Board, owner: BoardId, last: LastSlot) -> Bool {
  not board.live.has(last.peer)
    or last.had_frame
    or (board.mode == :listening and owner.slots_until(last.peer) < owner.slots_until(board.id))
}

pub proof fn a_slot_keeps_it_fresh(before: Board, owner: BoardId, heard: Frame?, last: LastSlot) {
  require is_fresh(before, owner, last)

  spec had_frame = if owner == before.id {
    before.next_frame(none) is not none
  } else {
    heard is not none
  }

  spec now = if owner == last.peer { LastSlot { peer: owner, had_frame } } else { last }
  claim is_fresh(before.after_slot(owner, heard), owner.next(), now)
}
