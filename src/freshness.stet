// Proves that no drink counts on a board that was silent in its last slot. The proof is an
// induction over the slots of one board, whatever it hears.
import ./board { Board, Frame }
import ./drinks { Drink }
import ./roster { BoardId }

// History that a board doesn't keep: whether it heard, or sent, a frame in `peer`'s last slot.
pub data LastSlot { peer: BoardId, had_frame: Bool }

// Just before `owner`'s slot, the peer is on the list only if it was heard. A listener may also
// have been told about it, if it will listen to that peer's slot before its own.
spec fn is_fresh(board: Board, owner: BoardId, last: LastSlot) -> Bool {
  not board.live.has(last.peer)
    or last.had_frame
    or (board.mode == :listening and owner.slots_until(last.peer) < owner.slots_until(board.id))
}

pub proof fn a_reset_board_is_fresh(id: BoardId, owner: BoardId, last: LastSlot) {
  claim is_fresh(Board.new(id), owner, last)
}

pub fn a_slot_keeps_it_fresh(
  before: Board,
  owner: BoardId,
  heard: Frame?,
  last: LastSlot,
) -> ProofOnly<Bool> {
  claim if is_fresh(before, owner, last) { result }

  var board = copy before
  sent = board.begin_slot(owner)
  prove if last.peer != owner and board.live.has(last.peer) { before.live.has(last.peer) }
  spec middle = board
  board.end_slot(owner, heard)
  prove if last.peer != owner and board.live.has(last.peer) and not middle.live.has(last.peer) {
    board.mode == :listening
      and owner.next().slots_until(last.peer) < owner.next().slots_until(board.id)
  }

  had_frame = if owner == board.id { sent is not none } else { heard is not none }
  now = if owner == last.peer { LastSlot { peer: owner, had_frame } } else { last }
  proof_only(is_fresh(board, owner.next(), now))
}

pub proof fn its_drinks_are_fresh(board: Board, owner: BoardId, last: LastSlot, drink: Drink) {
  require is_fresh(board, owner, last)

  claim if drinks.is_available(board, drink) and drink.needs.has(last.peer) { last.had_frame }
}
