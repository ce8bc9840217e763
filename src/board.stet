// The rules that each board follows. A board knows only whose slot it is and what it hears.
//
// In every slot, call `begin_slot` and send the frame that it returns, if any. Then call `end_slot`
// with what the board heard.
import ./drinks { Drink }
import ./roster { BoardId, Roster, nobody }

// What a board broadcasts. The slot says who sent it. Only the list decides whether it agrees.
pub data Frame { live: Roster, drink: Drink? = none }

pub type Mode =
  | restarting  // It has been reset, and is waiting for its own slot to begin a round of listening.
  | listening   // It has been quiet since its own slot, and is finding out whether it may rejoin.
  | member      // It sent a frame in its last slot.

pub type Board {
  pub readonly id: BoardId,
  pub readonly mode: Mode,
  pub readonly live: Roster,       // its list of live boards
  pub readonly agreed: Roster,     // the boards whose frames have agreed since its own slot
  pub readonly disagreed: Roster,  // the boards whose frames have disagreed since then
}
  // A board is on its own list only while it's sending.
  claim @live.has(@id) == (@mode == :member)
  claim if @mode == :restarting { @live == nobody }
  // No frame is counted twice, and every board that it counts as agreeing is on its list.
  claim not @agreed.has(@id) and not @disagreed.has(@id)
  claim @agreed.difference(@live) == nobody and @disagreed.intersection(@live) == nobody

// Returns a board that has just been powered on or reset, and remembers nothing.
pub fn Board.new(id: BoardId) -> Board {
  claim result.id == id and result.mode == :restarting
  claim result.live == nobody and result.agreed == nobody and result.disagreed == nobody

  Board.quiet(id, :restarting)
}

fn Board.quiet(id: BoardId, mode: Mode) -> Board {
  require mode != :member

  Board { id, mode, live: nobody, agreed: nobody, disagreed: nobody }
}

// Returns the number of agreeing frames since the board's own slot, counting its own.
pub fn Board.agreeing(self) -> Int { 1 + @agreed.size() }

pub fn Board.disagreeing(self) -> Int { @disagreed.size() }

fn Board.may_send(self) -> Bool { @mode != :restarting and @agreeing() > @disagreeing() }

// Returns the frame that the board sends in `owner`'s slot, or none if it stays silent. The frame
// names `drink`.
pub fn Board.begin_slot(edit self, owner: BoardId, drink: Drink? = none) -> Frame? {
  // A board sends only in its own slot.
  claim if owner != @id { result is none and self == old self }

  // There it sends just when agreeing frames, counting its own, outnumber disagreeing ones, unless
  // it hasn't yet listened since a reset.
  claim if owner == @id {
    (result is not none)
      == (old @mode != :restarting and 1 + (old @agreed).size() > (old @disagreed).size())
  }

  // It attaches its list, with itself on it.
  claim if result is some(frame) { frame.live == (old @live).plus(@id) and @live == frame.live }
  claim if result is some(frame) { frame.drink == drink }

  // If it doesn't send, it forgets its list and listens. Either way, the counts start again.
  claim if owner == @id and result is none { @mode == :listening and @live == nobody }
  claim if owner == @id { @agreed == nobody and @disagreed == nobody }
  claim @id == old @id

  if owner != @id { return none }
  if not @may_send() {
    self = Board.quiet(@id, :listening)
    return none
  }

  self = Board { id: @id, mode: :member, live: @live.plus(@id), agreed: nobody, disagreed: nobody }
  Frame { live: @live, drink }
}

// Returns whether the board has neither counted a frame nor been told of a board, leaving `owner`
// aside.
pub spec fn Board.has_heard_nobody_but(self, owner: BoardId) -> Bool {
  @live.minus(owner) == nobody
    and @agreed.minus(owner) == nobody
    and @disagreed.minus(owner) == nobody
}

// Returns whether a listener that has counted one frame, and lists just its sender, now hears one
// that names its own sender and other boards still to come.
pub spec fn Board.hears_a_larger_group(self, owner: BoardId, heard: Frame?) -> Bool {
  to_come = Roster.between(owner, @id).difference(@live)
  owner != @id
    and @mode == :listening
    and @live.minus(owner).size() == 1
    and @agreed.minus(owner) == @live.minus(owner)
    and @disagreed.minus(owner) == nobody
    and heard is some(frame)
    and frame.live.difference(to_come) == Roster.only(owner)
    and frame.live.intersection(to_come) != nobody
}

// Returns whether a listener that has agreed with just one sender should follow this frame instead.
// It does if the frame names a larger group, whose other slots are still to come. A deaf board
// sends alone, and whoever followed it against a pair would lose its vote in every round.
fn Board.should_switch(self, owner: BoardId, frame: Frame) -> Bool {
  @mode == :listening
    and @live.size() == 1
    and @agreed == @live
    and @disagreed == nobody
    and frame.live.size() > 1
    and frame.live.intersection(@live) == nobody
    and frame.live == frame.live.intersection(Roster.between(owner, @id)).plus(owner)
}

// Takes in what the board heard in `owner`'s slot. A missed frame is none, like an empty slot.
pub fn Board.end_slot(edit self, owner: BoardId, heard: Frame?) {
  // Nothing that a board hears lets it rejoin early, since only its own slot changes its mode.
  claim @id == old @id and @mode == old @mode

  // A frame agrees just when it has the same list as the board, once the sender is on that.
  claim if owner != @id and @mode != :restarting {
    @agreed.has(owner) == (heard is some(frame) and frame.live == @live.plus(owner))
      and @disagreed.has(owner) == (heard is some(frame) and frame.live != @live.plus(owner))
      and @live.has(owner) == @agreed.has(owner)
  }

  // A listener leaves a lone sender for a larger group, and then counts it as disagreeing.
  // Otherwise the slot changes no other board's count.
  spec switches = (old self).hears_a_larger_group(owner, heard)
  claim @agreed.minus(owner) == if switches { nobody } else { (old @agreed).minus(owner) }
  claim @disagreed.minus(owner)
    == if switches { (old @agreed).minus(owner) } else { (old @disagreed).minus(owner) }

  // The slot changes nobody else on a member's list.
  claim if @mode == :member { @live.minus(owner) == (old @live).minus(owner) }

  // From the first frame that it counts, or one that it switches to, a listener takes the boards
  // whose slots are still to come. It keeps each of them until that board's slot, and no other
  // frame adds to them.
  claim if owner != @id and @mode == :listening {
    @live.minus(owner)
      == if heard is some(frame) and (switches or (old self).has_heard_nobody_but(owner)) {
        frame.live.intersection(Roster.between(owner, @id))
      } else {
        (old @live).minus(owner)
      }
  }

  // A listener's list gains only the sender, and boards whose slots come before its own.
  claim every other: BoardId {
    if other != owner and @live.has(other) and not (old @live).has(other) {
      @mode == :listening and owner.next().slots_until(other) < owner.next().slots_until(@id)
    }
  }

  claim if owner == @id or @mode == :restarting { self == old self }

  if owner == @id or @mode == :restarting { return }
  @live = @live.minus(owner)
  @agreed = @agreed.minus(owner)
  @disagreed = @disagreed.minus(owner)
  frame = heard else return

  is_first = @mode == :listening and @live == nobody and @disagreed == nobody
  if is_first or @should_switch(owner, frame) {
    // The frame tells the listener about the boards whose slots it hasn't listened to yet. A lone
    // sender that it had followed now counts against it.
    @disagreed = @agreed
    @agreed = nobody
    @live = frame.live.intersection(Roster.between(owner, @id))

    // This step keeps the proof of what a listener's list gains quick.
    prove every other: BoardId {
      if @live.has(other) { Roster.between(owner, @id).has(other) }
    }
  }

  if frame.live == @live.plus(owner) {
    @live = frame.live
    @agreed = @agreed.plus(owner)
  } else {
    @disagreed = @disagreed.plus(owner)
  }
}

pub spec fn Board.has_counted(self, peer: BoardId) -> Bool {
  @agreed.has(peer) or @disagreed.has(peer)
}

// Returns the frame that the board would send if its slot began now, naming `drink`.
pub spec fn Board.next_frame(self, drink: Drink?) -> Frame? {
  var board = self
  board.begin_slot(@id, drink)
}

// Returns the board as it is once it has been run for `owner`'s slot.
pub spec fn Board.after_slot(self, owner: BoardId, heard: Frame?) -> Board {
  var board = self
  _ = board.begin_slot(owner)
  board.end_slot(owner, heard)
  board
}

// Just before `owner`'s slot, the board has counted only slots that have passed since its own. Of
// those boards, it lists just the ones that agreed.
pub spec fn Board.is_in_step(self, owner: BoardId) -> Bool {
  opaque
  passed = Roster.between(@id, owner)
  @agreed == @live.intersection(passed) and @disagreed.difference(passed) == nobody
}

pub proof fn a_reset_board_is_in_step(id: BoardId, owner: BoardId) {
  claim Board.new(id).is_in_step(owner)
}

pub proof fn a_slot_keeps_it_in_step(board: Board, owner: BoardId, heard: Frame?) {
  require board.is_in_step(owner)

  claim board.after_slot(owner, heard).is_in_step(owner.next())

  now = board.after_slot(owner, heard)
  passed = Roster.between(board.id, owner.next())
  prove every peer: BoardId {
    now.agreed.has(peer) == (now.live.has(peer) and passed.has(peer))
      and (passed.has(peer) or not now.disagreed.has(peer))
  } by {
    if owner != board.id and board.mode != :restarting and peer != owner {
      prove passed.has(peer) == Roster.between(board.id, owner).has(peer)
      prove board.agreed.has(peer) == (board.live.has(peer) and passed.has(peer))
      prove passed.has(peer) or not board.disagreed.has(peer)
      prove now.disagreed.has(peer) == now.disagreed.minus(owner).has(peer)
      prove not passed.has(peer) or not Roster.between(owner, board.id).has(peer)
    }
  }

  roster.same_boards_are_equal(now.agreed, now.live.intersection(passed))
  roster.same_boards_are_equal(now.disagreed.difference(passed), nobody)
}

// The drink that a frame names makes no difference to a board's list or counts.
pub proof fn hearing_ignores_drinks(board: Board, owner: BoardId, heard: Frame?, other: Frame?) {
  require heard?.live == other?.live

  claim board.after_slot(owner, heard) == board.after_slot(owner, other)
}

// Only a board that agreed with the owner's frame lists the owner.
pub proof fn listing_is_agreeing(board: Board, owner: BoardId, heard: Frame?) {
  require board.id != owner

  spec now = board.after_slot(owner, heard)
  claim if now.live.has(owner) { heard is some(frame) and now.live == frame.live }
}
