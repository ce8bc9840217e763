// Proves that the bus recovers once the faults stop, whatever state they left it in. Each round
// without faults takes it one stage on:
//
// 1. The senders fall into groups. Each group has one list, which names just that group.
// 2. A group can only send while it's the majority, so at most one is left.
// 3. The listeners hear just that group, and join it.
import ../board { Board, Frame, Mode }
import ../bus { Bus, Faults }
import ../roster { BoardId, Roster, everyone, nobody }

pub proof fn the_bus_recovers(start: Bus, slots: Int, id: BoardId) {
  spec bus = after_calm(start, slots)

  // After two rounds without faults, every sender has the same list, which names just the senders.
  claim if slots >= 8 and is_sending(bus, id) { bus.board(id).live == senders(bus) }

  // After three, all four boards are back.
  claim if slots >= 12 { is_sending(bus, id) and bus.board(id).live == everyone }

  if slots >= 8 {
    stays_on_course(start, slots)
    if is_sending(bus, id) { one_group_is_left(bus, id) }
    if slots >= 12 {
      prove every peer: BoardId { is_sending(bus, peer) }
      roster.same_boards_are_equal(senders(bus), everyone)
    }
  }
}

spec fn after_calm(bus: Bus, slots: Int) -> Bus {
  if slots <= 0 { bus } else { calm(after_calm(bus, slots - 1)) }
}

// Returns the bus after a slot without faults.
spec fn calm(bus: Bus) -> Bus {
  opaque

  claim result.owner == bus.owner.next()
  claim every id: BoardId {
    result.board(id) == bus.board(id).after_slot(bus.owner, frame_of(bus))
  }

  bus.after(Faults {})
}

spec fn frame_of(bus: Bus) -> Frame? { bus.owners_frame() }

// Returns whether the board's last slot is among the last `slots`.
spec fn is_recent(bus: Bus, id: BoardId, slots: Int) -> Bool {
  id.next().slots_until(bus.owner) < slots
}

spec fn is_sending(bus: Bus, id: BoardId) -> Bool { bus.board(id).mode == :member }

spec fn senders(bus: Bus) -> Roster {
  opaque

  claim every id: BoardId { result.has(id) == is_sending(bus, id) }

  Roster.of(BoardId.all.filter(id => is_sending(bus, id)))
}

// Returns whether the board leaves a lone sender for the owner's group in a calm slot.
spec fn switches(bus: Bus, id: BoardId) -> Bool {
  bus.board(id).hears_a_larger_group(bus.owner, frame_of(bus))
}

// What a calm slot does to a board other than its owner.
proof fn hears_the_slot(bus: Bus, id: BoardId, peer: BoardId) {
  require id != bus.owner

  spec before = bus.board(id)
  spec now = calm(bus).board(id)
  claim now.mode == before.mode
  claim if peer != bus.owner { now.has_counted(peer) == before.has_counted(peer) }
  claim not before.agreed.has(bus.owner) and not before.disagreed.has(bus.owner)
  claim if before.mode != :restarting { now.has_counted(bus.owner) == (frame_of(bus) is not none) }
}

// A listener that switches agrees with the frame that it switches to.
proof fn switching_is_agreeing(board: Board, owner: BoardId, heard: Frame?) {
  require board.hears_a_larger_group(owner, heard)

  spec now = board.after_slot(owner, heard)
  claim now.agreed.has(owner) and heard is some(frame) and now.live == frame.live
}

// Otherwise, once a board lists some third board, its next list depends only on that list and the
// frame.
proof fn list_follows_frame(board: Board, owner: BoardId, heard: Frame?, peer: BoardId) {
  require board.id != owner, peer != owner, board.live.has(peer)
  require not board.hears_a_larger_group(owner, heard)

  claim board.after_slot(owner, heard).live
    == if heard is some(frame) and frame.live == board.live.plus(owner) {
      frame.live
    } else {
      board.live.minus(owner)
    }
}

// The first round

spec fn shares_list(bus: Bus, id: BoardId, peer: BoardId) -> Bool {
  not bus.board(id).live.has(peer) or bus.board(id).live == bus.board(peer).live
}

spec fn has_counted_right(bus: Bus, id: BoardId, peer: BoardId) -> Bool {
  not Roster.between(id, bus.owner).has(peer)
    or is_sending(bus, peer) == bus.board(id).has_counted(peer)
}

// The board is sending, has agreed with a sender, or is listening and has heard nothing.
spec fn is_following(board: Board) -> Bool {
  board.mode == :member
    or (board.mode == :listening
      and (board.agreed != nobody or (board.live == nobody and board.disagreed == nobody)))
}

// What's true of each board that has had its slot in the last `slots`, if those were calm. Whoever
// lists it has the same list as it, and it has counted just the frames that were sent since.
spec fn is_grouped(bus: Bus, slots: Int) -> Bool {
  every id: BoardId {
    if is_recent(bus, id, slots) {
      is_following(bus.board(id)) and every peer: BoardId {
        shares_list(bus, peer, id) and has_counted_right(bus, id, peer)
      }
    }
  }
}

// A listener that has missed nothing agrees with the first frame that it hears.
proof fn first_frame_agrees(bus: Bus, slots: Int, id: BoardId) {
  require is_grouped(bus, slots), is_recent(bus, id, slots), id != bus.owner
  require bus.board(id).mode == :listening, bus.board(id).agreed == nobody

  claim if frame_of(bus) is some(frame) {
    calm(bus).board(id).live == frame.live and calm(bus).board(id).agreed.has(bus.owner)
  }

  if frame_of(bus) is some(frame) {
    prove every peer: BoardId {
      if frame.live.has(peer) and peer != bus.owner { Roster.between(bus.owner, id).has(peer) }
    } by {
      prove if not Roster.between(bus.owner, id).has(peer) { is_recent(bus, peer, slots) }
      prove if is_recent(bus, peer, slots) { shares_list(bus, bus.owner, peer) }
      prove has_counted_right(bus, id, peer)
    }

    prove frame.live == frame.live.intersection(Roster.between(bus.owner, id)).plus(bus.owner)
  }
}

proof fn keeps_following(bus: Bus, slots: Int, id: BoardId) {
  require is_grouped(bus, slots), is_recent(calm(bus), id, slots + 1)

  claim is_following(calm(bus).board(id))

  if id != bus.owner {
    hears_the_slot(bus, id, id)
    prove is_following(bus.board(id))
    if switches(bus, id) {
      switching_is_agreeing(bus.board(id), bus.owner, frame_of(bus))
    } else if bus.board(id).agreed != nobody {
      prove calm(bus).board(id).agreed.minus(bus.owner) == bus.board(id).agreed.minus(bus.owner)
    } else if bus.board(id).mode == :listening {
      first_frame_agrees(bus, slots, id)
    }
  }
}

proof fn keeps_counting(bus: Bus, slots: Int, id: BoardId, peer: BoardId) {
  require is_grouped(bus, slots), is_recent(calm(bus), id, slots + 1)

  claim has_counted_right(calm(bus), id, peer)

  if id != bus.owner and Roster.between(id, bus.owner.next()).has(peer) {
    hears_the_slot(bus, id, peer)
    prove has_counted_right(bus, id, peer) and bus.board(id).mode != :restarting
    if peer == bus.owner {
      prove is_sending(calm(bus), peer) == (frame_of(bus) is not none)
    } else {
      hears_the_slot(bus, peer, peer)
    }
  }
}

proof fn keeps_sharing(bus: Bus, slots: Int, id: BoardId, peer: BoardId) {
  require is_grouped(bus, slots), is_recent(calm(bus), peer, slots + 1)

  claim shares_list(calm(bus), id, peer)

  if id != peer and calm(bus).board(id).live.has(peer) {
    if peer == bus.owner {
      board.listing_is_agreeing(bus.board(id), peer, frame_of(bus))
    } else {
      prove is_recent(bus, peer, slots)
      prove shares_list(bus, id, peer) and shares_list(bus, bus.owner, peer)
      if switches(bus, id) {
        switching_is_agreeing(bus.board(id), bus.owner, frame_of(bus))
        prove bus.board(bus.owner).live.has(peer)
      } else if not bus.board(id).live.has(peer) {
        prove id != bus.owner and bus.board(id).mode == :listening
        hears_the_slot(bus, id, peer)
        prove bus.board(id).agreed.minus(bus.owner) == nobody
        first_frame_agrees(bus, slots, id)
        prove frame_of(bus) is some(frame) and frame.live.has(peer)
        prove bus.board(bus.owner).live.has(peer)
      } else if id != bus.owner {
        list_follows_frame(bus.board(id), bus.owner, frame_of(bus), peer)
      }

      list_follows_frame(bus.board(peer), bus.owner, frame_of(bus), peer)
    }
  }
}

proof fn keeps_grouped(bus: Bus, slots: Int) {
  require is_grouped(bus, slots)

  claim is_grouped(calm(bus), slots + 1)

  prove every id: BoardId {
    if is_recent(calm(bus), id, slots + 1) { is_following(calm(bus).board(id)) }
  } by {
    keeps_following(bus, slots, id)
  }

  prove every id: BoardId {
    every peer: BoardId {
      if is_recent(calm(bus), id, slots + 1) {
        shares_list(calm(bus), peer, id) and has_counted_right(calm(bus), id, peer)
      }
    }
  } by {
    keeps_sharing(bus, slots, peer, id)
    keeps_counting(bus, slots, id, peer)
  }
}

// The second round

spec fn is_majority(group: Roster, among: Roster) -> Bool {
  group.size() > among.difference(group).size()
}

// Whoever has sent in the last `slots` is in the majority.
spec fn majority_leads(bus: Bus, slots: Int) -> Bool {
  every id: BoardId {
    if is_recent(bus, id, slots) and is_sending(bus, id) {
      is_majority(bus.board(id).live, senders(bus))
    }
  }
}

// A list names only senders, and two lists are the same or have nobody in common.
proof fn lists_are_groups(bus: Bus, id: BoardId, peer: BoardId) {
  require is_grouped(bus, 4)

  spec list = bus.board(id).live
  claim list.difference(senders(bus)) == nobody
  claim list == bus.board(peer).live or list.intersection(bus.board(peer).live) == nobody

  prove every other: BoardId {
    shares_list(bus, id, other) and shares_list(bus, peer, other)
  }

  prove every other: BoardId { not list.difference(senders(bus)).has(other) }
  roster.same_boards_are_equal(list.difference(senders(bus)), nobody)
}

// The owner sends just when its group, with the owner in it, is the majority.
proof fn vote_is_fair(bus: Bus) {
  require is_grouped(bus, 4)

  spec owner = bus.board(bus.owner)
  claim (frame_of(bus) is not none) == is_majority(owner.live.plus(bus.owner), senders(bus))
  claim owner.disagreed == senders(bus).difference(owner.live.plus(bus.owner))
  claim senders(calm(bus))
    == if frame_of(bus) is none {
      senders(bus).minus(bus.owner)
    } else {
      senders(bus).plus(bus.owner)
    }

  prove is_recent(bus, bus.owner, 4)
  prove every peer: BoardId { has_counted_right(bus, bus.owner, peer) }
  prove every peer: BoardId {
    owner.agreed.has(peer) == owner.live.minus(bus.owner).has(peer)
  }

  roster.same_boards_are_equal(owner.agreed, owner.live.minus(bus.owner))
  prove every peer: BoardId {
    owner.disagreed.has(peer) == senders(bus).difference(owner.live.plus(bus.owner)).has(peer)
  }

  roster.same_boards_are_equal(owner.disagreed, senders(bus).difference(owner.live.plus(bus.owner)))
  prove owner.live.plus(bus.owner).size() == 1 + owner.agreed.size()
  expected = if frame_of(bus) is none {
    senders(bus).minus(bus.owner)
  } else {
    senders(bus).plus(bus.owner)
  }

  prove is_sending(calm(bus), bus.owner) == (frame_of(bus) is not none)
  prove every peer: BoardId { senders(calm(bus)).has(peer) == expected.has(peer) } by {
    if peer != bus.owner { hears_the_slot(bus, peer, peer) }
  }

  roster.same_boards_are_equal(senders(calm(bus)), expected)
}

// The arithmetic of a slot: a majority gains a board that's of its group, and any other is silent.
proof fn majority_wins(group: Roster, rival: Roster, among: Roster, owner: BoardId) {
  require group.difference(among) == nobody, rival.difference(among) == nobody
  require is_majority(group, among)
  require group == rival or group.intersection(rival) == nobody
  require among.has(owner) == rival.has(owner)

  claim is_majority(rival.plus(owner), among) == (group == rival)
  claim if group == rival {
    is_majority(group.plus(owner), among.plus(owner))
  } else {
    is_majority(group.minus(owner), among.minus(owner))
  }
}

proof fn stays_in_majority(bus: Bus, slots: Int, id: BoardId) {
  require is_grouped(bus, 4), majority_leads(bus, slots)
  require is_recent(calm(bus), id, slots + 1), is_sending(calm(bus), id)

  claim is_majority(calm(bus).board(id).live, senders(calm(bus)))

  vote_is_fair(bus)
  if id != bus.owner {
    lists_are_groups(bus, id, bus.owner)
    lists_are_groups(bus, bus.owner, id)
    majority_wins(bus.board(id).live, bus.board(bus.owner).live, senders(bus), bus.owner)
    list_follows_frame(bus.board(id), bus.owner, frame_of(bus), id)
  }
}

// There can't be two majorities.
proof fn one_group_is_left(bus: Bus, id: BoardId) {
  require is_grouped(bus, 4), majority_leads(bus, 4), is_sending(bus, id)

  claim bus.board(id).live == senders(bus)

  list = bus.board(id).live
  lists_are_groups(bus, id, id)
  prove every peer: BoardId { list.has(peer) == senders(bus).has(peer) } by {
    lists_are_groups(bus, id, peer)
    lists_are_groups(bus, peer, id)
    if is_sending(bus, peer) { majorities_meet(list, bus.board(peer).live, senders(bus)) }
  }
}

proof fn majorities_meet(group: Roster, rival: Roster, among: Roster) {
  require group.difference(among) == nobody, rival.difference(among) == nobody
  require is_majority(group, among), is_majority(rival, among)

  claim group.intersection(rival) != nobody
}

// The third round

// Whoever has had its slot in the last `slots` is sending.
spec fn has_rejoined(bus: Bus, slots: Int) -> Bool {
  every id: BoardId {
    if is_recent(bus, id, slots) { is_sending(bus, id) }
  }
}

proof fn owner_is_unopposed(bus: Bus) {
  require is_grouped(bus, 4), majority_leads(bus, 4)

  claim frame_of(bus) is not none

  owner = bus.board(bus.owner)
  prove is_following(owner)
  vote_is_fair(bus)
  roster.same_boards_are_equal(owner.live, nobody)
  prove every peer: BoardId {
    if owner.live.has(peer) { owner.live == senders(bus) }
  } by {
    prove shares_list(bus, bus.owner, peer)
    one_group_is_left(bus, peer)
  }

  prove owner.live == nobody or owner.live == senders(bus)
}

// All three rounds

spec fn is_on_course(bus: Bus, slots: Int) -> Bool {
  is_grouped(bus, slots) and majority_leads(bus, slots - 4) and has_rejoined(bus, slots - 8)
}

proof fn keeps_on_course(bus: Bus, slots: Int) {
  require is_on_course(bus, slots)

  claim is_on_course(calm(bus), slots + 1)

  keeps_grouped(bus, slots)
  if slots >= 4 {
    prove every id: BoardId {
      if is_recent(calm(bus), id, slots - 3) and is_sending(calm(bus), id) {
        is_majority(calm(bus).board(id).live, senders(calm(bus)))
      }
    } by {
      stays_in_majority(bus, slots - 4, id)
    }
  }

  if slots >= 8 {
    owner_is_unopposed(bus)
    prove every id: BoardId {
      if is_recent(calm(bus), id, slots - 7) { is_sending(calm(bus), id) }
    } by {
      if id != bus.owner { hears_the_slot(bus, id, id) }
    }
  }
}

proof fn stays_on_course(bus: Bus, slots: Int) {
  require slots >= 0

  claim is_on_course(after_calm(bus, slots), slots)

  if slots > 0 {
    stays_on_course(bus, slots - 1)
    keeps_on_course(after_calm(bus, slots - 1), slots - 1)
  }
}
