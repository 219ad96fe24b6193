// The terms that the claims about an order use.
part of order

// This sender's messages that are held, oldest first.
pub spec fn Order.waiting(self, sender: Int) -> [Stamped] {
  if @held.get(sender) is some(queue) { queue.items() } else { [] }
}

pub spec fn Order.is_new(self, size: Int) -> Bool {
  @held.size == size
    and @placed == 0
    and @held_count == 0
    and every queue in @held { queue == Queue() }
}

// A send is only held behind a write of its own sender's.
pub spec fn Order.waits_only_for_writes(self) -> Bool {
  every sender in 0..@held.size {
    if @waiting(sender).first() is some(oldest) { oldest.message.kind is :write }
  }
}

// This sender's messages among the turns.
pub spec fn from_sender(turns: [Turn], sender: Int) -> [Stamped] {
  turns.filter(turn => turn.sender == sender).map(turn => turn.stamped)
}

// Whether each turn's sender has a seat in a view of this size, and just the writes have places.
pub spec fn are_well_formed(turns: [Turn], size: Int) -> Bool {
  every turn in turns {
    turn.sender < size and (turn.place is none) == (turn.stamped.message.kind is :send)
  }
}

// The turns are each sender's oldest messages, and the rest are still held.
pub spec fn Order.has_given_up(self, before: Order, turns: [Turn]) -> Bool {
  @held.size == before.held.size
    and are_well_formed(turns, @held.size)
    and every sender in 0..@held.size {
      from_sender(turns, sender) + @waiting(sender) == before.waiting(sender)
    }
}

pub spec fn writes_in(turns: [Turn]) -> [Turn] { turns.filter(turn => turn.place is not none) }

// Whether the turn comes before this sender's message, by stamp and then by seat.
pub spec fn precedes(turn: Turn, sender: Int, stamped: Stamped) -> Bool {
  turn.stamped.stamp < stamped.stamp
    or (turn.stamped.stamp == stamped.stamp and turn.sender < sender)
}

// Whether the writes are sorted, and have the places that follow the first `placed`.
pub spec fn are_in_place(writes: [Turn], placed: Int) -> Bool {
  every i, write in writes {
    write.place is some(place)
      and place == placed + i + 1
      and every j in 0..i { precedes(writes[j], write.sender, write.stamped) }
  }
}

pub spec fn Order.has_rising_stamps(self) -> Bool {
  every sender in 0..@held.size { is_rising(@waiting(sender)) }
}

// Whether the turn comes before all that's held.
pub spec fn Order.waits_behind(self, turn: Turn) -> Bool {
  every sender in 0..@held.size {
    every stamped in @waiting(sender) { precedes(turn, sender, stamped) }
  }
}

// It has given the next places to these writes, which were the earliest that it held.
pub spec fn Order.has_placed(self, placed: Int, writes: [Turn], horizon: Int) -> Bool {
  @placed == placed + writes.size
    and are_in_place(writes, placed)
    and every write in writes { write.stamped.stamp < horizon and @waits_behind(write) }
}

// Whether this sender's oldest message is a send, or else is a write that no other may precede.
spec fn Order.is_next(self, sender: Int, horizon: Int) -> Bool {
  @waiting(sender).first() is some(oldest)
    and if oldest.message.kind is :write {
      oldest.stamp < horizon and every other in 0..@held.size {
        if @waiting(other).first() is some(rival) {
          oldest.stamp < rival.stamp or (oldest.stamp == rival.stamp and sender <= other)
        }
      }
    }
}

proof fn places_one_more(
  before: Order,
  after: Order,
  placed: Int,
  turns: [Turn],
  turn: Turn,
  horizon: Int,
) {
  require before.has_rising_stamps(), before.has_placed(placed, writes_in(turns), horizon)
  require before.is_next(turn.sender, horizon), after.has_given_up(before, [turn])
  require if turn.place is some(place) {
    place == after.placed and after.placed == before.placed + 1
  } else {
    after.placed == before.placed
  }

  claim after.has_rising_stamps() and after.has_placed(placed, writes_in(turns + [turn]), horizon)
}
