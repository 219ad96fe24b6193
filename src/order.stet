// Holds the messages that a member has received in one view until their turn to be delivered.
//
// Writes take their places by stamp, and the sender's seat breaks ties. A write waits until the
// horizon has passed it. By then every member has received it and all that come before it, so any
// closing set has them too, and no other write can get ahead of it.
part order/terms

import ./queue { Queue }
import ./stream { Stamped, is_rising }
import ./view { Seat }

// A message whose turn has come. A write has a place, which counts from 1.
pub data Turn { sender: Seat, stamped: Stamped, place: Size? }

// Once the closing set is agreed, there's nothing more to wait for.
pub const final_horizon = Int.max_value()

pub type Order {
  pub readonly held: List<Queue>,  // by sender
  pub readonly placed: Size = 0,   // how many writes have been delivered
  held_count: Size = 0,
}
  claim @held_count == @held.sum(queue => queue.count())

pub fn Order.new(size: Size) -> Order {
  claim result.is_new(size)

  Order { held: List.filled(size, Queue()) }
}

// Takes the messages that come next from this sender.
pub fn Order.hold(edit self, sender: Seat, take messages: List<Stamped>) {
  claim @held.size == old @held.size and @placed == old @placed and sender < @held.size
  claim every seat in 0..@held.size {
    @waiting(seat) == (old self).waiting(seat) + if seat == sender { old messages } else { [] }
  }

  @held_count += messages.size
  @held[sender].append(messages)
}

// Returns the messages to deliver now, in order.
pub fn Order.release(edit self, horizon: Int) -> List<Turn> {
  claim @has_given_up(old self, result) and @waits_only_for_writes()
  claim if (old self).has_rising_stamps() { @has_placed(old @placed, writes_in(result), horizon) }
  claim if horizon == final_horizon {
    every seat in 0..@held.size { @waiting(seat).is_empty() }
  }

  var turns = List<Turn>()
  while @next_sender(horizon) is some(sender) {
    invariant @has_given_up(old self, turns)
    invariant if (old self).has_rising_stamps() {
      @has_rising_stamps() and @has_placed(old @placed, writes_in(turns), horizon)
    }

    spec before = self
    turn = @take_turn(sender)
    proof if (old self).has_rising_stamps() {
      places_one_more(before, self, old @placed, turns, turn, horizon)
    }

    turns.push(turn)
  }

  turns
}

// Only each sender's oldest message can go next. A send goes as soon as it's the oldest.
fn Order.next_sender(self, horizon: Int) -> Seat? {
  claim if result is some(sender) { @is_next(sender, horizon) }
  claim if result is none { @waits_only_for_writes() }
  claim if result is none and horizon == final_horizon {
    every seat in 0..@held.size { @waiting(seat).is_empty() }
  }

  var earliest: Seat? = none, limit = horizon
  for sender, queue in @held {
    invariant if earliest is some(seat) {
      seat < sender
        and @waiting(seat).first() is some(first)
        and first.stamp == limit
        and limit < horizon
    } else {
      limit == horizon
    }

    invariant every other in 0..sender {
      if @waiting(other).first() is some(rival) {
        rival.message.kind is :write
          and (limit < rival.stamp
            or (limit == rival.stamp and if earliest is some(seat) { seat <= other }))
      }
    }

    oldest = queue.first() else continue
    if oldest.message.kind is :send { return sender }
    if oldest.stamp < limit {
      earliest = sender
      limit = oldest.stamp
    }
  }

  earliest
}

fn Order.take_turn(edit self, sender: Seat) -> Turn {
  claim result.sender == sender and @has_given_up(old self, [result])
  claim if result.place is some(place) {
    place == @placed and @placed == old @placed + 1
  } else {
    @placed == old @placed
  }

  stamped = @held[sender].pop() else panic("the next sender has a message")
  @held_count -= 1
  if stamped.message.kind is :send { return Turn { sender, stamped, place: none } }
  @placed += 1
  Turn { sender, stamped, place: @placed }
}

pub fn Order.is_empty(self) -> Bool {
  claim result == every sender in 0..@held.size { @waiting(sender).is_empty() }

  @held_count == 0
}
