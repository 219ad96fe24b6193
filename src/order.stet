// Holds the messages that a member has received in one view until their turn to be delivered.
//
// Writes take their places by stamp, and the sender's seat breaks ties. A write waits until the
// horizon has passed it. By then every member has received it and all that come before it, so any
// closing set has them too, and no other write can get ahead of it.
import ./stream { Stamped }
import ./view { Seat }

// A message whose turn has come. A write has a place, which counts from 1.
pub data Turn { sender: Seat, stamped: Stamped, place: Size? }

// Once the closing set is agreed, there's nothing more to wait for.
pub const final_horizon = Int.max_value()

pub type Order {
  pub readonly held: List<Deque<Stamped>>,  // by sender
  pub readonly placed: Size = 0,            // how many writes have been delivered
  held_count: Size = 0,
}

pub fn Order.new(size: Size) -> Order { Order { held: List.filled(size, Deque()) } }

// Takes the messages that come next from this sender.
pub fn Order.hold(edit self, sender: Seat, take messages: List<Stamped>) {
  @held_count += messages.size
  for stamped in take messages { @held[sender].push_back(stamped) }
}

// Returns the messages to deliver now, in order.
pub fn Order.release(edit self, horizon: Int) -> List<Turn> {
  var turns = List<Turn>()
  while @next_sender(horizon) is some(sender) { turns.push(@take_turn(sender)) }
  turns
}

// Only each sender's oldest message can go next. A send goes as soon as it's the oldest.
fn Order.next_sender(self, horizon: Int) -> Seat? {
  var earliest: Seat? = none, limit = horizon
  for sender, queue in @held {
    oldest = queue.first() else continue
    if oldest.message.kind is :send { return sender }
    if oldest.stamp < limit {
      earliest = sender
      limit = oldest.stamp
    }
  }

  earliest
}

fn Order.take_turn(edit self, sender: Seat) -> Turn {
  stamped = @held[sender].pop_front() else panic("the next sender has a message")
  @held_count -= 1
  if stamped.message.kind is :send { return Turn { sender, stamped, place: none } }
  @placed += 1
  Turn { sender, stamped, place: @placed }
}

pub fn Order.is_empty(self) -> Bool { @held_count == 0 }

// The messages of one sender among these turns.
pub spec fn from_sender(turns: [Turn], sender: Int) -> [Stamped] {
  turn = turns.last() else return []
  from_sender(turns[..turns.size - 1], sender)
    + if turn.sender == sender { [turn.stamped] } else { [] }
}
