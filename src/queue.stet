// A queue of messages. It stands in for a Deque, since the proofs need any two new members to be
// the same value, and two empty Deques needn't be.
import ./stream { Stamped }

pub type Queue {
  front: List<Stamped> = [],  // in reverse, so that the oldest is last
  back: List<Stamped> = [],
}

pub fn Queue.new() -> Queue { Queue {} }

// Oldest first.
pub spec fn Queue.items(self) -> [Stamped] { @front.reversed() + @back }

pub fn Queue.count(self) -> Int { @front.size + @back.size }

pub fn Queue.append(edit self, take messages: List<Stamped>) {
  claim @items() == (old self).items() + old messages

  @back.append(messages)
}

pub fn Queue.first(self) -> read Stamped? {
  claim result == @items().first()

  if @front.is_empty() { @back.first() } else { @front.last() }
}

pub fn Queue.pop(edit self) -> Stamped? {
  claim if result is some(oldest) {
    [oldest] + @items() == (old self).items()
  } else {
    (old self).items().is_empty()
  }

  if @front.is_empty() {
    swap(edit @front, edit @back)
    @front.reverse()
  }

  @front.pop()
}
