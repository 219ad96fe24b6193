// The simulated program that uses a node. It holds each message until the node can multicast it,
// and then keeps it until the node has delivered it, in case it has to be retried.
import ./message { Message }

pub type Application {
  held: Deque<Message> = Deque(),         // to multicast as soon as the node can
  undelivered: Deque<Message> = Deque(),  // multicast, but not yet delivered by its own node
}

pub fn Application.new() -> Application { Application {} }

pub fn Application.hold(edit self, take message: Message) { @held.push_back(message) }

pub fn Application.is_holding(self) -> Bool { not @held.is_empty() }

pub fn Application.held_texts(self) -> List<Text> { @held.map(message => message.text) }

// Returns the next message to multicast, which from then on counts as undelivered.
pub fn Application.release(edit self) -> Message? {
  message = try @held.pop_front()
  @undelivered.push_back(message)
  message
}

// A node delivers its own messages in order, so it's always the oldest that has been delivered.
pub fn Application.note_own_delivery(edit self) { @undelivered.pop_front() }

// Holds the last `count` undelivered messages again, ahead of all others, and returns their texts.
pub fn Application.retry(edit self, count: Size) -> List<Text> {
  for _ in 0..count {
    @held.push_front(@undelivered.pop_back() else panic("a lost message was never delivered"))
  }

  List.filled_by(count, index => @held[index].text)
}

// Stops waiting for the undelivered messages, and returns their texts. They're in doubt for good.
pub fn Application.give_up(edit self) -> List<Text> {
  var texts = List<Text>()
  while @undelivered.pop_front() is some(message) { texts.push(take message.text) }
  texts
}
