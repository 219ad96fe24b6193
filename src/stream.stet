// One sender's messages in one view, which are numbered from 0 in the order that it sent them.
import ./message { Message }

// A message with the time on its sender's logical clock. One sender's stamps only go up.
pub data Stamped { stamp: Size, message: Message }

// Consecutive messages, of which the first has the number `start`. A member keeps a run for each
// sender. It has received all that come before the run's end, and has forgotten those before its
// start. Runs are also what members send to each other, over and over until they're answered. So
// the copies of a run share its messages, and a packet costs the same however many it carries.
pub data Run { start: Size = 0, messages: Frozen<List<Stamped>> = Frozen.of([]) }

// Returns the number of the message that would come next.
pub fn Run.end(self) -> Int { @start + @messages.size }

// Whether the run is a true excerpt of `sent`, which is all that its sender has multicast.
pub spec fn is_excerpt(run: Run, sent: [Stamped]) -> Bool {
  run.end() <= sent.size and run.messages.value == sent[run.start..run.end()]
}

pub spec fn is_rising(messages: [Stamped]) -> Bool {
  every i in 0..messages.size {
    every j in 0..i { messages[j].stamp < messages[i].stamp }
  }
}

pub fn Run.extend(edit self, messages: [Stamped]) {
  claim @start == old @start and @messages.value == (old @messages).value + messages

  // Even an edit that adds nothing would copy messages that are shared.
  if not messages.is_empty() { @messages.edit_value(own => own.extend(messages)) }
}

// Returns the messages before the given number.
pub fn Run.until(self, number: Int) -> Run {
  require @start <= number <= @end()
  claim result.start == @start and result.end() == number

  Run { start: @start, messages: Frozen.of(copy @messages[..number - @start]) }
}

// What `missing` returns, for claims, which can't call code that may panic.
pub spec fn Run.lacks(self, other: Run) -> [Stamped] {
  if other.start <= @end() < other.end() { other.messages[@end() - other.start..] } else { [] }
}

// Returns the messages of `other` that directly follow this run. There are none if `other` is old,
// or if it's early and would leave a gap.
pub fn Run.missing(self, other: Run) -> List<Stamped> {
  claim result == @lacks(other)
  claim result.size == if other.start <= @end() { max(other.end() - @end(), 0) } else { 0 }

  // No message is skipped, repeated or moved.
  claim every sent: List<Stamped> {
    if is_excerpt(self, sent) and is_excerpt(other, sent) {
      sent[..@end()] + result == sent[..@end() + result.size]
    }
  }

  if other.start <= @end() < other.end() { copy other.messages[@end() - other.start..] } else { [] }
}

// Forgets the messages before the given number.
pub fn Run.forget(edit self, number: Size) {
  require number <= @end()
  claim @start == max(old @start, number) and @end() == (old self).end()

  if number <= @start { return }
  count = number - @start
  @messages.edit_value(own => own.remove_range(0, count))
  @start = number
}
