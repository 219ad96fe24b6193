// One member's end of the multicast within one view. It receives each sender's messages in order,
// over a network that loses, repeats and reorders them.
//
// A message is *finished* once its sender knows that every member has received it. Until then each
// member keeps a copy, since it may be the only survivor that has one.
//
// A sender's *horizon* is a stamp below which all of its messages are finished, and below which it
// will stamp no more.
import ./message { Message }
import ./stream { Run, Stamped }
import ./view { Seat }

// What one member regularly tells another.
pub data Heartbeat {
  received: Size,  // how many of your messages I've received
  finished: Size,  // how many of my messages are finished
  horizon: Size,
}

pub type Channel {
  pub readonly seat: Seat,
  pub readonly runs: List<Run>,           // by sender
  pub readonly acknowledged: List<Size>,  // how many of our messages each member has received
  pub readonly horizons: List<Size>,      // by sender
  pub readonly clock: Size = 0,           // our next stamp
  pub readonly is_paused: Bool = false,
}
  claim @seat < @runs.size and @acknowledged.size == @runs.size and @horizons.size == @runs.size

pub fn Channel.new(seat: Seat, size: Size) -> Channel {
  require seat < size

  Channel {
    seat,
    runs: List.filled(size, Run {}),
    acknowledged: List.filled(size, 0),
    horizons: List.filled(size, 0),
  }
}

// Counts the message as received here, and returns the run to send to the others.
pub fn Channel.multicast(edit self, take message: Message) -> Run {
  require not @is_paused

  run = Run { start: @runs[@seat].end(), messages: Frozen.of([Stamped { stamp: @clock, message }]) }
  @clock += 1
  @runs[@seat].extend(run.messages)
  @acknowledge(@seat, run.end())
  run
}

// Notes how many of our messages a member has received, and forgets those that are now finished.
fn Channel.acknowledge(edit self, member: Seat, count: Size) {
  // Heartbeats may arrive out of order.
  @acknowledged[member] = max(@acknowledged[member], count)
  @runs[@seat].forget(@acknowledged.min() else panic("a view is never empty"))
  @horizons[@seat] = @runs[@seat].messages.first()?.stamp else @clock
}

// Returns the messages that are new. A run that arrives early is dropped, and is sent again in
// answer to our next heartbeat.
pub fn Channel.receive(edit self, sender: Seat, run: Run) -> List<Stamped> {
  claim if old @is_paused { result.is_empty() and self == old self }

  if @is_paused { return [] }

  // Even an early run sets the clock. Whatever we stamped below it from now on would hold it up.
  if run.messages.last() is some(last) { @clock = max(@clock, last.stamp + 1) }
  messages = @runs[sender].missing(run)
  @runs[sender].extend(messages)
  messages
}

pub fn Channel.heartbeat(self, peer: Seat) -> Heartbeat {
  Heartbeat { received: @runs[peer].end(), finished: @runs[@seat].start, horizon: @horizons[@seat] }
}

// Forgets what's now finished, and returns our unfinished messages if the peer lacks any of them.
pub fn Channel.hear(edit self, peer: Seat, heartbeat: Heartbeat) -> Run? {
  if @is_paused { return none }

  @acknowledge(peer, heartbeat.received)
  @runs[peer].forget(heartbeat.finished)
  @horizons[peer] = max(@horizons[peer], heartbeat.horizon)

  if @acknowledged[peer] < @runs[@seat].end() { @runs[@seat] } else { none }
}

// Every member has received all the messages that will ever be stamped below this in the view.
pub fn Channel.horizon(self) -> Size { @horizons.min() else panic("a view is never empty") }

// Stops sending and receiving for the rest of the view, so that `runs` is this member's last word
// on what it has received.
pub fn Channel.pause(edit self) { @is_paused = true }

pub fn Channel.has_unfinished(self) -> Bool { @runs.any(run => not run.messages.is_empty()) }
