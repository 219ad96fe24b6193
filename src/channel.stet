// One member's end of the multicast within one view. It delivers each sender's messages in order,
// over a network that loses, repeats and reorders them.
//
// A message is *finished* once its sender knows that every member has delivered it. Until then each
// member keeps a copy, since it may be the only survivor that has one.
import ./stream { Run }
import ./view { Seat }

// What one member regularly tells another.
pub data Heartbeat {
  delivered: Size,  // how many of your messages I've delivered
  finished: Size,   // how many of my messages are finished
}

pub type Channel {
  pub readonly seat: Seat,
  pub readonly runs: List<Run>,           // by sender
  pub readonly acknowledged: List<Size>,  // how many of our messages each member has delivered
  pub readonly is_paused: Bool = false,
}
  claim @seat < @runs.size and @acknowledged.size == @runs.size

pub fn Channel.new(seat: Seat, size: Size) -> Channel {
  require seat < size

  Channel { seat, runs: List.filled(size, Run {}), acknowledged: List.filled(size, 0) }
}

// Counts the message as delivered here, and returns the run to send to the others.
pub fn Channel.multicast(edit self, take message: Text) -> Run {
  require not @is_paused

  run = Run { start: @runs[@seat].end(), messages: [message] }
  @runs[@seat].messages.extend(run.messages)
  @acknowledge(@seat, run.end())
  run
}

// Notes how many of our messages a member has delivered, and forgets those that are now finished.
fn Channel.acknowledge(edit self, member: Seat, count: Size) {
  // Heartbeats may arrive out of order.
  @acknowledged[member] = max(@acknowledged[member], count)
  @runs[@seat].forget(@acknowledged.min() else panic("a view is never empty"))
}

// Returns the messages to deliver now. A run that arrives early is dropped, and is sent again in
// answer to our next heartbeat.
pub fn Channel.receive(edit self, sender: Seat, run: Run) -> List<Text> {
  claim if old @is_paused { result.is_empty() and self == old self }

  if @is_paused { return [] }
  messages = @runs[sender].missing(run)
  @runs[sender].messages.extend(messages)
  messages
}

pub fn Channel.heartbeat(self, peer: Seat) -> Heartbeat {
  Heartbeat { delivered: @runs[peer].end(), finished: @runs[@seat].start }
}

// Forgets what's now finished, and returns any of our messages that the peer still lacks.
pub fn Channel.hear(edit self, peer: Seat, heartbeat: Heartbeat) -> Run? {
  if @is_paused { return none }

  @acknowledge(peer, heartbeat.delivered)
  @runs[peer].forget(heartbeat.finished)

  lacking = @runs[@seat].since(@acknowledged[peer])
  if lacking.messages.is_empty() { none } else { lacking }
}

// Stops sending and delivering for the rest of the view, so that `runs` is this member's last word
// on what it has delivered.
pub fn Channel.pause(edit self) { @is_paused = true }

pub fn Channel.has_unfinished(self) -> Bool { @runs.any(run => not run.messages.is_empty()) }
