// A simulated machine. It joins a node to the application that uses it, and records their history.
import ./application { Application }
import ./history { Cause, Entry, Fate, Happening, History }
import ./node { Effect, Event, Node }
import ./script { Phase }
import ./tripwire { Tripwire }

pub type Host {
  pub node: Node,
  pub application: Application = Application(),
  pub tripwire: Tripwire = Tripwire(),
  pub readonly tick_offset: Int,  // how many milliseconds into each period its node ticks
  pub readonly is_crashed: Bool = false,
  pub readonly entries: List<Entry> = [],
}

pub fn Host.new(take node: Node, tick_offset: Int) -> Host { Host { node, tick_offset } }

pub fn Host.is_listening(self) -> Bool { not @is_crashed and @node.standing is :inside(_) }

pub fn Host.is_idle(self) -> Bool { not @application.is_holding() and @node.is_idle() }

// Multicasts the next held message if the node can, and returns the effects to carry out.
pub fn Host.multicast_next(edit self, ms: Int) -> List<Effect>? {
  if @is_crashed or not @node.can_multicast() { return none }
  message = try @application.release()
  var effects = List<Effect>()
  @node.multicast(message, edit effects)
  @record(ms, :sent(message))
  @tripwire.note_multicast()
  effects
}

// With `retries`, a node that's left out will multicast its lost messages again.
pub fn Host.notify(edit self, ms: Int, take event: Event, retries: Bool) {
  if event is :delivered(delivery) and delivery.sender == @node.name {
    @application.note_own_delivery()
  }

  lost_count = if event is :excluded(_, count) { count } else { none }
  @record(ms, :event(event))
  if lost_count is some(count) {
    retried = @application.retry(if retries { count } else { 0 })
    @record_doubts(ms, :exclusion)
    for text in take retried { @record(ms, :retrying(text)) }
  }
}

pub fn Host.record(edit self, ms: Int, take happening: Happening) {
  @entries.push(Entry { ms, happening })
}

fn Host.record_doubts(edit self, ms: Int, cause: Cause) {
  for text in take @application.give_up() { @record(ms, :in_doubt(text, cause)) }
}

pub fn Host.crash(edit self, ms: Int, phase: Phase?) {
  if @is_crashed { return }
  @is_crashed = true
  @record(ms, :crashed(phase))
  @record_doubts(ms, :stop)
}

pub fn Host.fate(self) -> Fate {
  if @is_crashed { return :crashed }
  :inside(session) = @node.standing else return :outside
  if not session.hears_majority() {
    :cut_off
  } else if session.is_paused() {
    :paused
  } else {
    :running
  }
}

// Ends the run for this host, and hands over its history.
pub fn Host.finish(edit self, ms: Int) -> History {
  @record_doubts(ms, :stop)
  History {
    name: @node.name,
    entries: replace(edit @entries, []),
    fate: @fate(),
    unsent: @application.held_texts(),
    unreached_phase: if @is_crashed { none } else { @tripwire.phase() },
  }
}
