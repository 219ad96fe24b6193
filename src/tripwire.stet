// Watches a node for the phase in which a script has it crash. Once the trap has sprung, the node
// finishes the step that it's taking, but only some of that step's packets get out.
import ./node { Effect }
import ./script { Phase, Trap }
import ./view { Name }

pub type Tripwire { trap: Trap? = none, is_sprung: Bool = false }

pub fn Tripwire.new() -> Tripwire { Tripwire {} }

// This replaces any trap that's still waiting.
pub fn Tripwire.set(edit self, take trap: Trap) { @trap = trap }

pub fn Tripwire.phase(self) -> Phase? { @trap?.phase }

pub fn Tripwire.sprung_phase(self) -> Phase? {
  if @is_sprung { @phase() } else { none }
}

// No effect marks a multicast, since a node may deliver its own message later, and sends it again
// to those that lack it.
pub fn Tripwire.note_multicast(edit self) {
  if @phase() == :multicast { @is_sprung = true }
}

pub fn Tripwire.note_effect(edit self, effect: Effect) {
  if @trap is some(trap) and phase_of(effect) == trap.phase { @is_sprung = true }
}

// Whether a packet that the node is now sending to this one gets out.
pub fn Tripwire.lets_out(self, to: Name) -> Bool {
  not @is_sprung or (@trap is some(trap) and trap.reaching.has(to))
}

// Returns the phase of a flush that this effect begins.
fn phase_of(effect: Effect) -> Phase? {
  match effect {
    :send(_, :signal(_, :pause(_))) => :pause
    :send(_, :signal(_, :report(_))) => :report
    :send(_, :signal(_, :propose(_))) => :propose
    :send(_, :signal(_, :accept(_))) => :accept
    :notify(:installed(_)) => :install
    else => none
  }
}
