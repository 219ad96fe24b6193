// One node of the group, which passes from view to view. It uses no ports. Its host calls `tick` at
// regular times, `receive` for each packet and `multicast` for each message, and carries out the
// effects in order.
import ./flush { Ending }
import ./member { Signal }
import ./session { Outgoing, Session }
import ./stream { Run }
import ./view { Name, View }

// The closing set of a view that has ended.
pub data Closing { view: View, runs: List<Run> }

pub type Packet =
  | signal(view_number: Size, Signal)
  | install(View, Closing?)  // only the members of the closed view are sent its closing set

pub data Delivery { sender: Name, text: Text, is_flushed: Bool = false }

// What a node tells its application.
pub type Event =
  | installed(View)
  | delivered(Delivery)
  | paused          // it can't multicast until the next view
  | excluded(View)  // the group went on without it

pub type Effect = send(to: Name, Packet) | notify(Event)

pub type Node {
  pub readonly name: Name,
  pub readonly view: View,                // the latest that it knows of
  closing: Closing? = none,               // of the view before, for members who are behind
  pub readonly session: Session? = none,  // while it's a member of `view`
}

// Starts one of the members of the first view, which they're all given.
pub fn Node.founder(take name: Name, take first: View, edit out: List<Effect>) -> Node {
  require first.has(name)

  var node = Node { name, view: first }
  node.enter(edit out)
  node
}

pub fn Node.can_multicast(self) -> Bool { @session is some(session) and session.can_multicast() }

// The application holds on to a message until `can_multicast` is true.
pub fn Node.multicast(edit self, text: Str, edit out: List<Effect>) {
  require @can_multicast()

  var signals = List<Outgoing>()
  if edit @session is some(session) { session.multicast(text, edit signals) }
  out.push(:notify(:delivered(Delivery { sender: @name, text })))
  @send(signals, edit out)
}

pub fn Node.tick(edit self, edit out: List<Effect>) {
  var signals = List<Outgoing>()
  if edit @session is some(session) { session.tick(edit signals) }
  @send(signals, edit out)
}

pub fn Node.receive(edit self, from: Str, packet: Packet, edit out: List<Effect>) {
  match packet {
    :install(next, closing) => @learn(next, closing, edit out)
    :signal(number, signal) if number == @view.number => @receive_signal(from, signal, edit out)

    // A member that's behind is told once for each of its ticks, and not for each of its messages.
    :signal(number, :heartbeat(_) | :probe) if number < @view.number => @announce(from, edit out)
    :signal(_, _) => {}
  }
}

fn Node.receive_signal(edit self, from: Str, signal: Signal, edit out: List<Effect>) {
  edit session = @session else return
  seat = @view.seat_of(from) else panic("only a view's members signal in it")
  was_paused = session.is_paused()
  var signals = List<Outgoing>()
  for text in take session.receive(seat, signal, edit signals) {
    out.push(:notify(:delivered(Delivery { sender: from, text })))
  }

  if session.is_paused() and not was_paused { out.push(:notify(:paused)) }
  decision = session.member.decision()
  @send(signals, edit out)
  if decision is some(ending) { @conclude(ending, edit out) }
}

fn Node.send(self, take signals: List<Outgoing>, edit out: List<Effect>) {
  for outgoing in take signals {
    out.push(:send(@view.members[outgoing.to], :signal(@view.number, take outgoing.signal)))
  }
}

// The leader moves on first, and then tells everyone in the old view and the new one.
fn Node.conclude(edit self, ending: Ending, edit out: List<Effect>) {
  closing = Closing { view: @view, runs: ending.closing }
  @learn(ending.next_view(@view), closing, edit out)
  for name in closing.view.members + ending.newcomers {
    if name != @name { @announce(name, edit out) }
  }
}

fn Node.announce(self, to: Str, edit out: List<Effect>) {
  closing = if @closing is some(held) and held.view.has(to) { @closing } else { none }
  out.push(:send(to, :install(@view, closing)))
}

// Moves on to a view that has been agreed, as a survivor, as a newcomer or as an outsider.
fn Node.learn(edit self, next: View, closing: Closing?, edit out: List<Effect>) {
  if next.number <= @view.number { return }

  if @session is some(session) {
    // News of the very next view is no use without the closing set. Someone else will have it.
    is_adjacent = next.number == @view.number + 1
    if is_adjacent and closing is none { return }

    if is_adjacent and next.has(@name) and closing is some(closed) {
      for seat, texts in session.member.remaining(closed.runs) {
        for text in texts {
          out.push(:notify(:delivered(Delivery {
            sender: @view.members[seat],
            text,
            is_flushed: true,
          })))
        }
      }
    } else {
      out.push(:notify(:excluded(next)))
    }
  }

  @view = next
  @closing = closing
  @enter(edit out)
}

fn Node.enter(edit self, edit out: List<Effect>) {
  @session = @view.seat_of(@name).map(seat => Session(seat, @view.members.size))
  if @session is not none { out.push(:notify(:installed(@view))) }
}
