// One node of the group, which passes from view to view. It uses no ports. Its host calls `tick` at
// regular times, `receive` for each packet and `multicast` for each message, and carries out the
// effects in order.
import ./detector { Detector }
import ./flush { Ending }
import ./member { Signal }
import ./session { Outgoing, Session }
import ./stream { Run }
import ./view { Name, Seat, View }

// The closing set of a view that has ended.
pub data Closing { view: View, runs: List<Run> }

// What comes with the news of a view. The members of the view before get its closing set, and
// anyone else is only told how many of each sender's messages that had.
pub type Handover = closing(Closing) | counts(List<Int>)

pub type Packet =
  | signal(view_number: Size, Signal)
  | install(View, Handover)
  | knock(view_number: Size, is_ready: Bool)  // from a node that's looking for the group
  | present(view_number: Size)                // a member's answer to an outsider

pub data Delivery { sender: Name, text: Text, is_flushed: Bool = false }

// What a node tells its application.
pub type Event =
  | installed(View)
  | delivered(Delivery)
  | paused          // it can't multicast until the next view
  | excluded(View)  // the group went on without it

pub type Effect =
  | send(to: Name, Packet)
  | broadcast(Packet)  // to the group's address, which every member of a view listens on
  | notify(Event)

spec fn delivery_count(effects: [Effect]) -> Int {
  effects.count(effect => effect is :notify(:delivered(_)))
}

// Where a node stands in the latest view that it knows of.
pub type Standing =
  | inside(Session)
  | outside(Detector)  // which members answer its knocks

pub type Node {
  pub readonly name: Name,
  pub readonly view: View,  // the latest that it knows of
  pub readonly standing: Standing = :outside(Detector.doubting(0)),
  handover: Handover = :counts([]),  // for nodes that are behind
}

// Starts a node that will find the group and ask to join. A node keeps nothing on disk, so one that
// has crashed has to come back under a new name.
pub fn Node.newcomer(take name: Name) -> Node {
  Node { name, view: View { number: 0, members: [] } }
}

// Starts one of the members of the first view, which they're all given. A node that the view
// doesn't list starts as an outsider.
pub fn Node.founder(take name: Name, take first: View, edit out: List<Effect>) -> Node {
  var node = Node { name, view: first }
  node.enter(edit out)
  node
}

pub fn Node.can_multicast(self) -> Bool {
  @standing is :inside(session) and session.can_multicast()
}

// The application holds on to a message until `can_multicast` is true.
pub fn Node.multicast(edit self, text: Str, edit out: List<Effect>) {
  require @can_multicast()

  var signals = List<Outgoing>()
  if edit @standing is :inside(session) { session.multicast(text, edit signals) }
  out.push(:notify(:delivered(Delivery { sender: @name, text })))
  @send(signals, edit out)
}

pub fn Node.tick(edit self, edit out: List<Effect>) {
  var signals = List<Outgoing>()
  match edit @standing {
    :inside(session) => {
      session.tick(edit signals)

      // The group may have moved on to members that this node has never heard of.
      if not session.hears_majority() { out.push(:broadcast(:knock(@view.number, false))) }
    }
    :outside(detector) => {
      // It only asks to join once every member answers, or it would just be left out again.
      detector.tick()
      out.push(:broadcast(:knock(@view.number, detector.hears_all())))
    }
  }

  @send(signals, edit out)
}

pub fn Node.receive(edit self, from: Str, packet: Packet, edit out: List<Effect>) {
  // A node never goes back to an earlier view.
  claim @view.number >= old @view.number

  // A node that isn't a member delivers nothing, even as it installs the view that admits it.
  claim if old @standing is :outside(_) { delivery_count(out) == delivery_count(old out) }

  // A signal from any other view delivers nothing.
  claim if packet is :signal(number, _) and number != old @view.number {
    delivery_count(out) == delivery_count(old out)
  }

  match packet {
    :install(next, handover) => @learn(next, handover, edit out)
    :signal(number, signal) if number == @view.number => @receive_signal(from, signal, edit out)
    :knock(number, is_ready) if number == @view.number => @answer_knock(from, is_ready, edit out)
    :present(number) if number == @view.number => @note_presence(from)

    // A member that's behind is told once for each of its ticks, and not for each of its messages.
    :signal(number, :heartbeat(_) | :probe) if number < @view.number => @announce(from, edit out)
    :knock(number, _) if number < @view.number => @announce(from, edit out)
    :signal(_, _) | :knock(_, _) | :present(_) => {}
  }
}

fn Node.seat_of(self, member: Str) -> Seat {
  @view.seat_of(member) else panic("only a view's members speak for it")
}

fn Node.answer_knock(edit self, from: Str, is_ready: Bool, edit out: List<Effect>) {
  if @view.has(from) { return }
  if edit @standing is :inside(session) {
    if is_ready { session.add_applicant(from) }
    out.push(:send(from, :present(@view.number)))
  }
}

fn Node.note_presence(edit self, from: Str) {
  seat = @seat_of(from)
  if edit @standing is :outside(detector) { detector.hear(seat) }
}

fn Node.receive_signal(edit self, from: Str, signal: Signal, edit out: List<Effect>) {
  seat = @seat_of(from)
  :inside(session) = edit @standing else return
  was_paused = session.is_paused()
  var signals = List<Outgoing>()
  for text in take session.receive(seat, signal, edit signals) {
    out.push(:notify(:delivered(Delivery { sender: from, text })))
  }

  if session.is_paused() and not was_paused { out.push(:notify(:paused)) }
  decision = session.member.decision()
  @send(signals, edit out)
  if decision is some(ending) { @conclude(ending, edit out) }
}

fn Node.send(self, take signals: List<Outgoing>, edit out: List<Effect>) {
  for outgoing in take signals {
    out.push(:send(@view.members[outgoing.to], :signal(@view.number, take outgoing.signal)))
  }
}

// The leader moves on first, and then tells everyone in the old view and the new one.
fn Node.conclude(edit self, ending: Ending, edit out: List<Effect>) {
  closing = Closing { view: @view, runs: ending.closing }
  @learn(ending.next_view(@view), :closing(closing), edit out)
  for name in closing.view.members + ending.newcomers {
    if name != @name { @announce(name, edit out) }
  }
}

fn Node.announce(self, to: Str, edit out: List<Effect>) {
  handover: Handover = match @handover {
    :closing(closing) if not closing.view.has(to) => :counts(flush.counts(closing.runs))
    else => @handover
  }

  out.push(:send(to, :install(@view, handover)))
}

// Moves on to a view that has been agreed, as a survivor, as a newcomer or as an outsider.
fn Node.learn(edit self, next: View, handover: Handover, edit out: List<Effect>) {
  if next.number <= @view.number { return }

  if @standing is :inside(session) and next.number == @view.number + 1 {
    // News of the very next view is no use without the closing set. Someone else may have it.
    runs = match handover {
      :closing(closing) => closing.runs
      :counts(counts) => session.member.closing_set(counts) else return
    }

    if next.has(@name) {
      @deliver_rest(session.member.remaining(runs), edit out)
    } else {
      out.push(:notify(:excluded(next)))
    }

    @handover = :closing(Closing { view: @view, runs })
  } else {
    if @standing is :inside(_) { out.push(:notify(:excluded(next))) }
    @handover = handover
  }

  @view = next
  @enter(edit out)
}

fn Node.deliver_rest(self, remaining: [List<Text>], edit out: List<Effect>) {
  for seat, texts in remaining {
    for text in texts {
      out.push(:notify(:delivered(Delivery {
        sender: @view.members[seat],
        text,
        is_flushed: true,
      })))
    }
  }
}

fn Node.enter(edit self, edit out: List<Effect>) {
  if @view.seat_of(@name) is some(seat) {
    @standing = :inside(Session(seat, @view.members.size))
    out.push(:notify(:installed(@view)))
  } else {
    @standing = :outside(Detector.doubting(@view.members.size))
  }
}
