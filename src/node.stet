// One node of the group, which passes from view to view. It uses no ports. Its host calls `tick` at
// regular times, `receive` for each packet and `multicast` for each message, and carries out the
// effects in order.
part node/terms

import ./detector { Detector, round_trip_ticks, timeout_ticks }
import ./flush { Agenda }
import ./member { Member, Signal }
import ./message { Message }
import ./order { Turn }
import ./session { Outgoing, Session }
import ./stream { Run }
import ./view { Name, Seat, View }

// The closing set of a view that has ended.
pub data Closing { view: View, runs: List<Run> }

// What comes with the news of a view. The members of the view before get its closing set, and
// anyone else is only told how many of each sender's messages that had.
pub type Handover = closing(Frozen<Closing>) | counts(List<Int>)

// Every member answers each heartbeat that's behind with the news of the view, so a slow network
// has very many of those on their way. They share the view and the closing set.
pub type Packet =
  | signal(view_number: Size, Signal)
  | install(Frozen<View>, Handover)
  | knock(view_number: Size, is_ready: Bool)  // from a node that's looking for the group
  | present(view_number: Size)                // a member's answer to an outsider

// Where a write comes in the order that all the members share. Each view's numbers count from 1.
pub data Place { view_number: Size, number: Size }

pub fn Place.label(self) -> Text { "{@view_number}.{@number}" }

// Only a write has a place.
pub data Delivery { sender: Name, text: Text, place: Place? = none, is_flushed: Bool = false }

// What a node tells its application.
pub type Event =
  | installed(View)
  | delivered(Delivery)
  | paused                            // it can't multicast until the next view
  | excluded(View, lost_count: Size)  // the group went on without it, and without its last messages

pub type Effect =
  | send(to: Name, Packet)
  | broadcast(Packet)  // to the group's address, which every member of a view listens on
  | notify(Event)

// Where a node stands in the latest view that it knows of.
pub type Standing =
  | inside(Session)
  | outside(Detector)  // which members answer its knocks

pub type Node {
  pub readonly name: Name,
  pub readonly view: Frozen<View>,  // the latest that it knows of
  pub readonly standing: Standing = :outside(Detector.doubting(0)),
  pub readonly handover: Handover = :counts([]),  // for nodes that are behind
}

// Starts a node that will find the group and ask to join. A node keeps nothing on disk, so one that
// has crashed has to come back under a new name.
pub fn Node.newcomer(take name: Name) -> Node {
  Node { name, view: Frozen.of(View { number: 0, members: [] }) }
}

// Starts one of the members of the first view, which they're all given. A node that the view
// doesn't list starts as an outsider.
pub fn Node.founder(take name: Name, first: View, edit out: List<Effect>) -> Node {
  var node = Node.newcomer(name)
  node.enter(first, :counts([]), edit out)
  node
}

pub fn Node.can_multicast(self) -> Bool {
  @standing is :inside(session) and session.can_multicast()
}

// Whether it's a member, and knows of nothing that's left to do in its view.
pub fn Node.is_idle(self) -> Bool { @standing is :inside(session) and session.is_idle() }

// The application holds on to a message until `can_multicast` is true.
pub fn Node.multicast(edit self, message: Message, edit out: List<Effect>) {
  require @can_multicast()
  claim @has_stayed(old self)
  claim (old self).member() is some(member)
    and member.multicasting(message) returns _
    and @member() == member.multicasting(message).member
    and news(out)
      == news(old out) + deliveries(@view, member.multicasting(message).reaction.delivered, false)
    and every effect in out {
      (old out).has(effect) or @may_emit(effect, member.multicasting(message).reaction.reply, 0)
    }

  var signals = List<Outgoing>()
  :inside(session) = edit @standing else panic("only a member can multicast")
  deliver(@view, session.multicast(message, edit signals), is_flushed: false, edit out)
  @send(signals, edit out)
}

pub fn Node.tick(edit self, edit out: List<Effect>) {
  claim @has_stayed(old self) and news(out) == news(old out)
  claim every effect in out { (old out).has(effect) or @may_emit(effect, none, 0) }
  claim if (old self).member() is some(before) {
    @member() is some(member)
      and (member.is_or_proposed(before, @agenda())
        or (before.leading() returns _ and member == before.leading()))
  } else {
    @member() is none
  }

  var signals = List<Outgoing>()
  match edit @standing {
    :inside(session) => {
      session.tick(edit signals)

      // The group may have moved on to members that this node has never heard of.
      if not session.hears_majority() { out.push(:broadcast(:knock(@view.number, false))) }
    }
    :outside(detector) => {
      // It only asks to join once every member answers, or it would just be left out again.
      detector.tick()
      out.push(:broadcast(:knock(@view.number, detector.hears_all())))
    }
  }

  @send(signals, edit out)
}

pub fn Node.receive(edit self, from: Str, packet: Packet, edit out: List<Effect>) {
  // A node never goes back to an earlier view.
  claim @view.number >= old @view.number

  // A node that isn't a member delivers nothing, even as it installs the view that admits it.
  claim if old @standing is :outside(_) {
    news(out) == news(old out) or news(out) == news(old out) + [:installed(@view)]
  }

  // A signal from any other view delivers nothing.
  claim if packet is :signal(number, _) and number != old @view.number {
    news(out) == news(old out)
  }

  match packet {
    :install(next, handover) => @learn(next, handover, edit out)
    :signal(number, signal) if number == @view.number => {
      @receive_signal(from, signal, edit out)
      @conclude(edit out)
    }
    :knock(number, is_ready) if number == @view.number => @answer_knock(from, is_ready, edit out)
    :present(number) if number == @view.number => @note_presence(from)

    // A member that's behind is told once for each of its ticks, and not for each of its messages.
    :signal(number, :heartbeat(_, _) | :probe) if number < @view.number => @announce(from, edit out)
    :knock(number, _) if number < @view.number => @announce(from, edit out)
    :signal(_, _) | :knock(_, _) | :present(_) => {}
  }
}

fn Node.seat_of(self, member: Str) -> Seat {
  @view.seat_of(member) else panic("only a view's members speak for it")
}

fn Node.answer_knock(edit self, from: Str, is_ready: Bool, edit out: List<Effect>) {
  if @view.has(from) { return }
  if edit @standing is :inside(session) {
    if is_ready { session.add_applicant(from) }
    out.push(:send(from, :present(@view.number)))
  }
}

fn Node.note_presence(edit self, from: Str) {
  seat = @seat_of(from)
  if edit @standing is :outside(detector) { detector.hear(seat) }
}

internal fn Node.receive_signal(edit self, from: Str, signal: Signal, edit out: List<Effect>) {
  claim @has_stayed(old self)
  claim if (old self).member() is some(before) {
    @view.seat_of(from) is some(seat)
      and before.receiving(seat, signal) returns _
      and @member() is some(member)
      and member.is_or_proposed(before.receiving(seat, signal).member, @agenda())
      and news(out)
        == news(old out)
          + deliveries(@view, before.receiving(seat, signal).reaction.delivered, false)
      and every effect in out {
        (old out).has(effect)
          or @may_emit(effect, before.receiving(seat, signal).reaction.reply, seat)
      }
  } else {
    self == old self and out == old out
  }

  seat = @seat_of(from)
  :inside(session) = edit @standing else return
  was_paused = session.is_paused()
  var signals = List<Outgoing>()
  deliver(@view, session.receive(seat, signal, edit signals), is_flushed: false, edit out)
  if session.is_paused() and not was_paused { out.push(:notify(:paused)) }
  @send(signals, edit out)
}

fn deliver(view: View, take turns: List<Turn>, is_flushed: Bool, edit out: List<Effect>) {
  claim news(out) == news(old out) + deliveries(view, old turns, is_flushed)
  claim every effect in out { (old out).has(effect) or effect is :notify(_) }

  for turn in take turns {
    out.push(:notify(:delivered(Delivery {
      sender: view.members[turn.sender],
      text: take turn.stamped.message.text,
      place: turn.place.map(number => Place { view_number: view.number, number }),
      is_flushed,
    })))
  }
}

fn Node.send(self, take signals: List<Outgoing>, edit out: List<Effect>) {
  claim news(out) == news(old out)
  claim every effect in out {
    (old out).has(effect) or any outgoing in old signals {
      effect is :send(to, :signal(number, signal))
        and @view.members.get(outgoing.to) == to
        and number == @view.number
        and signal == outgoing.signal
    }
  }

  for outgoing in take signals {
    out.push(:send(@view.members[outgoing.to], :signal(@view.number, take outgoing.signal)))
  }
}

// A leader that has a decision moves on first, and then tells everyone in the old view and the new.
internal fn Node.conclude(edit self, edit out: List<Effect>) {
  claim if (old self).member() is some(member) and member.decision() is some(ending) {
    ending.next_view(old @view) returns _
      and @view == ending.next_view(old @view)
      and @closing_set() == ending.closing
      and @has_closed(old self, news(old out), news(out))
  } else {
    self == old self and out == old out
  }

  claim every effect in out { (old out).has(effect) or @may_emit(effect, none, 0) }

  :inside(session) = @standing else return
  ending = session.member.decision() else return
  everyone = @view.members + ending.newcomers
  @close(ending.next_view(@view), ending.closing, edit out)
  for name in everyone {
    if name != @name { @announce(name, edit out) }
  }
}

fn Node.announce(self, to: Str, edit out: List<Effect>) {
  claim news(out) == news(old out)
  claim every effect in out { (old out).has(effect) or @may_emit(effect, none, 0) }

  handover: Handover = match @handover {
    :closing(closing) if not closing.view.has(to) => :counts(flush.counts(closing.runs))
    else => @handover
  }

  out.push(:send(to, :install(@view, handover)))
}

// Moves on to a view that has been agreed, as a survivor, as a newcomer or as an outsider.
fn Node.learn(edit self, next: View, handover: Handover, edit out: List<Effect>) {
  if next.number <= @view.number { return }

  if @standing is :inside(session) and next.number == @view.number + 1 {
    // News of the very next view is no use without the closing set. Someone else may have it.
    runs = match handover {
      :closing(closing) => closing.runs
      :counts(counts) => session.member.closing_set(counts) else return
    }

    @close(next, runs, edit out)
  } else {
    if @standing is :inside(_) { out.push(:notify(:excluded(next, @lost_count(next)))) }
    @enter(next, handover, edit out)
  }
}

// Returns how many of its latest messages no node can ever deliver, given a view that it has missed
// out on. They're the ones that are safe to multicast again.
internal fn Node.lost_count(self, later: View) -> Size {
  :inside(session) = @standing else return 0

  // If it survived its view and only missed the news, the closing set has all that it sent.
  departure = later.departure(@name, @view.number) else return 0
  session.member.lost_count(departure)
}

// Ends this node's view with the given closing set.
fn Node.close(edit self, next: View, take runs: List<Run>, edit out: List<Effect>) {
  require @standing is :inside(_)
  claim @view == next and @closing_set() == old runs
  claim @has_closed(old self, news(old out), news(out))
  claim every effect in out { (old out).has(effect) or effect is :notify(_) }

  if @standing is :inside(session) and next.has(@name) {
    deliver(@view, session.member.remaining(runs), is_flushed: true, edit out)
  } else {
    out.push(:notify(:excluded(next, @lost_count(next))))
  }

  @enter(next, :closing(Frozen.of(Closing { view: @view, runs })), edit out)
}

fn Node.enter(edit self, next: View, take handover: Handover, edit out: List<Effect>) {
  claim @view == next and @handover == old handover and @has_just_entered()
  claim out == if next.has(@name) { old out + [:notify(:installed(next))] } else { old out }

  @view = Frozen.of(next)
  @handover = handover
  if @view.seat_of(@name) is some(seat) {
    // The founders start together. In a later view, the others may have yet to get the news.
    patience = if @view.number == 1 { timeout_ticks } else { round_trip_ticks }
    @standing = :inside(Session(seat, @view.members.size, patience))
    out.push(:notify(:installed(@view)))
  } else {
    @standing = :outside(Detector.doubting(@view.members.size))
  }
}
