// The terms that the claims about a member use.
part of member

// A claim can't edit a member, so the next few functions take each step on a copy.
pub data Step { member: Member, reaction: Reaction }

pub fn Member.receiving(self, from: Seat, signal: Signal) -> Step {
  var member = self
  reaction = member.receive(from, signal)
  Step { member, reaction }
}

pub fn Member.multicasting(self, message: Message) -> Step {
  var member = self
  reaction = member.multicast(message)
  Step { member, reaction }
}

pub fn Member.leading(self) -> Member {
  var member = self
  member.lead()
  member
}

pub fn Member.proposing(self, agenda: Agenda) -> Member {
  var member = self
  _ = member.propose(agenda)
  member
}

pub spec fn Member.is_new(self, seat: Int, size: Int) -> Bool {
  @channel.seat == seat
    and @channel.runs.size == size
    and (every run in @channel.runs { run == Run {} })
    and (every count in @channel.acknowledged { count == 0 })
    and (every horizon in @channel.horizons { horizon == 0 })
    and @channel.clock == 0
    and not @channel.is_paused
    and @order.is_new(size)
    and @voter == Voter()
    and @highest == Ballot {}
    and @attempt is none
}

// The messages that this signal brings it for the first time.
pub spec fn Member.arrivals(self, from: Int, signal: Signal) -> [Stamped] {
  if signal is :messages(run) and not @channel.is_paused and @channel.runs.get(from) is some(own) {
    own.lacks(run)
  } else {
    []
  }
}

// Given messages with rising stamps, the writes among the turns took the next places.
pub spec fn Member.has_placed(self, before: Member, turns: [Turn]) -> Bool {
  opaque
  if every sender in 0..@order.held.size {
    is_rising(from_sender(turns, sender) + @order.waiting(sender))
  } {
    @channel.horizons.min() is some(horizon)
      and @order.has_placed(before.order.placed, writes_in(turns), horizon)
  }
}

// It has taken in these messages of one sender's, and has delivered these turns.
pub spec fn Member.has_ordered(
  self,
  before: Member,
  from: Int,
  arrivals: [Stamped],
  turns: [Turn],
) -> Bool {
  opaque
  size = @order.held.size
  size == before.order.held.size
    and are_well_formed(turns, size)
    and (if before.order.waits_only_for_writes() { @order.waits_only_for_writes() })
    and every sender in 0..size {
      from_sender(turns, sender) + @order.waiting(sender)
        == before.order.waiting(sender) + if sender == from { arrivals } else { [] }
    }
}

pub spec fn Member.is_or_proposed(self, before: Member, agenda: Agenda) -> Bool {
  self == before or (before.proposing(agenda) returns _ and self == before.proposing(agenda))
}

// Whether it may send this to that seat without being asked.
pub spec fn Member.may_volunteer(self, to: Seat, signal: Signal) -> Bool {
  signal is :probe
    or (@channel.heartbeat(to) returns _
      and signal is :heartbeat(heartbeat, _)
      and heartbeat == @channel.heartbeat(to))
    or (@request(to) returns _ and @request(to) == signal)
}
