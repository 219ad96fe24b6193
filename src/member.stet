// The rules that one member follows for the life of one view. They have no notion of time: it's
// safe to lead, to propose or to repeat a signal at any moment, and session.stet chooses when.
part member/terms

import ./agreement { Attempt, Ballot, Promise, Proposal, Voter }
import ./channel { Channel, Heartbeat }
import ./flush { Agenda, Ending }
import ./links { Suspects }
import ./message { Message }
import ./order { Order, Turn, are_in_place, are_well_formed, final_horizon, from_sender, writes_in }
import ./stream { Run, Stamped, is_rising }
import ./view { Departure, Seat }

// What the members of a view send to each other.
pub type Signal =
  | messages(Run)
  | heartbeat(Heartbeat, Suspects)
  | probe              // asks the session for a heartbeat
  | pause(Ballot)      // from a leader
  | report(Promise)    // the answer to `pause`
  | propose(Proposal)  // from a leader
  | accept(Ballot)     // the answer to `propose`
  | refuse(Ballot)     // the answer to either, with the ballot that outranks it

pub data Reaction { delivered: List<Turn> = [], reply: Signal? = none }

pub type Member {
  pub readonly channel: Channel,
  pub readonly order: Order,
  pub readonly voter: Voter = Voter(),
  pub readonly highest: Ballot = Ballot {},  // the highest that it has seen or led
  pub readonly attempt: Attempt? = none,     // while it leads that ballot
}

pub fn Member.new(seat: Seat, size: Size) -> Member {
  claim result.is_new(seat, size)

  Member { channel: Channel(seat, size), order: Order(size) }
}

// Whether all the messages that it has received are finished and delivered.
pub fn Member.is_idle(self) -> Bool { not @channel.has_unfinished() and @order.is_empty() }

// The reply is the signal for all the other members.
pub fn Member.multicast(edit self, take message: Message) -> Reaction {
  claim @has_ordered(
    old self,
    @channel.seat,
    [Stamped { stamp: old @channel.clock, message: old message }],
    result.delivered,
  )
  claim @has_placed(old self, result.delivered)

  run = @channel.multicast(message)
  @order.hold(@channel.seat, run.messages.value)
  Reaction { delivered: @release(), reply: :messages(run) }
}

// Most heartbeats find nothing held, and a large group has very many of them.
fn Member.release(edit self) -> List<Turn> {
  if @order.is_empty() { [] } else { @order.release(@channel.horizon()) }
}

pub fn Member.receive(edit self, from: Seat, signal: Signal) -> Reaction {
  claim @has_ordered(old self, from, (old self).arrivals(from, signal), result.delivered)
  claim @has_placed(old self, result.delivered)

  match signal {
    :messages(run) => {
      @order.hold(from, @channel.receive(from, run))
      return Reaction { delivered: @release() }
    }
    :heartbeat(heartbeat, _) => {
      lacking = @channel.hear(from, heartbeat)
      return Reaction { delivered: @release(), reply: lacking.map(run => Signal.messages(run)) }
    }
    :probe => {}
    :pause(ballot) => return Reaction { reply: @answer_pause(ballot) }
    :propose(proposal) => return Reaction { reply: @answer_proposal(proposal) }
    :report(promise) => if edit @attempt is some(attempt) { attempt.record_promise(from, promise) }
    :accept(ballot) => if edit @attempt is some(attempt) { attempt.record_acceptance(from, ballot) }
    :refuse(ballot) => @notice(ballot)
  }

  Reaction {}
}

// A leader gives way as soon as it sees a higher ballot.
fn Member.notice(edit self, ballot: Ballot) {
  if ballot <= @highest { return }
  @highest = ballot
  @attempt = none
}

fn Member.answer_pause(edit self, ballot: Ballot) -> Signal {
  @notice(ballot)
  @channel.pause()
  if not @voter.promise(ballot) { return :refuse(@voter.promised) }
  :report(Promise { ballot, report: @channel.runs, accepted: @voter.accepted })
}

fn Member.answer_proposal(edit self, proposal: Proposal) -> Signal {
  @notice(proposal.ballot)
  @channel.pause()
  if @voter.accept(proposal) { :accept(proposal.ballot) } else { :refuse(@voter.promised) }
}

// Starts an attempt to end the view, on a ballot that outranks all that this member has seen.
pub fn Member.lead(edit self) {
  @highest = Ballot { round: @highest.round + 1, leader: @channel.seat }
  @attempt = Attempt(@highest, @channel.runs.size)
}

// Stops waiting for reports. Returns false if this member isn't gathering them, or has too few.
pub fn Member.propose(edit self, agenda: Agenda) -> Bool {
  if edit @attempt is some(attempt) { attempt.propose(agenda) } else { false }
}

// Returns what a leader still needs to ask of this seat, which may be its own.
pub fn Member.request(self, seat: Seat) -> Signal? {
  attempt = try @attempt
  if attempt.has_answer(seat) { return none }
  if attempt.proposal is some(proposal) { :propose(proposal) } else { :pause(attempt.ballot) }
}

// Returns the agreed ending, if this member led the ballot that settled it.
pub fn Member.decision(self) -> Ending? { (try @attempt).decision() }

// Given only the size of the agreed closing set, by sender, returns that set if this member has it.
// Any runs that end in the right places will do, since they're all excerpts of the same streams.
pub fn Member.closing_set(self, counts: [Int]) -> List<Run>? {
  if @has_reached(counts) {
    return List.filled_by(counts.size, sender => @channel.runs[sender].until(counts[sender]))
  }

  accepted = try @voter.accepted
  if flush.counts(accepted.ending.closing) == counts { accepted.ending.closing } else { none }
}

// Whether it has received this many of each sender's messages. A member that's left out may have
// others too, which the closing set lacks.
fn Member.has_reached(self, counts: [Int]) -> Bool {
  if counts.size != @channel.runs.size { return false }
  for sender, run in @channel.runs {
    if run.end() < counts[sender] { return false }
  }

  true
}

// Returns what this member has yet to deliver, if it survives the view.
pub fn Member.remaining(self, closing: [Run]) -> List<Turn> {
  claim if @order.held.size == @channel.runs.size {
    are_well_formed(result, @order.held.size)
      and (every sender, run in @channel.runs {
        from_sender(result, sender) == @order.waiting(sender) + run.lacks(closing[sender])
      })
      and if every sender in 0..@order.held.size { is_rising(from_sender(result, sender)) } {
        are_in_place(writes_in(result), @order.placed)
      }
  }

  var rest = copy @order
  for sender, messages in take flush.remaining(@channel.runs, closing) {
    invariant rest.held.size == @order.held.size and rest.placed == @order.placed
    invariant every seat in 0..rest.held.size {
      rest.waiting(seat)
        == @order.waiting(seat)
          + if seat < sender { @channel.runs[seat].lacks(closing[seat]) } else { [] }
    }

    rest.hold(sender, messages)
  }

  rest.release(final_horizon)
}

// Given that it was left out, returns how many of its latest messages no member can ever deliver.
pub fn Member.lost_count(self, departure: Departure) -> Size {
  own = @channel.runs[@channel.seat]

  // The survivors stop at the closing set, but those that were left out may have gone further. None
  // of them can have got past a write that its sender has yet to finish.
  furthest = if departure.was_alone {
    own.end() - @order.held[@channel.seat].count()
  } else {
    own.start + (own.messages.find_where(it => it.message.kind is :write) else own.messages.size)
  }

  own.end() - max(departure.kept, furthest)
}
