// All the members of one view, on a network that may do anything but forge a signal. The program
// doesn't run this module. It's here to state what holds of the real `Member` in every possible
// run.
//
// The methods are the steps of a run, which may come in any order. A crashed member just takes no
// more steps. The group vouches for each signal that a member may send, and goes on doing so for
// good. `receive` takes any such signal, so each may arrive late, repeatedly or never. The packets
// themselves are in cluster.stet.
part handover, invariant, lost, one_order, places, quorums, receipt, stability, terms

import ../agreement { Attempt, Ballot, Proposal }
import ../flush { Agenda, Ending }
import ../member { Member, Signal }
import ../message { Message }
import ../order { Turn, are_in_place, are_well_formed, from_sender, precedes, writes_in }
import ../stream { Run, Stamped, is_excerpt, is_rising }
import ../view { Departure, Name, Seat, View, are_distinct, is_majority }

data Transmission { from: Seat, to: Seat, signal: Signal }

data Vote { seat: Seat, ballot: Ballot }

// The members, and what they have done so far.
data State {
  members: List<Member>,
  sent: List<List<Stamped>>,  // by sender
  votes: List<Vote> = [],
  offers: List<Attempt> = [],  // each attempt, as it stood when its leader proposed
}

pub type Group {
  pub readonly view: View,
  state: State,
  delivered: List<List<Turn>>,  // by the seat that delivered them
  decided: List<Attempt> = [],
}
  claim is_sound(@state)
  claim @view.members.size == @state.members.size and are_distinct(@view.members)
  claim every offer in @state.offers {
    if offer.proposal is some(proposal) { @view.can_admit(proposal.ending.newcomers) }
  }
  claim every attempt in @decided { is_founded(@state, attempt) }
  claim every attempt in @decided { attempt.decision() is not none }
  claim @delivered.size == @state.members.size
  claim every seat, turns in @delivered { is_record(@state, seat, turns) }
  claim every seat, turns in @delivered { is_placed(@state, seat, turns) }

pub fn Group.new(view: View) -> Group {
  proved require are_distinct(view.members)
  claim result.view == view
    and every sender in 0..view.members.size { result.sent(sender).is_empty() }
  claim every seat in 0..view.members.size { result.is_untouched(seat) }

  size = view.members.size
  Group {
    view,
    state: State {
      members: List.filled_by(size, seat => Member(seat, size)),
      sent: List.filled(size, List<Stamped>()),
    },
    delivered: List.filled(size, List<Turn>()),
  }
}

// Each step that changes a member is proved in the same way. The state has only grown, so `step`
// shows that what was true stays true, and `growth_extends` says so in other modules' terms.
pub fn Group.multicast(edit self, seat: Seat, message: Message) {
  claim @extends(old self, seat)
  claim every sender in 0..@view.members.size {
    @sent(sender) == (old self).sent(sender) + if sender == seat { [message] } else { [] }
  }

  claim (old self).member(seat) is some(member)
    and @member(seat) == member.multicasting(message).member
    and @vouches_for_reply(seat, member.multicasting(message).reaction.reply, 0)
    and @delivered_at(seat)
      == (old self).delivered_at(seat) + member.multicasting(message).reaction.delivered

  spec before = self
  reaction = @state.members[seat].multicast(message)
  some(:messages(run)) = reaction.reply else never
  @state.sent[seat].extend(run.messages)
  @delivered[seat].extend(reaction.delivered)

  prove grows(before.state, @state, seat)
  proof step(before.state, @state, seat, @decided)
  proof stay_recorded(before.state, @state, seat, before.delivered)
  proof record_grows(
    before.state,
    @state,
    seat,
    before.delivered[seat],
    seat,
    run.messages,
    reaction.delivered,
  )
  proof horizons_stand(before.state, @state, seat)
  prove has_sound_channel(@state, seat, @state.members[seat])
  prove has_sound_stamps(@state, seat, @state.members[seat])
  prove is_sound_member(@state, seat, @state.members[seat])
  proof places_grow(before.state, @state, seat, before.delivered[seat], reaction.delivered)
  proof growth_extends(before, self, seat)
}

pub fn Group.lead(edit self, seat: Seat) {
  claim @extends(old self, seat) and @has_same_messages(old self, seat)
  claim (old self).member(seat) is some(member) and @member(seat) == member.leading()

  spec before = self
  @state.members[seat].lead()

  // Leading only makes the state grow, like every other step.
  prove grows(before.state, @state, seat)
  proof step(before.state, @state, seat, @decided)
  proof stay_recorded(before.state, @state, seat, before.delivered)

  // So it undoes nothing that was said or decided.
  proof growth_extends(before, self, seat)
}

pub fn Group.propose(edit self, seat: Seat, agenda: Agenda) {
  proved require @view.can_admit(agenda.newcomers)
  claim @extends(old self, seat) and @has_same_messages(old self, seat)
  claim (old self).member(seat) is some(member) and @member(seat) == member.proposing(agenda)

  spec before = self
  if @state.members[seat].propose(agenda) and @state.members[seat].attempt is some(attempt) {
    @state.offers.push(attempt)
  }

  prove grows(before.state, @state, seat)
  proof step(before.state, @state, seat, @decided)
  proof stay_recorded(before.state, @state, seat, before.delivered)
  prove has_sound_attempt(@state, seat, @state.members[seat])
  prove is_sound_member(@state, seat, @state.members[seat])
  proof growth_extends(before, self, seat)
}

// Takes whichever step, if any, a session's timers have had this member take.
pub fn Group.catch_up(edit self, seat: Seat, member: Member, agenda: Agenda) {
  proved require @view.can_admit(agenda.newcomers)
  proved require @member(seat) is some(before)
    and (member.is_or_proposed(before, agenda)
      or (before.leading() returns _ and member == before.leading()))
  claim @extends(old self, seat) and @has_same_messages(old self, seat) and @member(seat) == member

  if member.highest != @state.members[seat].highest {
    @lead(seat)
  } else if member != @state.members[seat] {
    @propose(seat, agenda)
  }
}

pub fn Group.receive(edit self, seat: Seat, from: Seat, signal: Signal) {
  proved require @vouches_for(from, seat, signal)
  claim @extends(old self, seat) and @has_sent_the_same(old self)
  claim (old self).member(seat) is some(member)
    and @member(seat) == member.receiving(from, signal).member
    and @vouches_for_reply(seat, member.receiving(from, signal).reaction.reply, from)
    and @delivered_at(seat)
      == (old self).delivered_at(seat) + member.receiving(from, signal).reaction.delivered

  spec before = self
  prove is_honest(@state, Transmission { from, to: seat, signal })
  reaction = @state.members[seat].receive(from, signal)
  @delivered[seat].extend(reaction.delivered)
  if reaction.reply is some(:accept(ballot)) { @state.votes.push(Vote { seat, ballot }) }
  prove grows(before.state, @state, seat)
  proof step(before.state, @state, seat, @decided)
  proof stay_recorded(before.state, @state, seat, before.delivered)
  spec arrivals = before.state.members[seat].arrivals(from, signal)
  proof record_grows(
    before.state,
    @state,
    seat,
    before.delivered[seat],
    from,
    arrivals,
    reaction.delivered,
  )

  prove is_receipt(before.state, @state, seat, from, signal)
  proof channel_stays_sound(before.state, @state, seat, from, signal)
  proof votes_stay_sound(before.state, @state, seat, from, signal)
  proof if reaction.reply is some(reply) {
    reply_is_honest(before.state, @state, seat, from, signal, reply)
  }

  proof places_grow(before.state, @state, seat, before.delivered[seat], reaction.delivered)
  proof growth_extends(before, self, seat)
}

pub fn Group.decide(edit self, seat: Seat) {
  claim @extends(old self, seat) and @has_same_messages(old self, seat)
  claim @member(seat) == (old self).member(seat)
  claim if @member(seat) is some(member) and member.decision() is some(ending) {
    @is_closing(ending.closing) and if ending.next_view(@view) returns next { @leads_to(next) }
  }

  spec before = self
  member = @state.members[seat]
  if member.decision() is not none and member.attempt is some(attempt) {
    @decided.push(attempt)
    proof agrees_on_one_ending(self, @decided[0], attempt)
  }

  // A decision adds to what the group has decided, and undoes nothing.
  proof growth_extends(before, self, seat)
}

// A member delivers each sender's messages in order, with none skipped, repeated or made up.
pub proof fn delivers_in_order(group: Group, seat: Seat) {
  require seat < group.view.members.size
  claim group.is_true_log(Log { turns: group.delivered_at(seat), is_whole: false })
}

// A member has delivered all that it has multicast, up to any write that's waiting for its place.
pub proof fn delivers_its_own_sends(group: Group, seat: Seat) {
  require seat < group.view.members.size
  claim stops_only_at_a_write(messages_in(group.delivered_at(seat), seat), group.sent(seat))
}

pub spec fn stops_only_at_a_write(delivered: [Message], sent: [Message]) -> Bool {
  if sent.get(delivered.size) is some(next) { next.kind is :write }
}

// However many leaders decide, they decide on the same closing set and the same next members.
pub proof fn agrees_on_one_ending(group: Group, a: Attempt, b: Attempt) {
  require group.decided.has(a), group.decided.has(b)
  claim a.decision() == b.decision()

  if a.ballot <= b.ballot and b.proposal is some(later) {
    decision_is_inherited(group.state, a, later)
  }

  if b.ballot <= a.ballot and a.proposal is some(later) {
    decision_is_inherited(group.state, b, later)
  }
}

// A minority decides nothing: most of the members voted for the ending, and most of them survive
// it.
pub proof fn needs_a_majority(group: Group, attempt: Attempt, ending: Ending) {
  require group.decided.has(attempt), attempt.decision() == ending

  spec size = group.state.members.size
  claim 2 * range_list(0, size).count(seat => has_voted(group.state, seat, attempt.ballot)) > size
  claim ending.survivors.size == size and 2 * ending.survivors.count(survives => survives) > size

  count_seats(attempt.acceptances, seat => has_voted(group.state, seat, attempt.ballot))
}

spec fn has_voted(state: State, seat: Int, ballot: Ballot) -> Bool {
  any vote in state.votes { vote.seat == seat and vote.ballot == ballot }
}
