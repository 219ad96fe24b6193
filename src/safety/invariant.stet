// What's true after every step of a run.
part of group

// How many of the sender's messages this member has received.
spec fn count(state: State, seat: Int, sender: Int) -> Int {
  member = state.members.get(seat) else return 0
  run = member.channel.runs.get(sender) else return 0
  run.end()
}

spec fn sent_by(state: State, sender: Int) -> [Stamped] { state.sent.get(sender) else [] }

spec fn is_paused(state: State, seat: Int) -> Bool {
  state.members.get(seat) is some(member) and member.channel.is_paused
}

spec fn is_finished(state: State, sender: Int, number: Int) -> Bool {
  every seat in 0..state.members.size { number <= count(state, seat, sender) }
}

spec fn clock(state: State, seat: Int) -> Int {
  if state.members.get(seat) is some(member) { member.channel.clock } else { 0 }
}

// How many of its own messages the sender knows to be finished.
spec fn known_finished(state: State, sender: Int) -> Int {
  member = state.members.get(sender) else return 0
  run = member.channel.runs.get(sender) else return 0
  run.start
}

// The sender knows that all it has stamped below this is finished, and it will stamp no more so
// low.
spec fn is_horizon(state: State, sender: Int, horizon: Int) -> Bool {
  opaque
  horizon <= clock(state, sender) and every number, stamped in sent_by(state, sender) {
    if stamped.stamp < horizon {
      is_finished(state, sender, number + 1) and number < known_finished(state, sender)
    }
  }
}

// Each sender's run is true, and leaves out only what every member has received.
spec fn is_complete(state: State, runs: [Run]) -> Bool {
  runs.size == state.members.size and every sender, run in runs {
    is_excerpt(run, sent_by(state, sender)) and is_finished(state, sender, run.start)
  }
}

spec fn is_last_word(state: State, seat: Int, report: [Run]) -> Bool {
  is_complete(state, report)
    and is_paused(state, seat)
    and every sender, run in report { count(state, seat, sender) == run.end() }
}

// A majority survives, and no survivor has received, or ever will, beyond the closing set.
spec fn is_fair(state: State, ending: Ending) -> Bool {
  ending.survivors.size == state.members.size
    and is_majority(ending.survivors)
    and is_complete(state, ending.closing)
    and every seat, survives in ending.survivors {
      if survives {
        is_paused(state, seat)
          and every sender, run in ending.closing { count(state, seat, sender) <= run.end() }
      }
    }
}

spec fn is_offered(state: State, proposal: Proposal) -> Bool {
  any offer in state.offers { offer.proposal == proposal }
}

// Below this ballot, the member has voted for nothing higher than `accepted`, and never will.
spec fn is_bound(state: State, seat: Int, ballot: Ballot, accepted: Proposal?) -> Bool {
  state.members.get(seat) is some(member)
    and ballot <= member.voter.promised
    and every vote in state.votes {
      if vote.seat == seat and vote.ballot < ballot {
        accepted is some(proposal) and vote.ballot <= proposal.ballot
      }
    }
}

// All that a leader has noted is true.
spec fn is_founded(state: State, attempt: Attempt) -> Bool {
  attempt.reports.size == state.members.size
    and attempt.acceptances.size == state.members.size
    and every seat, report in attempt.reports {
      if report is some(runs) {
        is_last_word(state, seat, runs) and is_bound(state, seat, attempt.ballot, attempt.inherited)
      }
    }
    and every seat, has_accepted in attempt.acceptances {
      if has_accepted { state.votes.has(Vote { seat, ballot: attempt.ballot }) }
    }
    and if attempt.inherited is some(earlier) {
      is_offered(state, earlier) and earlier.ballot < attempt.ballot
    }
    and if attempt.proposal is some(proposal) {
      proposal.ballot == attempt.ballot
        and is_offered(state, proposal)
        and is_fair(state, proposal.ending)
        and is_majority(attempt.reports.map(report => report is not none))
        and if attempt.inherited is some(earlier) { proposal.ending == earlier.ending }
    }
}

spec fn is_honest(state: State, transmission: Transmission) -> Bool {
  from = transmission.from
  from < state.members.size and match transmission.signal {
    :messages(run) => is_excerpt(run, sent_by(state, from))
    :heartbeat(heartbeat, _) => (if transmission.to < state.members.size {
      heartbeat.received <= count(state, from, transmission.to)
    })
      and is_finished(state, from, heartbeat.finished)
      and is_horizon(state, from, heartbeat.horizon)
    :report(promise) => is_last_word(state, from, promise.report)
      and is_bound(state, from, promise.ballot, promise.accepted)
      and if promise.accepted is some(proposal) {
        is_offered(state, proposal) and proposal.ballot <= promise.ballot
      }
    :propose(proposal) => is_offered(state, proposal)
    :accept(ballot) => state.votes.has(Vote { seat: from, ballot })
    :probe | :pause(_) | :refuse(_) => true
  }
}

spec fn has_sound_channel(state: State, seat: Int, member: Member) -> Bool {
  channel = member.channel
  channel.seat == seat
    and is_complete(state, channel.runs)
    and count(state, seat, seat) == sent_by(state, seat).size
    and every peer, number in channel.acknowledged { number <= count(state, peer, seat) }
}

spec fn has_sound_stamps(state: State, seat: Int, member: Member) -> Bool {
  opaque
  is_rising(sent_by(state, seat))
    and (every stamped in sent_by(state, seat) { stamped.stamp < member.channel.clock })
    and every sender, horizon in member.channel.horizons { is_horizon(state, sender, horizon) }
}

spec fn has_sound_voter(state: State, seat: Int, member: Member) -> Bool {
  voter = member.voter
  (if voter.accepted is some(proposal) {
    is_offered(state, proposal) and proposal.ballot <= voter.promised
  })
    and every vote in state.votes {
      if vote.seat == seat {
        voter.accepted is some(proposal) and vote.ballot <= proposal.ballot
      }
    }
}

// A leader never proposes twice on one ballot.
spec fn has_sound_attempt(state: State, seat: Int, member: Member) -> Bool {
  (every offer in state.offers {
    if offer.ballot.leader == seat { offer.ballot <= member.highest }
  })
    and if member.attempt is some(attempt) {
      is_founded(state, attempt)
        and attempt.ballot == member.highest
        and attempt.ballot.leader == seat
        and if attempt.proposal is none {
          every offer in state.offers { offer.ballot != attempt.ballot }
        }
    }
}

spec fn is_sound_member(state: State, seat: Int, member: Member) -> Bool {
  has_sound_channel(state, seat, member)
    and has_sound_stamps(state, seat, member)
    and has_sound_voter(state, seat, member)
    and has_sound_attempt(state, seat, member)
}

spec fn is_sound(state: State) -> Bool {
  state.sent.size == state.members.size
    and (every seat, member in state.members { is_sound_member(state, seat, member) })
    and (every offer in state.offers { offer.proposal is not none and is_founded(state, offer) })
    and every a in state.offers {
      every b in state.offers {
        if a.ballot == b.ballot { a.proposal == b.proposal }
      }
    }
}

// A member has delivered, or is holding, just what it has received.
spec fn is_record(state: State, seat: Int, turns: [Turn]) -> Bool {
  opaque
  state.members.get(seat) is some(member)
    and member.order.held.size == state.members.size
    and member.order.waits_only_for_writes()
    and are_well_formed(turns, state.members.size)
    and every sender in 0..state.members.size {
      count(state, seat, sender) <= sent_by(state, sender).size
        and from_sender(turns, sender) + member.order.waiting(sender)
          == sent_by(state, sender)[..count(state, seat, sender)]
    }
}
