// What one member does never makes false what the others know, or what any member has said.
part of group

// All that a step of the actor's can do to the state.
spec fn grows(before: State, after: State, actor: Seat) -> Bool {
  after.sent.size == before.sent.size
    and after.members.size == before.members.size
    and actor < before.members.size
    and (every seat, member in before.members { seat == actor or after.members[seat] == member })
    and (every sender in 0..before.members.size {
      count(before, actor, sender) <= count(after, actor, sender)
    })
    and (if is_paused(before, actor) {
      is_paused(after, actor) and every sender in 0..before.members.size {
        count(after, actor, sender) == count(before, actor, sender)
      }
    })
    and before.members[actor].voter.promised <= after.members[actor].voter.promised
    and sent_by(before, actor).is_prefix_of(sent_by(after, actor))
    and clock(before, actor) <= clock(after, actor)
    and known_finished(before, actor) <= known_finished(after, actor)
    and (every number, stamped in sent_by(after, actor) {
      number < sent_by(before, actor).size or clock(before, actor) <= stamped.stamp
    })
    and (every sender in 0..before.members.size {
      sender == actor or sent_by(after, sender) == sent_by(before, sender)
    })
    and (every vote in before.votes { after.votes.has(vote) })
    and (every vote in after.votes {
      before.votes.has(vote)
        or (vote.seat == actor and before.members[actor].voter.promised <= vote.ballot)
    })
    and (every offer in before.offers { after.offers.has(offer) })
    and (every offer in after.offers { before.offers.has(offer) or offer.ballot.leader == actor })
}

proof fn horizons_stand(before: State, after: State, actor: Seat) {
  require grows(before, after, actor)
  claim every sender in 0..before.members.size {
    every horizon: Int {
      if is_horizon(before, sender, horizon) { is_horizon(after, sender, horizon) }
    }
  }
}

proof fn stays_honest(before: State, after: State, actor: Seat, transmission: Transmission) {
  require grows(before, after, actor), is_honest(before, transmission)
  claim is_honest(after, transmission)
}

proof fn stays_founded(before: State, after: State, actor: Seat, attempt: Attempt) {
  require grows(before, after, actor), is_founded(before, attempt)
  claim is_founded(after, attempt)
}

proof fn step(before: State, after: State, actor: Seat, decided: [Attempt]) {
  require grows(before, after, actor), is_sound(before)
  require every attempt in decided { is_founded(before, attempt) }
  claim every seat, member in after.members {
    if seat != actor { is_sound_member(after, seat, member) }
  }

  claim every offer in before.offers { is_founded(after, offer) } by {
    stays_founded(before, after, actor, offer)
  }

  claim every attempt in decided { is_founded(after, attempt) }

  claim if after.members[actor].channel == before.members[actor].channel
      and after.sent == before.sent {
    has_sound_channel(after, actor, after.members[actor])
      and has_sound_stamps(after, actor, after.members[actor])
  }

  claim if after.members[actor].attempt == before.members[actor].attempt
      and after.members[actor].attempt is some(attempt) {
    is_founded(after, attempt)
  }

  horizons_stand(before, after, actor)
  if before.members[actor].attempt is some(attempt) { stays_founded(before, after, actor, attempt) }
}

// A member's record stands, unless it's the actor and has received or delivered something.
proof fn stay_recorded(before: State, after: State, actor: Seat, delivered: [List<Turn>]) {
  require grows(before, after, actor)
  require every seat, turns in delivered {
    is_record(before, seat, turns) and is_placed(before, seat, turns)
  }

  claim every seat, turns in delivered {
    if seat != actor { is_record(after, seat, turns) }
  }

  claim every seat, turns in delivered {
    if seat != actor or after.members[actor].order == before.members[actor].order {
      is_placed(after, seat, turns)
    }
  } by {
    stays_final(before, after, actor, turns)
  }
}

// The actor's record goes on with the turns that it has just delivered.
proof fn record_grows(
  before: State,
  after: State,
  actor: Seat,
  log: [Turn],
  from: Seat,
  arrivals: [Stamped],
  turns: [Turn],
) {
  require grows(before, after, actor), is_record(before, actor, log)
  require after.members[actor].has_ordered(before.members[actor], from, arrivals, turns)
  require has_received(before, after, actor, from, arrivals)
  claim is_record(after, actor, log + turns)

  prove every sender in 0..after.members.size {
    from_sender(log + turns, sender) == from_sender(log, sender) + from_sender(turns, sender)
  }
}

// The arrivals are the next that one sender sent, and the actor has received nothing else.
spec fn has_received(
  before: State,
  after: State,
  actor: Seat,
  from: Seat,
  arrivals: [Stamped],
) -> Bool {
  first = count(before, actor, from)
  end = count(after, actor, from)
  first <= end <= sent_by(after, from).size
    and arrivals == sent_by(after, from)[first..end]
    and every sender in 0..after.members.size {
      sender == from or count(after, actor, sender) == count(before, actor, sender)
    }
}
