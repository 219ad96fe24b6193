// What one member does never makes false what the others know, or what's on the wire.
part of group

// All that a step of the actor's can do to the state.
spec fn grows(before: State, after: State, actor: Seat) -> Bool {
  after.sender == before.sender
    and after.members.size == before.members.size
    and actor < before.members.size
    and (every seat, member in before.members { seat == actor or after.members[seat] == member })
    and count(before, actor) <= count(after, actor)
    and (if is_paused(before, actor) {
      is_paused(after, actor) and count(after, actor) == count(before, actor)
    })
    and before.members[actor].voter.promised <= after.members[actor].voter.promised
    and before.sent.is_prefix_of(after.sent)
    and (actor == before.sender or after.sent == before.sent)
    and (every vote in before.votes { after.votes.has(vote) })
    and (every vote in after.votes {
      before.votes.has(vote)
        or (vote.seat == actor and before.members[actor].voter.promised <= vote.ballot)
    })
    and (every offer in before.offers { after.offers.has(offer) })
    and (every offer in after.offers { before.offers.has(offer) or offer.ballot.leader == actor })
}

proof fn stays_founded(before: State, after: State, actor: Seat, attempt: Attempt) {
  require grows(before, after, actor), is_founded(before, attempt)
  claim is_founded(after, attempt)
}

proof fn step(before: State, after: State, actor: Seat, wire: [Transmission], decided: [Attempt]) {
  require grows(before, after, actor), is_sound(before)
  require every transmission in wire { is_honest(before, transmission) }
  require every attempt in decided { is_founded(before, attempt) }
  claim every seat, member in after.members {
    if seat != actor { is_sound_member(after, seat, member) }
  }

  claim every offer in before.offers { is_founded(after, offer) } by {
    stays_founded(before, after, actor, offer)
  }

  claim every transmission in wire { is_honest(after, transmission) }

  claim every attempt in decided { is_founded(after, attempt) }
}
