// A member that receives a true signal stays sound, and its reply is true. Taking one part of the
// invariant at a time keeps each search short.
part of group

// The actor has received this true signal, and any vote that it cast has been noted.
spec fn is_receipt(before: State, after: State, actor: Seat, from: Seat, signal: Signal) -> Bool {
  grows(before, after, actor)
    and after.sent == before.sent
    and after.offers == before.offers
    and is_honest(before, Transmission { from, to: actor, signal })
    and before.members[actor].receiving(from, signal) returns _
    and after.members[actor] == before.members[actor].receiving(from, signal).member
    and after.votes
      == before.votes
        + if before.members[actor].receiving(from, signal).reaction.reply is some(:accept(ballot)) {
          [Vote { seat: actor, ballot }]
        } else {
          []
        }
}

proof fn channel_stays_sound(before: State, after: State, actor: Seat, from: Seat, signal: Signal) {
  require is_receipt(before, after, actor, from, signal)
  require has_sound_channel(before, actor, before.members[actor])
  require has_sound_stamps(before, actor, before.members[actor])
  claim has_sound_channel(after, actor, after.members[actor]) by { cases signal }
  claim has_sound_stamps(after, actor, after.members[actor]) by { cases signal }

  horizons_stand(before, after, actor)
}

proof fn votes_stay_sound(before: State, after: State, actor: Seat, from: Seat, signal: Signal) {
  require is_receipt(before, after, actor, from, signal)
  require has_sound_voter(before, actor, before.members[actor])
  require has_sound_attempt(before, actor, before.members[actor])
  require every offer in before.offers { is_founded(before, offer) }
  claim has_sound_voter(after, actor, after.members[actor]) by { cases signal }
  claim has_sound_attempt(after, actor, after.members[actor]) by { cases signal }

  stays_honest(before, after, actor, Transmission { from, to: actor, signal })
  if before.members[actor].attempt is some(attempt) { stays_founded(before, after, actor, attempt) }
}

proof fn reply_is_honest(
  before: State,
  after: State,
  actor: Seat,
  from: Seat,
  signal: Signal,
  reply: Signal,
) {
  require is_receipt(before, after, actor, from, signal)
  require before.members[actor].receiving(from, signal).reaction.reply == reply
  require has_sound_channel(after, actor, after.members[actor])
  require has_sound_stamps(after, actor, after.members[actor])
  require has_sound_voter(after, actor, after.members[actor])
  claim is_honest(after, Transmission { from: actor, to: from, signal: reply }) by { cases signal }
}
