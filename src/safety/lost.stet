// What a member that's left out counts as lost is delivered by nobody, so a retry repeats nothing.
part of group

// The departure is one that the next view adds. The sender takes no more steps once it has heard of
// it, so its count stays the same, and this holds whatever the others go on to do.
pub proof fn lost_messages_are_never_delivered(
  group: Group,
  next: View,
  departure: Frozen<Departure>,
  sender: Seat,
  member: Member,
) {
  require group.leads_to(next), group.member(sender) == member
  require next.departures().has(departure), not group.view.departures().has(departure)
  require group.view.members.get(sender) == departure.name
  require member.lost_count(departure.value) returns _

  spec limit = group.sent(sender).size - member.lost_count(departure.value)
  claim every seat in 0..group.view.members.size {
    messages_in(group.delivered_at(seat), sender).size <= limit
  }

  // Nor does anyone deliver one in the flush.
  claim every log: Log {
    if group.is_true_log(log) and log.is_whole { messages_in(log.turns, sender).size <= limit }
  }

  if group.ending() is some(ending) {
    admits_only_outsiders(group, ending)
    prove ending.explains(group.view, departure.value)
    own = member.channel.runs[sender]
    if own.messages.find_where(it => it.message.kind is :write) is some(at) {
      prove every seat in 0..group.view.members.size {
        from_sender(group.delivered[seat], sender).size <= own.start + at
      } by {
        stops_at_an_unfinished_write(
          group.state,
          seat,
          group.delivered[seat],
          sender,
          own.start + at,
        )
      }
    }
  }
}

proof fn stops_at_an_unfinished_write(
  state: State,
  seat: Seat,
  turns: [Turn],
  sender: Seat,
  number: Int,
) {
  require is_record(state, seat, turns), is_placed(state, seat, turns), sender < state.members.size
  require sent_by(state, sender).get(number) is some(stamped) and stamped.message.kind is :write
  require known_finished(state, sender) <= number
  claim from_sender(turns, sender).size <= number

  if from_sender(turns, sender).get(number) is some(stamped) {
    prove is_horizon(state, sender, stamped.stamp + 1)
  }
}
