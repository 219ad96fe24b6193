// Each member delivers a view's writes sorted, and passes over none that another could deliver.
part of group

// No write that these turns lack can ever come before one that they have, and none that they have
// can be lost.
spec fn is_final(state: State, turns: [Turn]) -> Bool {
  opaque
  every write in writes_in(turns) {
    every sender in 0..state.members.size {
      is_horizon(state, sender, write.stamped.stamp + 1)
        and every number in from_sender(turns, sender).size..sent_by(state, sender).size {
          precedes(write, sender, sent_by(state, sender)[number])
        }
    }
  }
}

// What a member has delivered before any flush.
spec fn is_placed(state: State, seat: Int, turns: [Turn]) -> Bool {
  opaque
  state.members.get(seat) is some(member)
    and member.order.placed == writes_in(turns).size
    and are_in_place(writes_in(turns), 0)
    and is_final(state, turns)
}

spec fn has_rising_stamps(state: State) -> Bool {
  every sender in 0..state.members.size { is_rising(sent_by(state, sender)) }
}

// The turns have each sender's first messages.
spec fn are_first(state: State, turns: [Turn]) -> Bool {
  are_well_formed(turns, state.members.size) and every sender in 0..state.members.size {
    from_sender(turns, sender).is_prefix_of(sent_by(state, sender))
  }
}

proof fn stays_final(before: State, after: State, actor: Seat, turns: [Turn]) {
  require grows(before, after, actor), is_final(before, turns)
  claim is_final(after, turns)

  horizons_stand(before, after, actor)
}

proof fn stamps_rise(state: State) {
  require is_sound(state)
  claim has_rising_stamps(state)
}

proof fn turn_is_listed(turns: [Turn], turn: Turn) {
  require turns.has(turn)
  claim from_sender(turns, turn.sender).has(turn.stamped)
}

proof fn appends_in_place(state: State, log: [Turn], turns: [Turn]) {
  require is_final(state, log), are_first(state, log + turns)
  require are_in_place(writes_in(log), 0), are_in_place(writes_in(turns), writes_in(log).size)
  claim are_in_place(writes_in(log + turns), 0)

  prove every turn in writes_in(turns) {
    every write in writes_in(log) { precedes(write, turn.sender, turn.stamped) }
  } by {
    turn_is_listed(turns, turn)
    earlier = from_sender(log, turn.sender)
    later = from_sender(turns, turn.sender)
    prove from_sender(log + turns, turn.sender) == earlier + later
    if later.find(turn.stamped) is some(at) {
      prove sent_by(state, turn.sender).get(earlier.size + at) == turn.stamped
    }
  }

  prove writes_in(log + turns) == writes_in(log) + writes_in(turns)
}

// The member has just delivered `turns`. They precede all that it holds, and the horizon vouches
// for all that it has yet to receive.
proof fn places_go_on(state: State, seat: Seat, was: Member, log: [Turn], turns: [Turn]) {
  spec member = state.members[seat]

  require seat < state.members.size, is_sound(state), is_record(state, seat, log + turns)
  require is_final(state, log), are_in_place(writes_in(log), 0)
  require was.order.placed == writes_in(log).size, member.has_placed(was, turns)

  claim is_placed(state, seat, log + turns)

  spec all = log + turns
  stamps_rise(state)
  prove every sender in 0..state.members.size {
    is_rising(from_sender(turns, sender) + member.order.waiting(sender))
  } by {
    prove from_sender(all, sender) == from_sender(log, sender) + from_sender(turns, sender)
  }

  appends_in_place(state, log, turns)
  prove every write in writes_in(turns) {
    every sender in 0..state.members.size {
      is_horizon(state, sender, write.stamped.stamp + 1)
        and every number in from_sender(all, sender).size..sent_by(state, sender).size {
          precedes(write, sender, sent_by(state, sender)[number])
        }
    }
  } by {
    precedes_the_rest(state, seat, all, write, sender)
  }

  prove every sender in 0..state.members.size {
    from_sender(log, sender).size <= from_sender(all, sender).size
  }
}

proof fn places_grow(before: State, after: State, actor: Seat, log: [Turn], turns: [Turn]) {
  require grows(before, after, actor), is_placed(before, actor, log)
  require is_sound(after), is_record(after, actor, log + turns)
  require after.members[actor].has_placed(before.members[actor], turns)
  claim is_placed(after, actor, log + turns)

  stays_final(before, after, actor, log)
  places_go_on(after, actor, before.members[actor], log, turns)
}

proof fn precedes_the_rest(state: State, seat: Seat, turns: [Turn], write: Turn, sender: Seat) {
  spec member = state.members[seat]

  require seat < state.members.size, sender < state.members.size, is_record(state, seat, turns)
  require member.channel.horizons.get(sender) is some(horizon)
    and is_horizon(state, sender, horizon)
    and write.stamped.stamp < horizon
  require member.order.waits_behind(write)

  claim is_horizon(state, sender, write.stamped.stamp + 1)
  claim every number in from_sender(turns, sender).size..sent_by(state, sender).size {
    precedes(write, sender, sent_by(state, sender)[number])
  }
}
