// Two members' writes are sorted, and neither passes over one of the other's. So they can only
// differ in how far they go.
part of group

// Whether one of the writes is this message of this sender's, at whatever place.
spec fn includes(writes: [Turn], write: Turn) -> Bool {
  any other in writes {
    other.sender == write.sender and other.stamped == write.stamped
  }
}

// Whether these writes have each of the others, or else have yet to get as far as it.
spec fn skip_none_of(writes: [Turn], others: [Turn]) -> Bool {
  every other in others {
    includes(writes, other)
      or every write in writes { precedes(write, other.sender, other.stamped) }
  }
}

proof fn same_up_to(a: [Turn], b: [Turn], size: Int) {
  require are_in_place(a, 0), are_in_place(b, 0), skip_none_of(a, b), skip_none_of(b, a)
  require 0 <= size <= min(a.size, b.size)
  claim every at in 0..size { a[at] == b[at] }

  // If the lists agree before this place, neither write at it can come before the other.
  if size > 0 { same_up_to(a, b, size - 1) }
}

proof fn listed_write_is_included(turns: [Turn], size: Int, write: Turn) {
  require are_well_formed(turns, size), write.stamped.message.kind is :write
  require from_sender(turns, write.sender).has(write.stamped)
  claim includes(writes_in(turns), write)
}

// A whole log has each write that anyone delivered. Any other has it, or has yet to get that far.
proof fn log_accounts_for(group: Group, log: Log, other: Log, write: Turn) {
  spec writes = writes_in(log.turns)

  require group.is_true_log(log), group.is_true_log(other), writes_in(other.turns).has(write)

  claim includes(writes, write)
    or (not log.is_whole and every own in writes { precedes(own, write.sender, write.stamped) })

  turn_is_listed(other.turns, write)
  if from_sender(other.turns, write.sender).find(write.stamped) is some(number) {
    prove sent_by(group.state, write.sender).get(number) == write.stamped
    if log.is_whole and not other.is_whole and group.ending() is some(ending) {
      // Every member had received it before it was delivered, so a survivor reported it.
      prove is_horizon(group.state, write.sender, write.stamped.stamp + 1)
      closing_has_the_finished(group.state, ending, write.sender, number + 1)
    }

    if number < from_sender(log.turns, write.sender).size {
      prove from_sender(log.turns, write.sender)[number] == write.stamped
      listed_write_is_included(log.turns, group.state.members.size, write)
    }
  }
}

proof fn closing_has_the_finished(state: State, ending: Ending, sender: Seat, number: Int) {
  require is_fair(state, ending), sender < state.members.size, is_finished(state, sender, number)
  claim number <= ending.closing[sender].end()
}

// Of any two logs, one has the other's writes at the same places. A whole log has them all.
pub proof fn writes_have_one_order(group: Group, a: Log, b: Log) {
  spec of_a = writes_in(a.turns)
  spec of_b = writes_in(b.turns)

  require group.is_true_log(a), group.is_true_log(b)

  claim are_in_place(of_a, 0)
  claim of_a.is_prefix_of(of_b) or (of_b.is_prefix_of(of_a) and not b.is_whole)

  prove every write in of_a {
    includes(of_b, write)
      or (not b.is_whole and every own in of_b { precedes(own, write.sender, write.stamped) })
  } by {
    log_accounts_for(group, b, a, write)
  }

  prove skip_none_of(of_a, of_b) by {
    prove every write in of_b {
      includes(of_a, write) or every own in of_a { precedes(own, write.sender, write.stamped) }
    } by {
      log_accounts_for(group, a, b, write)
    }
  }

  same_up_to(of_a, of_b, min(of_a.size, of_b.size))
  if of_b.size < of_a.size { prove not includes(of_b, of_a[of_b.size]) }
}
