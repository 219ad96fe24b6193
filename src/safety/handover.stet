// What a view's ending means for the next view, and for the members that pass on to it.
part of group

spec fn Group.ending(self) -> Ending? { (try @decided.first()).decision() }

// How many of each sender's messages are in the closing set, once that's decided.
pub spec fn Group.closing_counts(self) -> [Int]? {
  opaque
  (try @ending()).closing.map(run => run.end())
}

// Whether these runs will do as the closing set that was decided.
pub spec fn Group.is_closing(self, runs: [Run]) -> Bool {
  opaque
  is_complete(@state, runs) and @closing_counts() == runs.map(run => run.end())
}

// Whether the members have decided on this as the next view.
pub spec fn Group.leads_to(self, next: View) -> Bool {
  opaque
  @ending() is some(ending)
    and ending.next_view(@view) returns _
    and next == ending.next_view(@view)
}

// Whether most of the members have accepted the ballot on which that was decided.
pub spec fn Group.has_majority_vote(self) -> Bool {
  size = @view.members.size
  @decided.first() is some(attempt)
    and 2 * range_list(0, size).count(seat => has_voted(@state, seat, attempt.ballot)) > size
}

proof fn admits_only_outsiders(group: Group, ending: Ending) {
  require group.ending() == ending
  claim group.view.can_admit(ending.newcomers) and is_fair(group.state, ending)
}

pub proof fn has_one_successor(group: Group, a: View, b: View) {
  require group.leads_to(a), group.leads_to(b)
  claim a == b
}

// The next view lists nobody twice. Most of this one voted for it, and most are in it.
pub proof fn successor_is_sound(group: Group, next: View) {
  require group.leads_to(next)
  claim next.number == group.view.number + 1 and are_distinct(next.members)
  claim 2 * group.view.members.count(name => next.members.has(name)) > group.view.members.size
  claim group.has_majority_vote()
  claim next.members.size > 0 and group.closing_counts() is not none

  if group.ending() is some(ending) {
    needs_a_majority(group, group.decided[0], ending)
    count_names(ending.survivors, group.view.members, next.members)
  }
}

proof fn count_names(seats: [Bool], names: [Name], listed: [Name]) {
  require seats.size == names.size
  require every seat, is_marked in seats {
    if is_marked { listed.has(names[seat]) }
  }

  claim seats.count(is_marked => is_marked) <= names.count(name => listed.has(name))
  claim if listed.is_empty() { seats.count(is_marked => is_marked) == 0 }

  if seats.size > 0 {
    count_names(seats[..seats.size - 1], names[..names.size - 1], listed)
  }
}

// Runs that a member finds for itself from the counts are as good as the leader's.
pub proof fn counts_identify_the_closing_set(
  group: Group,
  seat: Seat,
  member: Member,
  counts: List<Int>,
  runs: List<Run>,
) {
  require group.member(seat) == member,
    member.closing_set(counts) returns _,
    member.closing_set(counts) == runs
  require group.closing_counts() == counts
  claim group.is_closing(runs)
}

// A member of both views ends up with the whole closing set, which is each sender's first messages.
pub proof fn flush_completes(
  group: Group,
  next: View,
  seat: Seat,
  member: Member,
  runs: List<Run>,
) {
  require group.leads_to(next), group.is_closing(runs), group.member(seat) == member
  require next.members.has(group.view.members[seat])

  claim if member.remaining(runs) returns rest {
    group.is_true_log(Log { turns: group.delivered_at(seat) + rest, is_whole: true })
  }

  if group.ending() is some(ending) {
    admits_only_outsiders(group, ending)
    prove ending.survivors[seat]
    prove runs.size == ending.closing.size
      and every sender, run in runs { run.end() == ending.closing[sender].end() }
    if member.remaining(runs) returns rest {
      flush_fills_the_record(group.state, seat, group.delivered[seat], runs, rest)
      flush_keeps_places(group.state, seat, group.delivered[seat], runs, rest)
    }
  }
}

proof fn flush_keeps_places(state: State, seat: Seat, log: [Turn], runs: [Run], rest: [Turn]) {
  require seat < state.members.size, is_sound(state)
  require is_record(state, seat, log), is_placed(state, seat, log), are_first(state, log + rest)
  require state.members[seat].remaining(runs) returns _, state.members[seat].remaining(runs) == rest
  claim are_in_place(writes_in(log + rest), 0)

  stamps_rise(state)
  prove every sender in 0..state.members.size { is_rising(from_sender(rest, sender)) } by {
    prove from_sender(log + rest, sender) == from_sender(log, sender) + from_sender(rest, sender)
  }

  appends_in_place(state, log, rest)
}

proof fn flush_fills_the_record(state: State, seat: Seat, log: [Turn], runs: [Run], rest: [Turn]) {
  require is_record(state, seat, log), seat < state.members.size, is_complete(state, runs)
  require has_sound_channel(state, seat, state.members[seat])
  require every sender, run in runs { count(state, seat, sender) <= run.end() }
  require state.members[seat].remaining(runs) returns _, state.members[seat].remaining(runs) == rest
  claim are_well_formed(log + rest, runs.size)
  claim every sender, run in runs {
    from_sender(log + rest, sender) == sent_by(state, sender)[..run.end()]
  }
}

// This sender's messages among the turns, as its application gave them.
pub spec fn messages_in(turns: [Turn], sender: Int) -> [Message] {
  from_sender(turns, sender).map(stamped => stamped.message)
}

pub proof fn log_is_in_order(group: Group, log: Log) {
  require group.is_true_log(log)
  claim are_well_formed(log.turns, group.view.members.size)
  claim every sender in 0..group.view.members.size {
    messages_in(log.turns, sender).is_prefix_of(group.sent(sender))
  }
}

pub proof fn whole_logs_match(group: Group, a: Log, b: Log, sender: Seat) {
  require group.is_true_log(a), a.is_whole, group.is_true_log(b), b.is_whole
  require sender < group.view.members.size
  claim messages_in(a.turns, sender) == messages_in(b.turns, sender)
}

// If the sender is in the next view, the closing set has all that it sent.
pub proof fn survivor_loses_nothing(group: Group, next: View, log: Log, sender: Seat) {
  require group.leads_to(next), next.members.has(group.view.members[sender])
  require group.is_true_log(log), log.is_whole
  claim messages_in(log.turns, sender) == group.sent(sender)

  if group.ending() is some(ending) { admits_only_outsiders(group, ending) }
}
