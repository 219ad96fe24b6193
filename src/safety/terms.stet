// How other modules speak of a group and its steps, without looking into its invariant.
part of group

pub spec fn Group.sent(self, sender: Int) -> [Message] {
  sent_by(@state, sender).map(stamped => stamped.message)
}

pub spec fn Group.member(self, seat: Int) -> Member? { @state.members.get(seat) }

pub spec fn Group.delivered_at(self, seat: Int) -> [Turn] { @delivered.get(seat) else [] }

pub spec fn Group.is_untouched(self, seat: Seat) -> Bool {
  @member(seat) is some(member)
    and member.is_new(seat, @view.members.size)
    and @delivered_at(seat).is_empty()
}

pub spec fn Group.has_sent_the_same(self, before: Group) -> Bool {
  @state.sent == before.state.sent
}

pub spec fn Group.has_same_messages(self, before: Group, seat: Seat) -> Bool {
  @has_sent_the_same(before) and @delivered_at(seat) == before.delivered_at(seat)
}

// All that a member has delivered in the view. It's whole if the member has passed on.
pub spec data Log { turns: List<Turn>, is_whole: Bool }

// Whether a member may have delivered this. That stays so, whatever the group does later.
pub spec fn Group.is_true_log(self, log: Log) -> Bool {
  opaque
  are_first(@state, log.turns)
    and are_in_place(writes_in(log.turns), 0)
    and if log.is_whole {
      @ending() is some(ending) and reaches(log.turns, ending.closing)
    } else {
      is_final(@state, log.turns)
    }
}

spec fn reaches(turns: [Turn], closing: [Run]) -> Bool {
  every sender, run in closing { from_sender(turns, sender).size == run.end() }
}

// Whether all that the signal says is true, so that it does no harm whenever it arrives.
pub spec fn Group.vouches_for(self, from: Seat, to: Seat, signal: Signal) -> Bool {
  opaque
  is_honest(@state, Transmission { from, to, signal })
}

// A reply goes to the asker, except that messages may go to anyone.
pub spec fn Group.vouches_for_reply(self, from: Seat, reply: Signal?, asker: Int) -> Bool {
  every to in 0..@view.members.size {
    if reply is some(signal) and (to == asker or signal is :messages(_)) {
      @vouches_for(from, to, signal)
    }
  }
}

// Only the actor has taken steps since, and nothing that was said or decided has been undone.
pub spec fn Group.extends(self, before: Group, actor: Seat) -> Bool {
  @view == before.view
    and (every seat in 0..@view.members.size {
      seat == actor
        or (@member(seat) == before.member(seat)
          and @delivered_at(seat) == before.delivered_at(seat))
    })
    and (before.closing_counts() is none or @closing_counts() == before.closing_counts())
    and (every log: Log {
      if before.is_true_log(log) { @is_true_log(log) }
    })
    and (every next: View {
      if before.leads_to(next) { @leads_to(next) }
    })
    and (every runs: List<Run> {
      if before.is_closing(runs) { @is_closing(runs) }
    })
    and every from: Seat {
      every to: Seat {
        every signal: Signal {
          if before.vouches_for(from, to, signal) { @vouches_for(from, to, signal) }
        }
      }
    }
}

proof fn growth_extends(before: Group, after: Group, actor: Seat) {
  require grows(before.state, after.state, actor), after.view == before.view
  require before.decided.is_prefix_of(after.decided)
  require every seat, turns in before.delivered { seat == actor or after.delivered[seat] == turns }
  claim after.extends(before, actor)

  prove before.ending() is none or after.ending() == before.ending()
  prove every log: Log {
    if before.is_true_log(log) { after.is_true_log(log) }
  } by {
    if not log.is_whole { stays_final(before.state, after.state, actor, log.turns) }
  }

  prove every runs: List<Run> {
    if before.is_closing(runs) { after.is_closing(runs) }
  }

  prove every from: Seat {
    every to: Seat {
      every signal: Signal {
        if before.vouches_for(from, to, signal) { after.vouches_for(from, to, signal) }
      }
    }
  } by {
    stays_honest(before.state, after.state, actor, Transmission { from, to, signal })
  }
}

pub proof fn extends_twice(first: Group, second: Group, third: Group, actor: Seat) {
  require second.extends(first, actor), third.extends(second, actor)
  claim third.extends(first, actor)
}

pub proof fn volunteers_only_the_truth(group: Group, from: Seat, to: Seat, signal: Signal) {
  require group.member(from) is some(member) and member.may_volunteer(to, signal)
  claim group.vouches_for(from, to, signal)
}
