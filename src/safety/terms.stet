// How other modules speak of a group and its steps, without looking into its invariant.
part of group

pub spec fn Group.sender(self) -> Seat { @state.sender }

pub spec fn Group.sent(self) -> [Text] { texts_of(@state.sent) }

pub spec fn Group.member(self, seat: Int) -> Member? { @state.members.get(seat) }

pub spec fn Group.delivered_at(self, seat: Int) -> [Turn] { @delivered.get(seat) else [] }

pub spec fn Group.is_untouched(self, seat: Seat) -> Bool {
  @member(seat) is some(member)
    and member.is_new(seat, @view.members.size)
    and @delivered_at(seat).is_empty()
}

pub spec fn Group.has_same_messages(self, before: Group, seat: Seat) -> Bool {
  @sent() == before.sent() and @delivered_at(seat) == before.delivered_at(seat)
}

// Whether all that the signal says is true, so that it does no harm whenever it arrives.
pub spec fn Group.vouches_for(self, from: Seat, to: Seat, signal: Signal) -> Bool {
  opaque
  is_honest(@state, Transmission { from, to, signal })
}

// A reply goes to the asker, except that messages may go to anyone.
pub spec fn Group.vouches_for_reply(self, from: Seat, reply: Signal?, asker: Int) -> Bool {
  every to in 0..@view.members.size {
    if reply is some(signal) and (to == asker or signal is :messages(_)) {
      @vouches_for(from, to, signal)
    }
  }
}

// Only the actor has taken steps since, and nothing that was said or decided has been undone.
pub spec fn Group.extends(self, before: Group, actor: Seat) -> Bool {
  @view == before.view
    and @sender() == before.sender()
    and before.sent().is_prefix_of(@sent())
    and (every seat in 0..@view.members.size {
      seat == actor
        or (@member(seat) == before.member(seat)
          and @delivered_at(seat) == before.delivered_at(seat))
    })
    and (before.closing_count() is none or @closing_count() == before.closing_count())
    and (every next: View {
      if before.leads_to(next) { @leads_to(next) }
    })
    and (every runs: List<Run> {
      if before.is_closing(runs) { @is_closing(runs) }
    })
    and every from: Seat {
      every to: Seat {
        every signal: Signal {
          if before.vouches_for(from, to, signal) { @vouches_for(from, to, signal) }
        }
      }
    }
}

proof fn growth_extends(before: Group, after: Group, actor: Seat) {
  require grows(before.state, after.state, actor), after.view == before.view
  require before.decided.is_prefix_of(after.decided)
  require every seat, texts in before.delivered { seat == actor or after.delivered[seat] == texts }
  claim after.extends(before, actor)

  prove before.ending() is none or after.ending() == before.ending()
}

pub proof fn volunteers_only_the_truth(group: Group, from: Seat, to: Seat, signal: Signal) {
  require group.member(from) is some(member) and member.may_volunteer(to, signal)
  claim group.vouches_for(from, to, signal)
}
