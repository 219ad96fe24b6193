// The terms that the claims in node.stet use.
part of node

// The deliveries and changes of view among the effects, in order.
pub spec fn news(effects: [Effect]) -> [Event] {
  last = effects.last() else return []
  earlier = news(effects[..effects.size - 1])
  if last is :notify(event) and event is not :paused { earlier + [event] } else { earlier }
}

// How the application is told of a turn in this view.
pub spec fn delivery(view: View, turn: Turn, is_flushed: Bool) -> Delivery {
  Delivery {
    sender: view.members.get(turn.sender) else "",
    text: turn.stamped.message.text,
    place: if turn.place is some(number) {
      Place { view_number: view.number, number }
    } else {
      none
    },
    is_flushed,
  }
}

pub spec fn deliveries(view: View, turns: [Turn], is_flushed: Bool) -> [Event] {
  turn = turns.last() else return []
  deliveries(view, turns[..turns.size - 1], is_flushed)
    + [:delivered(delivery(view, turn, is_flushed))]
}

pub spec fn Node.member(self) -> Member? {
  if @standing is :inside(session) { session.member } else { none }
}

pub spec fn Node.applicants(self) -> [Name] {
  if @standing is :inside(session) { session.applicants() } else { [] }
}

pub spec fn Node.agenda(self) -> Agenda {
  if @standing is :inside(session) {
    session.agenda()
  } else {
    Agenda { newcomers: [], bad_links: [] }
  }
}

pub spec fn Node.has_stayed(self, before: Node) -> Bool {
  @name == before.name
    and @view == before.view
    and @handover == before.handover
    and if @view.can_admit(before.applicants()) { @view.can_admit(@applicants()) }
}

// It has a new member if its view lists it, and is an outsider if not.
pub spec fn Node.has_just_entered(self) -> Bool {
  @applicants().is_empty()
    and if @view.seat_of(@name) is some(seat) {
      @member() is some(member) and member.is_new(seat, @view.members.size)
    } else {
      @member() is none
    }
}

// The closing set with which it ended the view before, if it has that.
pub spec fn Node.closing_set(self) -> List<Run>? {
  if @handover is :closing(closing) { closing.runs } else { none }
}

// It has gone on from one view to the very next. If that lists it, it has told its application of
// all that it lacked of the closing set, and only then of the new view.
pub spec fn Node.has_closed(self, before: Node, old_news: [Event], new_news: [Event]) -> Bool {
  @name == before.name
    and @has_just_entered()
    and @handover is :closing(closing)
    and closing.view == before.view
    and before.member() is some(member)
    and if @view.has(@name) {
      member.remaining(closing.runs) returns _
        and new_news
          == old_news
            + deliveries(before.view, member.remaining(closing.runs), true)
            + [:installed(@view)]
    } else {
      before.lost_count(@view) returns _
        and new_news == old_news + [:excluded(@view, before.lost_count(@view))]
    }
}

// Whether this is what the node knows of the view before, as far as `to` may be told.
pub spec fn Node.may_hand_over(self, to: Name, handover: Handover) -> Bool {
  if @handover is :closing(closing) and not closing.view.has(to) {
    handover is :counts(counts) and counts == closing.runs.map(run => run.end())
  } else {
    handover == @handover
  }
}

// Whether the node may have this effect as it stands. Its member has just given the `reply`, if
// any, to the one in the `asker`'s seat. Messages may go to any member.
pub spec fn Node.may_emit(self, effect: Effect, reply: Signal?, asker: Int) -> Bool {
  match effect {
    :send(to, :signal(number, signal)) => number == @view.number
      and @member() is some(member)
      and any seat, name in @view.members {
        name == to
          and (member.may_volunteer(seat, signal)
            or (reply == signal and (seat == asker or signal is :messages(_))))
      }
    :send(to, :install(view, handover)) => view == @view and @may_hand_over(to, handover)
    :send(_, :knock(_, _) | :present(_)) | :notify(_) => true
    :broadcast(packet) => packet is :knock(_, _)
  }
}
