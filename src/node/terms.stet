// The terms that the claims in node.stet use.
part of node

spec fn delivery_count(effects: [Effect]) -> Int {
  effects.count(effect => effect is :notify(:delivered(_)))
}

// The deliveries and changes of view among the effects, in order.
pub spec fn news(effects: [Effect]) -> [Event] {
  last = effects.last() else return []
  earlier = news(effects[..effects.size - 1])
  if last is :notify(event) and event is not :paused { earlier + [event] } else { earlier }
}

pub spec fn deliveries(sender: Name, texts: [Text], is_flushed: Bool) -> [Event] {
  text = texts.last() else return []
  deliveries(sender, texts[..texts.size - 1], is_flushed)
    + [:delivered(Delivery { sender, text, is_flushed })]
}

// The deliveries of a flush, from the senders in the first `count` seats.
pub spec fn flushed(senders: [Name], texts: [List<Text>], count: Int) -> [Event] {
  if count <= 0 { return [] }
  earlier = flushed(senders, texts, count - 1)
  if senders.get(count - 1) is some(sender) and texts.get(count - 1) is some(theirs) {
    earlier + deliveries(sender, theirs, true)
  } else {
    earlier
  }
}

pub spec fn Node.member(self) -> Member? {
  if @standing is :inside(session) { session.member } else { none }
}

pub spec fn Node.applicants(self) -> [Name] {
  if @standing is :inside(session) { session.applicants } else { [] }
}

pub spec fn Node.has_stayed(self, before: Node) -> Bool {
  @name == before.name
    and @view == before.view
    and @handover == before.handover
    and @applicants() == before.applicants()
}

// It has a new member if its view lists it, and is an outsider if not.
pub spec fn Node.has_just_entered(self) -> Bool {
  @applicants().is_empty()
    and if @view.seat_of(@name) is some(seat) {
      @member() == Member(seat, @view.members.size)
    } else {
      @member() is none
    }
}

// It has gone on from one view to the very next. If that lists it, it has told its application of
// all that it lacked of the closing set, and only then of the new view.
pub spec fn Node.has_closed(
  self,
  before: Node,
  next: View,
  runs: List<Run>,
  old_news: [Event],
  new_news: [Event],
) -> Bool {
  @name == before.name
    and @view == next
    and @handover == :closing(Closing { view: before.view, runs })
    and @has_just_entered()
    and before.member() is some(member)
    and if next.has(@name) {
      member.remaining(runs) returns _
        and new_news
          == old_news
            + flushed(before.view.members, member.remaining(runs), member.channel.runs.size)
            + [:installed(next)]
    } else {
      new_news == old_news + [:excluded(next)]
    }
}

// Whether this is what the node knows of the view before, as far as `to` may be told.
pub spec fn Node.may_hand_over(self, to: Name, handover: Handover) -> Bool {
  if @handover is :closing(closing) and not closing.view.has(to) {
    handover is :counts(counts) and counts == closing.runs.map(run => run.end())
  } else {
    handover == @handover
  }
}

// Whether the node may have this effect as it stands. Its member has just given the `reply`, if
// any, to the one in the `asker`'s seat. Messages may go to any member.
pub spec fn Node.may_emit(self, effect: Effect, reply: Signal?, asker: Int) -> Bool {
  match effect {
    :send(to, :signal(number, signal)) => number == @view.number
      and @member() is some(member)
      and any seat, name in @view.members {
        name == to
          and (member.may_volunteer(seat, signal)
            or (reply == signal and (seat == asker or signal is :messages(_))))
      }
    :send(to, :install(view, handover)) => view == @view and @may_hand_over(to, handover)
    :send(_, :knock(_, _) | :present(_)) | :notify(_) => true
    :broadcast(packet) => packet is :knock(_, _)
  }
}
