// What a node's application makes of the events that it's told, in order.
import ../message { Message }
import ../node { Delivery, Event, deliveries, delivery }
import ../order { Turn, are_well_formed, writes_in }
import ../view { Name, View, are_distinct }
import ./group { messages_in }

// The view that a proof follows, and the sender whose multicasts it notes. These can be any, so
// what's proved of them holds for them all. The number 0 stands for the time that a node spends in
// no view.
pub data Watch { view_number: Size, sender: Name }

pub spec data Story {
  installed: List<View> = [],
  view_number: Int = 0,
  delivered: List<Delivery> = [],  // in the watched view, with none marked as flushed
}

pub spec fn story(events: [Event], watch: Watch) -> Story {
  event = events.last() else return Story {}
  earlier = story(events[..events.size - 1], watch)
  match event {
    :installed(view) => Story {
      ..earlier,
      installed: earlier.installed + [view],
      view_number: view.number,
    }
    :excluded(_, _) => Story { ..earlier, view_number: 0 }
    :delivered(got) => earlier.with_deliveries([Delivery { ..got, is_flushed: false }], watch)
    :paused => earlier
  }
}

pub spec fn Story.with_deliveries(self, more: [Delivery], watch: Watch) -> Story {
  if @view_number == watch.view_number {
    Story { ..self, delivered: @delivered + more }
  } else {
    self
  }
}

pub spec fn Story.has_installed(self, number: Int) -> Bool {
  any view in @installed { view.number == number }
}

// What a story notes of these turns in this view.
pub spec fn as_told(view: View, turns: [Turn]) -> [Delivery] {
  turns.map(turn => delivery(view, turn, false))
}

// This sender's messages among the deliveries.
pub spec fn messages_from(delivered: [Delivery], sender: Name) -> [Message] {
  last = delivered.last() else return []
  message = Message { kind: if last.place is none { :send } else { :write }, text: last.text }
  messages_from(delivered[..delivered.size - 1], sender)
    + if last.sender == sender { [message] } else { [] }
}

pub spec fn Story.writes(self) -> [Delivery] { @delivered.filter(got => got.place is not none) }

pub proof fn after_deliveries(
  events: [Event],
  view: View,
  turns: [Turn],
  is_flushed: Bool,
  watch: Watch,
) {
  claim story(events + deliveries(view, turns, is_flushed), watch)
    == story(events, watch).with_deliveries(as_told(view, turns), watch)

  if turns.size > 0 {
    after_deliveries(events, view, turns[..turns.size - 1], is_flushed, watch)
  }
}

pub proof fn names_stand_for_seats(view: View, turns: [Turn], sender: Name) {
  require are_distinct(view.members), are_well_formed(turns, view.members.size)
  claim messages_from(as_told(view, turns), sender)
    == if view.seat_of(sender) is some(seat) { messages_in(turns, seat) } else { [] }

  if turns.size > 0 { names_stand_for_seats(view, turns[..turns.size - 1], sender) }
}

pub proof fn writes_are_told(told: Story, view: View, turns: [Turn]) {
  require told.delivered == as_told(view, turns)
  claim told.writes() == as_told(view, writes_in(turns))
}
