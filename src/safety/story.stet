// What a node's application makes of the events that it's told, in order.
import ../node { Event, deliveries }
import ../order { Turn, from_sender }
import ../stream { texts_of }
import ../view { Name, View, are_distinct }

// The messages that a proof follows: one sender's, in one view. These can be any, so what's proved
// of them holds for them all. The number 0 stands for the time that a node spends in no view.
pub data Watch { view_number: Size, sender: Name }

pub spec data Story {
  installed: List<View> = [],
  view_number: Int = 0,
  delivered: List<Text> = [],  // the watched messages
}

pub spec fn story(events: [Event], watch: Watch) -> Story {
  event = events.last() else return Story {}
  earlier = story(events[..events.size - 1], watch)
  match event {
    :installed(view) => Story {
      ..earlier,
      installed: earlier.installed + [view],
      view_number: view.number,
    }
    :excluded(_) => Story { ..earlier, view_number: 0 }
    :delivered(delivery) => earlier.with_messages(delivery.sender, [delivery.text], watch)
    :paused => earlier
  }
}

pub spec fn Story.with_messages(self, sender: Name, texts: [Text], watch: Watch) -> Story {
  if @view_number == watch.view_number and sender == watch.sender {
    Story { ..self, delivered: @delivered + texts }
  } else {
    self
  }
}

pub spec fn Story.has_installed(self, number: Int) -> Bool {
  any view in @installed { view.number == number }
}

// `seat` is the watched sender's, if it has one.
pub proof fn after_deliveries(
  events: [Event],
  view: View,
  turns: [Turn],
  is_flushed: Bool,
  seat: Int,
  watch: Watch,
) {
  require are_distinct(view.members), every turn in turns { turn.sender < view.members.size }
  require 0 <= seat < view.members.size,
    view.members[seat] == watch.sender or not view.members.has(watch.sender)
  claim story(events + deliveries(view, turns, is_flushed), watch)
    == story(events, watch)
      .with_messages(view.members[seat], texts_of(from_sender(turns, seat)), watch)

  if turns.size > 0 {
    after_deliveries(events, view, turns[..turns.size - 1], is_flushed, seat, watch)
  }
}
