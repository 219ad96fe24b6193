// What a node's application makes of the events that it's told, in order.
import ../node { Event, deliveries, flushed }
import ../stream { Run, texts_of }
import ../view { Name, View, are_distinct }

// The messages that a proof follows: one sender's, in one view. These can be any, so what's proved
// of them holds for them all. The number 0 stands for the time that a node spends in no view.
pub data Watch { view_number: Size, sender: Name }

pub spec data Story {
  installed: List<View> = [],
  view_number: Int = 0,
  delivered: List<Text> = [],  // the watched messages
}

pub spec fn story(events: [Event], watch: Watch) -> Story {
  event = events.last() else return Story {}
  earlier = story(events[..events.size - 1], watch)
  match event {
    :installed(view) => Story {
      ..earlier,
      installed: earlier.installed + [view],
      view_number: view.number,
    }
    :excluded(_) => Story { ..earlier, view_number: 0 }
    :delivered(delivery) => earlier.with_messages(delivery.sender, [delivery.text], watch)
    :paused => earlier
  }
}

pub spec fn Story.with_messages(self, sender: Name, texts: [Text], watch: Watch) -> Story {
  if @view_number == watch.view_number and sender == watch.sender {
    Story { ..self, delivered: @delivered + texts }
  } else {
    self
  }
}

pub spec fn Story.has_installed(self, number: Int) -> Bool {
  any view in @installed { view.number == number }
}

pub proof fn after_deliveries(
  events: [Event],
  sender: Name,
  texts: [Text],
  is_flushed: Bool,
  watch: Watch,
) {
  claim story(events + deliveries(sender, texts, is_flushed), watch)
    == story(events, watch).with_messages(sender, texts, watch)

  if texts.size > 0 {
    after_deliveries(events, sender, texts[..texts.size - 1], is_flushed, watch)
  }
}

// `seat` is the watched sender's, if it has one.
pub proof fn after_flush(
  events: [Event],
  senders: [Name],
  runs: [Run],
  closing: [Run],
  count: Int,
  seat: Int,
  watch: Watch,
) {
  require are_distinct(senders), runs.size == senders.size, 0 <= count <= senders.size
  require 0 <= seat < min(senders.size, closing.size),
    senders[seat] == watch.sender or not senders.has(watch.sender)
  claim story(events + flushed(senders, runs, closing, count), watch)
    == if seat < count {
      story(events, watch)
        .with_messages(senders[seat], texts_of(runs[seat].lacks(closing[seat])), watch)
    } else {
      story(events, watch)
    }

  if count > 0 {
    last = count - 1
    after_flush(events, senders, runs, closing, last, seat, watch)
    if last < closing.size {
      after_deliveries(
        events + flushed(senders, runs, closing, last),
        senders[last],
        texts_of(runs[last].lacks(closing[last])),
        true,
        watch,
      )
    }
  }
}
