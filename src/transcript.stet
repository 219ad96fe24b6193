// Puts a simulation's outcome into words.
import ./audit { Audit, Stay, Write }
import ./history { Fate, Happening, History, Outcome }
import ./node { Delivery }
import ./view { Name }

// Gives each node's deliveries view by view, and then how each view ended.
pub fn format(outcome: Outcome, audit: Audit) -> Text {
  var text = ""
  for history in outcome.histories { text.add("{format_history(history)}\n") }
  for number in audit.views.keys().sorted() {
    if passage(audit.views[number]) is some(line) { text.add("{line}\n") }
  }

  text + "{state(outcome)} at {outcome.ms} ms\n" + verdict(audit)
}

// Gives each write with the nodes that delivered it, and then the messages that may be missing.
pub fn format_log(outcome: Outcome, audit: Audit) -> Text {
  var text = ""
  holders = holders_by_write(outcome.histories)
  for write in holders.keys().sorted_by(it => (it.place.view_number, it.place.number)) {
    text.add(
      "{write.place.label()} from {write.sender}, at {holders[write].join(" ")}: {write.text}\n"
    )
  }

  for history in outcome.histories {
    for entry in history.entries {
      if entry.happening is :in_doubt(message, _) {
        text.add("{history.name} in doubt: {message}\n")
      }
    }

    for message in history.unsent { text.add("{history.name} never sent: {message}\n") }
  }

  text + "{state(outcome)}\n" + verdict(audit)
}

// If a rule broke, one place may have several writes.
fn holders_by_write(histories: [History]) -> Map<Write, List<Name>> {
  var holders = Map<Write, List<Name>>()
  for history in histories {
    for entry in history.entries {
      if entry.happening is :event(:delivered(delivery)) and Write.of(delivery) is some(write) {
        holders.get_or_insert(write, []).push(history.name)
      }
    }
  }

  holders
}

fn state(outcome: Outcome) -> Str {
  if outcome.is_settled { "settled" } else { "still not settled" }
}

fn verdict(audit: Audit) -> Text {
  if audit.violations.is_empty() { return "every rule held\n" }
  var text = ""
  for violation in audit.violations {
    text.add("BROKEN in view {violation.view_number}: {violation.name} {violation.rule.breach}\n")
  }

  text
}

fn format_history(history: History) -> Text {
  var text = "{history.name}\n"
  for entry in history.entries {
    if describe(entry.happening) is some(words) {
      text.add("{"{entry.ms}".pad_start(7)} ms  {words}\n")
    }
  }

  if describe_fate(history.fate) is some(words) { text.add("    at end  {words}\n") }
  if history.unreached_phase is some(phase) {
    text.add("    at end  never reached {phase.name}, so it didn't crash\n")
  }

  for entry in history.entries {
    if entry.happening is :in_doubt(message, :stop) {
      text.add("    at end  in doubt: {message}\n")
    }
  }

  for message in history.unsent { text.add("    at end  never sent: {message}\n") }
  text
}

fn describe(happening: Happening) -> Text? {
  match happening {
    :event(:installed(view)) => "view {view.number}: {view.members.join(" ")}"
    :event(:delivered(delivery)) => describe_delivery(delivery)
    :event(:paused) => "  paused"
    :event(:excluded(view, _)) => "excluded, as the group has gone on to view {view.number}"
    :in_doubt(message, :exclusion) => "  in doubt: {message}"
    :in_doubt(_, :stop) => none  // it's listed at the end
    :retrying(message) => "  retrying: {message}"
    :crashed(some(phase)) => "crashed during {phase.name}"
    :crashed(none) => "crashed"
    :sent(_) | :accepted(_) => none
  }
}

fn describe_delivery(delivery: Delivery) -> Text {
  write = if delivery.place is some(place) { "write {place.label()} " } else { "" }
  when = if delivery.is_flushed { ", in the flush" } else { "" }
  "  {write}from {delivery.sender}{when}: {delivery.text}"
}

fn describe_fate(fate: Fate) -> Text? {
  match fate {
    :running | :crashed => none
    :paused => "still paused"
    :cut_off => "can't hear a majority of its view"
    :outside => "waiting to join"
  }
}

// Says who passed from this view to the next, if anyone did.
fn passage(stays: [Stay]) -> Text? {
  first = try stays.first_where(stay => stay.passes_on)
  names = stays.filter(stay => stay.passes_on).map(stay => stay.name).join(" ")
  count = first.delivered.values().sum(messages => messages.size)
  number = first.view.number
  "view {number} to {number + 1}: {names} passed on with {count.with_noun("message", "messages")}"
}
