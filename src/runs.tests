// Helpers for tests that run scripts: names for the nodes, and ways to read what became of them.
import ./history { Happening, History, Outcome }
import ./script { Script, Step }
import ./simulation { run }
import ./view { Name }

pub const five: List<Name> = ["ann", "bob", "cy", "dee", "eve"]

// Returns names such as n0, n1 and n2.
pub fn numbered(prefix: Str, count: Size) -> List<Name> {
  List.filled_by(count, number => "{prefix}{number}")
}

// Returns all that happened in a run, node by node.
pub fn happenings_in(outcome: Outcome) -> List<Happening> {
  outcome.histories.flat_map(history => history.entries.map(entry => entry.happening))
}

// Returns the messages that were left in doubt by the node's crash, or by the end of the run.
pub fn doubts_at_end(history: History) -> List<Text> {
  history.entries.filter_map(entry => {
    if entry.happening is :in_doubt(text, :stop) { text } else { none }
  })
}

// Sums up each node's views and deliveries, as in "[ann bob] hello 1.1:x=1 [bob]". After an
// exclusion, a message in doubt is "x?", and one that's retried is "x!".
pub fn stories(
  founders: [Name],
  steps: [Step],
  seed: u64 = 1,
  retries: Bool = false,
) -> List<Text> {
  run(Script { founders, steps }, seed, retries).histories.map(history => {
    history.entries.filter_map(entry => word_for(entry.happening)).join(" ")
  })
}

pub fn word_for(happening: Happening) -> Text? {
  match happening {
    :event(:installed(view)) => "[{view.members.join(" ")}]"
    :event(:delivered(delivery)) if delivery.place is some(place) =>
      "{place.label()}:{delivery.text}"
    :event(:delivered(delivery)) => delivery.text
    :event(:excluded(_, _)) => "excluded"
    :in_doubt(text, :exclusion) => "{text}?"
    :retrying(text) => "{text}!"
    :crashed(_) => "crashed"
    else => none
  }
}
