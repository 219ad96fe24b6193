// Messages, and other small values, for the tests of one module to use.
import ./flush { Agenda }
import ./links { Suspects }
import ./message { Message }
import ./order { Turn }
import ./stream { Run, Stamped }
import ./view { Name, Seat }

pub fn send(text: Str) -> Message { Message { kind: :send, text } }

pub fn write(text: Str) -> Message { Message { kind: :write, text } }

pub fn suspects(seats: [Seat] = []) -> Suspects { Frozen.of(copy seats) }

// An agenda with no bad links.
pub fn admitting(newcomers: [Name]) -> Agenda { Agenda { newcomers, bad_links: [] } }

// A run of sends, whose stamps are their numbers.
pub fn run_of(texts: [Str], start: Size = 0) -> Run {
  Run {
    start,
    messages: Frozen.of(List.filled_by(texts.size, at => Stamped {
      stamp: start + at,
      message: send(texts[at]),
    })),
  }
}

pub fn texts(messages: [Stamped]) -> List<Text> { messages.map(stamped => stamped.message.text) }

// Gives a send as its text, and a write as in "2:text".
pub fn words(turns: [Turn]) -> List<Text> {
  turns.map(turn => {
    text = turn.stamped.message.text
    if turn.place is some(place) { "{place}:{text}" } else { text }
  })
}
