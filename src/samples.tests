// Messages for other tests to use.
import ./message { Message }
import ./stream { Run, Stamped }

pub fn send(text: Str) -> Message { Message { kind: :send, text } }

// A run of sends, whose stamps are their numbers.
pub fn run_of(texts: [Str], start: Size = 0) -> Run {
  Run {
    start,
    messages: List.filled_by(texts.size, at => Stamped {
      stamp: start + at,
      message: send(texts[at]),
    }),
  }
}

pub fn texts(messages: [Stamped]) -> List<Text> { messages.map(stamped => stamped.message.text) }
