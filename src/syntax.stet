// Reads and writes scripts as text, with one step on each line.
import ./network { Condition, Delay, Percent }
import ./script { Phase, Script, Step, Trap }
import ./view { Name }

pub data Mistake { line_number: Int, message: Text }

type Problem { message: Text }

// The complaint about an unknown step lists the steps in this order. `write` is last, and not next
// to `send`, since it was added later and the words before it had to stay as they were.
const usages: Map<Text, Text> = Map.of_pairs([
  ("send", "send NAME TEXT"),
  ("wait", "wait MS"),
  ("join", "join NAME"),
  ("crash", "crash NAME [during PHASE [reaching NAME...]]"),
  ("partition", "partition NAME..."),
  ("cut", "cut FROM TO"),
  ("heal", "heal"),
  ("loss", "loss PERCENT"),
  ("duplicate", "duplicate PERCENT"),
  ("delay", "delay LOW_MS HIGH_MS"),
  ("write", "write NAME TEXT"),
])

const missing_members = "a script begins with: members NAME..."

// The names that the script has introduced so far.
type Cast { names: Set<Name> = Set() }

pub fn parse(text: Str) -> Script {
  var cast = Cast {}, script = Script { founders: [], steps: [] }
  for index, raw in text.lines() {
    line = raw.trim()
    if line.is_empty() or line.starts_with("#") { continue }
    cast.add_line(line, edit script) catch e {
      fail Mistake { line_number: index + 1, message: e.message }
    }
  }

  if script.founders.is_empty() { fail Mistake { line_number: 1, message: missing_members } }
  script
}

fn Cast.add_line(edit self, line: Str, edit script: Script) {
  if line.char_list().any(c => c != '\t' and c.is_unsafe_to_print()) {
    fail Problem { message: "the line has a control character" }
  }

  words = line.words().list()
  if not script.founders.is_empty() { return script.steps.push(@step(line, words)) }

  ["members", _, ..] = words else fail Problem { message: missing_members }
  for word in words[1..] { script.founders.push(@introduce(word)) }
}

fn Cast.step(edit self, line: Str, words: [Str]) -> Step {
  match words {
    ["send", name, _, ..] => :send(@known(name), after_word(after_word(line)))
    ["write", name, _, ..] => :write(@known(name), after_word(after_word(line)))
    ["wait", ms] => :wait(milliseconds(ms))
    ["join", name] => :join(@introduce(name))
    ["crash", name] => :crash(@known(name))
    ["crash", name, "during", word] => :crash_during(@known(name), Trap { phase: phase(word) })
    ["crash", name, "during", word, "reaching", _, ..] =>
      :crash_during(@known(name), Trap { phase: phase(word), reaching: @all_known(words[5..]) })
    ["partition", _, ..] => :network(:partition(@all_known(words[1..])))
    ["cut", from, to] => :network(:cut(@known(from), @known(to)))
    ["heal"] => :network(:heal)
    ["loss", word] => :network(:loss(percent(word)))
    ["duplicate", word] => :network(:duplication(percent(word)))
    ["delay", low, high] => :network(:delay(delay(milliseconds(low), milliseconds(high))))
    else => fail Problem { message: advice_for(words[0]) }
  }
}

fn advice_for(keyword: Str) -> Text {
  if usages.get(keyword) is some(usage) { return "expected: {usage}" }
  "{keyword} isn't a step. The steps are {usages.keys().join(", ")}"
}

fn after_word(text: Str) -> Str { text[(text.words().first() else "").size..].trim_start() }

fn Cast.introduce(edit self, word: Str) -> Name {
  if @names.has(word) { fail Problem { message: "the name {word} is taken" } }
  @names.add(word)
  word
}

fn Cast.known(self, word: Str) -> Name {
  if not @names.has(word) { fail Problem { message: "nobody is named {word} yet" } }
  word
}

fn Cast.all_known(self, words: [Str]) -> List<Name> { words.map(word => @known(word)) }

fn phase(word: Str) -> Phase {
  Phase.from_name(word) else fail Problem {
    message: "{word} isn't a phase. The phases are {Phase.all.map(each => each.name).join(", ")}",
  }
}

fn milliseconds(word: Str) -> u32 {
  if word.to_u64() is some(number) and u32.of(number) is some(ms) { return ms }
  fail Problem { message: "{word} isn't a number of milliseconds from 0 to {u32.max_value()}" }
}

fn percent(word: Str) -> Percent {
  if word.parse_digits(10) is some(number) and Percent.of(number) is some(share) { return share }
  fail Problem { message: "{word} isn't a percentage from 0 to 100" }
}

fn delay(low: u32, high: u32) -> Delay {
  if low > high {
    fail Problem { message: "the low delay is above the high one" }
  }

  Delay { low, high }
}

pub fn format(script: Script) -> Text {
  var text = "members {script.founders.join(" ")}\n"
  for step in script.steps { text.add("{step_line(step)}\n") }
  text
}

fn step_line(step: Step) -> Text {
  match step {
    :send(name, text) => "send {name} {text}"
    :write(name, text) => "write {name} {text}"
    :wait(ms) => "wait {ms}"
    :join(name) => "join {name}"
    :crash(name) => "crash {name}"
    :crash_during(name, trap) if trap.reaching.is_empty() => "crash {name} during {trap.phase.name}"
    :crash_during(name, trap) =>
      "crash {name} during {trap.phase.name} reaching {trap.reaching.join(" ")}"
    :network(condition) => condition_line(condition)
  }
}

fn condition_line(condition: Condition) -> Text {
  match condition {
    :partition(names) => "partition {names.join(" ")}"
    :cut(from, to) => "cut {from} {to}"
    :heal => "heal"
    :loss(share) => "loss {share}"
    :duplication(share) => "duplicate {share}"
    :delay(range) => "delay {range.low} {range.high}"
  }
}
