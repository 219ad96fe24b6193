import ./chaos

test "comments, blank lines and extra spaces are skipped" {
  expect parse("# demo\r\n\r\n members  a\tb\n  send\ta   two  words # and more \nwait 5")
    == Script { founders: ["a", "b"], steps: [:send("a", "two  words # and more"), :wait(5)] }
}

test "a write is read, refused and printed as a send is" {
  script = parse("members a\nwrite\ta   x = 1 # too ")
  expect script.steps == [:write("a", "x = 1 # too")]
  expect format(script) == "members a\nwrite a x = 1 # too\n"
  expect complaint("members a\nwrite a") == "2: expected: write NAME TEXT"
  expect complaint("members a\nwrite b x") == "2: nobody is named b yet"
  expect complaint("members a\nwrite a \u{1b}[2J") == "2: the line has a control character"
}

test "a crash can wait for a phase" {
  expect parse("members a b c\ncrash a during propose reaching b c\ncrash b during accept").steps
    == [
      :crash_during("a", Trap { phase: :propose, reaching: ["b", "c"] }),
      :crash_during("b", Trap { phase: :accept }),
    ]
}

test "a generated script reads back as it was" (seed: u64, members: u8, incidents: u8) {
  script = chaos.script(seed, u32(members) + 1, incidents)
  expect parse(format(script)) == script
}

fn complaint(text: Str) -> Text {
  _ = parse(text) catch e { return "{e.line_number}: {e.message}" }
  "none"
}

test "a mistake is named, with its line" {
  expect complaint("") == "1: a script begins with: members NAME..."
  expect complaint("\nwait 5") == "2: a script begins with: members NAME..."
  expect complaint("members a a") == "1: the name a is taken"
  expect complaint("members a\ncrash a\njoin a") == "3: the name a is taken"
  expect complaint("members a\nsend b hi\njoin b") == "2: nobody is named b yet"
  expect complaint("members a\nsend a") == "2: expected: send NAME TEXT"
  expect complaint("members a\nsend a \u{1b}[2J") == "2: the line has a control character"
  expect complaint("members a\nloss 101") == "2: 101 isn't a percentage from 0 to 100"
  expect complaint("members a\ndelay 5 4") == "2: the low delay is above the high one"
  expect complaint("members a\nwait -1").starts_with("2: -1 isn't a number of milliseconds")
  expect complaint("members a\nwait 4294967296").starts_with("2: 4294967296 isn't a number")
  expect complaint("members a\ncrash a during lunch").starts_with("2: lunch isn't a phase")
  expect complaint("members a\nmembers b").starts_with("2: members isn't a step")
}

test "any line is read or refused" (keyword: u8, rest: Text) {
  _ = complaint("members a\n{usages.keys()[Int(keyword) % usages.size]} {rest}")
}
