// How the group gets over a crash in each phase of a multicast or a flush.
import server/scenarios { CommandResult, run_command, write_file }
import ./audit { Audit }
import ./command { with_tool }
import ./network { Delay }
import ./runs { five, stories, word_for }
import ./script { Phase, Script, Step, Trap }
import ./simulation

test "a message that reached one member outlives its sender" {
  steps: List<Step> = [
    :crash_during("ann", Trap { phase: :multicast, reaching: ["cy"] }),
    :send("ann", "x"),
  ]
  expect stories(five[..3], steps, u64(each(0..10)))
    == ["[ann bob cy] x crashed", "[ann bob cy] x [bob cy]", "[ann bob cy] x [bob cy]"]
}

test "a message that reached no survivor is delivered by none" {
  steps: List<Step> = [
    :crash_during("ann", Trap { phase: :multicast, reaching: ["bob"] }),
    :send("ann", "x"),
    :wait(20),
    :crash("bob"),
  ]
  for story in stories(five, steps)[2..] { expect story == "[ann bob cy dee eve] [cy dee eve]" }
}

test "a member that crashes as it reports is in the next view only if the leader heard it" {
  unheard: List<Step> = [:crash_during("bob", Trap { phase: :report }), :crash("eve")]
  expect stories(five, unheard)[0] == "[ann bob cy dee eve] [ann cy dee]"

  heard: List<Step> = [
    :crash_during("bob", Trap { phase: :report, reaching: ["ann"] }),
    :crash("eve"),
  ]
  expect stories(five, heard)[0] == "[ann bob cy dee eve] [ann bob cy dee] [ann cy dee]"
}

test "a crashed leader's proposal is taken up only if it reached someone" {
  unheard: List<Step> = [:crash_during("ann", Trap { phase: :propose }), :crash("eve")]
  expect stories(five, unheard)[1] == "[ann bob cy dee eve] [bob cy dee]"

  heard: List<Step> = [
    :crash_during("ann", Trap { phase: :propose, reaching: ["dee"] }),
    :crash("eve"),
  ]
  expect stories(five, heard)[1] == "[ann bob cy dee eve] [ann bob cy dee] [bob cy dee]"
}

test "a crashed sender's message outlives the crash of the flush's leader too" with scenarios {
  script = """
    # A sender crashes, and then the leader of the flush.
    members a b c d e
    delay 2 2

    crash e during multicast reaching d
    send e bye
    crash a during propose reaching b
    wait 2000
    send b hi
    """
  with_tool(() => {
    write_file("crash.txt", script)
    expect run_command("run crash.txt") == CommandResult {
      stdout: """
        a
              0 ms  view 1: a b c d e
             92 ms    paused
             96 ms  crashed during propose

        b
              0 ms  view 1: a b c d e
             94 ms    paused
            356 ms    from e, in the flush: bye
            356 ms  view 2: a b c d
            548 ms    paused
            556 ms  view 3: b c d
           2000 ms    from b: hi

        c
              0 ms  view 1: a b c d e
             94 ms    paused
            358 ms    from e, in the flush: bye
            358 ms  view 2: a b c d
            550 ms    paused
            558 ms  view 3: b c d
           2002 ms    from b: hi

        d
              0 ms  view 1: a b c d e
              2 ms    from e: bye
             94 ms    paused
            358 ms  view 2: a b c d
            550 ms    paused
            558 ms  view 3: b c d
           2002 ms    from b: hi

        e
              0 ms  view 1: a b c d e
              0 ms    from e: bye
              0 ms  crashed during multicast

        view 1 to 2: b c d passed on with 1 message
        view 2 to 3: b c d passed on with 0 messages
        settled at 2020 ms
        every rule held

        """,
    }
  })
}

// eve's last message reaches only one member. Then two more crash, each at any point of the flush
// and with its last packets reaching any one member. Four of the seven are left.
test "survivors agree, whoever crashes at whatever point of the flush" {
  set_time_limit(120s)
  phases = Phase.all[1..]
  first = Trap { phase: each(phases), reaching: [each("ann", "bob", "cy")] }
  second = Trap { phase: each(phases), reaching: [each("ann", "bob", "cy")] }
  steps: List<Step> = [
    :crash_during("eve", Trap { phase: :multicast, reaching: [each("ann", "dee")] }),
    :crash_during("ann", first),
    :crash_during("bob", second),
    :send("eve", "last"),
    :send("cy", "before"),
    :wait(120),
    :send("dee", "during"),
  ]
  outcome = simulation.run(Script { founders: five + ["fay", "gus"], steps }, 1)
  expect outcome.is_settled and Audit(outcome.histories).violations == []
  expect outcome.histories[0].fate == :crashed

  for history in outcome.histories.filter(history => history.fate != :crashed) {
    words = history.entries.filter_map(entry => word_for(entry.happening))
    expect words.has("before") and words.has("during") and not words.has("excluded")
  }
}

test "a decision that only its crashed leader knew of still stands" {
  steps: List<Step> = [:crash_during("ann", Trap { phase: :install }), :crash("eve"), :wait(10)]
  all = stories(five, steps, u64(each(0..10)))
  expect all[0] == "[ann bob cy dee eve] [ann bob cy dee] crashed"
  for story in all[1..4] {
    expect story == "[ann bob cy dee eve] [ann bob cy dee] [bob cy dee]"
  }
}

// ann crashes as she installs the view that admits cy. Only cy hears of it, and cy isn't given the
// closing set.
const only_cy_is_told: List<Step> = [
  :join("cy"),
  :crash_during("ann", Trap { phase: :install, reaching: ["cy"] }),
]

test "a survivor gets into a view that only a newcomer knows of" {
  expect stories(five[..2], only_cy_is_told, u64(each(0..10))) == [
    "[ann bob] [ann bob cy] crashed",
    "[ann bob] [ann bob cy] [bob cy]",
    "[ann bob cy] [bob cy]",
  ]
}

test "a survivor that a newcomer brings in first delivers what only the proposal showed it" {
  ann = simulation.run(Script { founders: five[..2], steps: only_cy_is_told }, 1).histories[0]
  pause =
    ann.entries.first_where(entry => entry.happening is :event(:paused)) else panic("no flush")
  steps = only_cy_is_told
    + [:wait(u32(pause.ms - 1)), :network(:cut("ann", "bob")), :send("ann", "x"), :network(:heal)]
  expect stories(five[..2], steps)[1..]
    == ["[ann bob] x [ann bob cy] [bob cy]", "[ann bob cy] [bob cy]"]

  bob = simulation.run(Script { founders: five[..2], steps }, 1).histories[1]
  expect bob.entries.any(entry => entry.happening is :event(:delivered(it)) and it.is_flushed)
}

test "a crash costs nobody else their place when packets take 50 ms" {
  steps: List<Step> = [:network(:delay(Delay { low: 50, high: 50 })), :wait(1000), :crash("eve")]
  for story in stories(five, steps)[..4] { expect story == "[ann bob cy dee eve] [ann bob cy dee]" }
}
