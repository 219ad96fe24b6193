// Messages that end up in doubt or never sent, in runs without --retry.
import server/scenarios { CommandResult, run_command }
import ./command { expect_log, with_tool }
import ./runs { doubts_at_end, five, stories }
import ./script { Script, Step }
import ./simulation

test "a member that's left out lists what's in doubt, and never multicasts it again" {
  steps: List<Step> = [
    :network(:partition(["ann"])),
    :send("ann", "a"),
    :write("ann", "b"),
    :send("ann", "c"),
    :wait(500),
    :write("ann", "d"),
    :network(:heal),
  ]
  expect stories(five[..3], steps)[..2] == [
    "[ann bob cy] a excluded b? c? [bob cy ann] 3.1:d",
    "[ann bob cy] [bob cy] [bob cy ann] 3.1:d",
  ]
  ann = simulation.run(Script { founders: five[..3], steps }, 1).histories[0]
  expect doubts_at_end(ann).is_empty()
}

test "a crashed node's undelivered messages are in doubt, and its delivered ones aren't" {
  steps: List<Step> = [
    :write("ann", "a"),
    :wait(60),
    :write("ann", "b"),
    :crash("ann"),
    :write("ann", "c"),
  ]
  ann = simulation.run(Script { founders: five[..3], steps }, 1).histories[0]
  expect doubts_at_end(ann) == ["b"] and ann.unsent == ["c"]
}

test "what's in doubt at the end comes before what was never sent" with scenarios {
  script = "members ann bob\ncrash bob\nwrite ann x=1\nsend ann hello\nwait 200\nwrite ann x=2\n"
  with_tool(() => {
    expect run_command("run", input: script) == CommandResult {
      stdout: """
        ann
              0 ms  view 1: ann bob
            at end  can't hear a majority of its view
            at end  in doubt: x=1
            at end  in doubt: hello
            at end  never sent: x=2

        bob
              0 ms  view 1: ann bob
              0 ms  crashed

        still not settled at 10200 ms
        every rule held

        """,
    }
  })
}

test "a write that's in doubt may be in the log, and only once" with scenarios {
  script = """
    members ann bob cy
    cut bob ann
    cut cy ann
    write ann x=1
    wait 1000
    write ann x=2
    heal
    """
  log = """
    1.1 from ann, at bob cy: x=1
    3.1 from ann, at ann bob cy: x=2
    ann in doubt: x=1
    settled
    every rule held
    """
  expect_log(script, log)
}

test "the log of a stuck group goes node by node" with scenarios {
  script = """
    members ann bob cy dee
    write dee x=1
    wait 100
    partition ann bob
    write bob x=2
    wait 500
    write ann x=3
    """
  log = """
    1.1 from dee, at ann bob cy dee: x=1
    ann never sent: x=3
    bob in doubt: x=2
    still not settled
    every rule held
    """
  expect_log(script, log)
}

test "the log has no sends, unless they may be missing" with scenarios {
  expect_log("members ann bob\nsend ann hi", "settled\nevery rule held")
  expect_log(
    "members ann bob\nwrite bob x\nsend bob y\ncrash bob\nsend bob z\ncrash ann",
    "bob in doubt: x\nbob in doubt: y\nbob never sent: z\nsettled\nevery rule held",
  )
}
