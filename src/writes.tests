// Writes in whole runs: the places that they take, and how long they wait.
import random
import server/scenarios { CommandResult, run_command }
import ./audit { Audit }
import ./command { expect_log, with_tool }
import ./runs { five, stories }
import ./script { Script, Step }
import ./simulation

test "a group of one delivers its writes at once" with scenarios {
  with_tool(() => {
    expect run_command("run", input: "members ann\nwrite ann x=1\nsend ann hello\nwrite ann x=2\n")
      == CommandResult {
        stdout: """
          ann
                0 ms  view 1: ann
                0 ms    write 1.1 from ann: x=1
                0 ms    from ann: hello
                0 ms    write 1.2 from ann: x=2

          settled at 0 ms
          every rule held

          """,
      }
  })
}

test "the log gives each write's place, and all who delivered it" with scenarios {
  script = """
    members ann bob cy
    write cy x=1
    send cy hello
    write cy x=1
    wait 100
    write ann x=2
    wait 100
    join dee
    wait 500
    write dee x=3
    """
  log = """
    1.1 from cy, at ann bob cy: x=1
    1.2 from cy, at ann bob cy: x=1
    1.3 from ann, at ann bob cy: x=2
    2.1 from dee, at ann bob cy dee: x=3
    settled
    every rule held
    """
  expect_log(script, log)
}

test "the log has a write that outlived its sender, who is left in doubt" with scenarios {
  script = """
    members ann bob cy dee eve
    write bob x=1
    wait 100
    crash ann during multicast reaching eve
    write ann x=2
    wait 1000
    write cy x=3
    """
  log = """
    1.1 from bob, at ann bob cy dee eve: x=1
    1.2 from ann, at bob cy dee eve: x=2
    2.1 from cy, at bob cy dee eve: x=3
    ann in doubt: x=2
    settled
    every rule held
    """
  expect_log(script, log)
}

test "the log has none of a minority's writes" with scenarios {
  script = """
    members ann bob cy dee eve
    partition ann bob
    write ann x=1
    write bob x=2
    write dee x=3
    wait 1000
    heal
    """
  log = """
    1.1 from dee, at cy dee eve: x=3
    ann in doubt: x=1
    bob in doubt: x=2
    settled
    every rule held
    """
  expect_log(script, log)
}

test "a flush settles writes, and the summary counts both kinds" with scenarios {
  with_tool(() => {
    output =
      run_command("run", input: "members ann bob cy\ncrash cy\nwrite ann x\nsend ann hi").stdout
    expect output.count(" ms    write 1.1 from ann, in the flush: x\n") == 2
    expect output.count(" ms    from ann, in the flush: hi\n") == 2
    expect output.contains("\nview 1 to 2: ann bob passed on with 2 messages\n")
  })
}

test "a burst with a crash is delivered on a slow network" with scenarios {
  script = "members a b c d e\ndelay 80 80\ncrash e\nwrite a x=1\nwrite a x=2\nwrite a x=3"
  log = """
    1.1 from a, at a b c d: x=1
    1.2 from a, at a b c d: x=2
    1.3 from a, at a b c d: x=3
    settled
    every rule held
    """
  expect_log(script, log)
}

test "writes take the same places on a network that loses, repeats and reorders" with scenarios {
  script = """
    members a b c
    loss 30
    duplicate 50
    delay 1 40
    write a x
    send b s
    write c y
    wait 500
    """
  with_tool(() => {
    expect run_command("run --seed 5", input: script) == CommandResult {
      stdout: """
        a
              0 ms  view 1: a b c
             21 ms    from b: s
            118 ms    write 1.1 from a: x
            118 ms    write 1.2 from c: y

        b
              0 ms  view 1: a b c
              0 ms    from b: s
             73 ms    write 1.1 from a: x
             73 ms    write 1.2 from c: y

        c
              0 ms  view 1: a b c
             16 ms    from b: s
             68 ms    write 1.1 from a: x
             68 ms    write 1.2 from c: y

        settled at 500 ms
        every rule held

        """,
    }
  })
}

test "a send isn't held up by another sender's write, even one that's stuck" {
  steps: List<Step> = [
    :crash("cy"),
    :write("ann", "x"),
    :send("ann", "y"),
    :wait(20),
    :send("bob", "z"),
  ]
  expect stories(five[..3], steps, u64(each(0..10)))[..2]
    .all(story => story == "[ann bob cy] z 1.1:x y [ann bob]")
}

test "a write that's held through a flush has a place in the next view" {
  steps: List<Step> = [
    :network(:partition(["ann"])),
    :wait(500),
    :write("ann", "x"),
    :network(:heal),
  ]
  expect stories(five[..3], steps)[0] == "[ann bob cy] excluded [bob cy ann] 3.1:x"
}

// Members multicast in bursts, whose packets overtake each other, or else just one does.
test "on the usual network, every member delivers a write within 60 ms" (seed: u64) {
  set_time_limit(120s)
  var rng = random.stream(seed, 5), steps = List<Step>(), written_ms = Map<Text, Int>(), now = 0
  founders = five[..rng.between(2, 5)]
  senders = rng.sample(founders, rng.between(1, founders.size))
  for index in 0..rng.between(1, 150) {
    sender = rng.choice(senders) else panic("there's a sender")
    if rng.below(4) == 0 { steps.push(:send(sender, "hi")) }
    steps.push(:write(sender, "w{index}"))
    written_ms["w{index}"] = now
    ms = max(rng.between(-4, 3), 0)
    steps.push(:wait(u32(ms)))
    now += ms
  }

  outcome = simulation.run(Script { founders, steps }, seed)
  expect outcome.is_settled and Audit(outcome.histories).violations == []
  for history in outcome.histories {
    delays = history.entries.filter_map(entry => {
      :event(:delivered(delivery)) = entry.happening else return none
      entry.ms - try written_ms.get(delivery.text)
    })

    expect history.entries.all(entry => entry.ms <= outcome.ms)
    expect delays.size == written_ms.size and delays.all(ms => ms <= 60)
  }
}
