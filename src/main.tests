// The command itself: what it prints, its options and its exit codes.
import system { FakeStdout }
import server/scenarios { CommandResult, run_command, start_command, write_file }
import ./command { with_tool }
import ./history { Entry, History }
import ./view { View }

test "run prints each member's deliveries view by view" with scenarios {
  script = """
    members ann bob cy
    delay 2 2
    crash ann during multicast reaching cy
    send ann bye
    wait 200
    join dee
    wait 100
    send bob hi
    """
  with_tool(() => {
    expect run_command("run", input: script) == CommandResult {
      stdout: """
        ann
              0 ms  view 1: ann bob cy
              0 ms    from ann: bye
              0 ms  crashed during multicast

        bob
              0 ms  view 1: ann bob cy
             98 ms    paused
            106 ms    from ann, in the flush: bye
            106 ms  view 2: bob cy
            238 ms    paused
            246 ms  view 3: bob cy dee
            300 ms    from bob: hi

        cy
              0 ms  view 1: ann bob cy
              2 ms    from ann: bye
            100 ms    paused
            108 ms  view 2: bob cy
            240 ms    paused
            248 ms  view 3: bob cy dee
            302 ms    from bob: hi

        dee
            248 ms  view 3: bob cy dee
            302 ms    from bob: hi

        view 1 to 2: bob cy passed on with 1 message
        view 2 to 3: bob cy passed on with 0 messages
        settled at 320 ms
        every rule held

        """,
    }
  })
}

test "run says why a group is stuck, and what was never sent" with scenarios {
  script = "members ann bob\ncrash ann during install\ncrash bob\njoin cy\nwait 200\nsend ann hi"
  with_tool(() => {
    expect run_command("run", input: script) == CommandResult {
      stdout: """
        ann
              0 ms  view 1: ann bob
            at end  can't hear a majority of its view
            at end  never reached install, so it didn't crash
            at end  never sent: hi

        bob
              0 ms  view 1: ann bob
              0 ms  crashed

        cy
            at end  waiting to join

        still not settled at 10200 ms
        every rule held

        """,
    }
  })
}

test "a generated script runs, and the seed fixes the outcome" with scenarios {
  with_tool(() => {
    script = run_command("generate --seed 3 --members 4 --incidents 5").stdout
    expect script.starts_with("members ann bob cy dee\n")

    first = run_command("run --seed 8", input: script)
    expect first.exit_code == 0 and first.stdout.ends_with("every rule held\n")
    expect run_command("run --seed 8", input: script) == first
    expect run_command("run --seed 9", input: script) != first
  })
}

test "a seed fixes the generated script, and which of its sends become writes" with scenarios {
  plain = """
    members ann bob cy
    send ann m1
    wait 4
    send bob m2
    wait 126
    send cy m3
    wait 1
    heal
    wait 600
    crash cy
    send ann m4
    wait 3
    send bob m5
    wait 1
    send bob m6
    wait 113
    send ann m7
    wait 54
    join dee
    send dee m8
    wait 116
    send bob m9
    wait 5
    send bob m10
    wait 4
    heal
    loss 0
    delay 1 5

    """
  var mixed = copy plain
  for message in ["bob m2", "bob m5", "bob m6", "ann m7", "bob m9"] {
    mixed = mixed.replace("send {message}\n", "write {message}\n")
  }

  with_tool(() => {
    command = "generate --seed 7 --members 3 --incidents 2"
    expect run_command(command) == CommandResult { stdout: plain }
    expect run_command("{command} --writes") == CommandResult { stdout: mixed }
  })
}

// An outcome in which ann installs this view, and nothing else happens.
fn lone_install(number: Size) -> Outcome {
  entry = Entry { ms: 0, happening: :event(:installed(View { number, members: ["ann"] })) }
  Outcome { histories: [History { name: "ann", entries: [entry] }], ms: 0, is_settled: true }
}

test "a broken rule exits with 1, after the transcript" with Stdout = FakeStdout() {
  expect report(lone_install(1)) == 0 and Stdout.out.ends_with("every rule held\n")
  expect report(lone_install(2)) == 1 and Stdout.out.contains("BROKEN in view 2")
}

test "a broken rule exits with 1, after the log" with Stdout = FakeStdout() {
  expect report(lone_install(2), is_log: true) == 1
  expect Stdout.out
    == "settled\nBROKEN in view 2: ann installed a view without a majority of the last one\n"
}

test "bad input exits with 2" with scenarios {
  with_tool(() => {
    expect run_command("run x")
      == CommandResult { exit_code: 2, stderr: "flush: \"x\": no such file or folder\n" }
    expect run_command("run", input: "members ann\ncrash bob")
      == CommandResult { exit_code: 2, stderr: "flush: line 2: nobody is named bob yet\n" }
    expect run_command("run", input: "members ann bob\nwrite ann x=1\nwrite bob\n")
      == CommandResult { exit_code: 2, stderr: "flush: line 3: expected: write NAME TEXT\n" }

    nobody = run_command("generate --members 0")
    expect nobody.exit_code == 2 and nobody.stdout == "" and nobody.stderr.contains("--members")
  })
}

test "the complaint about an unknown step lists the steps, with write last" with scenarios {
  steps = "send, wait, join, crash, partition, cut, heal, loss, duplicate, delay, write"
  with_tool(() => {
    expect run_command("run", input: "members a b\nwait 5\nshout a hi\n") == CommandResult {
      exit_code: 2,
      stderr: "flush: line 3: shout isn't a step. The steps are {steps}\n",
    }
  })
}

test "a reader that goes away ends the tool with 141" with scenarios {
  with_tool(() => {
    write_file("alone", "members ann\nsend ann hi\n")
    process = start_command("run alone")
    process.close_output()
    expect process.wait_for_exit(1m) == 141
  })
}

const examples = embed "../examples/"

test "the examples settle, and keep the rules" with scenarios {
  with_tool(() => {
    for (_, script) in examples {
      write_file("script", script)
      output = run_command("run script").stdout
      expect output.contains("\nsettled at") and output.ends_with("every rule held\n")
    }
  })
}

const readme: Str = embed "../README.md"
const first_script: Str = embed "../examples/crash.txt"

test "README.md shows its first script, and all that it prints" with scenarios {
  with_tool(() => {
    output = run_command("run", input: first_script).stdout
    for block in [first_script, output] { expect readme.contains("```\n{block}```\n") }
  })
}

test "with --writes, a generated script differs only in half of its sends" with scenarios {
  with_tool(() => {
    for options in [
      "",
      " --seed 3 --members 4 --incidents 30",
      " --incidents 1",
      " --incidents 0",
    ] {
      plain = run_command("generate{options}").stdout
      mixed = run_command("generate --writes{options}").stdout
      expect mixed.replace("\nwrite ", "\nsend ") == plain
      expect mixed.count("\nwrite ") == plain.count("\nsend ").ceil_div(2)
    }
  })
}
