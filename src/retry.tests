// Runs with --retry, in which a node that was left out multicasts its lost messages again.
import random
import server/scenarios { CommandResult, run_command }
import ./audit { Audit }
import ./chaos
import ./checks { check_recovery }
import ./command { expect_log, with_tool }
import ./history { Happening, Outcome }
import ./network { Delay }
import ./node { Place }
import ./runs { doubts_at_end, five, happenings_in, stories }
import ./script { Script, Step, Trap }
import ./simulation

test "a retried write takes its place in the view that it's multicast in again" with scenarios {
  script = """
    members ann bob cy
    partition ann
    write ann x=1
    write bob x=2
    wait 1000
    heal
    """
  log = """
    1.1 from bob, at bob cy: x=2
    3.1 from ann, at ann bob cy: x=1
    settled
    every rule held
    """
  expect_log(script, log, " --retry")
}

test "retried messages keep their order and kind, and go ahead of held ones" with scenarios {
  script = """
    members ann bob cy
    partition ann
    write ann x=1
    send ann hello
    write ann x=1
    write ann x=2
    wait 1000
    write ann x=3
    heal
    """
  log = """
    3.1 from ann, at ann bob cy: x=1
    3.2 from ann, at ann bob cy: x=1
    3.3 from ann, at ann bob cy: x=2
    3.4 from ann, at ann bob cy: x=3
    settled
    every rule held
    """
  expect_log(script, log, " --retry")
}

test "a node retries each time that it's left out" with scenarios {
  script = """
    members ann bob cy
    partition ann
    write ann x=1
    wait 1000
    heal
    wait 1000
    partition ann
    write ann x=2
    wait 1000
    heal
    """
  log = """
    3.1 from ann, at ann bob cy: x=1
    5.1 from ann, at ann bob cy: x=2
    settled
    every rule held
    """
  expect_log(script, log, " --retry")
}

test "a crash during a multicast springs on a retried message" with scenarios {
  script = """
    members ann bob cy
    partition ann
    write ann x=1
    write ann x=2
    wait 1000
    crash ann during multicast reaching bob
    heal
    """
  log = """
    3.1 from ann, at bob cy: x=1
    ann in doubt: x=1
    ann never sent: x=2
    settled
    every rule held
    """
  expect_log(script, log, " --retry")
}

test "a node that crashes first, or never learns that it's left out, retries nothing"
    with scenarios {
  script = """
    members ann bob cy dee eve
    partition ann bob
    write ann x=1
    write bob x=2
    crash bob
    write cy x=3
    wait 1000
    write ann x=4
    """
  log = """
    1.1 from cy, at cy dee eve: x=3
    ann in doubt: x=1
    ann never sent: x=4
    bob in doubt: x=2
    still not settled
    every rule held
    """
  expect_log(script, log, " --retry")
}

test "a write that the group has isn't retried, but what follows it is" with scenarios {
  script = """
    members ann bob cy
    write ann x=1
    partition ann
    write ann x=2
    wait 1000
    heal
    """
  log = """
    1.1 from ann, at bob cy: x=1
    3.1 from ann, at ann bob cy: x=2
    ann in doubt: x=1
    settled
    every rule held
    """
  expect_log(script, log, " --retry")
}

test "the transcript says what is being retried, which may still be never sent" with scenarios {
  script = """
    members ann bob cy
    delay 2 2
    partition ann
    write ann x=1
    send ann hello
    wait 1000
    write ann x=2
    heal
    cut bob ann
    """
  with_tool(() => {
    expect run_command("run --retry", input: script) == CommandResult {
      stdout: """
        ann
              0 ms  view 1: ann bob cy
           1006 ms  excluded, as the group has gone on to view 2
           1006 ms    retrying: x=1
           1006 ms    retrying: hello
            at end  waiting to join
            at end  never sent: x=1
            at end  never sent: hello
            at end  never sent: x=2

        bob
              0 ms  view 1: ann bob cy
             98 ms    paused
            106 ms  view 2: bob cy

        cy
              0 ms  view 1: ann bob cy
            100 ms    paused
            108 ms  view 2: bob cy

        view 1 to 2: bob cy passed on with 0 messages
        still not settled at 11000 ms
        every rule held

        """,
    }
  })
}

// ann is left out with a write in doubt, and cut off again as soon as she has multicast it anew.
test "a retried message can fall into doubt again, and is treated the same way" {
  does_it_arrive = each(false, true)
  var steps: List<Step> = [
    :network(:delay(Delay { low: 2, high: 2 })),
    :network(:partition(["ann"])),
    :write("ann", "x"),
    :wait(500),
    :network(:heal),
  ]
  ann = simulation.run(Script { founders: five[..3], steps }, 1, retries: true).histories[0]
  retry = ann.entries.last_where(entry => entry.happening is :sent(_)) else panic("no retry")
  steps.push(:wait(u32(retry.ms - 501 + Int(does_it_arrive))))
  steps.extend([:network(:partition(["ann"])), :wait(500), :network(:heal)])
  expect stories(five[..3], steps, retries: true)[..2]
    == if does_it_arrive {
      [
        "[ann bob cy] excluded x! [bob cy ann] excluded x? [bob cy ann]",
        "[ann bob cy] [bob cy] [bob cy ann] 3.1:x [bob cy] [bob cy ann]",
      ]
    } else {
      [
        "[ann bob cy] excluded x! [bob cy ann] excluded x! [bob cy ann] 5.1:x",
        "[ann bob cy] [bob cy] [bob cy ann] [bob cy] [bob cy ann] 5.1:x",
      ]
    }
}

test "a node learns what to retry even from a group in which it knows nobody" {
  var steps: List<Step> = [:write("cy", "x"), :network(:partition(["cy"])), :write("cy", "y")]
  steps.push(:wait(300))
  for name in ["dee", "eve", "fay"] { steps.push(:join(name)) }
  steps.extend([:wait(500), :crash("ann"), :crash("bob"), :wait(500), :network(:heal)])
  cy = stories(five[..3], steps, u64(each(0..5)), retries: true)[2]
  expect cy.starts_with("[ann bob cy] excluded x? y! [") and cy.ends_with(".1:y")
}

// ann knows that everyone has "w", but it waits for eve's "e" to be finished, and only ann doesn't
// hear when that is. Then "s" reaches only bob.
test "a send that only a left-out member delivered isn't retried, as he'd get it twice" {
  steps: List<Step> = [
    :network(:delay(Delay { low: 1, high: 1 })),
    :network(:cut("cy", "eve")),
    :send("eve", "e"),
    :write("ann", "w"),
    :wait(20),
    :network(:heal),
    :network(:cut("eve", "ann")),
    :wait(40),
    :network(:partition(["ann", "bob"])),
    :send("ann", "s"),
    :write("ann", "x"),
    :wait(500),
    :network(:heal),
  ]
  all = stories(five, steps, retries: true)
  expect all[0].starts_with("[ann bob cy dee eve] e excluded w? s? x! [")
  expect all[1].starts_with("[ann bob cy dee eve] e 1.1:w s excluded [")
    and all[1].ends_with(".1:x")
}

test "a node that crashes as it rejoins has never sent what it was retrying" {
  steps: List<Step> = [
    :network(:partition(["ann"])),
    :write("ann", "x"),
    :crash_during("ann", Trap { phase: :install }),
    :wait(500),
    :network(:heal),
  ]
  ann = simulation.run(Script { founders: five[..3], steps }, 1, retries: true).histories[0]
  expect ann.fate == :crashed and doubts_at_end(ann).is_empty() and ann.unsent == ["x"]
}

// Expects that no node delivers a message twice, and that no write has two places.
// No two of the script's messages have the same text, so this can follow one from view to view
// without the audit. `check_recovery` sees to it that none vanishes, and that they go out in order.
fn run_with_retries(script: Script, seed: u64) -> Outcome {
  outcome = check_recovery(script, seed, retries: true).outcome
  var places = Map<Text, Place?>()
  for history in outcome.histories {
    var seen = Set<Text>()
    for entry in history.entries {
      :event(:delivered(delivery)) = entry.happening else continue
      expect not seen.has(delivery.text)
      expect places.get_or_insert(delivery.text, delivery.place) == delivery.place
      seen.add(delivery.text)
    }
  }

  outcome
}

fn add_traffic(edit steps: List<Step>, edit rng: random.Rng, count: Size) {
  for _ in 0..count {
    sender = five[rng.below(5)]
    text = "m{steps.size}"
    steps.push(if rng.below(2) == 0 { :send(sender, text) } else { :write(sender, text) })
    steps.push(:wait(u32(rng.below(5))))
  }
}

// Up to two of five busy members are cut off, twice. A link to one may fail first, the group may
// move on further without them, and the second partition may fall as they rejoin.
fn busy_script(seed: u64) -> Script {
  var rng = random.stream(seed, 7), steps = List<Step>()
  minority = rng.sample(five, rng.between(1, 2))
  for round in 0..2 {
    add_traffic(edit steps, edit rng, 8)
    if rng.below(2) == 0 { steps.push(:network(:cut(five[rng.below(5)], minority[0]))) }
    add_traffic(edit steps, edit rng, rng.below(16))
    steps.push(:network(:partition(minority)))
    add_traffic(edit steps, edit rng, 16)
    steps.push(:wait(200))
    if rng.below(2) == 0 { steps.push(:join("n{round}")) }
    steps.extend([:wait(200), :network(:heal), :wait(u32(rng.below(60)))])
  }

  Script { founders: five, steps }
}

// Each message that stays in doubt was delivered somewhere, unless it's a send of a node that
// wasn't the only one to be left out of its view.
fn check_doubts(outcome: Outcome) {
  views = Audit(outcome.histories).views
  for history in outcome.histories {
    var number = 0
    for entry in history.entries {
      if entry.happening is :event(:installed(view)) { number = view.number }
      :in_doubt(text, _) = entry.happening else continue
      stays = views[number]
      if stays.any(stay => stay.delivered.any((_, all) => all.any(it => it.text == text))) {
        continue
      }

      expect stays.any(stay => stay.sent.any(it => it.text == text and it.kind is :send))
      expect stays[0].view.members.count(name => not views[number + 1][0].view.has(name)) > 1
    }
  }
}

test "busy members that are cut off retry what was lost, and nothing is delivered twice" (
  seed: u64,
) {
  set_time_limit(120s)
  outcome = run_with_retries(busy_script(seed), seed)
  expect outcome.is_settled
  check_doubts(outcome)
}

test "busy members that are cut off retry many messages, and leave some in doubt" {
  set_time_limit(120s)
  var happenings = List<Happening>()
  for seed in 0..20 {
    happenings.extend(happenings_in(run_with_retries(busy_script(u64(seed)), u64(seed))))
  }

  expect happenings.count(it => it is :retrying(_)) > 50
  expect happenings.count(it => it is :in_doubt(_, :exclusion)) > 10
}

test "retries keep the rules through crashes and a bad network" (seed: u64) {
  set_time_limit(120s)
  _ = run_with_retries(chaos.with_writes(chaos.script(seed, 5, 8), seed), seed)
}
