import random
import server/scenarios { CommandResult, run_command }
import ./agreement { Ballot }
import ./command { expect_log, with_tool }
import ./network { Delay, usual_delay }
import ./runs { five, stories }
import ./script { Script, Step }
import ./simulation { forge }
import ./view { View }

test "a paused member keeps the group from settling, until it has led a flush of its own" {
  var simulation = Simulation(five[..3], 1)
  forge(edit simulation, from: "ann", to: "bob", packet: :signal(1, :pause(Ballot { round: 1 })))
  expect simulation.hosts.map(host => host.fate()) == [:running, :paused, :running]
  expect not are_at_rest(simulation.hosts)

  // Nobody leads that ballot, and nobody has failed, but a pause can't be undone. bob's turn comes
  // after 500 ms.
  simulation.wait(700)
  expect are_at_rest(simulation.hosts) and simulation.hosts.all(host => host.node.view.number == 2)
}

// ann's view has as many members as there are running nodes, and neither node has noticed a thing.
test "nodes in different views aren't at rest" {
  var simulation = Simulation(five[..3], 1)
  simulation.perform(:crash("bob"))
  second = Frozen.of(View { number: 2, members: five[..2] })
  forge(edit simulation, from: "bob", to: "ann", packet: :install(second, :counts([0, 0, 0])))
  expect simulation.hosts.all(host => host.is_idle()) and not are_at_rest(simulation.hosts)
}

test "a partition at the very end of a script still takes effect" {
  steps: List<Step> = [:network(:partition(["ann"]))]
  expect stories(five[..3], steps)[1] == "[ann bob cy] [bob cy]"
  expect not simulation.run(Script { founders: five[..3], steps }, 1).is_settled
}

// bob's request to join is still on its way, and will have ann admit him.
test "a group isn't settled while a packet that will stop it is on its way" with scenarios {
  script = "members ann\njoin bob\nwait 25\ndelay 11000 11000\nwait 20\ncrash bob\ndelay 1 5"
  with_tool(() => {
    expect run_command("run --log", input: script)
      == CommandResult { stdout: "still not settled\nevery rule held\n" }
  })
}

test "a group isn't settled while even a harmless packet is on its way" with scenarios {
  script = "members ann bob\ndelay 11000 11000\nwait 20\ndelay 1 5\n"
  (ending, state) = each(("", "still not settled"), ("wait 12000", "settled"))
  expect_log(script + ending, "{state}\nevery rule held")
}

// A few faults in quick succession, which the script doesn't repair or wait for.
fn abrupt_steps(seed: u64) -> List<Step> {
  var rng = random.stream(seed, 4), steps: List<Step> = [:join("dee")]
  if rng.below(2) == 0 { steps.push(:wait(200)) }
  for _ in 0..rng.between(1, 4) {
    [one, other] = rng.sample(five[..4], 2) else panic("there are four nodes")
    ms = u32(rng.below(400))
    steps.push(:wait(u32(rng.below(100))))
    steps.push(match rng.below(7) {
      0 => :crash(one)
      1 => :send(one, "x")
      2 => :network(:partition([one]))
      3 => :network(:cut(one, other))
      4 => :network(:loss(100))
      5 => :network(:delay(Delay { low: ms, high: ms }))
      else => :network(:heal)
    })
  }

  steps
}

test "nothing more would have happened to a group that's called settled" (seed: u64) {
  set_time_limit(120s)
  steps = abrupt_steps(seed)
  outcome = simulation.run(Script { founders: five[..3], steps }, seed)
  if not outcome.is_settled { return }

  longer = simulation.run(
    Script { founders: five[..3], steps: steps + [:wait(u32(outcome.ms + 2000))] },
    seed,
  )
  expect longer.is_settled and longer.histories == outcome.histories
}

// For two ticks, packets take about as long as the group gets to settle. They may be for nodes that
// then crash, or that a flush leaves behind.
test "a group is settled only if its slowest packets arrive in time" (seed: u64) {
  set_time_limit(120s)
  var rng = random.stream(seed, 6)
  ms = u32(rng.between(9900, 10_400))
  last_wait = u32(rng.below(300))
  var steps: List<Step> = [:network(:delay(Delay { low: ms, high: ms })), :wait(20)]
  steps.push(:network(:delay(usual_delay)))
  steps.extend(match rng.below(5) {
    0 => five[..3].map(name => Step.crash(name))
    1 => [Step.crash("cy")]
    2 => [Step.join("dee")]
    3 => [Step.write("ann", "x")]
    else => []
  })

  outcome = simulation.run(Script { founders: five[..3], steps: steps + [:wait(last_wait)] }, seed)

  // The last slow packet left in the 10 ms before the last wait began.
  if ms <= last_wait + 10_000 { expect outcome.is_settled }
  if ms >= last_wait + 10_010 { expect not outcome.is_settled }
}
