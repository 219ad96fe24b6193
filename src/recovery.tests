// Rule 7 in NOTES.md, which says when the group has to get going again. These scripts push it
// to the edge of that rule, and `check_recovery` judges each run.
import random
import server/scenarios { CommandResult, run_command }
import ./audit { Audit }
import ./chaos
import ./checks { Excuse, check_recovery }
import ./command { with_tool }
import ./network { Delay }
import ./runs { five, numbered }
import ./script { Phase, Script, Step, Trap }
import ./view { Name }

fn stuck_for(founders: [Name], steps: [Step]) -> Excuse? {
  check_recovery(Script { founders, steps }, 1).excuse
}

test "a view of two is stuck without either member" {
  expect stuck_for(["ann", "bob"], [:crash(each("ann", "bob"))]) == :no_majority
}

test "a view that no running node has installed is no help" {
  steps: List<Step> = [:join("cy"), :crash_during("ann", Trap { phase: :install }), :wait(200)]
  expect stuck_for(["ann", "bob"], steps) == :no_majority
}

// cy reports at 33 ms, but never gets ann's proposal. ann and bob crash once they've agreed on it,
// and tell only a newcomer. Most of the new view is running, if cy can get into it.
test "a survivor is stuck only if a message of the closing set died with the others" {
  does_cy_get_it = each(false, true)
  var steps: List<Step> = [:network(:delay(Delay { low: 1, high: 1 })), :join("dee"), :join("eve")]
  if not does_cy_get_it { steps.push(:network(:cut("bob", "cy"))) }
  steps.extend([
    :send("bob", "x"),
    :crash_during("ann", Trap { phase: :install, reaching: ["dee"] }),
    :crash_during("bob", Trap { phase: :accept, reaching: ["ann"] }),
    :wait(33),
    :network(:cut("ann", "cy")),
    :wait(10),
    :network(:heal),
  ])
  expect stuck_for(["ann", "bob", "cy"], steps)
    == if does_cy_get_it { none } else { :closing_set_lost }
}

// Again cy reports but never gets the proposal, and lacks bob's "x". All who accept it crash. eve
// has delivered "x", and is left out with a message that nobody else has.
fn only_eve_has_the_closing_set(last: Step) -> List<Step> {
  var steps: List<Step> = [
    :network(:delay(Delay { low: 1, high: 1 })),
    :network(:cut("bob", "cy")),
    :send("bob", "x"),
    :crash_during("ann", Trap { phase: :install, reaching: ["fay"] }),
    :network(:cut("ann", "eve")),
  ]
  for name in ["bob", "dee"] {
    steps.push(:crash_during(name, Trap { phase: :accept, reaching: ["ann"] }))
  }

  for name in ["ann", "bob", "cy", "dee"] { steps.push(:network(:cut("eve", name))) }
  steps.extend([last, :join("fay"), :join("gus"), :join("hal")])
  steps + [:wait(60), :network(:cut("ann", "cy")), :wait(60), :network(:heal)]
}

test "a write that's in doubt doesn't keep its sender from passing on the closing set" {
  steps = only_eve_has_the_closing_set(:write("eve", "y"))
  run = check_recovery(Script { founders: five, steps }, 1)
  expect run.excuse is none
  expect run.outcome.histories[4].entries.any(it => it.happening == :in_doubt("y", :exclusion))
}

test "a delivered send that the closing set lacks doesn't keep its sender from passing the set on" {
  steps = only_eve_has_the_closing_set(:send("eve", "y"))
  expect stuck_for(five, steps) is none
}

test "a member that has delivered more than the closing set gets the group going" with scenarios {
  script = """
    members ann bob cy dee eve
    delay 1 1
    cut bob cy
    send bob x
    cut ann eve
    cut eve ann
    cut eve bob
    cut eve cy
    cut eve dee
    send eve y
    join fay
    join gus
    join hal
    crash ann during install reaching fay
    crash bob during accept reaching ann
    crash dee during accept reaching ann
    wait 60
    cut ann cy
    wait 60
    heal
    wait 2000
    write cy z
    """
  with_tool(() => {
    expect run_command("run --log", input: script) == CommandResult {
      stdout: "4.1 from cy, at cy eve fay gus hal: z\nsettled\nevery rule held\n",
    }
  })
}

// Unlike the scripts of `chaos`, these crash any number of nodes, and pack their faults into the
// few milliseconds in which a small group admits newcomers.
fn harsh_script(seed: u64) -> Script {
  var rng = random.stream(seed, 3)
  var steps: List<Step> = [:network(:delay(Delay { low: 1, high: 2 }))]
  founders = numbered("f", rng.between(1, 4))
  newcomers = numbered("n", rng.between(1, 4))
  names = founders + newcomers
  for name in newcomers { steps.push(:join(name)) }
  for seat, name in founders {
    phase = if seat == 0 and rng.below(4) > 0 { :install } else { rng.choice(Phase.all) else never }
    reaching = names.filter(_ => rng.below(2) == 0)
    if seat == 0 or rng.below(3) == 0 { steps.push(:crash_during(name, Trap { phase, reaching })) }
  }

  steps.push(:wait(25))
  for index in 0..16 {
    [from, to] = rng.sample(names, 2) else panic("there's a founder and a newcomer")
    steps.push(match rng.below(24) {
      0 => :crash(from)
      1..=7 => :network(:cut(from, to))
      8..=9 => :network(:heal)
      else => :send(from, "m{index}")
    })

    steps.push(:wait(u32(rng.below(3))))
  }

  Script { founders, steps: steps + [:wait(u32(rng.below(300))), :network(:heal)] }
}

test "a group that's hit as it grows is stuck only with an excuse" (seed: u64) {
  set_time_limit(120s)
  _ = check_recovery(harsh_script(seed), seed)
}

test "a group that's hit as it grows, with writes on their way, is stuck only with an excuse" (
  seed: u64,
) {
  set_time_limit(120s)
  _ = check_recovery(chaos.with_writes(harsh_script(seed), seed), seed)
}

test "many groups that are hit as they grow get going again, and many are stuck" {
  set_time_limit(120s)
  var settled = 0
  for seed in 0..200 {
    settled += Int(check_recovery(harsh_script(u64(seed)), u64(seed)).outcome.is_settled)
  }

  expect 60 < settled < 140
}

type SoundDelay = u32 where it <= 80

// Up to two of five members crash, at any point, and up to two nodes join. No packet is lost.
fn slow_script(seed: u64, high: SoundDelay) -> Script {
  var rng = random.stream(seed, 4)
  founders = numbered("f", 5)
  low = if rng.below(2) == 0 { high } else { u32(rng.between(0, high)) }
  var steps: List<Step> = [:network(:delay(Delay { low, high }))]
  for index, name in rng.sample(founders, 2) {
    if rng.below(2) == 0 { steps.push(:join("n{index}")) }
    phase = rng.choice(Phase.all[1..]) else never
    trap = Trap { phase, reaching: founders.filter(_ => rng.below(2) == 0) }
    steps.push(:wait(u32(rng.below(600))))
    steps.push(if rng.below(2) == 0 { :crash(name) } else { :crash_during(name, trap) })
  }

  Script { founders, steps }
}

test "on a sound network, however slow, only a crash costs a member its place" (
  seed: u64,
  high: SoundDelay,
) {
  set_time_limit(120s)
  outcome = check_recovery(slow_script(seed, high), seed).outcome
  expect outcome.is_settled
  for history in outcome.histories {
    expect not history.entries.any(entry => entry.happening is :event(:excluded(_, _)))
  }
}

test "a node that has gone is only admitted if it was proposed while it was still heard" (
  seed: u64,
) {
  set_time_limit(120s)
  var rng = random.stream(seed, 5)
  founders = numbered("f", rng.between(2, 5))
  joiners = numbered("n", rng.between(1, 5))

  // The joiners go away at about the time of their flush, and a fault holds that up.
  gone_ms = rng.between(20, 50)
  var steps = joiners.map(name => Step.join(name)) + [:wait(u32(gone_ms))]
  is_crash = rng.below(2) == 0
  leaving =
    joiners.map(name => if is_crash { Step.crash(name) } else { :network(:partition([name])) })
  steps.extend(leaving)
  for name in founders {
    if rng.below(3) > 0 { steps.push(:network(:partition([name]))) }
  }

  steps.extend([:wait(u32(rng.between(200, 1000))), :network(:heal)])
  steps.extend(leaving)
  steps.push(:wait(1000))
  steps.extend(joiners.map(name => Step.crash(name)))
  outcome = check_recovery(Script { founders, steps }, seed).outcome

  // A leader accepts its own proposal at once. A last knock takes 5 ms, and the timeout is 100.
  views = Audit(outcome.histories).views
  if views[1].any(stay => stay.accepted_ms.any((_, ms) => ms <= gone_ms + 105)) { return }
  expect views.all((_, stays) => stays[0].view.members.all(name => founders.has(name)))
  expect outcome.is_settled
}
