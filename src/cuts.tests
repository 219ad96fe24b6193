// What the group does about links that stay cut, on a network that's otherwise sound.
import random
import server/scenarios { CommandResult, run_command }
import ./audit { Audit, Stay }
import ./checks { check_recovery }
import ./command { expect_log, with_tool }
import ./history { Outcome }
import ./network { Delay }
import ./runs { five, numbered, stories }
import ./script { Script, Step }
import ./simulation
import ./view { Name }

test "members that can't talk to each other don't stay in a view, or keep trading places" {
  steps: List<Step> = [:network(:cut("bob", "cy")), :wait(5000)]
  expect stories(five[..3], steps, u64(each(0..10)))[0].count("[") == 2
}

test "a write that a cut link holds up is delivered in the flush that leaves out an end"
    with scenarios {
  script = """
    members a b c
    delay 2 2
    cut b c
    write b x
    wait 1000
    write c y
    """
  with_tool(() => {
    expect run_command("run", input: script) == CommandResult {
      stdout: """
        a
              0 ms  view 1: a b c
            302 ms    paused
            310 ms    write 1.1 from b, in the flush: x
            310 ms  view 2: a b

        b
              0 ms  view 1: a b c
            304 ms    paused
            312 ms    write 1.1 from b, in the flush: x
            312 ms  view 2: a b

        c
              0 ms  view 1: a b c
            304 ms    paused
            312 ms  excluded, as the group has gone on to view 2
            at end  waiting to join
            at end  never sent: y

        view 1 to 2: a b passed on with 1 message
        still not settled at 11000 ms
        every rule held

        """,
    }
  })
}

const three_bad_links = "members a b c d e f\ncut c a\ncut d a\ncut a e\nwait 5000\n"

test "a member with three bad links is left out until they're mended" with scenarios {
  set_time_limit(120s)
  (ending, log) = each(
    ("write a x", "a never sent: x\nstill not settled"),
    ("write b x", "2.1 from b, at b c d e f: x\nstill not settled"),
    ("crash a\ncrash b\ncrash c", "settled"),
    ("write a x\nheal", "3.1 from a, at a b c d e f: x\nsettled"),
  )
  expect_log(three_bad_links + ending, "{log}\nevery rule held")
}

// Half of the founders crash after a second, so only a view without one of the two can go on.
test "a link that's cut between the last two of fifty members is soon got round" with scenarios {
  set_time_limit(120s)
  var script = "members {List.filled_by(50, seat => "n{seat + 1}").join(" ")}\n"
  script.add("cut n49 n50\nwait 1000\n")
  for number in 26..=50 { script.add("crash n{number}\n") }
  with_tool(() => {
    expect run_command("run --log", input: script)
      == CommandResult { stdout: "settled\nevery rule held\n" }
  })
}

test "bad links that no majority is free of pause nobody, and a heal costs nobody a place" {
  var steps: List<Step> = [:network(:cut("n1", "n3")), :network(:cut("n1", "n2"))]
  steps.extend([:network(:cut("n2", "n3")), :wait(2000), :network(:heal)])
  outcome = simulation.run(Script { founders: numbered("n", 4), steps }, u64(each(0..10)))
  expect outcome.is_settled and outcome.histories.all(history => history.entries.size == 1)
}

test "one member's links that are cut one by one can leave a view of two stuck until a heal" {
  founders = numbered("n", 3)
  steps: List<Step> = [:network(:cut("n1", "n0")), :wait(500), :network(:cut("n0", "n2"))]
  stuck = simulation.run(Script { founders, steps }, 1)
  expect not stuck.is_settled and last_install(stuck).view.members == ["n0", "n2"]

  healed = Script { founders, steps: steps + [:wait(5000), :network(:heal)] }
  expect check_recovery(healed, 1).outcome.is_settled
}

test "a view that cut links have shrunk to two, and then split, sends nothing more" with scenarios {
  script = "members a b c\ncut b a\nwait 500\ncut a c\nwait 500\nwrite a x\n"
  expect_log(script, "a never sent: x\nstill not settled\nevery rule held")
}

data Cut { from: Name, to: Name }

// Cuts the link between two nodes in one direction, the other or both.
fn cuts_between(edit rng: random.Rng, a: Name, b: Name) -> List<Cut> {
  both: List<Cut> = [Cut { from: a, to: b }, Cut { from: b, to: a }]
  if rng.below(5) == 0 { both } else { rng.sample(both, 1) }
}

// Makes the cuts all at once or one by one, on a quick network or a slow one. One node may be busy
// sending, so that it's still heard by some that it can't hear.
fn cutting(edit rng: random.Rng, nodes: [Name], cuts: [Cut], longest_gap: Size) -> List<Step> {
  var steps = List<Step>()
  if rng.below(2) == 0 {
    high = u32(rng.between(0, 80))
    steps.push(:network(:delay(Delay { low: high / u32(rng.between(1, 3)), high })))
  }

  for cut in cuts {
    steps.extend([:network(:cut(cut.from, cut.to)), :wait(u32(rng.between(0, longest_gap)))])
  }

  if rng.below(3) == 0 and rng.choice(nodes) is some(sender) {
    for _ in 0..20 { steps.extend([:send(sender, "busy"), :wait(50)]) }
  }

  steps
}

// Returns the stay that began the last view that anyone installed.
fn last_install(outcome: Outcome) -> Stay {
  audit = Audit(outcome.histories)
  expect audit.violations == []
  audit.views[audit.views.size].min_by(stay => stay.installed_ms) else never
}

// The earliest seat has the most bad links, since it's the first to try to lead. Some of the nodes
// may be newcomers.
test "whatever links stay cut, the views stop changing, and a heal mends the group" (seed: u64) {
  set_time_limit(120s)
  var rng = random.stream(seed, 7), cuts = List<Cut>()
  nodes = numbered("n", rng.between(3, 7))
  percent = rng.sample([0, 10, 20, 40], 1)[0]
  for seat, a in nodes {
    for b in nodes[seat + 1..] {
      if rng.below(100) < if seat == 0 { 60 } else { percent } {
        cuts.extend(cuts_between(edit rng, a, b))
      }
    }
  }

  founders = nodes[..if rng.below(3) == 0 { rng.between(1, nodes.size) } else { nodes.size }]
  joins = nodes[founders.size..].map(name => Step.join(name))
  longest_gap = if rng.below(4) == 0 { 200 } else { 0 }
  steps = joins + cutting(edit rng, nodes, cuts, longest_gap) + [:wait(5000)]
  outcome = simulation.run(Script { founders, steps }, seed)
  expect outcome.is_settled or last_install(outcome).installed_ms < outcome.ms - 5000
  expect check_recovery(
    Script { founders, steps: steps + [:network(:heal)] },
    seed,
  ).outcome.is_settled
}

test "if one member is at an end of every cut link, the group goes on without them" (seed: u64) {
  set_time_limit(120s)
  var rng = random.stream(seed, 8), cuts = List<Cut>()
  founders = numbered("n", rng.between(3, 7))
  hub = founders[if rng.below(2) == 0 { 0 } else { rng.below(founders.size) }]
  for other in rng.sample(founders.filter(it => it != hub), rng.between(1, founders.size - 1)) {
    cuts.extend(cuts_between(edit rng, hub, other))
  }

  longest_gap = if rng.below(4) == 0 { 200 } else { 0 }
  var steps = cutting(edit rng, founders, cuts, longest_gap) + [:wait(5000)]
  for name in founders { steps.push(:write(name, "last")) }
  outcome = simulation.run(Script { founders, steps }, seed)
  view = last_install(outcome).view
  if cuts.any(cut => view.has(cut.from) and view.has(cut.to)) {
    // Earlier cuts have shrunk the view to two, so the rest of it aren't a majority.
    expect longest_gap > 0 and view.members.size == 2
    return
  }

  // Each member has delivered a write from each, with no flush to help.
  stays = Audit(outcome.histories).views[view.number]
  expect stays.size == view.members.size
  for stay in stays { expect stay.writes.size == view.members.size }

  // Nobody else has lost a place.
  for name in founders {
    expect view.has(name) or cuts.any(cut => cut.from == name or cut.to == name)
  }
}

// The ends may be busy sending, and the view may be one that has only just been installed.
test "a view without one end of a cut link is installed within a second" (seed: u64) {
  set_time_limit(120s)
  var rng = random.stream(seed, 9)
  nodes = numbered("n", rng.between(3, 16))
  [a, b] = rng.sample(nodes, 2) else panic("there are three nodes")
  founders = if rng.below(2) == 0 { nodes } else { nodes[..nodes.size - 1] }
  cut_ms = rng.between(60, 300)
  var steps = nodes[founders.size..].map(name => Step.join(name)) + [:wait(u32(cut_ms))]
  for cut in cuts_between(edit rng, a, b) { steps.push(:network(:cut(cut.from, cut.to))) }
  senders = [a, b].filter(_ => rng.below(3) == 0)
  for _ in 0..20 {
    steps.extend(senders.map(name => Step.write(name, "busy")) + [:wait(50)])
  }

  // Whatever hasn't happened by then never does.
  for name in nodes { steps.push(:crash(name)) }
  outcome = simulation.run(Script { founders, steps }, seed)
  view = last_install(outcome).view
  expect view.members.size == nodes.size - 1 and view.has(a) != view.has(b)
  expect Audit(outcome.histories).views[view.number].size == view.members.size
}
