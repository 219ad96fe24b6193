// Rule 7 in NOTES.md, which says when the group has to get going again. It's worked out from the
// histories alone.
import random
import ./audit { Audit, Stay, deciding_ballot }
import ./chaos
import ./history { History, Outcome }
import ./message { Message }
import ./network { Delay }
import ./script { Phase, Script, Step, Trap }
import ./simulation
import ./view { Name }

pub type Excuse = no_majority | closing_set_lost

fn is_most(some_members: [Name], members: [Name]) -> Bool { 2 * some_members.size > members.size }

// Returns why the group needn't be running at the end of a script that leaves the network sound.
pub fn excuse(outcome: Outcome, audit: Audit) -> Excuse? {
  running =
    outcome.histories.filter(history => history.fate != :crashed).map(history => history.name)
  reached = audit.views.keys().filter(number => audit.views[number].any(it => running.has(it.name)))
  current = reached.max() else return if running.is_empty() { none } else { :no_majority }
  for number in current..=audit.views.size {
    members = audit.views[number][0].view.members
    if not is_most(members.filter(name => running.has(name)), members) { return :no_majority }
  }

  before = audit.views.get(current - 1) else return none
  if before.any(stay => running.has(stay.name) and has_closing_set(stay, before)) { return none }

  stays = audit.views[current]
  able = stays[0].view.members.filter(name => {
    running.has(name) and (stays.any(stay => stay.name == name) or not before[0].view.has(name))
  })

  if is_most(able, stays[0].view.members) { none } else { :closing_set_lost }
}

// Every ballot from the deciding one on has the same ending.
fn has_closing_set(stay: Stay, peers: [Stay]) -> Bool {
  deciding = deciding_ballot(peers, Int.max_value()) else panic("the view has ended")
  stay.accepted_ms.any((ballot, _) => ballot >= deciding)
    or peers.any(peer => peer.passes_on and has_delivered_all(stay, peer))
}

fn has_delivered_all(stay: Stay, peer: Stay) -> Bool {
  peer.delivered.all((sender, messages) => {
    (stay.delivered.get(sender) else []).first_items(messages.size) == messages
  })
}

// Runs a script that leaves the network sound, and returns its excuse if the group is stuck.
pub fn check_recovery(script: Script, seed: u64, retries: Bool = false) -> (Outcome, Excuse?) {
  outcome = simulation.run(script, seed, retries)
  audit = Audit(outcome.histories)
  reason = excuse(outcome, audit)
  expect audit.violations == []
  expect outcome.is_settled == (reason is none)
  if outcome.is_settled { check_settled(outcome, audit) }
  for history in outcome.histories { check_sends(script, history, retries) }
  (outcome, reason)
}

// The running nodes make up the last view, and have each delivered all that was sent in it.
fn check_settled(outcome: Outcome, audit: Audit) {
  running = outcome.histories.filter(history => history.fate != :crashed)
  if running.is_empty() { return }

  stays = audit.views[audit.views.size]
  expect running.all(
    history => history.fate == :running
      and history.unsent.is_empty()
      and history.in_doubt.is_empty()
  )
  expect stays.map(stay => stay.name) == running.map(history => history.name)
  for stay in stays {
    expect stay.view.members.size == running.size
    for sender in stays {
      expect (stay.delivered.get(sender.name) else []) == sender.sent
    }
  }
}

// A node multicasts its messages in the script's order, and still holds any that it hasn't. To
// retry some, it goes back to the first of them, and carries on from there.
fn check_sends(script: Script, history: History, retries: Bool) {
  asked = script.steps.filter_map(step => match step {
    :send(name, text) if name == history.name => Message { kind: :send, text }
    :write(name, text) if name == history.name => Message { kind: :write, text }
    else => none
  })

  var sent = List<Text>()
  for entry in history.entries {
    if entry.happening is :sent(message) {
      expect asked.get(sent.size) == message
      sent.push(message.text)
    } else if entry.happening is :retrying(_) {
      expect retries and sent.pop() is not none
    }
  }

  expect sent + history.unsent == asked.map(message => message.text)

  // Each one that it multicast is either delivered here or in doubt, once.
  resolved: List<Text> = history.entries.filter_map(entry => match entry.happening {
    :event(:delivered(delivery)) if delivery.sender == history.name => delivery.text
    :in_doubt(text) => text
    else => none
  })

  expect resolved + history.in_doubt == sent
}

fn stuck_for(founders: [Name], steps: [Step]) -> Excuse? {
  check_recovery(Script { founders, steps }, 1).1
}

test "a view of two is stuck without either member" {
  expect stuck_for(["ann", "bob"], [:crash(each("ann", "bob"))]) == :no_majority
}

test "a view that no running node has installed is no help" {
  steps: List<Step> = [:join("cy"), :crash_during("ann", Trap { phase: :install }), :wait(200)]
  expect stuck_for(["ann", "bob"], steps) == :no_majority
}

// cy reports at 33 ms, but never gets ann's proposal. ann and bob crash once they've agreed on it,
// and tell only a newcomer. Most of the new view is running, if cy can get into it.
test "a survivor is stuck only if a message of the closing set died with the others" {
  does_cy_get_it = each(false, true)
  var steps: List<Step> = [:network(:delay(Delay { low: 1, high: 1 })), :join("dee"), :join("eve")]
  if not does_cy_get_it { steps.push(:network(:cut("bob", "cy"))) }
  steps.extend([
    :send("bob", "x"),
    :crash_during("ann", Trap { phase: :install, reaching: ["dee"] }),
    :crash_during("bob", Trap { phase: :accept, reaching: ["ann"] }),
    :wait(33),
    :network(:cut("ann", "cy")),
    :wait(10),
    :network(:heal),
  ])
  expect stuck_for(["ann", "bob", "cy"], steps)
    == if does_cy_get_it { none } else { :closing_set_lost }
}

// Again cy reports but never gets the proposal, and lacks bob's "x". All who accept it crash. eve
// has delivered "x", and is left out with a message that nobody else has.
fn only_eve_has_the_closing_set(last: Step) -> List<Step> {
  var steps: List<Step> = [
    :network(:delay(Delay { low: 1, high: 1 })),
    :network(:cut("bob", "cy")),
    :send("bob", "x"),
    :crash_during("ann", Trap { phase: :install, reaching: ["fay"] }),
    :network(:cut("ann", "eve")),
  ]
  for name in ["bob", "dee"] {
    steps.push(:crash_during(name, Trap { phase: :accept, reaching: ["ann"] }))
  }

  for name in ["ann", "bob", "cy", "dee"] { steps.push(:network(:cut("eve", name))) }
  steps.extend([last, :join("fay"), :join("gus"), :join("hal")])
  steps + [:wait(60), :network(:cut("ann", "cy")), :wait(60), :network(:heal)]
}

test "a write that's in doubt doesn't keep its sender from passing on the closing set" {
  steps = only_eve_has_the_closing_set(:write("eve", "y"))
  (outcome, reason) =
    check_recovery(Script { founders: ["ann", "bob", "cy", "dee", "eve"], steps }, 1)
  expect reason is none and outcome.histories[4].entries.any(it => it.happening == :in_doubt("y"))
}

test "nor does a send that it has delivered, and that the closing set lacks" {
  steps = only_eve_has_the_closing_set(:send("eve", "y"))
  expect stuck_for(["ann", "bob", "cy", "dee", "eve"], steps) is none
}

// Unlike the scripts of `chaos`, these crash any number of nodes, and pack their faults into the
// few milliseconds in which a small group admits newcomers.
fn harsh_script(seed: u64) -> Script {
  var rng = random.stream(seed, 3)
  var steps: List<Step> = [:network(:delay(Delay { low: 1, high: 2 }))]
  founders = List.filled_by(rng.between(1, 4), seat => "f{seat}")
  newcomers = List.filled_by(rng.between(1, 4), index => "n{index}")
  names = founders + newcomers
  for name in newcomers { steps.push(:join(name)) }
  for seat, name in founders {
    phase = if seat == 0 and rng.below(4) > 0 { :install } else { rng.choice(Phase.all) else never }
    reaching = names.filter(_ => rng.below(2) == 0)
    if seat == 0 or rng.below(3) == 0 { steps.push(:crash_during(name, Trap { phase, reaching })) }
  }

  steps.push(:wait(25))
  for index in 0..16 {
    [from, to] = rng.sample(names, 2) else panic("there's a founder and a newcomer")
    steps.push(match rng.below(24) {
      0 => :crash(from)
      1..=7 => :network(:cut(from, to))
      8..=9 => :network(:heal)
      else => :send(from, "m{index}")
    })

    steps.push(:wait(u32(rng.below(3))))
  }

  Script { founders, steps: steps + [:wait(u32(rng.below(300))), :network(:heal)] }
}

test "a group that's hit as it grows is stuck only with an excuse" (seed: u64) {
  set_time_limit(120s)
  _ = check_recovery(harsh_script(seed), seed)
}

test "so is one that has writes on their way" (seed: u64) {
  set_time_limit(120s)
  _ = check_recovery(chaos.with_writes(harsh_script(seed), seed), seed)
}

test "many of those groups get going again, and many are stuck" {
  set_time_limit(120s)
  var settled = 0
  for seed in 0..200 {
    settled += Int(check_recovery(harsh_script(u64(seed)), u64(seed)).0.is_settled)
  }

  expect 60 < settled < 140
}

type SoundDelay = u32 where it <= 80

// Up to two of five members crash, at any point, and up to two nodes join. No packet is lost.
fn slow_script(seed: u64, high: SoundDelay) -> Script {
  var rng = random.stream(seed, 4)
  founders = List.filled_by(5, seat => "f{seat}")
  low = if rng.below(2) == 0 { high } else { u32(rng.between(0, high)) }
  var steps: List<Step> = [:network(:delay(Delay { low, high }))]
  for index, name in rng.sample(founders, 2) {
    if rng.below(2) == 0 { steps.push(:join("n{index}")) }
    phase = rng.choice(Phase.all[1..]) else never
    trap = Trap { phase, reaching: founders.filter(_ => rng.below(2) == 0) }
    steps.push(:wait(u32(rng.below(600))))
    steps.push(if rng.below(2) == 0 { :crash(name) } else { :crash_during(name, trap) })
  }

  Script { founders, steps }
}

test "on a sound network, however slow, only a crash costs a member its place" (
  seed: u64,
  high: SoundDelay,
) {
  set_time_limit(120s)
  (outcome, _) = check_recovery(slow_script(seed, high), seed)
  expect outcome.is_settled
  for history in outcome.histories {
    expect not history.entries.any(entry => entry.happening is :event(:excluded(_, _)))
  }
}

test "a node that has gone is only admitted if it was proposed while it was still heard" (
  seed: u64,
) {
  set_time_limit(120s)
  var rng = random.stream(seed, 5)
  founders = List.filled_by(rng.between(2, 5), seat => "f{seat}")
  joiners = List.filled_by(rng.between(1, 5), index => "n{index}")

  // The joiners go away at about the time of their flush, and a fault holds that up.
  gone_ms = rng.between(20, 50)
  var steps = joiners.map(name => Step.join(name)) + [:wait(u32(gone_ms))]
  is_crash = rng.below(2) == 0
  leaving =
    joiners.map(name => if is_crash { Step.crash(name) } else { :network(:partition([name])) })
  steps.extend(leaving)
  for name in founders {
    if rng.below(3) > 0 { steps.push(:network(:partition([name]))) }
  }

  steps.extend([:wait(u32(rng.between(200, 1000))), :network(:heal)])
  steps.extend(leaving)
  steps.push(:wait(1000))
  steps.extend(joiners.map(name => Step.crash(name)))
  (outcome, _) = check_recovery(Script { founders, steps }, seed)

  // A leader accepts its own proposal at once. A last knock takes 5 ms, and the timeout is 100.
  views = Audit(outcome.histories).views
  if views[1].any(stay => stay.accepted_ms.any((_, ms) => ms <= gone_ms + 105)) { return }
  expect views.all((_, stays) => stays[0].view.members.all(name => founders.has(name)))
  expect outcome.is_settled
}
