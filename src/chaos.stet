// Makes up scripts in which crashes, joins and network faults fall in the middle of traffic.
import random
import ./network { Delay }
import ./script { Phase, Script, Step, Trap }
import ./seeds { rng_for }
import ./view { Name }

pub type MemberCount = u32 where it >= 1

const names: List<Name> = [
  "ann", "bob", "cy", "dee", "eve", "fay", "gus", "hal", "ida", "jo", "kit", "lou", "max",
]

// Crashes spare this many nodes, which is the fewest that can outlive one more.
const spared = 3

// Usually long enough for those who were left out to join again.
const recovery_ms: u32 = 600

type Incident = crashes | joins | partition | cut | bad_network | repair

// Each slot is as likely as any other. Reordering them would change every seed's script.
const incident_slots: List<Incident> = [
  :crashes,
  :crashes,
  :crashes,
  :crashes,
  :joins,
  :joins,
  :partition,
  :cut,
  :bad_network,
  :repair,
]

type Author {
  rng: random.Rng,
  steps: List<Step> = [],
  spare: List<Name> = [],  // the nodes that no step has doomed
  node_count: Size = 0,
  message_count: Size = 0,
}

// The script ends with a sound network, so the group can settle if enough of it is left.
pub fn script(seed: u64, members: MemberCount, incidents: Size) -> Script {
  var author = Author { rng: rng_for(:script, seed) }
  for _ in 0..members { author.add_node() }
  founders = copy author.spare
  for _ in 0..incidents {
    author.add_traffic()
    author.add_incident(members)
    author.add_traffic()
  }

  author.repair_network()
  Script { founders, steps: take author.steps }
}

// Turns half of the script's sends into writes, and changes nothing else.
pub fn with_writes(take script: Script, seed: u64) -> Script {
  var rng = rng_for(:writes, seed), mixed = script, sends = List<Size>()
  for index, step in mixed.steps {
    if step is :send(_, _) { sends.push(index) }
  }

  for index in rng.sample(sends, sends.size.ceil_div(2)) {
    if mixed.steps[index] is :send(name, text) { mixed.steps[index] = :write(name, text) }
  }

  mixed
}

fn Author.add_node(edit self) -> ignorable Name {
  lap = @node_count / names.size
  name = names[@node_count % names.size] + if lap == 0 { "" } else { "{lap + 1}" }
  @node_count += 1
  @spare.push(name)
  name
}

fn Author.anyone(edit self) -> Name { @rng.choice(@spare) else panic("some nodes are spared") }

fn Author.send(edit self, name: Str) {
  @message_count += 1
  @steps.push(:send(name, "m{@message_count}"))
}

// The waits are around as long as it takes to notice a failure, so that steps fall inside flushes.
fn Author.add_traffic(edit self) {
  for _ in 0..@rng.between(1, 3) {
    sender = @anyone()
    @send(sender)
    longest = if @rng.below(2) == 0 { 5 } else { 150 }
    @steps.push(:wait(u32(@rng.between(1, longest))))
  }
}

// A group that can't spare a node gets joins in place of crashes.
fn Author.draw_incident(edit self) -> Incident {
  incident = incident_slots[@rng.below(incident_slots.size)]
  if incident is :crashes and @spare.size < spared { :joins } else { incident }
}

fn Author.add_incident(edit self, usual_size: Size) {
  match @draw_incident() {
    :crashes => {
      // A crash in a group that has already shrunk tends to stop it for good, which shows little.
      if @rng.below(8) > 0 { @steps.extend([:network(:heal), :wait(recovery_ms)]) }

      // A second victim waits for the flush that the first one sets off.
      @doom(if @rng.below(2) == 0 { :multicast } else { none })
      if @spare.size > spared {
        phase = @rng.choice(Phase.all[1..])
        @doom(phase)
      }
    }
    :joins => @add_joins(max(usual_size - @spare.size, 1))
    :partition => {
      count = @rng.between(1, max(@spare.size / 2, 1))
      @steps.push(:network(:partition(@rng.sample(@spare, count))))
    }
    :cut => if @rng.sample(@spare, 2) is [from, to] { @steps.push(:network(:cut(from, to))) }
    :bad_network => {
      @steps.push(:network(:loss(@rng.between(0, 40))))
      @steps.push(:network(:duplication(@rng.between(0, 30))))
      @steps.push(:network(:delay(Delay { low: 1, high: u32(@rng.between(1, 80)) })))
    }
    :repair => @repair_network()
  }
}

fn Author.add_joins(edit self, count: Size) {
  for _ in 0..count {
    name = @add_node()
    @steps.push(:join(name))
  }
}

// Crashes a node at the given phase, or at once. Only the first seats are likely to lead.
fn Author.doom(edit self, phase: Phase?) {
  at = if phase is some(:pause | :propose | :install) { 0 } else { @rng.below(@spare.size) }
  name = @spare.remove(at)
  some(when) = phase else return @steps.push(:crash(name))
  count = @rng.between(0, 2)
  @steps.push(:crash_during(name, Trap { phase: when, reaching: @rng.sample(@spare, count) }))
  if when is :multicast { @send(name) }
}

fn Author.repair_network(edit self) {
  @steps.extend([:network(:heal), :network(:loss(0)), :network(:delay(network.usual_delay))])
}
