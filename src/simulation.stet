// Runs a script on simulated nodes. The same script and seed always give the same outcome.
import random
import ./history { History, Outcome }
import ./host { Host }
import ./message { Message }
import ./network { Envelope, Network }
import ./node { Effect, Node }
import ./script { Script, Step }
import ./seeds { rng_for }
import ./settling
import ./view { Name, View }

pub const tick_ms = 10

pub type Simulation {
  pub readonly network: Network,
  rng: random.Rng,
  retries: Bool,  // a node that was left out multicasts again what it lost
  pub readonly hosts: List<Host> = [],
  indexes: Map<Name, Size> = Map(),
  pub readonly now: Int = 0,
}

pub fn run(script: Script, seed: u64, retries: Bool = false) -> Outcome {
  var simulation = Simulation(script.founders, seed, retries)
  for step in script.steps { simulation.perform(step) }

  settled_at = settling.settle(edit simulation)
  var histories = List<History>()
  for edit host in simulation.hosts { histories.push(host.finish(simulation.now)) }
  Outcome { histories, ms: settled_at else simulation.now, is_settled: settled_at is not none }
}

pub fn Simulation.new(founders: [Name], seed: u64, retries: Bool = false) -> Simulation {
  var simulation = Simulation { network: Network(seed), rng: rng_for(:tick_offsets, seed), retries }
  first = View { number: 1, members: founders }
  for name in founders {
    var effects = List<Effect>()
    index = simulation.add_host(Node.founder(name, first, edit effects))
    simulation.carry_out(index, effects)
  }

  simulation
}

fn Simulation.add_host(edit self, take node: Node) -> ignorable Size {
  index = @hosts.size
  @indexes[node.name] = index
  @hosts.push(Host(node, tick_offset: @rng.below(tick_ms)))
  index
}

fn Simulation.index_of(self, name: Str) -> Size {
  @indexes.get(name) else panic("a script only names nodes that it has started")
}

pub fn Simulation.perform(edit self, step: Step) {
  match step {
    :send(name, text) => @submit(name, Message { kind: :send, text })
    :write(name, text) => @submit(name, Message { kind: :write, text })
    :wait(ms) => @wait(ms)
    :join(name) => @add_host(Node.newcomer(name))
    :crash(name) => @hosts[@index_of(name)].crash(@now, none)
    :crash_during(name, trap) => @hosts[@index_of(name)].tripwire.set(trap)
    :network(condition) => @network.set(condition)
  }
}

fn Simulation.submit(edit self, name: Str, take message: Message) {
  index = @index_of(name)
  @hosts[index].application.hold(message)
  @send_held(index)
}

pub fn Simulation.wait(edit self, ms: u32) {
  for _ in 0..ms {
    @now += 1
    for index in 0..@hosts.size {
      if @now % tick_ms == @hosts[index].tick_offset {
        @activate(index, (edit node, edit effects) => node.tick(edit effects))
      }
    }

    while @network.take_arrival(@now) is some(envelope) {
      @activate(@index_of(envelope.to), (edit node, edit effects) => {
        node.receive(envelope.from, envelope.packet, edit effects)
      })
    }
  }
}

// Lets a running node take one step, which may free it to multicast.
fn Simulation.activate(edit self, index: Size, step: fn(edit Node, edit List<Effect>)) {
  if @hosts[index].is_crashed { return }
  var effects = List<Effect>()
  step(edit @hosts[index].node, edit effects)
  @carry_out(index, effects)
  @send_held(index)
}

fn Simulation.send_held(edit self, index: Size) {
  while @hosts[index].multicast_next(@now) is some(effects) { @carry_out(index, effects) }
}

// Carries out a node's effects, or only some of them if it crashes partway.
fn Simulation.carry_out(edit self, index: Size, take effects: List<Effect>) {
  for effect in take effects {
    @hosts[index].tripwire.note_effect(effect)
    match take effect {
      :notify(event) => @hosts[index].notify(@now, event, @retries)
      :send(to, packet) => @transmit(index, to, packet)
      :broadcast(packet) => for other in 0..@hosts.size {
        if other != index and @hosts[other].is_listening() {
          @transmit(index, @hosts[other].node.name, packet)
        }
      }
    }
  }

  if @hosts[index].tripwire.sprung_phase() is some(phase) { @hosts[index].crash(@now, phase) }
}

fn Simulation.transmit(edit self, index: Size, take to: Name, take packet: node.Packet) {
  if not @hosts[index].tripwire.lets_out(to) { return }
  if packet is :signal(_, :accept(ballot)) { @hosts[index].record(@now, :accepted(ballot)) }
  @network.send(@now, Envelope { from: @hosts[index].node.name, to, packet })
}
