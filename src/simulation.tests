// How the simulator carries out a script: when a crash springs, and whom a packet reaches.
import ./network { Delay }
import ./runs { five, stories }
import ./script { Phase, Trap }

// Hands a node a packet that nobody sent, and drops whatever it does in answer.
pub fn forge(edit simulation: Simulation, from: Str, to: Str, packet: node.Packet) {
  var dropped = List<Effect>()
  simulation.hosts[simulation.index_of(to)].node.receive(from, packet, edit dropped)
}

// This doesn't use `phase_of`, which it's here to check.
fn is_sent_during(phase: Phase, packet: node.Packet) -> Bool {
  match phase {
    :multicast => packet is :signal(_, :messages(_))
    :pause => packet is :signal(_, :pause(_))
    :report => packet is :signal(_, :report(_))
    :propose => packet is :signal(_, :propose(_))
    :accept => packet is :signal(_, :accept(_))
    :install => packet is :install(_, _)
  }
}

// Has the victim send a message, and ann lead a flush that removes eve. Returns the other nodes to
// which the trap's phase is still on its way as the victim crashes.
fn reached_by(victim: Str, trap: Trap) -> List<Name> {
  var simulation = Simulation(five, 1)
  simulation.perform(:network(:delay(Delay { low: 2, high: 2 })))
  simulation.perform(:crash("eve"))
  simulation.perform(:crash_during(victim, trap))
  simulation.perform(:send(victim, "x"))
  index = simulation.index_of(victim)
  while not simulation.hosts[index].is_crashed and simulation.now < 200 { simulation.wait(1) }
  expect simulation.hosts[index].entries.last()?.happening == :crashed(trap.phase)

  var reached = List<Name>()
  while simulation.network.take_arrival(simulation.now + 2) is some(envelope) {
    if envelope.from == victim
        and envelope.to != victim
        and is_sent_during(trap.phase, envelope.packet) {
      reached.push(envelope.to)
    }
  }

  reached
}

test "what a crashing node is sending to everyone reaches just the listed nodes" {
  phase = each(Phase.multicast, :pause, :propose, :install)
  reaching = five[1..].filter(_ => each(false, true))
  expect reached_by("ann", Trap { phase, reaching }) == reaching
}

test "a crashing node's answer reaches the leader only if the leader is listed" {
  phase = each(Phase.report, :accept)
  expect reached_by("bob", Trap { phase }).is_empty()
  expect reached_by("bob", Trap { phase, reaching: ["cy", "dee"] }).is_empty()
  expect reached_by("bob", Trap { phase, reaching: ["ann", "cy"] }) == ["ann"]
}

test "a crash during a multicast springs on a write, which its sender never delivers" {
  steps: List<Step> = [
    :crash_during("ann", Trap { phase: :multicast, reaching: ["cy"] }),
    :write("ann", "x"),
  ]
  expect stories(five[..3], steps, u64(each(0..10)))
    == ["[ann bob cy] crashed", "[ann bob cy] 1.1:x [bob cy]", "[ann bob cy] 1.1:x [bob cy]"]
  expect stories(five[..1], [:crash_during("ann", Trap { phase: :multicast }), :write("ann", "x")])
    == ["[ann] 1.1:x crashed"]
}

test "a crash during a multicast springs on a send that's waiting behind a write" {
  steps: List<Step> = [
    :write("ann", "x"),
    :crash_during("ann", Trap { phase: :multicast }),
    :send("ann", "y"),
  ]
  expect stories(five[..3], steps)[..2] == ["[ann bob cy] crashed", "[ann bob cy] 1.1:x [bob cy]"]
}

test "a crash during a multicast doesn't spring as an earlier write is resent or delivered" {
  is_flushed = each(false, true)
  var steps: List<Step> = [:network(:cut("ann", "bob")), :write("ann", "x"), :network(:heal)]
  if is_flushed { steps.push(:crash("cy")) }
  steps.push(:crash_during("ann", Trap { phase: :multicast }))
  expect stories(five[..3], steps)[0]
    == if is_flushed { "[ann bob cy] 1.1:x [ann bob]" } else { "[ann bob cy] 1.1:x" }
}

test "a later crash during a phase replaces one that's still waiting" {
  steps: List<Step> = [
    :crash_during("ann", Trap { phase: :multicast }),
    :crash_during("ann", Trap { phase: :install }),
    :send("ann", "x"),
  ]
  ann = run(Script { founders: five[..3], steps }, 1).histories[0]
  expect ann.fate == :running and ann.unreached_phase == :install
}

test "a node crashes only once" {
  expect stories(five[..3], [:crash("ann"), :crash("ann")])[0] == "[ann bob cy] crashed"
}

test "a packet that's on its way outlasts a crash, a cut or a partition" {
  fault = each(Step.crash("ann"), :network(:cut("ann", "bob")), :network(:partition(["ann"])))
  expect stories(five[..2], [:send("ann", "x"), fault, :wait(10)])[1] == "[ann bob] x"
}

test "a knock reaches the running members of a view, and no outsider" {
  var simulation = Simulation(five[..3], 1), reached = List<Name>()
  for step in [Step.crash("cy"), :join("dee"), :join("eve")] { simulation.perform(step) }
  simulation.carry_out(simulation.index_of("dee"), [:broadcast(:knock(0, false))])
  while simulation.network.take_arrival(5) is some(envelope) { reached.push(envelope.to) }
  expect reached.sorted() == ["ann", "bob"]
}
