// Judges whether a simulated group has settled, once its script has run out of steps.
import ./detector { round_trip_ticks }
import ./host { Host }
import ./simulation { Simulation, tick_ms }

// How long the group is given to settle after the script's last step.
const settling_ms = 10_000

// How long it may take a member to notice that packets have stopped coming.
const noticing_ms = round_trip_ticks * tick_ms

// Runs until the group has come to rest for good, and returns when that was.
pub fn settle(edit simulation: Simulation) -> Int? {
  deadline = simulation.now + settling_ms
  loop {
    start = simulation.now
    if stays_at_rest(edit simulation, deadline) { return start }
    if simulation.now >= deadline { return none }
    if simulation.now == start { simulation.wait(tick_ms) }
  }
}

// A group also looks at rest just after a fault. So this lets the packets that are on their way
// arrive, and then gives the members time to notice any silence. It stops as soon as one stirs.
// There's no telling what a packet would do that only arrives after the deadline.
fn stays_at_rest(edit simulation: Simulation, deadline: Int) -> Bool {
  if not are_at_rest(simulation.hosts) { return false }

  last_arrival = simulation.network.last_arrival() else simulation.now
  if last_arrival > deadline { return false }

  end = last_arrival + noticing_ms
  count = entry_count(simulation.hosts)
  while simulation.now < end {
    simulation.wait(tick_ms)
    if not are_at_rest(simulation.hosts) or entry_count(simulation.hosts) != count { return false }
  }

  true
}

fn entry_count(hosts: [Host]) -> Int { hosts.sum(host => host.entries.size) }

// Whether the running nodes make up one view, and none knows of anything to do.
fn are_at_rest(hosts: [Host]) -> Bool {
  running = hosts.count(host => not host.is_crashed)
  some(witness) = hosts.first_where(host => not host.is_crashed) else return true
  view = witness.node.view
  view.members.size == running
    and hosts.all(
      host => host.is_crashed or (host.node.view.number == view.number and host.is_idle())
    )
}
