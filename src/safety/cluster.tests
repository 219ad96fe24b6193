// The proofs are about steps that return, so they'd hold of a cluster that could do nothing, or
// whose ledger panicked. These take one from view to view.
import random
import ../samples { send, write }

const names: List<Name> = ["ann", "bob", "cy", "dee"]

fn three_founders(watch: Watch) -> Cluster {
  var cluster = Cluster(names, names[..3], watch)
  for index in 0..3 { cluster.found(index) }
  cluster
}

// Has these nodes tick, and gives them each other's new packets until there are no more.
fn Cluster.run(edit self, running: [Size], ticks: Size) {
  for _ in 0..ticks {
    for index in running { @tick(index) }
    while running.first_where(index => not @hosts[index].out.is_empty()) is some(source) {
      start = @hosts[source].past.size
      @drain(source)
      for position in start..@hosts[source].past.size {
        for index in running { @receive(index, source, position) }
      }
    }
  }
}

test "a cluster can flush a crashed member's message, and admit a newcomer" {
  var cluster = three_founders(Watch { view_number: 1, sender: "ann" })
  cluster.multicast(0, send("a"))
  cluster.drain(0)
  for position in 0..cluster.hosts[0].past.size { cluster.receive(2, 0, position) }
  cluster.run([1, 2, 3], ticks: 20)

  expect cluster.ledger.sent == [send("a")]
  expect cluster.ledger.groups.map(group => group.view.members)
    == [["ann", "bob", "cy"], ["bob", "cy"], ["bob", "cy", "dee"]]
  expect cluster.hosts.map(host => host.node.view.number) == [1, 3, 3, 3]
  expect cluster.hosts[1].past.any(it => it is :notify(:delivered(got)) and got.is_flushed)
}

test "a cluster can deliver writes in a view, and in its flush" {
  var cluster = three_founders(Watch { view_number: 1, sender: "ann" })
  cluster.multicast(1, write("b"))
  cluster.multicast(0, write("a"))
  cluster.run([0, 1, 2], ticks: 3)
  cluster.multicast(2, write("c"))
  cluster.run([1, 2], ticks: 20)

  told = cluster.hosts.map(host => host.past.filter_map(effect => {
    :notify(:delivered(got)) = effect else return none
    "{(try got.place).label()} {got.text}{if got.is_flushed { " flushed" } else { "" }}"
  }))

  expect told[0] == ["1.1 a", "1.2 b"]
  expect told[1] == told[0] + ["1.3 c flushed"] and told[2] == told[1]
}

// One node at a time is cut off, and packets of any age turn up in between.
fn churn(seed: u64) -> Cluster {
  var rng = random.stream(seed, 0)
  var cluster = three_founders(Watch { view_number: rng.below(4), sender: names[rng.below(4)] })
  for _ in 0..8 {
    index = rng.below(4)
    if cluster.hosts[index].node.can_multicast() {
      for _ in 0..rng.between(1, 2) {
        cluster.multicast(index, if rng.below(2) == 0 { send("m") } else { write("m") })
      }
    }

    cluster.run(rng.sample([0, 1, 2, 3], rng.between(3, 4)), ticks: rng.below(16))
    for _ in 0..20 {
      source = rng.below(4)
      sent = cluster.hosts[source].past.size
      if sent > 0 { cluster.receive(rng.below(4), source, rng.below(sent)) }
    }
  }

  cluster
}

test "the ledger keeps up with the nodes, whatever reaches them" (seed: u64) {
  cluster = churn(seed)
  expect cluster.hosts.map(host => host.node.view.number).max() == cluster.ledger.groups.size
}

test "clusters whose nodes are cut off in turn pass through several views, and leave members out" {
  clusters = List.filled_by(10, seed => churn(u64(seed)))
  expect clusters.any(cluster => cluster.ledger.groups.size > 3)
  expect clusters.any(cluster => cluster.hosts[0].past.any(it => it is :notify(:excluded(_, _))))
}
