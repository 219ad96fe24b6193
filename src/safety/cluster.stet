// Any number of real `Node`s, from view to view, on a network that may do anything but forge a
// packet. The program doesn't run this module. It's here to state what holds in every possible run.
//
// The public methods are the steps of a run, which may come in any order. Every packet stays on the
// wire for good, to be received late, repeatedly or never. A node that has crashed, or has yet to
// start, just takes no steps.
//
// The nodes only see each other's packets. Beside them, a `Ledger` keeps a `Group` for each view
// that has been agreed, and repeats there each step that a node's member takes. So what's proved of
// a group holds of the nodes. cluster/rules.stet says what that comes to.
part cluster/fit, cluster/rules, cluster/steps

import ../member { Signal }
import ../message { Message }
import ../node { Delivery, Effect, Event, Handover, Node, Packet, deliveries, news }
import ../order { Turn }
import ../view { Name, Seat, View, are_distinct }
import ./group {
  Group, Log, counts_identify_the_closing_set, delivers_in_order, delivers_its_own_sends,
  extends_twice, flush_completes, has_one_successor, log_is_in_order, messages_in,
  stops_only_at_a_write, successor_is_sound, survivor_loses_nothing, volunteers_only_the_truth,
  whole_logs_match, writes_have_one_order,
}
import ./story {
  Story, story, Watch, after_deliveries, as_told, messages_from, names_stand_for_seats,
  writes_are_told,
}

data Host {
  node: Node,
  past: List<Effect> = [],
  out: List<Effect> = [],  // the list that the node adds to, until `drain` moves it to `past`
}

data Ledger {
  watch: Watch,
  groups: List<Group>,       // for the views from 1 on
  sent: List<Message> = [],  // what the watched sender has multicast in the watched view
}

pub type Cluster { hosts: List<Host>, ledger: Ledger }
  claim @ledger.is_sound()
  claim every host in @hosts { @ledger.fits(host) }
  claim has_distinct_names(@hosts)

spec fn has_distinct_names(hosts: [Host]) -> Bool {
  every i in 0..hosts.size {
    every j in 0..i { hosts[j].node.name != hosts[i].node.name }
  }
}

// Every node starts as a newcomer, and `found` can then make it a founder.
pub fn Cluster.new(names: [Name], founders: [Name], watch: Watch) -> Cluster {
  require not founders.is_empty()
  proved require are_distinct(names), are_distinct(founders)

  Cluster {
    hosts: names.map(name => Host { node: Node.newcomer(name) }),
    ledger: Ledger { watch, groups: [Group(View { number: 1, members: founders })] },
  }
}

pub fn Cluster.found(edit self, index: Size) {
  if @hosts[index].node.view.number == 0 { @ledger.found(edit @hosts[index]) }
}

pub fn Cluster.multicast(edit self, index: Size, message: Message) {
  spec before = self
  @ledger.multicast(edit @hosts[index], message)
  proof others_still_fit(before.ledger, @ledger, before.hosts, index)
}

pub fn Cluster.tick(edit self, index: Size) {
  spec before = self
  @ledger.tick(edit @hosts[index])
  proof others_still_fit(before.ledger, @ledger, before.hosts, index)
}

pub fn Cluster.drain(edit self, index: Size) { @ledger.drain(edit @hosts[index]) }

// Hands a node one of the packets that another has ever sent, if it was for that node or for all.
pub fn Cluster.receive(edit self, index: Size, source: Size, position: Size) {
  from = @hosts[source].node.name
  packet = match @hosts[source].past[position] {
    :send(to, sent) if to == @hosts[index].node.name => sent
    :broadcast(sent) => sent
    else => return
  }

  spec before = self
  @ledger.receive(edit @hosts[index], from, packet)
  proof others_still_fit(before.ledger, @ledger, before.hosts, index)
}
