// Rules 1 to 6, 8 and 9 in NOTES.md, as they hold after any steps of a cluster. They speak of what
// each node has told its application. "The messages" are the watched sender's in the watched view,
// and "the writes" are everyone's in that view.
part of cluster

spec fn Cluster.told(self, host: Host) -> Story { host.story(@ledger.watch) }

spec fn Cluster.messages(self, host: Host) -> [Message] {
  messages_from(@told(host).delivered, @ledger.watch.sender)
}

// It has installed the watched view, and the one after it.
spec fn Cluster.has_passed_on(self, host: Host) -> Bool {
  number = @ledger.watch.view_number
  @told(host).has_installed(number) and @told(host).has_installed(number + 1)
}

// Rule 1.
pub proof fn passing_together_means_the_same_messages(cluster: Cluster, a: Host, b: Host) {
  require cluster.hosts.has(a), cluster.hosts.has(b)
  require cluster.has_passed_on(a), cluster.has_passed_on(b)
  claim cluster.messages(a) == cluster.messages(b)

  prove every of_a: Log {
    every of_b: Log {
      if cluster.ledger.explains(cluster.told(a), of_a)
          and cluster.ledger.explains(cluster.told(b), of_b) {
        cluster.messages(a) == cluster.messages(b)
      }
    }
  } by {
    read_from_log(cluster, a, of_a)
    read_from_log(cluster, b, of_b)
    if cluster.ledger.watched() is some(group)
        and group.view.seat_of(cluster.ledger.watch.sender) is some(seat) {
      whole_logs_match(group, of_a, of_b, seat)
    }
  }
}

// Rule 2.
pub proof fn messages_come_in_order(cluster: Cluster, host: Host) {
  require cluster.hosts.has(host)
  claim cluster.messages(host).is_prefix_of(cluster.ledger.sent)

  prove every log: Log {
    if cluster.ledger.explains(cluster.told(host), log) {
      cluster.messages(host).is_prefix_of(cluster.ledger.sent)
    }
  } by {
    read_from_log(cluster, host, log)
  }
}

// While it's in the view, the sender has delivered its own messages up to a write, or all of them.
pub proof fn a_sender_waits_only_for_its_writes(cluster: Cluster, host: Host) {
  spec watch = cluster.ledger.watch

  require cluster.hosts.has(host), host.node.name == watch.sender
  require cluster.told(host).view_number == watch.view_number

  claim stops_only_at_a_write(cluster.messages(host), cluster.ledger.sent)

  if cluster.ledger.watched() is some(group) and group.view.seat_of(watch.sender) is some(seat) {
    delivers_in_order(group, seat)
    delivers_its_own_sends(group, seat)
    read_from_log(cluster, host, Log { turns: group.delivered_at(seat), is_whole: false })
  }
}

// Rule 3.
pub proof fn a_view_has_one_list(cluster: Cluster, a: Host, b: Host, of_a: View, of_b: View) {
  require cluster.hosts.has(a), cluster.told(a).installed.has(of_a)
  require cluster.hosts.has(b), cluster.told(b).installed.has(of_b)
  claim if of_a.number == of_b.number { of_a == of_b }
}

// A node only installs a view that lists it, and never one as early as its last.
pub proof fn views_come_in_order(cluster: Cluster, host: Host) {
  spec views = cluster.told(host).installed

  require cluster.hosts.has(host)

  claim every view in views {
    view.members.has(host.node.name) and are_distinct(view.members)
  }

  claim every i in 1..views.size { views[i - 1].number < views[i].number }
}

// Rule 4. `last` is the view before, as anyone installed it.
pub proof fn a_minority_installs_nothing(cluster: Cluster, host: Host, view: View) {
  require cluster.hosts.has(host), cluster.told(host).installed.has(view), view.number != 1
  claim cluster.ledger.group(view.number - 1) is some(last)
    and last.leads_to(view)
    and last.has_majority_vote()
    and 2 * last.view.members.count(name => view.members.has(name)) > last.view.members.size
    and every other in cluster.hosts {
      every seen in cluster.told(other).installed {
        if seen.number == view.number - 1 { seen == last.view }
      }
    }

  if cluster.ledger.group(view.number - 1) is some(last) { successor_is_sound(last, view) }
}

// Rule 5, given that by rule 2 a message is only delivered in the view that it was sent in.
pub proof fn an_outsider_delivers_nothing(cluster: Cluster, host: Host) {
  require cluster.hosts.has(host)
  claim if cluster.ledger.watch.view_number == 0 { cluster.told(host).delivered.is_empty() }
  claim if not cluster.told(host).has_installed(cluster.ledger.watch.view_number) {
    cluster.told(host).delivered.is_empty()
  }
}

// Rule 5 on the wire: signals and closing sets are the packets with messages in them.
pub proof fn an_outsider_is_sent_no_messages(cluster: Cluster, host: Host, effect: Effect) {
  require cluster.hosts.has(host), host.past.has(effect) or host.out.has(effect)
  claim match effect {
    :send(to, :signal(number, _)) => cluster.ledger.lists(number, to)
    :send(to, :install(next, :closing(_))) => cluster.ledger.lists(next.number - 1, to)
    :send(_, :install(_, :counts(_)) | :knock(_, _) | :present(_)) | :notify(_) => true
    :broadcast(packet) => packet is :knock(_, _)
  }
}

spec fn Ledger.lists(self, number: Int, name: Name) -> Bool {
  @group(number) is some(group) and group.view.members.has(name)
}

// Rule 6. The sender only has to be listed in the next view, and may crash before it gets there.
pub proof fn a_survivor_is_heard_in_full(cluster: Cluster, host: Host, next: View) {
  spec watch = cluster.ledger.watch

  require cluster.hosts.has(host), cluster.has_passed_on(host)
  require cluster.told(host).installed.has(next), next.number == watch.view_number + 1
  require next.members.has(watch.sender)

  claim cluster.messages(host) == cluster.ledger.sent

  prove every log: Log {
    if cluster.ledger.explains(cluster.told(host), log) {
      cluster.messages(host) == cluster.ledger.sent
    }
  } by {
    read_from_log(cluster, host, log)
    if cluster.ledger.watched() is some(group) and group.view.seat_of(watch.sender) is some(seat) {
      survivor_loses_nothing(group, next, log, seat)
    }
  }
}

// Rule 8: a node delivers the writes by place, from 1, skipping none.
pub proof fn writes_come_by_place(cluster: Cluster, host: Host) {
  require cluster.hosts.has(host)
  claim counts_from_one(cluster.told(host).writes(), cluster.ledger.watch.view_number)

  compare_writes(cluster, host, host)
}

spec fn counts_from_one(writes: [Delivery], view_number: Int) -> Bool {
  every index, write in writes {
    write.place is some(place) and place.view_number == view_number and place.number == index + 1
  }
}

// Rule 8: any two nodes have the same sender and text at each place that both have reached. By rule
// 2 that's the very same write, since each has delivered as many of that sender's before it.
pub proof fn a_place_has_one_write(cluster: Cluster, a: Host, b: Host) {
  spec of_a = cluster.told(a).writes()
  spec of_b = cluster.told(b).writes()

  require cluster.hosts.has(a), cluster.hosts.has(b)

  claim of_a.is_prefix_of(of_b) or of_b.is_prefix_of(of_a)

  compare_writes(cluster, a, b)
}

// Rule 9. The first node may be any, whatever became of it.
pub proof fn a_delivered_write_is_never_lost(cluster: Cluster, anyone: Host, survivor: Host) {
  require cluster.hosts.has(anyone), cluster.hosts.has(survivor), cluster.has_passed_on(survivor)
  claim cluster.told(anyone).writes().is_prefix_of(cluster.told(survivor).writes())

  compare_writes(cluster, anyone, survivor)
}
