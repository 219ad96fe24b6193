// How the nodes, their packets and what they've told their applications fit the ledger.
part of cluster

spec fn Ledger.group(self, number: Int) -> Group? { @groups.get(number - 1) }

spec fn Ledger.watched(self) -> Group? { @group(@watch.view_number) }

spec fn Ledger.is_sound(self) -> Bool {
  @groups.size > 0
    and (every index, group in @groups { group.view.number == index + 1 })
    and (every index in 1..@groups.size { @groups[index - 1].leads_to(@groups[index].view) })
    and @sent
      == if @watched() is some(group) and group.view.seat_of(@watch.sender) is some(seat) {
        group.sent(seat)
      } else {
        []
      }
}

spec fn Ledger.is_agreed(self, view: View) -> Bool {
  @group(view.number) is some(group) and group.view == view
}

// A node that has yet to find the group knows of view 0.
spec fn Ledger.is_true_news(self, view: View, handover: Handover) -> Bool {
  (view.number == 0 or @is_agreed(view)) and match handover {
    :closing(closing) => @group(view.number - 1) is some(last)
      and closing.view == last.view
      and last.is_closing(closing.runs)
    :counts(counts) => if @group(view.number - 1) is some(last) { last.closing_counts() == counts }
  }
}

spec fn Ledger.is_true_packet(self, from: Name, to: Name, packet: Packet) -> Bool {
  match packet {
    :signal(number, signal) => @group(number) is some(group)
      and group.view.seat_of(from) is some(from_seat)
      and group.view.seat_of(to) is some(to_seat)
      and group.vouches_for(from_seat, to_seat, signal)
    :install(view, handover) => @is_true_news(view, handover)
      and if handover is :closing(closing) { closing.view.members.has(to) }
    :knock(_, _) | :present(_) => true
  }
}

spec fn Ledger.allows(self, from: Name, effect: Effect) -> Bool {
  opaque
  match effect {
    :send(to, packet) => @is_true_packet(from, to, packet)
    :broadcast(packet) => packet is :knock(_, _)
    :notify(_) => true
  }
}

// The node's member is the one in its view's group, and its seats in later views are waiting for
// it.
spec fn Ledger.fits_node(self, node: Node) -> Bool {
  @is_true_news(node.view, node.handover)
    and (if @group(node.view.number) is some(group) and node.view.seat_of(node.name) is some(seat) {
      node.member() is some(member)
        and group.member(seat) == member
        and node.view.can_admit(node.applicants())
    } else {
      node.member() is none
    })
    and every index, group in @groups {
      if index >= node.view.number and group.view.seat_of(node.name) is some(seat) {
        group.is_untouched(seat)
      }
    }
}

spec fn Host.story(self, watch: Watch) -> Story { story(news(@past) + news(@out), watch) }

spec fn Ledger.fits_views(self, node: Node, told: Story) -> Bool {
  (if node.member() is none {
    told.view_number == 0
  } else {
    told.view_number == node.view.number and told.has_installed(node.view.number)
  })
    and (every view in told.installed {
      @is_agreed(view) and view.members.has(node.name) and view.number <= node.view.number
    })
    and every i in 1..told.installed.size {
      told.installed[i - 1].number < told.installed[i].number
    }
}

// Whether this log of the watched view's is true, and is what the application was told.
spec fn Ledger.explains(self, told: Story, log: Log) -> Bool {
  @watched() is some(group)
    and group.is_true_log(log)
    and told.delivered == as_told(group.view, log.turns)
    and log.is_whole == told.has_installed(@watch.view_number + 1)
}

spec fn Ledger.fits_messages(self, node: Node, told: Story) -> Bool {
  number = @watch.view_number
  (if told.has_installed(number) {
    any log: Log { @explains(told, log) }
  } else {
    told.delivered.is_empty()
  })
    and if told.view_number == number
        and @watched() is some(group)
        and group.view.seat_of(node.name) is some(seat) {
          told.delivered == as_told(group.view, group.delivered_at(seat))
        }
}

spec fn Ledger.fits(self, host: Host) -> Bool {
  opaque
  @fits_node(host.node)
    and @fits_views(host.node, host.story(@watch))
    and @fits_messages(host.node, host.story(@watch))
    and (every effect in host.past { @allows(host.node.name, effect) })
    and every effect in host.out { @allows(host.node.name, effect) }
}

// All that the steps of one node can do to the ledger.
spec fn Ledger.extends(self, before: Ledger, actor: Name) -> Bool {
  @watch == before.watch and before.groups.size <= @groups.size and every index, group in @groups {
    if before.groups.get(index) is some(earlier) {
      group.extends(earlier, earlier.view.seat_of(actor) else earlier.view.members.size)
    } else {
      every seat, name in group.view.members { name == actor or group.is_untouched(seat) }
    }
  }
}

proof fn stays_true(before: Ledger, after: Ledger, actor: Name, view: View, handover: Handover) {
  require after.extends(before, actor), before.is_true_news(view, handover)
  claim after.is_true_news(view, handover)
}

proof fn stays_allowed(before: Ledger, after: Ledger, actor: Name, from: Name, effects: [Effect]) {
  require after.extends(before, actor), every effect in effects { before.allows(from, effect) }
  claim every effect in effects { after.allows(from, effect) }
}

proof fn still_fits(before: Ledger, after: Ledger, actor: Name, host: Host) {
  require after.extends(before, actor), before.fits(host), host.node.name != actor
  claim after.fits(host)

  stays_true(before, after, actor, host.node.view, host.node.handover)
  stays_allowed(before, after, actor, host.node.name, host.past)
  stays_allowed(before, after, actor, host.node.name, host.out)
}

proof fn others_still_fit(before: Ledger, after: Ledger, hosts: [Host], actor: Size) {
  require actor < hosts.size, after.extends(before, hosts[actor].node.name)
  require has_distinct_names(hosts), every host in hosts { before.fits(host) }
  claim every index, host in hosts {
    if index != actor { after.fits(host) }
  } by {
    still_fits(before, after, hosts[actor].node.name, host)
  }
}

// What a node may emit is allowed, if the node fits and its member's reply is true.
proof fn emits_the_truth(ledger: Ledger, node: Node, effect: Effect, reply: Signal?, asker: Int) {
  require ledger.fits_node(node), node.may_emit(effect, reply, asker)
  require if ledger.group(node.view.number) is some(group)
      and node.view.seat_of(node.name) is some(seat) {
    group.vouches_for_reply(seat, reply, asker)
  }

  claim ledger.allows(node.name, effect)

  if effect is :send(to, :signal(_, signal))
      and ledger.group(node.view.number) is some(group)
      and node.view.seat_of(node.name) is some(from_seat)
      and node.view.seat_of(to) is some(to_seat)
      and node.member() is some(member)
      and member.may_volunteer(to_seat, signal) {
    volunteers_only_the_truth(group, from_seat, to_seat, signal)
  }
}

// The node has taken a step, whose effects were all such as it may emit.
proof fn effects_are_allowed(
  before: Ledger,
  after: Ledger,
  was: Host,
  host: Host,
  reply: Signal?,
  asker: Int,
) {
  spec node = host.node

  require before.fits(was), after.extends(before, node.name), after.fits_node(node)
  require node.name == was.node.name, host.past == was.past
  require every effect in host.out { was.out.has(effect) or node.may_emit(effect, reply, asker) }
  require if after.group(node.view.number) is some(group)
      and node.view.seat_of(node.name) is some(seat) {
    group.vouches_for_reply(seat, reply, asker)
  }

  claim every effect in host.past { after.allows(node.name, effect) }
  claim every effect in host.out { after.allows(node.name, effect) }

  stays_allowed(before, after, node.name, node.name, was.past)
  stays_allowed(before, after, node.name, node.name, was.out)
  prove every effect in host.out {
    if node.may_emit(effect, reply, asker) { after.allows(node.name, effect) }
  } by {
    emits_the_truth(after, node, effect, reply, asker)
  }
}

// The messages that a node has told of are the watched sender's in its log.
proof fn read_from_log(cluster: Cluster, host: Host, log: Log) {
  spec sender = cluster.ledger.watch.sender

  require cluster.ledger.explains(cluster.told(host), log)

  claim cluster.ledger.watched() is some(group)
    and cluster.messages(host)
      == if group.view.seat_of(sender) is some(seat) { messages_in(log.turns, seat) } else { [] }
  claim cluster.messages(host).is_prefix_of(cluster.ledger.sent)

  if cluster.ledger.watched() is some(group) {
    log_is_in_order(group, log)
    names_stand_for_seats(group.view, log.turns, sender)
  }
}

spec fn Cluster.writes_agree(self, a: Host, b: Host) -> Bool {
  of_a = @told(a).writes()
  of_b = @told(b).writes()
  counts_from_one(of_a, @ledger.watch.view_number)
    and (of_a.is_prefix_of(of_b) or (of_b.is_prefix_of(of_a) and not @has_passed_on(b)))
}

// What's true of two logs' writes is true of the writes that two nodes have told of.
proof fn compare_writes(cluster: Cluster, a: Host, b: Host) {
  spec ledger = cluster.ledger

  require cluster.hosts.has(a), cluster.hosts.has(b)

  claim cluster.writes_agree(a, b)

  prove every of_a: Log {
    if ledger.explains(cluster.told(a), of_a) {
      counts_from_one(cluster.told(a).writes(), ledger.watch.view_number)
    }
  } by {
    compare_logs(cluster, a, a, of_a, of_a)
  }

  prove every of_a: Log {
    every of_b: Log {
      if ledger.explains(cluster.told(a), of_a) and ledger.explains(cluster.told(b), of_b) {
        cluster.writes_agree(a, b)
      }
    }
  } by {
    // Each node has such a log, unless it has told of no writes at all.
    compare_logs(cluster, a, b, of_a, of_b)
  }
}

proof fn compare_logs(cluster: Cluster, a: Host, b: Host, of_a: Log, of_b: Log) {
  require cluster.ledger.explains(cluster.told(a), of_a),
    cluster.ledger.explains(cluster.told(b), of_b)
  claim cluster.writes_agree(a, b)

  if cluster.ledger.watched() is some(group) {
    writes_have_one_order(group, of_a, of_b)
    writes_are_told(cluster.told(a), group.view, of_a.turns)
    writes_are_told(cluster.told(b), group.view, of_b.turns)
  }
}
