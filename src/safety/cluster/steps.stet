// Each of these has a real node take a step, and repeats its member's part of that in the ledger.
part of cluster

fn seat_in(view: View, name: Str) -> Seat {
  proved require view.members.has(name)
  claim view.seat_of(name) == result

  view.seat_of(name) else never
}

// What each step has to leave true.
spec fn Ledger.has_stepped(self, host: Host, before: Ledger, name: Name) -> Bool {
  @is_sound() and @fits(host) and @extends(before, name) and host.node.name == name
}

fn Ledger.drain(self, edit host: Host) {
  proved require @fits(host)
  claim @fits(host) and host.node == old host.node

  proof news_adds_up(host.past, host.out)
  host.past.append(replace(edit host.out, []))
}

proof fn news_adds_up(a: [Effect], b: [Effect]) {
  claim news(a + b) == news(a) + news(b)

  if b.size > 0 { news_adds_up(a, b[..b.size - 1]) }
}

fn Ledger.found(self, edit host: Host) {
  proved require @is_sound(), @fits(host), host.node.view.number == 0
  claim @fits(host) and host.node.name == old host.node.name

  spec was = host
  host.node = Node.founder(host.node.name, @groups[0].view, edit host.out)
  proof entering_fits(self, was, host)
}

fn Ledger.multicast(edit self, edit host: Host, message: Message) {
  proved require @is_sound(), @fits(host)
  claim @has_stepped(host, old self, old host.node.name)

  spec before = self
  spec was = host

  // allow(slow-guard): the program doesn't run this module.
  host.node.multicast(message, edit host.out)
  number = host.node.view.number
  seat = seat_in(host.node.view, host.node.name)
  @groups[number - 1].multicast(seat, message)
  if number == @watch.view_number and host.node.name == @watch.sender { @sent.push(message) }

  proof {
    if was.node.member() is some(member) {
      reaction = member.multicasting(message).reaction
      staying_fits(before, self, was, host, reaction.delivered, reaction.reply, 0)
    }
  }
}

fn Ledger.tick(edit self, edit host: Host) {
  proved require @is_sound(), @fits(host)
  claim @has_stepped(host, old self, old host.node.name)

  spec before = self
  spec was = host
  host.node.tick(edit host.out)
  if host.node.standing is :inside(session) {
    seat = seat_in(host.node.view, host.node.name)
    @groups[host.node.view.number - 1].catch_up(seat, session.member, session.agenda())
  }

  proof staying_fits(before, self, was, host, [], none, 0)
}

fn Ledger.receive_signal(edit self, edit host: Host, from: Str, signal: Signal) {
  proved require @is_sound(), @fits(host)
  proved require @is_true_packet(from, host.node.name, :signal(host.node.view.number, signal))
  claim @has_stepped(host, old self, old host.node.name)

  spec before = self
  spec was = host
  host.node.receive_signal(from, signal, edit host.out)
  :inside(session) = host.node.standing else never
  seat = seat_in(host.node.view, host.node.name)
  from_seat = seat_in(host.node.view, from)
  edit group = @groups[host.node.view.number - 1]
  spec first = group
  group.receive(seat, from_seat, signal)
  spec second = group
  group.catch_up(seat, session.member, session.agenda())

  // These two steps keep the search short.
  proof extends_twice(first, second, group, seat)
  prove @extends(before, host.node.name)

  proof {
    if was.node.member() is some(member) {
      reaction = member.receiving(from_seat, signal).reaction
      staying_fits(before, self, was, host, reaction.delivered, reaction.reply, from_seat)
    }
  }
}

// The node is still in the same view, and has delivered these messages of one member's.
proof fn staying_fits(
  before: Ledger,
  after: Ledger,
  was: Host,
  host: Host,
  turns: [Turn],
  reply: Signal?,
  asker: Int,
) {
  spec node = host.node

  require before.is_sound(), before.fits(was), after.is_sound(), after.extends(before, node.name)
  require after.fits_node(node), after.groups.size == before.groups.size
  require node.name == was.node.name, node.view == was.node.view, host.past == was.past
  require news(host.out) == news(was.out) + deliveries(node.view, turns, false)
  require every effect in host.out { was.out.has(effect) or node.may_emit(effect, reply, asker) }
  require if after.group(node.view.number) is some(group)
      and node.view.seat_of(node.name) is some(seat) {
    group.vouches_for_reply(seat, reply, asker)
      and before.group(node.view.number) is some(earlier)
      and group.delivered_at(seat) == earlier.delivered_at(seat) + turns
  } else {
    turns.is_empty()
  }

  claim after.fits(host)

  effects_are_allowed(before, after, was, host, reply, asker)
  after_deliveries(news(was.past) + news(was.out), node.view, turns, false, after.watch)
  spec told = host.story(after.watch)
  prove told == was.story(after.watch).with_deliveries(as_told(node.view, turns), after.watch)
  prove after.fits_views(node, told)
  if told.view_number == after.watch.view_number
      and after.watched() is some(group)
      and node.view.seat_of(node.name) is some(seat) {
    delivers_in_order(group, seat)
    prove after.explains(told, Log { turns: group.delivered_at(seat), is_whole: false })
  }

  prove after.fits_messages(node, told)
}

// The node has gone straight to a later view, and has left any that it was in without a flush.
proof fn entering_fits(ledger: Ledger, was: Host, host: Host) {
  spec node = host.node
  spec left = if was.node.member() is none {
    []
  } else {
    [Event.excluded(node.view, was.node.lost_count(node.view))]
  }

  spec entered = if node.view.has(node.name) { [Event.installed(node.view)] } else { [] }

  require ledger.is_sound(), ledger.fits(was), ledger.is_true_news(node.view, node.handover)
  require node.name == was.node.name, host.past == was.past, node.has_just_entered()
  require node.view.number > was.node.view.number
  require was.node.member() is none
    or node.view.number > was.node.view.number + 1
    or not node.view.has(node.name)
  require news(host.out) == news(was.out) + left + entered
  require every effect in host.out { was.out.has(effect) or effect is :notify(_) }

  claim ledger.fits(host)

  prove ledger.fits_node(node)
  prove ledger.fits_views(node, host.story(ledger.watch))
  if node.view.number == ledger.watch.view_number
      and ledger.watched() is some(group)
      and node.view.seat_of(node.name) is some(seat) {
    delivers_in_order(group, seat)
    prove ledger.explains(host.story(ledger.watch), Log { turns: [], is_whole: false })
  }

  prove ledger.fits_messages(node, host.story(ledger.watch))
}

// The node has gone on to the very next view, with the closing set that was decided.
proof fn closing_fits(ledger: Ledger, was: Host, host: Host) {
  spec node = host.node

  require ledger.is_sound(), ledger.fits(was), ledger.is_agreed(node.view), host.past == was.past
  require node.view.number == was.node.view.number + 1
  require ledger.group(was.node.view.number) is some(group)
    and node.closing_set() is some(runs)
    and group.is_closing(runs)
  require node.has_closed(was.node, news(was.out), news(host.out))
  require every effect in host.out { was.out.has(effect) or node.may_emit(effect, none, 0) }

  claim ledger.fits(host)

  prove ledger.fits_node(node)
  effects_are_allowed(ledger, ledger, was, host, none, 0)
  if ledger.group(was.node.view.number) is some(group)
      and was.node.view.seat_of(node.name) is some(seat)
      and was.node.member() is some(member)
      and node.closing_set() is some(runs)
      and node.view.has(node.name) {
    flush_completes(group, node.view, seat, member, runs)
    rest = member.remaining(runs)
    after_deliveries(news(was.past) + news(was.out), group.view, rest, true, ledger.watch)
    prove if group.view.number == ledger.watch.view_number {
      ledger.explains(host.story(ledger.watch), Log {
        turns: group.delivered_at(seat) + rest,
        is_whole: true,
      })
    }
  }

  prove ledger.fits_views(node, host.story(ledger.watch))
  if node.view.number == ledger.watch.view_number
      and ledger.watched() is some(group)
      and node.view.seat_of(node.name) is some(seat) {
    delivers_in_order(group, seat)
    prove ledger.explains(host.story(ledger.watch), Log { turns: [], is_whole: false })
  }

  prove ledger.fits_messages(node, host.story(ledger.watch))
}

// Notes the node's decision, if it has one. The first to be noted adds the next view.
fn Ledger.decide(edit self, host: Host) {
  proved require @is_sound(), @fits(host)
  claim @has_stepped(host, old self, host.node.name)
  claim if host.node.member() is some(member) and member.decision() is some(ending) {
    @group(host.node.view.number) is some(group)
      and group.is_closing(ending.closing)
      and @is_agreed(ending.next_view(host.node.view))
  }

  spec before = self
  :inside(session) = host.node.standing else return
  ending = session.member.decision() else return
  number = host.node.view.number
  next = ending.next_view(host.node.view)
  @groups[number - 1].decide(seat_in(host.node.view, host.node.name))
  proof successor_is_sound(@groups[number - 1], next)
  if @groups.size == number {
    @groups.push(Group(next))
  } else {
    proof has_one_successor(@groups[number - 1], next, @groups[number].view)
  }

  proof stays_true(before, self, host.node.name, host.node.view, host.node.handover)
  proof stays_allowed(before, self, host.node.name, host.node.name, host.past)
  proof stays_allowed(before, self, host.node.name, host.node.name, host.out)
}

fn Ledger.conclude(edit self, edit host: Host) {
  proved require @is_sound(), @fits(host)
  claim @has_stepped(host, old self, old host.node.name)

  spec was = host
  @decide(host)
  host.node.conclude(edit host.out)
  proof if was.node.member() is some(member) and member.decision() is not none {
    closing_fits(self, was, host)
  }
}

fn Ledger.receive_news(self, edit host: Host, from: Str, next: Frozen<View>, handover: Handover) {
  proved require @is_sound(), @fits(host), @is_true_news(next, handover)
  claim @fits(host) and host.node.name == old host.node.name

  spec was = host
  host.node.receive(from, :install(next, handover), edit host.out)
  proof if host != was {
    if was.node.member() is some(member) and next.number == was.node.view.number + 1 {
      if host.node.handover is :closing(closing) {
        if handover is :counts(counts)
            and @group(was.node.view.number) is some(group)
            and was.node.view.seat_of(was.node.name) is some(seat) {
          counts_identify_the_closing_set(group, seat, member, counts, closing.runs)
        }

        closing_fits(self, was, host)
      }
    } else {
      entering_fits(self, was, host)
    }
  }
}

// Any other packet can only add an applicant, or be answered.
fn Ledger.receive_other(self, edit host: Host, from: Str, packet: Packet) {
  proved require @is_sound(), @fits(host), packet is not :install(_, _)
  proved require not (packet is :signal(number, _) and number == host.node.view.number)
  claim @fits(host) and host.node.name == old host.node.name

  spec was = host
  host.node.receive(from, packet, edit host.out)
  prove news(host.out) == news(was.out) and @fits_node(host.node)
  proof effects_are_allowed(self, self, was, host, none, 0)
}

fn Ledger.receive(edit self, edit host: Host, from: Str, packet: Packet) {
  proved require @is_sound(), @fits(host), @is_true_packet(from, host.node.name, packet)
  claim @has_stepped(host, old self, old host.node.name)

  // This takes `Node.receive` apart, so it has to come to the same thing.
  claim host == (old host).receiving(from, packet)

  match packet {
    :signal(number, signal) if number == host.node.view.number => {
      @receive_signal(edit host, from, signal)
      @conclude(edit host)
    }
    :install(next, handover) => @receive_news(edit host, from, next, handover)
    else => @receive_other(edit host, from, packet)
  }
}

fn Host.receiving(self, from: Str, packet: Packet) -> Host {
  var host = self
  host.node.receive(from, packet, edit host.out)
  host
}
