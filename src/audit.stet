// Checks a simulation's histories against the group's rules. It looks only at what was recorded,
// and uses none of the nodes' logic.
import ./agreement { Ballot }
import ./history { History }
import ./message { Message }
import ./node { Delivery, Place }
import ./view { Name, View }

// A delivered write. Since each sender's order is checked too, two nodes with the same writes
// before it mean the same one, even if its text is repeated.
pub data Write { place: Place, sender: Name, text: Text }

pub fn Write.of(delivery: Delivery) -> Write? {
  Write { place: try delivery.place, sender: delivery.sender, text: delivery.text }
}

// One node's time in one view.
pub data Stay {
  name: Name,
  view: View,
  installed_ms: Int,
  accepted_ms: Map<Ballot, Int> = Map(),  // when it first accepted each ballot
  sent: List<Message> = [],
  delivered: Map<Name, List<Message>> = Map(),  // by sender
  writes: List<Write> = [],
  retry_count: Size = 0,    // how many of the last that it sent it took back, to send again
  passes_on: Bool = false,  // it installed the next view too
}

pub table Rule | breach: Str {
  membership   | "installed a view out of turn, or one that it isn't in"
  agreement    | "disagrees with another member about who is in the view"
  majority     | "installed a view without a majority of the last one"
  sender_order | "delivered something other than a sender's first messages of the view, in order"
  own_messages | "didn't deliver its own messages"
  same_set     | "delivered other messages than a member that passed on with it"
  lost_message | "passed on without a message from a member of the next view"
  write_place  | "delivered a write out of place"
  write_order  | "disagrees with another node about the write at a place"
  lost_write   | "passed on without a write that another node delivered"
  repeat       | "retried a message that a node delivered"
}

pub data Violation { name: Name, view_number: Int, rule: Rule }

// The stays in each view that anyone installed, by its number.
pub data Audit { views: Map<Int, List<Stay>> = Map(), violations: List<Violation> = [] }

pub fn Audit.new(histories: [History]) -> Audit {
  var audit = Audit {}
  for history in histories {
    for stay in take stays_in(history, edit audit.violations) {
      audit.views.get_or_insert(stay.view.number, []).push(stay)
    }
  }

  for number, stays in audit.views {
    last: read List<Stay>? = audit.views.get(number - 1)
    next: read List<Stay>? = audit.views.get(number + 1)
    for stay in stays {
      for rule in Rule.all {
        if not keeps(rule, stay, stays, last, next) {
          audit.violations.push(Violation { name: stay.name, view_number: number, rule })
        }
      }
    }
  }

  audit
}

// Cuts a history into its stays, and notes what doesn't fit into one.
fn stays_in(history: History, edit violations: List<Violation>) -> List<Stay> {
  var stays = List<Stay>(), is_inside = false
  name = history.name
  for entry in history.entries {
    if entry.happening is :retrying(_) and edit stays.last() is some(stay) { stay.retry_count += 1 }
    if entry.happening is :in_doubt(_, _) | :retrying(_) { continue }
    if entry.happening is :event(:installed(view)) {
      if edit stays.last() is some(last) {
        last.passes_on = view.number == last.view.number + 1
        if view.number <= last.view.number {
          violations.push(Violation { name, view_number: view.number, rule: :membership })
        }
      }

      stays.push(Stay { name, view, installed_ms: entry.ms })
      is_inside = true
    } else if entry.happening is :event(:excluded(_, _)) | :crashed(_) {
      is_inside = false
    } else if is_inside and edit stays.last() is some(stay) {
      stay.note(entry)
    } else {
      violations.push(Violation {
        name,
        view_number: stays.last()?.view.number else 0,
        rule: :membership,
      })
    }
  }

  stays
}

fn Stay.note(edit self, entry: history.Entry) {
  match entry.happening {
    :sent(message) => @sent.push(message)
    :accepted(ballot) => if not @accepted_ms.has(ballot) { @accepted_ms[ballot] = entry.ms }
    :event(:delivered(delivery)) => {
      message = Message {
        kind: if delivery.place is none { :send } else { :write },
        text: delivery.text,
      }

      @delivered.get_or_insert(delivery.sender, []).push(message)
      if Write.of(delivery) is some(write) { @writes.push(write) }
    }
    :event(:installed(_) | :paused | :excluded(_, _)) => {}
    :in_doubt(_, _) | :retrying(_) | :crashed(_) => {}
  }
}

// `peers` are all the stays in this view, and `last` and `next` are those in the views around it.
fn keeps(
  rule: Rule,
  stay: Stay,
  peers: [Stay],
  last: read List<Stay>?,
  next: read List<Stay>?,
) -> Bool {
  members = stay.view.members
  match rule {
    :membership => members.has(stay.name) and Set.of(members).size == members.size
    :agreement => members == peers[0].view.members
    :majority => stay.view.number == 1 or (last is some(stays) and had_majority(stay, stays))

    // This covers newcomers, since a message from before a join was sent in an earlier view.
    :sender_order => stay.delivered.all((sender, messages) => {
      peers.any(peer => peer.name == sender and peer.sent.first_items(messages.size) == messages)
    })
    :own_messages => stay.sent.is_empty() or delivered_own(stay)
    :same_set =>
      not stay.passes_on or peers.first_where(peer => peer.passes_on)?.delivered == stay.delivered
    :lost_message =>
      not stay.passes_on or (next is some(stays) and heard_in_full(stay, peers, stays[0].view))
    :write_place => counts_from_one(stay)
    :write_order => most_writes(peers).first_items(stay.writes.size) == stay.writes
    :lost_write => not stay.passes_on or stay.writes.size == most_writes(peers).size

    // The other checks stay within one view, and only a retry takes a message to another.
    :repeat => stay.retry_count == 0 or peers.all(peer => {
      (peer.delivered.get(stay.name) else []).size <= stay.sent.size - stay.retry_count
    })
  }
}

fn counts_from_one(stay: Stay) -> Bool {
  for index, write in stay.writes {
    if write.place != (Place { view_number: stay.view.number, number: index + 1 }) { return false }
  }

  true
}

// Returns the writes of the node that got furthest, whatever became of it.
fn most_writes(stays: [Stay]) -> [Write] {
  furthest = stays.max_by(stay => stay.writes.size) else panic("someone installed the view")
  furthest.writes
}

// A sender delivers its own messages at once, up to any write that's still waiting for its place.
fn delivered_own(stay: Stay) -> Bool {
  own = stay.delivered.get(stay.name) else []
  stay.sent.first_items(own.size) == own and stay.sent.get(own.size)?.kind != :send
}

// The senders only have to be listed in the next view, and may have crashed before they got there.
fn heard_in_full(stay: Stay, senders: [Stay], next: View) -> Bool {
  senders.all(sender => {
    sender.sent.is_empty()
      or not next.members.has(sender.name)
      or stay.delivered.get(sender.name) == sender.sent
  })
}

// Whether most of the last view had accepted one ballot by the time of this install, and most of it
// is in the new view.
fn had_majority(stay: Stay, last: [Stay]) -> Bool {
  electorate = last[0].view.members
  survivors = electorate.count(name => stay.view.members.has(name))
  survivors > electorate.size / 2 and deciding_ballot(last, stay.installed_ms) is not none
}

// Returns the lowest ballot that most of a view had accepted by the given time.
pub fn deciding_ballot(stays: [Stay], by_ms: Int) -> Ballot? {
  var votes = Map<Ballot, Int>()
  for voter in stays {
    for ballot, ms in voter.accepted_ms {
      if ms <= by_ms { votes.increment(ballot) }
    }
  }

  votes.keys().filter(ballot => votes[ballot] > stays[0].view.members.size / 2).min()
}
