// What the tests expect of any run that leaves the network sound: the audit passes, and rules 7, 10
// and 11 in NOTES.md hold. It's all worked out from the histories, with none of the nodes' logic.
import ./audit { Audit, Stay, deciding_ballot }
import ./history { History, Outcome }
import ./message { Message }
import ./runs { doubts_at_end }
import ./script { Script }
import ./simulation
import ./view { Name }

pub data CheckedRun {
  outcome: Outcome,
  excuse: Excuse?,  // if the group is stuck
}

// Runs a script that leaves the network sound. The group must settle, unless it has an excuse.
pub fn check_recovery(script: Script, seed: u64, retries: Bool = false) -> CheckedRun {
  outcome = simulation.run(script, seed, retries)
  audit = Audit(outcome.histories)
  reason = excuse(outcome, audit)
  expect audit.violations == []
  expect outcome.is_settled == (reason is none)
  if outcome.is_settled { check_settled(outcome, audit) }
  for history in outcome.histories { check_sends(script, history, retries) }
  CheckedRun { outcome, excuse: reason }
}

// The running nodes make up the last view, and have each delivered all that was sent in it.
fn check_settled(outcome: Outcome, audit: Audit) {
  running = outcome.histories.filter(history => history.fate != :crashed)
  if running.is_empty() { return }

  stays = audit.views[audit.views.size]
  expect running.all(
    history => history.fate == :running
      and history.unsent.is_empty()
      and doubts_at_end(history).is_empty()
  )
  expect stays.map(stay => stay.name) == running.map(history => history.name)
  for stay in stays {
    expect stay.view.members.size == running.size
    for sender in stays {
      expect (stay.delivered.get(sender.name) else []) == sender.sent
    }
  }
}

// A node multicasts its messages in the script's order, and still holds any that it hasn't. To
// retry some, it goes back to the first of them, and carries on from there.
fn check_sends(script: Script, history: History, retries: Bool) {
  asked = script.steps.filter_map(step => match step {
    :send(name, text) if name == history.name => Message { kind: :send, text }
    :write(name, text) if name == history.name => Message { kind: :write, text }
    else => none
  })

  var sent = List<Text>()
  for entry in history.entries {
    if entry.happening is :sent(message) {
      expect asked.get(sent.size) == message
      sent.push(message.text)
    } else if entry.happening is :retrying(_) {
      expect retries and sent.pop() is not none
    }
  }

  expect sent + history.unsent == asked.map(message => message.text)

  // Each one that it multicast is either delivered here or in doubt, once.
  resolved: List<Text> = history.entries.filter_map(entry => match entry.happening {
    :event(:delivered(delivery)) if delivery.sender == history.name => delivery.text
    :in_doubt(text, _) => text
    else => none
  })

  expect resolved == sent
}

// The two exceptions of rule 7.
pub type Excuse = no_majority | closing_set_lost

fn is_most(some_members: [Name], members: [Name]) -> Bool { 2 * some_members.size > members.size }

// Returns why the group needn't be running at the end of a script that leaves the network sound.
fn excuse(outcome: Outcome, audit: Audit) -> Excuse? {
  running =
    outcome.histories.filter(history => history.fate != :crashed).map(history => history.name)
  reached = audit.views.keys().filter(number => audit.views[number].any(it => running.has(it.name)))
  current = reached.max() else return if running.is_empty() { none } else { :no_majority }
  for number in current..=audit.views.size {
    members = audit.views[number][0].view.members
    if not is_most(members.filter(name => running.has(name)), members) { return :no_majority }
  }

  before = audit.views.get(current - 1) else return none
  if before.any(stay => running.has(stay.name) and has_closing_set(stay, before)) { return none }

  stays = audit.views[current]
  able = stays[0].view.members.filter(name => {
    running.has(name) and (stays.any(stay => stay.name == name) or not before[0].view.has(name))
  })

  if is_most(able, stays[0].view.members) { none } else { :closing_set_lost }
}

// Every ballot from the deciding one on has the same ending.
fn has_closing_set(stay: Stay, peers: [Stay]) -> Bool {
  deciding = deciding_ballot(peers, Int.max_value()) else panic("the view has ended")
  stay.accepted_ms.any((ballot, _) => ballot >= deciding)
    or peers.any(peer => peer.passes_on and has_delivered_all(stay, peer))
}

fn has_delivered_all(stay: Stay, peer: Stay) -> Bool {
  peer.delivered.all((sender, messages) => {
    (stay.delivered.get(sender) else []).first_items(messages.size) == messages
  })
}
