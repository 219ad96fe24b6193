import ./history { Entry, Happening }
import ./node { Delivery, Place }
import ./samples { send, write }

fn install(number: Size, members: Str) -> Happening {
  :event(:installed(View { number, members: members.words().map(name => Text(name)) }))
}

fn deliver(sender: Str, text: Str) -> Happening { :event(:delivered(Delivery { sender, text })) }

fn deliver_write(number: Size, sender: Str, text: Str, view_number: Size = 1) -> Happening {
  :event(:delivered(Delivery { sender, text, place: Place { view_number, number } }))
}

const vote: Happening = :accepted(Ballot { round: 1 })
const one = install(1, "ann bob cy")
const two = install(2, "ann bob dee")
const x = deliver("ann", "x")
const y = deliver("ann", "y")
const good_ann: List<Happening> = [one, :sent(send("x")), x, :sent(send("y")), y, vote, two]
const good_bob: List<Happening> = [one, x, y, vote, two]

fn history_of(name: Str, happenings: [Happening]) -> History {
  History {
    name,
    entries: List.filled_by(happenings.size, ms => Entry { ms, happening: happenings[ms] }),
  }
}

// Audits a group in which cy crashed and dee joined, and returns the rules that it broke.
fn broken(
  bob: [Happening] = good_bob,
  dee: [Happening] = [two],
  ann: [Happening] = good_ann,
) -> List<Rule> {
  var histories: List<History> = [
    history_of("ann", ann),
    history_of("bob", bob),
    history_of("cy", [one, x, :crashed(none)]),
    history_of("dee", dee),
  ]
  for edit history in histories {
    for edit entry in history.entries {
      if entry.happening is :event(:installed(view)) and view.number > 1 { entry.ms += 100 }
    }
  }

  Set.of(Audit(histories).violations.map(violation => violation.rule)).keys()
}

test "a sound run passes, though a crashed member missed a message" { expect broken().is_empty() }

test "survivors with different messages are caught" {
  expect broken(bob: [one, x, vote, two]) == [:same_set, :lost_message]
}

// cy sends a message and crashes. Returns the rules that ann and bob break as they pass on.
fn broken_without_cy(next: Str, receivers: [Name]) -> List<Rule> {
  z = deliver("cy", "z")
  var histories: List<History> = [history_of("cy", [one, :sent(send("z")), z, :crashed(none)])]
  for name in ["ann", "bob"] {
    middle: Happening = if receivers.has(name) { z } else { :event(:paused) }
    histories.push(history_of(name, [one, middle, vote, install(2, next)]))
  }

  Audit(histories).violations.map(violation => violation.rule)
}

test "a lost message is caught if the next view lists its sender, who needn't get there" {
  expect broken_without_cy("ann bob cy", []) == [:lost_message, :lost_message]
  expect broken_without_cy("ann bob cy", ["ann", "bob"]).is_empty()
  expect broken_without_cy("ann bob", []).is_empty()
  expect broken_without_cy("ann bob", ["ann"]) == [:same_set]
}

test "a message that's moved, skipped, repeated or made up is caught" {
  expect broken(bob: [one, y, x, vote]) == [:sender_order]
  expect broken(bob: [one, y, vote]) == [:sender_order]
  expect broken(bob: [one, x, x, vote]) == [:sender_order]
  expect broken(bob: [one, deliver("cy", "z"), vote]) == [:sender_order]
}

test "a newcomer with an old message is caught" {
  expect broken(dee: [two, y]) == [:sender_order]
  expect broken(dee: [y, two]) == [:membership]
}

test "a sender that loses its own message is caught" {
  expect broken(dee: [two, :sent(send("z"))]) == [:own_messages]
}

test "a sender may still be waiting for its write, and for what follows that" {
  expect broken(dee: [two, :sent(write("w")), :sent(send("z"))]).is_empty()
  expect broken(dee: [two, :sent(send("z")), :sent(write("w"))]) == [:own_messages]
  expect broken(dee: [two, :sent(write("w")), :sent(send("z")), deliver_write(1, "dee", "w", 2)])
    == [:own_messages]
}

test "a message that's delivered as the other kind is caught" {
  expect broken(dee: [two, :sent(write("w")), deliver("dee", "w")])
    == [:sender_order, :own_messages]
  expect broken(dee: [two, :sent(send("z")), deliver_write(1, "dee", "z", 2)])
    == [:sender_order, :own_messages]
}

test "a view that a minority agreed to, or that keeps only a minority, is caught" {
  expect broken(bob: [one, x, y, two]) == [:majority]
  expect broken(bob: [one, vote], dee: [], ann: good_ann[..6] + [install(2, "ann")]) == [:majority]
  expect broken(dee: [install(4, "dee")]) == [:majority]
}

test "votes for different ballots don't add up to a majority" {
  expect broken(bob: [one, x, y, :accepted(Ballot { round: 2 }), two]) == [:majority]
  expect broken(bob: [one, x, y, vote, :accepted(Ballot { round: 2 }), two]).is_empty()
}

test "a vote that came after the install doesn't count" {
  late_bob = history_of("bob", [one, :event(:paused), :event(:paused), vote])
  early_ann = history_of("ann", [one, vote, two])
  expect Audit([early_ann, late_bob]).violations
    == [Violation { name: "ann", view_number: 2, rule: :majority }]
}

test "two lists for one view are caught, and so is a view that's installed twice" {
  expect broken(dee: [install(2, "ann cy dee")]) == [:agreement]
  expect broken(dee: [two, two]) == [:membership]
}

test "a node that goes back to an earlier view is caught" {
  expect broken(bob: good_bob + [one]) == [:membership]
}

test "a view that leaves out its installer, or lists a name twice, is caught" {
  expect Audit([history_of("ann", [install(1, each("bob", "ann bob ann"))])]).violations
    == [Violation { name: "ann", view_number: 1, rule: :membership }]
}

test "a delivery by a node that was left out, or has crashed, is caught" {
  gone = each(Happening.event(:excluded(View { number: 3, members: ["ann"] }, 0)), :crashed(none))
  expect broken(bob: [one, x, vote, gone]).is_empty()
  expect broken(bob: [one, x, vote, gone, y]) == [:membership]
}

test "half of a view is too few, as voters or as survivors" {
  four = install(1, "ann bob cy dee")
  voters = each(2, 3)
  survivors = each("ann bob", "ann bob cy")
  histories = [
    history_of("ann", [four, vote, install(2, survivors)]),
    history_of("bob", [four, vote]),
    history_of("cy", if voters == 3 { [four, vote] } else { [four] }),
  ]
  expect Audit(histories).violations.map(violation => violation.rule)
    == if voters == 3 and survivors == "ann bob cy" { [] } else { [:majority] }
}

// ann writes "p" and bob writes "q". They pass on, and cy crashes or is left out. Returns the rules
// that they break with these deliveries.
fn broken_by_writes(ann: [Happening], bob: [Happening], cy: [Happening]) -> List<Rule> {
  gone = each(Happening.crashed(none), :event(:excluded(View { number: 2, members: ["ann"] }, 0)))
  next = install(2, "ann bob")
  histories = [
    history_of("ann", [one, vote, :sent(write("p"))] + ann + [next]),
    history_of("bob", [one, vote, :sent(write("q"))] + bob + [next]),
    history_of("cy", [one, :sent(write("r"))] + cy + [gone]),
  ]
  Set.of(Audit(histories).violations.map(violation => violation.rule)).keys()
}

const p_then_q: List<Happening> = [deliver_write(1, "ann", "p"), deliver_write(2, "bob", "q")]
const q_then_p: List<Happening> = [deliver_write(1, "bob", "q"), deliver_write(2, "ann", "p")]

test "a node that doesn't pass on may stop at any place" {
  expect broken_by_writes(p_then_q, p_then_q, p_then_q[..each(0..3)]).is_empty()
}

test "different writes at one place are caught, even at a node that's gone" {
  expect broken_by_writes(p_then_q, q_then_p, []) == [:write_order]
  expect broken_by_writes(p_then_q, p_then_q, q_then_p[..each(1, 2)]) == [:write_order]
}

test "writes with the same text are told apart by their senders" {
  by_ann = history_of("ann", [one, :sent(write("p")), deliver_write(1, "ann", "p")])
  by_bob = history_of("bob", [one, :sent(write("p")), deliver_write(1, "bob", "p")])
  expect Audit([by_ann, by_bob]).violations.map(violation => violation.rule) == [:write_order]
}

test "a write at two places is caught, at two nodes or at one" {
  expect broken_by_writes(p_then_q, p_then_q, [deliver_write(2, "ann", "p")])
    == [:write_place, :write_order]

  twice = p_then_q + [deliver_write(3, "ann", "p")]
  expect broken_by_writes(twice, twice, twice).has(:sender_order)
}

test "a place that's skipped, repeated or in another view is caught, even if all agree on it" {
  second = each(
    deliver_write(3, "bob", "q"),
    deliver_write(1, "bob", "q"),
    deliver_write(2, "bob", "q", 2),
  )
  writes = [p_then_q[0], second]
  expect broken_by_writes(writes, writes, writes) == [:write_place]
}

test "a write that only a node that's gone delivered is caught" {
  all = p_then_q + [deliver_write(3, "cy", "r")]
  expect broken_by_writes(p_then_q, p_then_q, all) == [:lost_write]
  expect broken_by_writes(all, all, all).is_empty()
}

test "a retry is caught if any node delivered that message, even one that's gone" {
  next = install(2, "bob cy dee")
  first = install(1, "ann bob cy dee eve")
  left_out: Happening = :event(:excluded(View { number: 2, members: ["bob", "cy", "dee"] }, 0))
  p = deliver_write(1, "ann", "p")
  ending =
    each([Happening.in_doubt("p", :exclusion), :retrying("x")], [:retrying("p"), :retrying("x")])
  at_eve = [p, x][..each(1, 2)]
  var histories: List<History> = [
    history_of("ann", [first, :sent(write("p")), :sent(send("x")), left_out] + ending),
    history_of("eve", [first] + at_eve + [left_out]),
  ]
  for name in ["bob", "cy", "dee"] { histories.push(history_of(name, [first, p, vote, next])) }

  is_sound = ending[0] is :in_doubt(_, _) and at_eve.size == 1
  expect Audit(histories).violations
    == if is_sound { [] } else { [Violation { name: "ann", view_number: 1, rule: :repeat }] }
}
