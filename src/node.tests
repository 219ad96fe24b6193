import ./agreement { Ballot, Proposal }
import ./channel { Heartbeat }
import ./flush { Ending }
import ./samples { run_of, send, suspects, write }
import ./view { Departure }

const first = View { number: 1, members: ["ann", "bob", "cy"] }
const second = View { number: 2, members: ["bob", "cy", "dee"] }
const counted: Handover = :counts([2, 0, 0])

fn closing() -> List<Run> { [run_of(["a1", "a2"]), Run {}, Run {}] }

fn closed() -> Handover {
  :closing(Frozen.of(Closing { view: first, runs: closing() }))
}

fn install(view: View, handover: Handover) -> Packet { :install(Frozen.of(view), handover) }

fn founder(name: Str) -> Node {
  var out = List<Effect>()
  Node.founder(name, first, edit out)
}

fn Node.effects_of(edit self, from: Str, packet: Packet) -> List<Effect> {
  var out = List<Effect>()
  @receive(from, packet, edit out)
  out
}

test "a survivor delivers the rest of the closing set, and then installs the view once" {
  var bob = founder("bob")
  _ = bob.effects_of("ann", :signal(1, :messages(run_of(["a1"]))))
  expect bob.effects_of("cy", install(second, closed())) == [
    :notify(:delivered(Delivery { sender: "ann", text: "a2", is_flushed: true })),
    :notify(:installed(second)),
  ]
  expect bob.effects_of("cy", install(second, closed())).is_empty()
}

test "a survivor doesn't install the next view without the closing set" {
  var bob = founder("bob")
  expect bob.effects_of("dee", install(second, counted)).is_empty() and bob.view.value == first
}

test "a survivor that has delivered the whole closing set needs only its counts" {
  var bob = founder("bob")
  _ = bob.effects_of("ann", :signal(1, :messages(closing()[0])))
  expect bob.effects_of("dee", install(second, counted)) == [:notify(:installed(second))]
  expect bob.effects_of("cy", :signal(1, :probe)) == [:send("cy", install(second, closed()))]
}

fn Node.accept(edit self, runs: [Run]) {
  ending = Ending { survivors: [false, true, true], newcomers: ["dee"], closing: runs }
  _ = @effects_of("cy", :signal(1, :propose(Proposal { ballot: Ballot { round: 1 }, ending })))
}

test "a survivor that has accepted the closing set delivers it, given its counts" {
  var bob = founder("bob")
  bob.accept(closing())
  expect bob.effects_of("dee", install(second, counted)) == [
    :notify(:delivered(Delivery { sender: "ann", text: "a1", is_flushed: true })),
    :notify(:delivered(Delivery { sender: "ann", text: "a2", is_flushed: true })),
    :notify(:installed(second)),
  ]
}

test "a survivor doesn't use a closing set that it accepted, if another was agreed" {
  var bob = founder("bob")
  bob.accept([run_of(["a1", "a2", "a3"][..each(1, 3)]), Run {}, Run {}])
  expect bob.effects_of("dee", install(second, counted)).is_empty() and bob.view.value == first
}

test "a member that was left out passes on the closing set that it accepted" {
  var ann = founder("ann")
  ann.accept(closing())
  expect ann.effects_of("dee", install(second, counted)) == [:notify(:excluded(second, 0))]
  expect ann.effects_of("cy", :signal(1, :probe)) == [:send("cy", install(second, closed()))]
}

test "a member that was left out delivers no more" {
  var ann = founder("ann")
  expect ann.effects_of("bob", install(second, closed())) == [:notify(:excluded(second, 0))]
  expect not ann.can_multicast()
}

test "a message is only delivered in the view that it was sent in" {
  var bob = founder("bob")
  run = run_of(["c1"])
  expect bob.effects_of("cy", :signal(2, :messages(run))).is_empty()
  _ = bob.effects_of("cy", install(second, closed()))
  expect bob.effects_of("cy", :signal(1, :messages(run))).is_empty()
}

test "a member that's behind is sent the closing set, and a newcomer isn't" {
  var bob = founder("bob")
  _ = bob.effects_of("cy", install(second, closed()))
  signal = each(Signal.probe, :heartbeat(Member(0, 3).channel.heartbeat(1), suspects()))
  expect bob.effects_of("ann", :signal(1, signal)) == [:send("ann", install(second, closed()))]

  var out = List<Effect>()
  bob.announce("dee", edit out)
  expect out == [:send("dee", install(second, counted))]
}

fn Node.effects_of_tick(edit self) -> List<Effect> {
  var out = List<Effect>()
  @tick(edit out)
  out
}

test "an outsider finds the group, and asks to join once every member has answered" {
  var dee = Node.newcomer("dee"), bob = founder("bob")
  expect dee.effects_of_tick() is [:broadcast(:knock(0, _))]
  expect bob.effects_of("dee", :knock(0, true)) == [:send("dee", install(first, :counts([])))]
  expect dee.effects_of("bob", install(first, :counts([]))).is_empty()

  for name in first.members {
    expect dee.effects_of_tick() == [:broadcast(:knock(1, false))]
    _ = dee.effects_of(name, :present(1))
  }

  expect dee.effects_of_tick() == [:broadcast(:knock(1, true))]
}

test "only an outsider that's ready sets off a flush" {
  is_ready = each(false, true)
  var ann = founder("ann")
  expect ann.effects_of("dee", :knock(1, is_ready)) == [:send("dee", :present(1))]
  expect ann.effects_of_tick().any(effect => effect is :send(_, :signal(1, :pause(_)))) == is_ready
}

test "a newcomer delivers no closing set, even if it's handed one" {
  var dee = Node.newcomer("dee")
  expect dee.effects_of("bob", install(second, closed())) == [:notify(:installed(second))]
}

test "a member that has missed a view comes back as a newcomer" {
  var ann = founder("ann")
  third = View { number: 3, members: ["bob", "cy", "ann"] }
  expect ann.effects_of("bob", install(third, :counts([0, 0, 0])))
    == [:notify(:excluded(third, 0)), :notify(:installed(third))]
}

test "a group of one delivers a write at once, with its place in the view" {
  var ann = Node.newcomer("ann"), out = List<Effect>()
  _ = ann.effects_of("bob", install(View { number: 4, members: ["ann"] }, counted))
  for number in 1..3 {
    ann.multicast(write("x"), edit out)
    place = Place { view_number: 4, number }
    expect replace(edit out, [])
      == [:notify(:delivered(Delivery { sender: "ann", text: "x", place }))]
  }
}

test "a write that's delivered in the flush has a place in the view that's closing" {
  var ann = founder("ann"), bob = founder("bob"), out = List<Effect>()
  ann.multicast(write("x"), edit out)
  [:send("bob", :signal(1, :messages(run))), :send("cy", _)] = out else panic("it's only sent")

  handover: Handover = :closing(Frozen.of(Closing { view: first, runs: [run, Run {}, Run {}] }))
  place = Place { view_number: 1, number: 1 }
  expect bob.effects_of("cy", install(second, handover)) == [
    :notify(:delivered(Delivery { sender: "ann", text: "x", place, is_flushed: true })),
    :notify(:installed(second)),
  ]
  expect ann.effects_of("cy", install(second, handover)) == [:notify(:excluded(second, 0))]
}

test "a member that was left out passes on the closing set, without what else it has" {
  var ann = founder("ann"), out = List<Effect>()
  extra = each(write("held"), send("delivered"))
  for message in [send("a1"), send("a2"), extra] { ann.multicast(message, edit out) }
  expect ann.effects_of("dee", install(second, counted)) == [:notify(:excluded(second, 0))]
  expect ann.effects_of("cy", :signal(1, :probe)) == [:send("cy", install(second, closed()))]
}

// ann multicasts these, of which the others acknowledge the first `finished`. Then she's left out,
// and hears of it in the next view or a later one. Returns how many she's told are lost.
fn lost(messages: [Message], kept: Int, was_alone: Bool, finished: Size = 0) -> Size {
  var ann = founder("ann"), out = List<Effect>()
  for message in messages { ann.multicast(message, edit out) }
  heartbeat = Heartbeat { received: finished, finished: 0, horizon: 0 }
  for name in ["bob", "cy"] {
    _ = ann.effects_of(name, :signal(1, :heartbeat(heartbeat, suspects())))
  }

  departure = Departure { name: "ann", view_number: 1, kept, was_alone }
  later = View { ..second, number: each(2, 5), departed: Frozen.of([Frozen.of(departure)]) }
  [:notify(:excluded(_, count))] =
    ann.effects_of("dee", install(later, :counts([kept, 0, 0]))) else panic("she's left out")
  count
}

test "a member that's left out has lost what the closing set lacks" {
  kept = each(0..=3)
  expect lost([write("a"), send("b"), write("c")], kept, was_alone: each(false, true)) == 3 - kept
}

test "a member that's left out hasn't lost a send that it delivered itself" {
  expect lost([send("a"), send("b"), write("c")], kept: 0, was_alone: each(false, true)) == 1
}

test "a member that's left out hasn't lost a send that another one left out may have delivered" {
  messages = [write("a"), send("b"), write("c"), send("d")]
  expect lost(messages, kept: 1, was_alone: false, finished: 1) == 2
  expect lost(messages, kept: 1, was_alone: true, finished: 1) == 3
  expect lost(messages[..2], kept: 1, was_alone: false, finished: 1) == 0
}

test "a member that survived its view, and was only left out of a later one, has lost nothing" {
  var ann = founder("ann"), out = List<Effect>()
  ann.multicast(write("x"), edit out)
  departure = Departure { name: "ann", view_number: 2, kept: 0, was_alone: true }
  third = View { ..second, number: 3, departed: Frozen.of([Frozen.of(departure)]) }
  expect ann.effects_of("bob", install(third, :counts([0, 0, 0]))) == [:notify(:excluded(third, 0))]
}
