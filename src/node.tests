const first = View { number: 1, members: ["ann", "bob", "cy"] }
const second = View { number: 2, members: ["bob", "cy", "dee"] }
const closed = Closing { view: first, runs: [Run { messages: ["a1", "a2"] }, Run {}, Run {}] }

fn founder(name: Str) -> Node {
  var out = List<Effect>()
  Node.founder(name, first, edit out)
}

fn Node.effects_of(edit self, from: Str, packet: Packet) -> List<Effect> {
  var out = List<Effect>()
  @receive(from, packet, edit out)
  out
}

test "a survivor delivers the rest of the closing set, and then installs the view once" {
  var bob = founder("bob")
  _ = bob.effects_of("ann", :signal(1, :messages(Run { messages: ["a1"] })))
  expect bob.effects_of("cy", :install(second, closed)) == [
    :notify(:delivered(Delivery { sender: "ann", text: "a2", is_flushed: true })),
    :notify(:installed(second)),
  ]
  expect bob.effects_of("cy", :install(second, closed)).is_empty()
}

test "a survivor doesn't install the next view without the closing set" {
  var bob = founder("bob")
  expect bob.effects_of("dee", :install(second, none)).is_empty() and bob.view == first
}

test "a member that was left out delivers no more" {
  var ann = founder("ann")
  expect ann.effects_of("bob", :install(second, closed)) == [:notify(:excluded(second))]
  expect not ann.can_multicast()
}

test "a message is only delivered in the view that it was sent in" {
  var bob = founder("bob")
  run = Run { messages: ["c1"] }
  expect bob.effects_of("cy", :signal(2, :messages(run))).is_empty()
  _ = bob.effects_of("cy", :install(second, closed))
  expect bob.effects_of("cy", :signal(1, :messages(run))).is_empty()
}

test "a member that's behind is sent the closing set, and a newcomer isn't" {
  var bob = founder("bob")
  _ = bob.effects_of("cy", :install(second, closed))
  expect bob.effects_of("ann", :signal(1, :probe)) == [:send("ann", :install(second, closed))]

  var out = List<Effect>()
  bob.announce("dee", edit out)
  expect out == [:send("dee", :install(second, none))]
}
