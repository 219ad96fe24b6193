// The proofs would hold of a group that could do nothing, so this takes one through a flush.
import ../samples { admitting, run_of, send, words }

// Has the leader put its request to seats 1 and 2, and hear their answers.
fn Group.ask(edit self, leader: Seat) {
  for seat in 1..3 {
    @send_request(leader, seat)
    @receive_from_wire(seat, @wire.size - 1)
    @receive_from_wire(leader, @wire.size - 1)
  }
}

test "a group can deliver a message and reach a decision" {
  var group = Group(View { number: 1, members: ["ann", "bob", "cy"] })
  group.multicast(0, send("a"))
  group.receive_from_wire(2, 0)
  group.lead(1)
  group.ask(1)
  group.propose(1, admitting([]))
  group.ask(1)
  group.decide(1)
  expect group.delivered.map(words) == [["a"], [], ["a"]]
  expect group.decided[0].decision()?.closing[0] == run_of(["a"])
}
