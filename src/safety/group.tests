// The proofs would hold of a group that could do nothing, so this takes one through a flush.
import ../samples { admitting, run_of, send, words }

// Has the leader put its request to seats 1 and 2, and hear their answers.
fn Group.ask(edit self, leader: Seat) {
  for seat in 1..3 {
    request = @state.members[leader].request(seat) else panic("there's nothing to ask")
    answer = @state.members[seat].receiving(leader, request).reaction.reply
    @receive(seat, from: leader, signal: request)
    @receive(leader, from: seat, signal: answer else panic("every request is answered"))
  }
}

test "a group can deliver a message and reach a decision" {
  var group = Group(View { number: 1, members: ["ann", "bob", "cy"] })
  group.multicast(0, send("a"))
  group.receive(2, from: 0, signal: :messages(run_of(["a"])))
  group.lead(1)
  group.ask(1)
  group.propose(1, admitting([]))
  group.ask(1)
  group.decide(1)
  expect group.delivered.map(words) == [["a"], [], ["a"]]
  expect group.decided[0].decision()?.closing[0] == run_of(["a"])
}
