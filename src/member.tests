import ./samples { admitting, send, suspects, words, write }

fn members(size: Size) -> List<Member> { List.filled_by(size, seat => Member(seat, size)) }

fn multicast(edit member: Member, message: Message) -> Signal {
  member.multicast(message).reply else panic("a message goes to the others")
}

// Has the leader put its current request to these members, and hear their answers.
fn ask(edit group: [Member], leader: Seat, seats: [Seat]) {
  for seat in seats {
    request = group[leader].request(seat) else panic("there's nothing to ask")
    answer = group[seat].receive(leader, request).reply else panic("every request is answered")
    _ = group[leader].receive(seat, answer)
  }
}

fn gather(edit group: [Member], leader: Seat, seats: [Seat]) {
  group[leader].lead()
  ask(edit group, leader, seats)
}

test "a message that reached one survivor reaches the other in the flush" {
  var group = members(3)
  signal = multicast(edit group[0], send("last words"))
  expect words(group[2].receive(0, signal).delivered) == ["last words"]

  gather(edit group, leader: 1, seats: [1, 2])
  expect group[1].propose(admitting([]))
  ask(edit group, leader: 1, seats: [1, 2])
  ending = group[1].decision() else panic("a majority has accepted")
  expect ending.survivors == [false, true, true]
  expect words(group[1].remaining(ending.closing)) == ["last words"]
  expect group[2].remaining(ending.closing).is_empty()
}

test "a message that arrives after the report isn't delivered" {
  var group = members(3)
  signal = multicast(edit group[0], send("too late"))
  gather(edit group, leader: 1, seats: [1, 2])
  expect group[2].receive(0, signal).delivered.is_empty()
}

test "a second leader arrives at the first one's decision" {
  var group = members(3)
  gather(edit group, leader: 0, seats: [0, 1])
  expect group[0].propose(admitting(["dee"]))
  ask(edit group, leader: 0, seats: [0, 1])

  gather(edit group, leader: 2, seats: [1, 2])
  expect group[2].propose(admitting([]))
  ask(edit group, leader: 2, seats: [1, 2])
  expect group[0].decision() is not none and group[2].decision() == group[0].decision()
}

test "a leader that has been outranked gives way" {
  var group = members(3)
  gather(edit group, leader: 0, seats: [0, 1])
  gather(edit group, leader: 2, seats: [1, 2])
  expect group[0].propose(admitting([]))
  ask(edit group, leader: 0, seats: [0, 1])
  expect group[0].attempt is none and group[0].highest == group[2].highest
}

// Has this member hear a heartbeat from each of the others, and returns what it then delivers.
fn hear_all(edit group: [Member], seat: Seat) -> List<Text> {
  var turns = List<Turn>()
  for from in 0..group.size {
    if from == seat { continue }
    heartbeat = group[from].channel.heartbeat(seat)
    turns.extend(group[seat].receive(from, :heartbeat(heartbeat, suspects())).delivered)
  }

  words(turns)
}

test "not even its sender delivers a write that a member lacks" {
  var group = members(3)
  reaction = group[0].multicast(write("x"))
  signal = reaction.reply else panic("a message goes to the others")
  expect reaction.delivered.is_empty() and group[1].receive(0, signal).delivered.is_empty()
  for seat in [0, 1, 2, 0, 1, 2] { expect hear_all(edit group, seat).is_empty() }

  expect group[2].receive(0, signal).delivered.is_empty()
  for seat in [1, 2] { expect hear_all(edit group, seat).is_empty() }
  for seat in 0..3 { expect hear_all(edit group, seat) == ["1:x"] }
}

test "a flush goes on from the places that each survivor has reached" {
  var group = members(3)
  first = multicast(edit group[0], write("x"))
  for seat in 1..3 { _ = group[seat].receive(0, first) }
  for seat in [1, 2, 0] { _ = hear_all(edit group, seat) }
  expect hear_all(edit group, 1) == ["1:x"]

  // Seat 0 crashes. Only seat 2 gets its second write, and nobody gets seat 1's.
  second = multicast(edit group[0], write("y"))
  _ = group[2].receive(0, second)
  for message in [write("z"), send("hi")] { _ = group[1].multicast(message) }

  gather(edit group, leader: 1, seats: [1, 2])
  expect group[1].propose(admitting([]))
  ask(edit group, leader: 1, seats: [1, 2])
  ending = group[1].decision() else panic("a majority has accepted")
  expect words(group[1].remaining(ending.closing)) == ["2:y", "3:z", "hi"]
  expect words(group[2].remaining(ending.closing)) == ["1:x", "2:y", "3:z", "hi"]
}
