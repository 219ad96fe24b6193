import ./samples { texts }

fn members(size: Size) -> List<Member> { List.filled_by(size, seat => Member(seat, size)) }

// Has the leader put its current request to these members, and hear their answers.
fn ask(edit group: [Member], leader: Seat, seats: [Seat]) {
  for seat in seats {
    request = group[leader].request(seat) else panic("there's nothing to ask")
    answer = group[seat].receive(leader, request).reply else panic("every request is answered")
    _ = group[leader].receive(seat, answer)
  }
}

fn gather(edit group: [Member], leader: Seat, seats: [Seat]) {
  group[leader].lead()
  ask(edit group, leader, seats)
}

test "a message that reached one survivor reaches the other in the flush" {
  var group = members(3)
  signal = group[0].multicast("last words")
  expect texts(group[2].receive(0, signal).delivered) == ["last words"]

  gather(edit group, leader: 1, seats: [1, 2])
  expect group[1].propose([])
  ask(edit group, leader: 1, seats: [1, 2])
  ending = group[1].decision() else panic("a majority has accepted")
  expect ending.survivors == [false, true, true]
  expect group[1].remaining(ending.closing).map(texts) == [["last words"], [], []]
  expect group[2].remaining(ending.closing).map(texts) == [[], [], []]
}

test "a message that arrives after the report isn't delivered" {
  var group = members(3)
  signal = group[0].multicast("too late")
  gather(edit group, leader: 1, seats: [1, 2])
  expect group[2].receive(0, signal).delivered.is_empty()
}

test "a second leader arrives at the first one's decision" {
  var group = members(3)
  gather(edit group, leader: 0, seats: [0, 1])
  expect group[0].propose(["dee"])
  ask(edit group, leader: 0, seats: [0, 1])

  gather(edit group, leader: 2, seats: [1, 2])
  expect group[2].propose([])
  ask(edit group, leader: 2, seats: [1, 2])
  expect group[0].decision() is not none and group[2].decision() == group[0].decision()
}

test "a leader that has been outranked gives way" {
  var group = members(3)
  gather(edit group, leader: 0, seats: [0, 1])
  gather(edit group, leader: 2, seats: [1, 2])
  expect group[0].propose([])
  ask(edit group, leader: 0, seats: [0, 1])
  expect group[0].attempt is none and group[0].highest == group[2].highest
}
