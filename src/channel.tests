fn channels(size: Size) -> List<Channel> { List.filled_by(size, seat => Channel(seat, size)) }

// Passes one heartbeat, and returns what's sent in answer.
fn beat(edit group: [Channel], from: Seat, to: Seat) -> Run? {
  heartbeat = group[from].heartbeat(to)
  group[to].hear(from, heartbeat)
}

test "a message that overtakes another is delivered after it, and only once" {
  var group = channels(2)
  first = group[0].multicast("a")
  second = group[0].multicast("b")
  expect group[1].receive(0, second).is_empty()
  expect group[1].receive(0, first) == ["a"]

  again = beat(edit group, from: 1, to: 0) else panic("b is still owed")
  expect group[1].receive(0, again) == ["b"]
  expect group[1].receive(0, second).is_empty()
  expect beat(edit group, from: 1, to: 0) is none
}

test "a message is kept until every member has delivered it" {
  var group = channels(3)
  run = group[0].multicast("a")
  for seat in 1..3 {
    expect group[0].has_unfinished()
    _ = group[seat].receive(0, run)
    _ = beat(edit group, from: 0, to: seat)
    expect group[seat].has_unfinished()
    _ = beat(edit group, from: seat, to: 0)
  }

  for seat in 1..3 { _ = beat(edit group, from: 0, to: seat) }
  expect not group.any(channel => channel.has_unfinished())
}

test "a late heartbeat doesn't ask for a forgotten message" {
  var group = channels(2)
  late = group[1].heartbeat(0)
  run = group[0].multicast("a")
  _ = group[1].receive(0, run)
  _ = beat(edit group, from: 1, to: 0)
  expect group[0].hear(1, late) is none
}

test "a paused member delivers nothing" {
  var group = channels(2)
  run = group[0].multicast("a")
  group[1].pause()
  expect group[1].receive(0, run).is_empty()
}

test "a lone member's message is finished at once" {
  var alone = Channel(0, 1)
  _ = alone.multicast("a")
  expect not alone.has_unfinished()
}
