import ./samples { send, texts }

fn channels(size: Size) -> List<Channel> { List.filled_by(size, seat => Channel(seat, size)) }

// Passes one heartbeat, and returns what's sent in answer.
fn beat(edit group: [Channel], from: Seat, to: Seat) -> Run? {
  heartbeat = group[from].heartbeat(to)
  group[to].hear(from, heartbeat)
}

test "a message that overtakes another is received after it, and only once" {
  var group = channels(2)
  first = group[0].multicast(send("a"))
  second = group[0].multicast(send("b"))
  expect group[1].receive(0, second).is_empty()
  expect texts(group[1].receive(0, first)) == ["a"]

  again = beat(edit group, from: 1, to: 0) else panic("b is still owed")
  expect texts(group[1].receive(0, again)) == ["b"]
  expect group[1].receive(0, second).is_empty()
  expect beat(edit group, from: 1, to: 0) is none
}

test "a message is kept until every member has received it" {
  var group = channels(3)
  run = group[0].multicast(send("a"))
  for seat in 1..3 {
    expect group[0].has_unfinished()
    _ = group[seat].receive(0, run)
    _ = beat(edit group, from: 0, to: seat)
    expect group[seat].has_unfinished()
    _ = beat(edit group, from: seat, to: 0)
  }

  for seat in 1..3 { _ = beat(edit group, from: 0, to: seat) }
  expect not group.any(channel => channel.has_unfinished())
}

test "a late heartbeat doesn't ask for a forgotten message" {
  var group = channels(2)
  late = group[1].heartbeat(0)
  run = group[0].multicast(send("a"))
  _ = group[1].receive(0, run)
  _ = beat(edit group, from: 1, to: 0)
  expect group[0].hear(1, late) is none
}

test "a paused member receives nothing" {
  var group = channels(2)
  run = group[0].multicast(send("a"))
  group[1].pause()
  expect group[1].receive(0, run).is_empty()
}

test "a lone member's message is finished at once" {
  var alone = Channel(0, 1)
  _ = alone.multicast(send("a"))
  expect not alone.has_unfinished()
}

// Has every member pass a heartbeat to every other, and loses the answers.
fn beat_all(edit group: [Channel]) {
  for from in 0..group.size {
    for to in 0..group.size {
      if to != from { _ = beat(edit group, from, to) }
    }
  }
}

test "the horizon passes a message only once every member has it" {
  var group = channels(3)
  run = group[0].multicast(send("a"))
  for seat in 1..3 {
    for _ in 0..3 { beat_all(edit group) }
    expect group.all(channel => channel.horizon() == 0)
    _ = group[seat].receive(0, run)
  }

  for _ in 0..2 { beat_all(edit group) }
  expect group.all(channel => channel.horizon() == 1)
}

test "the horizon waits for a lower stamp that's still on its way" {
  var group = channels(2)
  slow = group[1].multicast(send("slow"))
  for text in ["a", "b"] {
    run = group[0].multicast(send(text))
    _ = group[1].receive(0, run)
  }

  for _ in 0..3 { beat_all(edit group) }
  expect group.all(channel => channel.horizon() == 0)

  _ = group[0].receive(1, slow)
  for _ in 0..2 { beat_all(edit group) }
  expect group.all(channel => channel.horizon() == 2)
}

test "a member stamps above all that it has seen, even if that came early" {
  var group = channels(2)
  _ = group[0].multicast(send("a"))
  early = group[0].multicast(send("b"))
  expect group[1].receive(0, early).is_empty()
  expect group[1].multicast(send("c")).messages[0].stamp == 2
}
