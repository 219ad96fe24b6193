import ./samples { suspects }

// Runs a view of three for some ticks, in which signals arrive at once if `carries` lets them. It
// stops at the first decision, which is where a node would leave the view.
fn run(ticks: Size, carries: fn(Seat, Seat) -> Bool) -> List<Session> {
  var group = List.filled_by(3, seat => Session(seat, 3))
  for _ in 0..ticks {
    for seat in 0..3 {
      var out = List<Outgoing>()
      group[seat].tick(edit out)
      var queue = Deque.of(out.map(outgoing => (seat, outgoing)))
      while queue.pop_front() is some((from, outgoing)) {
        if from != outgoing.to and not carries(from, outgoing.to) { continue }
        var replies = List<Outgoing>()
        _ = group[outgoing.to].receive(from, outgoing.signal, edit replies)
        for reply in replies { queue.push_back((outgoing.to, reply)) }
      }

      if group[seat].member.decision() is not none { return group }
    }
  }

  group
}

test "a healthy view is never flushed" {
  expect run(100, (_, _) => true).all(session => session.can_multicast())
}

test "the first live member leads once another has been silent for the timeout" {
  expect run(timeout_ticks - 1, (from, to) => from != 0 and to != 0)[1].can_multicast()

  group = run(timeout_ticks, (from, to) => from != 0 and to != 0)
  expect group[1].member.decision()?.survivors == [false, true, true]
}

test "a member that's cut off neither multicasts nor leads" {
  alone = run(100, (from, to) => from != 0 and to != 0)[0]
  expect not alone.can_multicast() and alone.member.attempt is none
}

test "a member that can send but not receive is left out" {
  group = run(100, (_, to) => to != 2)
  expect group[0].member.decision()?.survivors == [true, true, false]
}

test "the first seat leads when it's told of a bad link between the others" {
  group = run(100, (from, to) => (from, to) != (2, 1))
  expect group[0].member.decision()?.survivors == [true, true, false]
}

test "a leader stops waiting for a member that it hears, but that never reports" {
  var leader = Session(0, 3), out = List<Outgoing>()
  leader.add_applicant("dee")
  leader.tick(edit out)
  for seat in 0..2 {
    report = Member(seat, 3).receiving(0, :pause(leader.member.highest)).reaction.reply
    _ = leader.receive(seat, report else panic("a pause is answered"), edit out)
  }

  for _ in 0..round_trip_ticks {
    expect leader.member.attempt?.proposal is none
    for seat in 1..3 {
      _ = leader.receive(
        seat,
        :heartbeat(Member(seat, 3).channel.heartbeat(0), suspects()),
        edit out,
      )
    }

    leader.tick(edit out)
  }

  expect leader.member.attempt?.proposal?.ending.survivors == [true, true, false]
}

test "a request to join lasts for the timeout from when it was last made" {
  var session = Session(1, 3), out = List<Outgoing>()
  for name in ["dee", "eve", "fay"] { session.add_applicant(name) }
  for _ in 1..timeout_ticks { session.tick(edit out) }
  expect session.applicants() == ["dee", "eve", "fay"]

  for name in ["fay", "dee"] { session.add_applicant(name) }
  session.tick(edit out)
  expect session.applicants() == ["dee", "fay"]
}
