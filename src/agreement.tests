import ./samples { admitting }
import ./stream { Run }

const low = Ballot { round: 1, leader: 2 }
const middle = Ballot { round: 2, leader: 0 }
const high = Ballot { round: 2, leader: 1 }

fn promise_to(ballot: Ballot, take accepted: Proposal? = none) -> Promise {
  Promise { ballot, report: List.filled(3, Run {}), accepted }
}

// A proposal that can be told from others by the newcomer that it admits.
fn proposal_for(newcomer: Str, ballot: Ballot) -> Proposal {
  report = promise_to(ballot).report
  ending = Ending.draft([report, report, report], admitting([newcomer])) else never
  Proposal { ballot, ending }
}

test "a voter refuses a ballot below one that it has answered" {
  var voter = Voter()
  expect voter.promise(middle) and voter.promise(middle)
  expect not voter.promise(low) and not voter.accept(proposal_for("dee", low))
  expect voter.accepted is none
  expect voter.accept(proposal_for("eve", high)) and not voter.promise(middle)
}

test "each phase needs a majority of different members, on this ballot" {
  var attempt = Attempt(middle, 3)
  attempt.record_promise(0, promise_to(middle))
  attempt.record_promise(0, promise_to(middle))
  attempt.record_promise(1, promise_to(low))
  expect not attempt.propose(admitting([]))
  attempt.record_promise(2, promise_to(middle))
  expect attempt.propose(admitting([])) and not attempt.propose(admitting(["dee"]))

  attempt.record_acceptance(0, middle)
  attempt.record_acceptance(0, middle)
  attempt.record_acceptance(2, low)
  expect attempt.decision() is none
  attempt.record_acceptance(1, middle)
  expect attempt.decision()?.survivors == [true, false, true]
}

test "a new leader takes over the highest accepted ending, in whatever order it hears" {
  promises = [
    promise_to(high, proposal_for("dee", low)),
    promise_to(high, proposal_for("eve", middle)),
  ]
  first = each(0, 1)
  var attempt = Attempt(high, 3)
  for seat in [first, 1 - first] { attempt.record_promise(seat, promises[seat]) }
  expect attempt.propose(admitting(["fay"]))
  expect attempt.proposal == proposal_for("eve", high)
}
