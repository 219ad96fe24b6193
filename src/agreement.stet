// How a view's members agree on one ending, even if leaders crash or compete. This is single-decree
// Paxos, in which the first phase also pauses the members and collects their reports.
import ./flush { Agenda, Ending, Report, reporters }
import ./view { Seat, is_majority }

// Names one attempt to end the view. A later round outranks an earlier one, and the leader's seat
// breaks ties. Attempts start from round 1.
pub data Ballot { round: Size = 0, leader: Seat = 0 }
pub Ballot is Ordered

pub data Proposal { ballot: Ballot, ending: Ending }

// A member's word that it has paused, and will accept nothing from a lower ballot.
pub data Promise { ballot: Ballot, report: Report, accepted: Proposal? }

// What every member remembers about the attempts that it has answered.
pub type Voter {
  pub readonly promised: Ballot = Ballot {},
  pub readonly accepted: Proposal? = none,
}

pub fn Voter.new() -> Voter { Voter {} }

// Returns false if this member has already answered a higher ballot.
pub fn Voter.promise(edit self, ballot: Ballot) -> Bool {
  if ballot < @promised { return false }
  @promised = ballot
  true
}

// Returns false if this member has already answered a higher ballot.
pub fn Voter.accept(edit self, proposal: Proposal) -> Bool {
  if not @promise(proposal.ballot) { return false }
  @accepted = proposal
  true
}

// A leader's progress with one ballot.
pub type Attempt {
  pub readonly ballot: Ballot,
  pub readonly reports: List<Report?>,       // by seat
  pub readonly inherited: Proposal? = none,  // the highest that any reporter had accepted
  pub readonly proposal: Proposal? = none,
  pub readonly acceptances: List<Bool>,  // by seat
}

pub fn Attempt.new(ballot: Ballot, size: Size) -> Attempt {
  Attempt { ballot, reports: List.filled(size, none), acceptances: List.filled(size, false) }
}

pub fn Attempt.record_promise(edit self, seat: Seat, promise: Promise) {
  if promise.ballot != @ballot or @proposal is not none { return }

  @reports[seat] = promise.report
  some(accepted) = promise.accepted else return
  if @inherited is some(highest) and accepted.ballot <= highest.ballot { return }
  @inherited = accepted
}

// Settles on this ballot's one proposal, unless it has one or too few members can go on. If an
// earlier leader's ending may have been agreed, this proposes it again, whoever has crashed since.
pub fn Attempt.propose(edit self, agenda: Agenda) -> Bool {
  if @proposal is not none or not is_majority(reporters(@reports)) { return false }

  ending = if @inherited is some(earlier) {
    earlier.ending
  } else {
    Ending.draft(@reports, agenda) else return false
  }

  @proposal = Proposal { ballot: @ballot, ending }
  true
}

pub fn Attempt.record_acceptance(edit self, seat: Seat, ballot: Ballot) {
  if ballot == @ballot and @proposal is not none { @acceptances[seat] = true }
}

// Returns the ending once a majority has accepted it.
pub fn Attempt.decision(self) -> Ending? {
  if is_majority(@acceptances) { @proposal?.ending } else { none }
}

// Whether this member has answered the current phase.
pub fn Attempt.has_answer(self, seat: Seat) -> Bool {
  if @proposal is none { @reports[seat] is not none } else { @acceptances[seat] }
}
