// Any two majorities share a member, who tells each later leader of a decision.
part of group

proof fn count_seats(seats: [Bool], test: fn(Int) -> Bool) {
  require every seat, is_marked in seats {
    if is_marked { test(seat) }
  }

  claim seats.count(is_marked => is_marked) <= range_list(0, seats.size).count(test)

  if seats.size > 0 { count_seats(seats[..seats.size - 1], test) }
}

proof fn majorities_meet(a: [Bool], b: [Bool]) {
  require a.size == b.size, every seat in 0..a.size { not (a[seat] and b[seat]) }
  claim a.count(is_marked => is_marked) + b.count(is_marked => is_marked) <= a.size

  if a.size > 0 { majorities_meet(a[..a.size - 1], b[..b.size - 1]) }
}

proof fn decision_is_inherited(state: State, decided: Attempt, later: Proposal) {
  require is_sound(state), is_founded(state, decided), decided.decision() is not none
  require is_offered(state, later), decided.ballot <= later.ballot
  claim decided.decision() == later.ending
  decreases (later.ballot.round, later.ballot.leader)

  if decided.ballot < later.ballot
      and state.offers.first_where(offer => offer.proposal == later) is some(offer) {
    reporters = offer.reports.map(report => report is not none)
    if every seat in 0..reporters.size { not (decided.acceptances[seat] and reporters[seat]) } {
      majorities_meet(decided.acceptances, reporters)
    }

    prove offer.inherited is some(earlier) and decided.ballot <= earlier.ballot
    if offer.inherited is some(earlier) { decision_is_inherited(state, decided, earlier) }
  }
}
