// Finds the bad links between other members, which a leader that hears both ends can't notice for
// itself, and chooses whom to leave out for them.
import ./detector { Detector, round_trip_ticks }
import ./view { Seat, is_majority }

// The members that the sender of a heartbeat suspects. All its heartbeats of one tick share them.
pub type Suspects = Frozen<List<Seat>>

// Two members, of which at least one can't hear the other.
pub data Link { low: Seat, high: Seat } where low < high
pub Link is Ordered

// What a member has been told of the links between the others.
pub type Survey {
  suspects: List<Suspects?>,  // by seat, from its latest heartbeat
  links: List<Link> = [],
  age: Size = 0,  // ticks for which those have stayed the same
}

pub fn Survey.new(size: Size) -> Survey { Survey { suspects: List.filled(size, none) } }

pub fn Survey.note(edit self, seat: Seat, suspects: Suspects) { @suspects[seat] = suspects }

// A link only counts if both its ends are heard from. Otherwise one may have crashed, or have yet
// to install the view.
pub fn Survey.tick(edit self, detector: Detector) {
  var links = List<Link>()
  for seat, told in @suspects {
    some(suspects) = told else continue
    if not detector.hears(seat) { continue }
    for other in suspects {
      if @suspects[other] is not none and detector.hears(other) {
        links.push(Link { low: min(seat, other), high: max(seat, other) })
      }
    }
  }

  links.sort()
  links.dedup()
  @age = if links == @links { @age + 1 } else { 0 }
  @links = links
}

// On a sound network, the news that a suspect has been heard after all gets here within a round
// trip. That's also time enough to be told of any other links that were cut with these.
pub fn Survey.bad_links(self) -> [Link] {
  if @age >= round_trip_ticks { @links } else { [] }
}

// Whether there are bad links, and a majority could go on without them.
pub fn Survey.calls_for_flush(self) -> Bool {
  not @bad_links().is_empty()
    and is_majority(well_linked(List.filled(@suspects.size, true), @bad_links()))
}

pub spec fn has_link(seats: [Bool], links: [Link]) -> Bool {
  any link in links { seats.get(link.low) == true and seats.get(link.high) == true }
}

// Keeps seats that have no bad link between them. Those with the fewest bad links get the first
// chance, and then the longest-standing.
pub fn well_linked(seats: [Bool], bad_links: [Link]) -> List<Bool> {
  claim result.size == seats.size and not has_link(result, bad_links)
  claim every seat, is_kept in result {
    if is_kept { seats[seat] }
  }

  // A seat is only dropped for a bad link to one that's kept.
  claim every seat, is_marked in seats {
    if is_marked and not result[seat] {
      any link in bad_links { link.leads_into(seat, result) }
    }
  }

  counts = List.filled_by(seats.size, seat => bad_links.count(link => link.leads_into(seat, seats)))
  var kept = List.filled(seats.size, false)
  order = List.filled_by(seats.size, seat => seat).sorted_by(seat => counts[seat])
  for at, seat in order {
    invariant every earlier in order[..at] {
      if seats[earlier] and not kept[earlier] {
        any link in bad_links { link.leads_into(earlier, kept) }
      }
    }

    if seats[seat] and not bad_links.any(link => link.leads_into(seat, kept)) { kept[seat] = true }
  }

  kept
}

// Whether this links the seat to one of those that are marked.
fn Link.leads_into(self, seat: Int, seats: [Bool]) -> Bool {
  (@low == seat and seats.get(@high) == true) or (@high == seat and seats.get(@low) == true)
}

// Chooses who passes to the next view, from a majority that has reported. If the bad links leave
// too few, a smaller view may still get past them. One with all the same members never would.
pub fn survivors(reporters: [Bool], bad_links: [Link]) -> List<Bool>? {
  require is_majority(reporters)
  claim if result is some(chosen) {
    chosen.size == reporters.size and is_majority(chosen) and every seat, survives in chosen {
      if survives { reporters[seat] }
    }
  }

  // A view with a bad link is never just installed again, and without one every reporter survives.
  claim if result is some(chosen) and has_link(chosen, bad_links) { chosen.has(false) }
  claim if bad_links.is_empty() { result == reporters }

  kept = well_linked(reporters, bad_links)
  if is_majority(kept) { kept } else if reporters.has(false) { copy reporters } else { none }
}
