// How a view ends: the closing set of messages, and who goes on to the next view.
import ./links { Link }
import ./stream { Run, Stamped }
import ./view { Departure, Departures, Name, Seat, View, are_distinct, is_majority }

// A paused member's unfinished messages, by sender.
pub type Report = List<Run>

// The changes that a leader wants in the next view, besides leaving out those who don't report.
pub data Agenda {
  newcomers: List<Name>,  // to admit
  bad_links: List<Link>,  // to leave out an end of
}

pub data Ending {
  survivors: List<Bool>,  // by seat
  newcomers: List<Name>,
  closing: List<Run>,  // by sender
}

// Returns the reported run of this sender's that goes furthest. That one run is enough for every
// member, since it only leaves out finished messages, which they have all received.
fn furthest_run(reports: [Report?], sender: Seat) -> Run {
  claim every report in reports {
    if report is some(runs) { runs[sender].end() <= result.end() }
  }

  claim result == Run {}
    or any report in reports { report is some(runs) and runs[sender] == result }

  var furthest = Run {}
  for report in reports {
    if report is some(runs) and runs[sender].end() > furthest.end() { furthest = runs[sender] }
  }

  furthest
}

// Marks the seats that have reported.
pub fn reporters(reports: [Report?]) -> List<Bool> { reports.map(report => report is not none) }

// Drafts an ending from a majority's reports, which are by seat. Only those who reported can
// survive, since anyone else may have received something that the closing set lacks. Returns none
// if the bad links call for waiting until one is mended.
pub fn Ending.draft(reports: [Report?], agenda: Agenda) -> Ending? {
  Ending {
    survivors: try links.survivors(reporters(reports), agenda.bad_links),
    newcomers: agenda.newcomers,
    closing: List.filled_by(reports.size, sender => furthest_run(reports, sender)),
  }
}

// The survivors keep their order and the newcomers follow, so the longest-standing member is first.
pub fn Ending.next_view(self, last: View) -> View {
  claim result.number == last.number + 1
  claim every name: Name {
    result.members.has(name)
      == (@newcomers.has(name)
        or any seat, member in last.members { member == name and @survivors[seat] })
  }

  claim if are_distinct(last.members) and last.can_admit(@newcomers) {
    are_distinct(result.members)
  }

  claim every departure in result.departures() {
    last.departures().has(departure) or @explains(last, departure.value)
  }

  var members = List<Name>()
  for seat, name in last.members {
    if @survivors[seat] { members.push(name) }
  }

  View { number: last.number + 1, members: members + @newcomers, departed: @departures(last) }
}

// Whether this ending leaves that member out of the next view, in just that way.
pub spec fn Ending.explains(self, last: View, departure: Departure) -> Bool {
  departure.view_number == last.number and any seat, name in last.members {
    name == departure.name
      and @survivors.get(seat) == false
      and @closing.get(seat) is some(run)
      and departure.kept == run.end()
      and if departure.was_alone {
        every other, survives in @survivors { survives or other == seat }
      }
  }
}

fn Ending.departures(self, last: View) -> Departures? {
  claim if result is some(departed) {
    every departure in departed.value {
      last.departures().has(departure) or @explains(last, departure.value)
    }
  }

  var departures = last.departures().filter(departure => not @newcomers.has(departure.name))
  was_alone = @survivors.count(survives => not survives) == 1
  for seat, name in last.members {
    if @survivors[seat] { continue }
    kept = @closing[seat].end()
    departures.push(Frozen.of(Departure { name, view_number: last.number, kept, was_alone }))
  }

  if departures.is_empty() { none } else { Frozen.of(departures) }
}

// Returns how many of each sender's messages the runs go up to.
pub fn counts(runs: [Run]) -> List<Int> { runs.map(run => run.end()) }

// Returns what a survivor has yet to receive before the next view, by sender.
pub fn remaining(report: [Run], closing: [Run]) -> List<List<Stamped>> {
  claim result.size == report.size
  claim every sender, run in report {
    sender < closing.size and result[sender] == run.lacks(closing[sender])
  }

  List.filled_by(report.size, sender => report[sender].missing(closing[sender]))
}
