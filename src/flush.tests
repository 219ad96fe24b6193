import ./samples { admitting, run_of, texts }

// Seat 0 has crashed. Its "x" reached both of the others, and its "y" reached only seat 2.
fn second() -> Report { [run_of(["x"]), run_of(["p", "q"]), Run {}] }

fn third() -> Report { [run_of(["y"], start: 1), run_of(["p"]), Run {}] }

fn ending_of(reports: [Report?], newcomers: [Name]) -> Ending {
  Ending.draft(reports, admitting(newcomers)) else panic("there are no bad links")
}

test "each survivor gets just what it lacks, even from a sender that has crashed" {
  ending = ending_of([none, second(), third()], [])
  expect remaining(second(), ending.closing).map(texts) == [["y"], [], []]
  expect remaining(third(), ending.closing).map(texts) == [[], ["q"], []]
}

test "an end of a bad link is left out, though the closing set has what it reported" {
  agenda = Agenda { newcomers: [], bad_links: [Link { low: 1, high: 2 }] }
  ending = Ending.draft([second(), second(), third()], agenda) else panic("two can go on")
  expect ending.survivors == [true, true, false] and counts(ending.closing) == [2, 2, 0]
}

fn departures(view: View) -> List<Departure> { view.departures().map(it => it.value) }

test "the next view has those who reported, and then the newcomers" {
  last = View { number: 4, members: ["ann", "bob", "cy"] }
  next = ending_of([none, second(), third()], ["al"]).next_view(last)
  expect next.number == 5 and next.members == ["bob", "cy", "al"]
  expect departures(next) == [Departure { name: "ann", view_number: 4, kept: 2, was_alone: true }]
}

test "a departure is remembered from view to view, until that member comes back" {
  report: Report = [run_of(["x"]), Run {}, Run {}, Run {}, Run {}]
  ann = Departure { name: "ann", view_number: 1, kept: 1, was_alone: false }
  bob = Departure { name: "bob", view_number: 1, kept: 0, was_alone: false }
  var view = View { number: 1, members: ["ann", "bob", "cy", "dee", "eve"] }
  view = ending_of([none, none, report, report, report], []).next_view(view)
  expect departures(view) == [ann, bob]
  view = ending_of([second(), second(), third()], []).next_view(view)
  expect departures(view) == [ann, bob]
  view = ending_of([second(), second(), third()], ["ann"]).next_view(view)
  expect departures(view) == [bob]
  view = ending_of([report, report, report, report], ["bob"]).next_view(view)
  expect view.departed is none
}

test "half isn't a majority" {
  expect is_majority([true]) and is_majority([true, false, true])
  expect not is_majority([true, false]) and not is_majority([false, true, true, false])
  expect not is_majority([])
}
