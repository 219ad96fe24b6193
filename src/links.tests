import ./samples { suspects }

fn link(low: Seat, high: Seat) -> Link { Link { low, high } }

fn all(size: Size) -> List<Bool> { List.filled(size, true) }

// Lets ticks pass in a view of four, in which only the `silent` seat isn't heard.
fn Survey.pass(edit self, ticks: Size, silent: Seat? = none) {
  var detector = Detector.doubting(4)
  for seat in 0..4 {
    if seat != silent { detector.hear(seat) }
  }

  for _ in 0..ticks { @tick(detector) }
}

test "a link is bad once it has been told of for a round trip, from either end or both" {
  (does_1_tell, does_2_tell) = each((true, false), (false, true), (true, true))
  var survey = Survey(4)
  survey.note(1, if does_1_tell { suspects([2]) } else { suspects() })
  survey.note(2, if does_2_tell { suspects([1]) } else { suspects() })
  survey.pass(round_trip_ticks)
  expect survey.bad_links().is_empty()
  survey.pass(1)
  expect survey.bad_links() == [link(1, 2)]
}

test "a link isn't bad if an end is silent, or has yet to send a heartbeat" {
  var survey = Survey(4)
  survey.note(1, suspects([2]))
  survey.pass(100)
  expect survey.bad_links().is_empty()
  survey.note(2, suspects())
  survey.pass(100, silent: each(1, 2))
  expect survey.bad_links().is_empty()
}

test "when one link is mended, the news of the others gets time to arrive" {
  var survey = Survey(4)
  for seat in 1..3 { survey.note(seat, suspects([3])) }
  survey.note(3, suspects())
  survey.pass(100)
  expect survey.bad_links() == [link(1, 3), link(2, 3)]
  survey.note(1, suspects())
  survey.pass(round_trip_ticks)
  expect survey.bad_links().is_empty()
}

test "the end with more bad links is left out, or else the later one" {
  expect survivors(all(4), [link(0, 2), link(0, 3)]) == [false, true, true, true]
  expect survivors(all(4), [link(1, 2)]) == [true, true, false, true]
}

test "a link to a member that hasn't reported costs nobody a place" {
  expect survivors([true, false, true, true], [link(1, 2)]) == [true, false, true, true]
}

test "without a well-linked majority, a view can only give way to a smaller one" {
  triangle = [link(1, 2), link(1, 3), link(2, 3)]
  expect survivors(all(4), triangle) is none
  expect survivors(all(4) + [false], triangle) == all(4) + [false]
}
