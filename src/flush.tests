import ./samples { run_of, texts }

// Seat 0 has crashed. Its "x" reached both of the others, and its "y" reached only seat 2.
const second: Report = [run_of(["x"]), run_of(["p", "q"]), Run {}]
const third: Report = [run_of(["y"], start: 1), run_of(["p"]), Run {}]

test "each survivor gets just what it lacks, even from a sender that has crashed" {
  ending = Ending([none, second, third], [])
  expect remaining(second, ending.closing).map(texts) == [["y"], [], []]
  expect remaining(third, ending.closing).map(texts) == [[], ["q"], []]
}

test "the next view has those who reported, and then the newcomers" {
  last = View { number: 4, members: ["ann", "bob", "cy"] }
  expect Ending([none, second, third], ["al"]).next_view(last)
    == View { number: 5, members: ["bob", "cy", "al"] }
}

test "half isn't a majority" {
  expect is_majority([true]) and is_majority([true, false, true])
  expect not is_majority([true, false]) and not is_majority([false, true, true, false])
  expect not is_majority([])
}
