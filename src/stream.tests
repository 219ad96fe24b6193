const held = Run { start: 1, messages: ["b", "c"] }

test "an overlapping run gives only what's new" {
  expect held.missing(Run { start: 2, messages: ["c", "d", "e"] }) == ["d", "e"]
  expect held.missing(Run { start: 3, messages: ["d"] }) == ["d"]
}

test "an old run and an early one give nothing" {
  expect held.missing(Run { start: 0, messages: ["a", "b"] }).is_empty()
  expect held.missing(held).is_empty()
  expect held.missing(Run { start: 4, messages: ["e"] }).is_empty()
}

test "forgetting keeps the numbers of the rest" {
  var run = held
  run.forget(2)
  expect run == Run { start: 2, messages: ["c"] }
  run.forget(1)
  expect run == held.since(2)
}
