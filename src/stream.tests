import ./samples { run_of, texts }

const held = run_of(["b", "c"], start: 1)

test "an overlapping run gives only what's new" {
  expect texts(held.missing(run_of(["c", "d", "e"], start: 2))) == ["d", "e"]
  expect texts(held.missing(run_of(["d"], start: 3))) == ["d"]
}

test "an old run and an early one give nothing" {
  expect held.missing(run_of(["a", "b"], start: 0)).is_empty()
  expect held.missing(held).is_empty()
  expect held.missing(run_of(["e"], start: 4)).is_empty()
}

test "forgetting keeps the numbers of the rest" {
  var run = held
  run.forget(2)
  expect run == run_of(["c"], start: 2)
  run.forget(1)
  expect run == held.since(2)
}
