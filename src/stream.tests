import ./samples { run_of, texts }

fn held() -> Run { run_of(["b", "c"], start: 1) }

test "an overlapping run gives only what's new" {
  expect texts(held().missing(run_of(["c", "d", "e"], start: 2))) == ["d", "e"]
  expect texts(held().missing(run_of(["d"], start: 3))) == ["d"]
}

test "an old run and an early one give nothing" {
  expect held().missing(run_of(["a", "b"], start: 0)).is_empty()
  expect held().missing(held()).is_empty()
  expect held().missing(run_of(["e"], start: 4)).is_empty()
}

test "forgetting keeps the numbers of the rest" {
  var run = held()
  run.forget(2)
  expect run == run_of(["c"], start: 2)
  run.forget(1)
  expect run == run_of(["c"], start: 2)
}

test "a copy of a run stays as it was when the original changes" {
  var run = held()
  sent = run
  run.extend(run_of(["d"], start: 3).messages)
  run.forget(2)
  expect sent == held() and run == run_of(["c", "d"], start: 2)
}
