import ./samples { send, write }

test "retried messages go ahead of held ones, and only the earlier undelivered ones are given up" {
  var application = Application()
  for message in [send("a"), write("b"), send("c"), write("d"), send("e")] {
    application.hold(message)
  }

  for _ in 0..4 { _ = application.release() }
  application.note_own_delivery()
  expect application.retry(2) == ["c", "d"]
  expect application.give_up() == ["b"] and application.give_up().is_empty()
  for message in [send("c"), write("d"), send("e")] { expect application.release() == message }
  expect application.release() is none
}
