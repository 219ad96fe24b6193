import ./message { Message }
import ./samples { send, words, write }

fn at(stamp: Size, take message: Message) -> Stamped { Stamped { stamp, message } }

test "a write waits until the horizon has passed it" {
  var order = Order(2)
  order.hold(1, [at(3, write("a")), at(4, write("b"))])
  expect order.release(3).is_empty()
  expect words(order.release(4)) == ["1:a"] and not order.is_empty()
  expect words(order.release(5)) == ["2:b"] and order.is_empty()
}

test "writes go by stamp and then by seat, in whatever order they came" {
  streams: List<List<Stamped>> = [
    [at(1, write("c")), at(5, write("e"))],
    [at(0, write("a")), at(1, write("d"))],
    [at(0, write("b"))],
  ]
  first = each(0..3)
  var order = Order(3)
  for sender in [first, (first + 1) % 3, (first + 2) % 3] { order.hold(sender, streams[sender]) }
  expect words(order.release(each(0..7)) + order.release(final_horizon))
    == ["1:a", "2:b", "3:c", "4:d", "5:e"]
}

test "a send waits for its own sender's earlier writes, and for no others" {
  var order = Order(2)
  order.hold(0, [at(0, send("before")), at(1, write("x")), at(2, send("after"))])
  order.hold(1, [at(7, send("other"))])
  expect words(order.release(0)) == ["before", "other"]
  expect words(order.release(2)) == ["1:x", "after"]
}

test "a write behind a send still goes before a later write" {
  var order = Order(2)
  order.hold(0, [at(3, write("c"))])
  order.hold(1, [at(0, write("a")), at(1, send("hi")), at(2, write("b"))])
  expect words(order.release(4)) == ["1:a", "hi", "2:b", "3:c"]
}

test "sends that are held together go sender by sender" {
  var order = Order(2)
  order.hold(1, [at(0, send("c"))])
  order.hold(0, [at(1, send("a")), at(2, send("b"))])
  expect words(order.release(0)) == ["a", "b", "c"]
}
