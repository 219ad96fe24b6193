// Sends 100 numbered packets at time 0, and returns the numbers that have arrived by the given
// time.
fn arrivals(conditions: [Condition], from: Str = "a", to: Str = "b", by: Int = 100) -> List<Int> {
  var network = Network(7), numbers = List<Int>()
  for condition in conditions { network.set(condition) }
  for number in 0..100 {
    network.send(0, Envelope { from, to, packet: :present(number) })
  }

  while network.take_arrival(by) is some(envelope) {
    if envelope.packet is :present(number) { numbers.push(number) }
  }

  numbers
}

test "packets overtake each other, unless the delay is fixed" {
  expect arrivals([]).size == 100 and not arrivals([]).is_sorted()

  fixed: Condition = :delay(Delay { low: 9, high: 9 })
  expect arrivals([fixed], by: 8).is_empty()
  expect arrivals([fixed], by: 9) == List.filled_by(100, number => number)
}

test "packets are lost and repeated, apart from a node's own" {
  expect arrivals([:loss(100)]).is_empty() and 30 < arrivals([:loss(50)]).size < 70
  expect arrivals([:duplication(100)]).size == 200
  expect arrivals([:loss(100)], to: "a", by: 0).size == 100
}

test "a partition works in both directions, and a cut in one, until they heal" {
  expect arrivals([:partition(["a"])]).is_empty() and arrivals([:partition(["b"])]).is_empty()
  expect arrivals([:partition(["a", "b"])]).size == 100
  expect arrivals([:cut("a", "b")]).is_empty() and arrivals([:cut("b", "a")]).size == 100
  expect arrivals([:partition(["a"]), :cut("a", "b"), :heal]).size == 100
}
