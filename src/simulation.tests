const five: List<Name> = ["ann", "bob", "cy", "dee", "eve"]

// Sums up each node's views and deliveries, as in "[ann bob] hello [bob]".
fn stories(founders: [Name], steps: [Step], seed: u64 = 1) -> List<Text> {
  run(Script { founders, steps }, seed).histories.map(history => {
    history.entries.filter_map(entry => word_for(entry.happening)).join(" ")
  })
}

fn word_for(happening: Happening) -> Text? {
  match happening {
    :event(:installed(view)) => "[{view.members.join(" ")}]"
    :event(:delivered(delivery)) => delivery.text
    :event(:excluded(_)) => "excluded"
    :crashed(_) => "crashed"
    else => none
  }
}

test "a message that reached one member outlives its sender" {
  steps: List<Step> = [
    :crash_during("ann", Trap { phase: :multicast, reaching: ["cy"] }),
    :send("ann", "x"),
  ]
  expect stories(five[..3], steps, u64(each(0..10)))
    == ["[ann bob cy] x crashed", "[ann bob cy] x [bob cy]", "[ann bob cy] x [bob cy]"]
}

test "a message that reached no survivor is delivered by none" {
  steps: List<Step> = [
    :crash_during("ann", Trap { phase: :multicast, reaching: ["bob"] }),
    :send("ann", "x"),
    :wait(20),
    :crash("bob"),
  ]
  for story in stories(five, steps)[2..] { expect story == "[ann bob cy dee eve] [cy dee eve]" }
}

test "a newcomer gets only what's sent after it joined" {
  steps: List<Step> = [:send("ann", "old"), :join("cy"), :wait(200), :send("bob", "new")]
  expect stories(five[..2], steps)
    == ["[ann bob] old [ann bob cy] new", "[ann bob] old [ann bob cy] new", "[ann bob cy] new"]
}

test "a minority installs nothing, and comes back as newcomers" {
  steps: List<Step> = [:network(:partition(["ann"])), :wait(500), :send("bob", "x"), :wait(500)]
  expect stories(five[..3], steps)[0] == "[ann bob cy]"
  expect stories(five[..3], steps + [:network(:heal)]) == [
    "[ann bob cy] excluded [bob cy ann]",
    "[ann bob cy] [bob cy] x [bob cy ann]",
    "[ann bob cy] [bob cy] x [bob cy ann]",
  ]
}

test "neither half of an even split installs a view" {
  outcome =
    run(Script { founders: five[..4], steps: [:network(:partition(five[..2])), :wait(500)] }, 1)
  for history in outcome.histories {
    expect history.fate == :cut_off
    expect history.entries.count(entry => entry.happening is :event(:installed(_))) == 1
  }
}
