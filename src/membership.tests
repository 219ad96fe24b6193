// Who gets into a view, through joins, partitions and false alarms.
import ./runs { five, stories }
import ./script { Script, Step }
import ./simulation
import ./view { Name }

test "a newcomer gets only what's sent after it joined" {
  steps: List<Step> = [:send("ann", "old"), :join("cy"), :wait(200), :send("bob", "new")]
  expect stories(five[..2], steps)
    == ["[ann bob] old [ann bob cy] new", "[ann bob] old [ann bob cy] new", "[ann bob cy] new"]
}

// Three nodes ask to join, and crash at the given time, as the network goes down for five seconds.
fn joiners_crash_at(ms: u32) -> List<Step> {
  joiners: List<Name> = ["dee", "eve", "fay"]
  joiners.map(name => Step.join(name))
    + [:wait(ms)]
    + joiners.map(name => Step.crash(name))
    + [:network(:loss(100)), :wait(5000), :network(:loss(0))]
}

// ann begins their flush at 32 ms, and can't propose until the network is back.
test "nodes that asked to join and crashed seconds ago aren't admitted" {
  steps = joiners_crash_at(32)
  expect not stories(five[..3], steps)[0].contains("dee")
  expect simulation.run(Script { founders: five[..3], steps }, 1).is_settled
}

// The reports are on their way by then, and ann proposes at 39 ms.
test "nodes that were proposed before they could be missed are admitted" {
  steps = joiners_crash_at(38)
  expect stories(five[..3], steps)[0] == "[ann bob cy] [ann bob cy eve fay dee]"
  expect not simulation.run(Script { founders: five[..3], steps }, 1).is_settled
}

test "a minority installs nothing, and comes back as newcomers" {
  steps: List<Step> = [:network(:partition(["ann"])), :wait(500), :send("bob", "x"), :wait(500)]
  expect stories(five[..3], steps)[0] == "[ann bob cy]"
  expect stories(five[..3], steps + [:network(:heal)]) == [
    "[ann bob cy] excluded [bob cy ann]",
    "[ann bob cy] [bob cy] x [bob cy ann]",
    "[ann bob cy] [bob cy] x [bob cy ann]",
  ]
}

test "neither half of an even split installs a view" {
  outcome = simulation.run(
    Script { founders: five[..4], steps: [:network(:partition(five[..2])), :wait(500)] },
    1,
  )
  for history in outcome.histories {
    expect history.fate == :cut_off
    expect history.entries.count(entry => entry.happening is :event(:installed(_))) == 1
  }
}

test "a member that was cut off finds a group in which it knows nobody" {
  var steps: List<Step> = [:network(:partition(["cy"])), :wait(300)]
  for name in ["dee", "eve", "fay"] { steps.push(:join(name)) }
  steps.extend([:wait(500), :crash("ann"), :crash("bob"), :wait(500), :network(:heal)])
  expect stories(five[..3], steps)[2].starts_with("[ann bob cy] excluded [")
}

test "a member that was left out sends what it held, in order, once it's back" {
  steps: List<Step> = [
    :network(:partition(["ann"])),
    :wait(500),
    :send("ann", "x"),
    :send("ann", "y"),
    :network(:heal),
  ]
  expect stories(five[..3], steps)[..2]
    == ["[ann bob cy] excluded [bob cy ann] x y", "[ann bob cy] [bob cy] [bob cy ann] x y"]
}

// ann suspects cy at her tenth tick, at 92 ms. The link is back in time for cy's report.
test "a false alarm installs a view with the same members" {
  steps: List<Step> = [:network(:cut("cy", "ann")), :wait(93), :network(:heal)]
  expect stories(five[..3], steps).all(story => story == "[ann bob cy] [ann bob cy]")
}
