// Generated runs with retries. No two of a script's messages have the same text, so these checks
// can follow one from view to view without the audit.
import random
import ./audit { Audit }
import ./chaos
import ./checks { check_recovery }
import ./history { Happening, Outcome }
import ./node { Place }
import ./runs { five, happenings_in }
import ./script { Script, Step }

// Expects that no node delivers a message twice, and that no write has two places.
// `check_recovery` sees to it that no message vanishes, and that they go out in order.
fn run_with_retries(script: Script, seed: u64) -> Outcome {
  outcome = check_recovery(script, seed, retries: true).outcome
  var places = Map<Text, Place?>()
  for history in outcome.histories {
    var seen = Set<Text>()
    for entry in history.entries {
      :event(:delivered(delivery)) = entry.happening else continue
      expect not seen.has(delivery.text)
      expect places.get_or_insert(delivery.text, delivery.place) == delivery.place
      seen.add(delivery.text)
    }
  }

  outcome
}

fn add_traffic(edit steps: List<Step>, edit rng: random.Rng, count: Size) {
  for _ in 0..count {
    sender = five[rng.below(5)]
    text = "m{steps.size}"
    steps.push(if rng.below(2) == 0 { :send(sender, text) } else { :write(sender, text) })
    steps.push(:wait(u32(rng.below(5))))
  }
}

// Up to two of five busy members are cut off, twice. A link to one may fail first, the group may
// move on further without them, and the second partition may fall as they rejoin.
fn busy_script(seed: u64) -> Script {
  var rng = random.stream(seed, 7), steps = List<Step>()
  minority = rng.sample(five, rng.between(1, 2))
  for round in 0..2 {
    add_traffic(edit steps, edit rng, 8)
    if rng.below(2) == 0 { steps.push(:network(:cut(five[rng.below(5)], minority[0]))) }
    add_traffic(edit steps, edit rng, rng.below(16))
    steps.push(:network(:partition(minority)))
    add_traffic(edit steps, edit rng, 16)
    steps.push(:wait(200))
    if rng.below(2) == 0 { steps.push(:join("n{round}")) }
    steps.extend([:wait(200), :network(:heal), :wait(u32(rng.below(60)))])
  }

  Script { founders: five, steps }
}

// Each message that stays in doubt was delivered somewhere, unless it's a send of a node that
// wasn't the only one to be left out of its view.
fn check_doubts(outcome: Outcome) {
  views = Audit(outcome.histories).views
  for history in outcome.histories {
    var number = 0
    for entry in history.entries {
      if entry.happening is :event(:installed(view)) { number = view.number }
      :in_doubt(text) = entry.happening else continue
      stays = views[number]
      if stays.any(stay => stay.delivered.any((_, all) => all.any(it => it.text == text))) {
        continue
      }

      expect stays.any(stay => stay.sent.any(it => it.text == text and it.kind is :send))
      expect stays[0].view.members.count(name => not views[number + 1][0].view.has(name)) > 1
    }
  }
}

test "busy members that are cut off retry what was lost, and nothing is delivered twice" (
  seed: u64,
) {
  set_time_limit(120s)
  outcome = run_with_retries(busy_script(seed), seed)
  expect outcome.is_settled
  check_doubts(outcome)
}

test "busy members that are cut off retry many messages, and leave some in doubt" {
  set_time_limit(120s)
  var happenings = List<Happening>()
  for seed in 0..20 {
    happenings.extend(happenings_in(run_with_retries(busy_script(u64(seed)), u64(seed))))
  }

  expect happenings.count(it => it is :retrying(_)) > 50
  expect happenings.count(it => it is :in_doubt(_)) > 10
}

test "retries keep the rules through crashes and a bad network" (seed: u64) {
  set_time_limit(120s)
  _ = run_with_retries(chaos.with_writes(chaos.script(seed, 5, 8), seed), seed)
}
