import ./checks { check_recovery }
import ./history { Happening }
import ./runs { happenings_in }

type SmallGroup = u32 where 1 <= it <= 7
type FewIncidents = Int where 0 <= it <= 8

test "every generated script keeps the rules, and settles if a majority is left" (
  seed: u64,
  members: SmallGroup,
  incidents: FewIncidents,
) {
  set_time_limit(120s)
  _ = check_recovery(script(seed, members, incidents), seed)
}

test "generated scripts reach the hard cases, and most of them settle" {
  set_time_limit(120s)
  var happenings = List<Happening>(), settled = 0
  for seed in 0..60 {
    outcome = check_recovery(script(u64(seed), 5, 8), u64(seed)).outcome
    settled += Int(outcome.is_settled)
    happenings.extend(happenings_in(outcome))
  }

  expect settled > 30
  for phase in Phase.all { expect happenings.has(:crashed(phase)) }
  expect happenings.any(it => it is :event(:delivered(delivery)) and delivery.is_flushed)
  expect happenings.any(it => it is :event(:excluded(_, _)))
}

test "every generated script with writes keeps the rules, and settles if a majority is left" (
  seed: u64,
  members: SmallGroup,
  incidents: FewIncidents,
) {
  set_time_limit(120s)
  _ = check_recovery(with_writes(script(seed, members, incidents), seed), seed)
}

test "generated scripts with writes reach the hard cases" {
  set_time_limit(120s)
  var happenings = List<Happening>()
  for seed in 0..30 {
    mixed = with_writes(script(u64(seed), 5, 8), u64(seed))
    happenings.extend(happenings_in(check_recovery(mixed, u64(seed)).outcome))
  }

  expect happenings.any(it => it is :in_doubt(_, :exclusion))
  for is_flushed in [false, true] {
    expect happenings.any(it => {
      it is :event(:delivered(got)) and got.place is not none and got.is_flushed == is_flushed
    })
  }
}
