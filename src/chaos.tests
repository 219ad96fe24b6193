import ./audit { Audit }
import ./history { Happening, Outcome }
import ./simulation

// Whether the group had no excuse for stalling: most of the last view is still running, and so is
// most of the view before it, which some members may still have to close.
fn has_majorities(outcome: Outcome, audit: Audit) -> Bool {
  running =
    outcome.histories.filter(history => history.fate != :crashed).map(history => history.name)
  latest = audit.views.size
  members = audit.views[latest][0].view.members
  if 2 * members.count(name => running.has(name)) <= members.size { return false }
  some(stays) = audit.views.get(latest - 1) else return true
  2 * stays.count(stay => running.has(stay.name)) > stays[0].view.members.size
}

fn checked_run(seed: u64, members: MemberCount, incidents: Size) -> Outcome {
  outcome = simulation.run(script(seed, members, incidents), seed)
  audit = Audit(outcome.histories)
  expect audit.violations == []
  if has_majorities(outcome, audit) { expect outcome.is_settled }
  outcome
}

type SmallGroup = u32 where 1 <= it <= 7
type FewIncidents = Int where 0 <= it <= 8

test "every run keeps the rules, and settles if a majority is left" (
  seed: u64,
  members: SmallGroup,
  incidents: FewIncidents,
) {
  set_time_limit(120s)
  _ = checked_run(seed, members, incidents)
}

test "the scripts reach the hard cases, and most of them settle" {
  set_time_limit(120s)
  var happenings = List<Happening>(), settled = 0
  for seed in 0..60 {
    outcome = checked_run(u64(seed), 5, 8)
    settled += Int(outcome.is_settled)
    for history in outcome.histories {
      happenings.extend(history.entries.map(entry => entry.happening))
    }
  }

  expect settled > 30
  for phase in Phase.all { expect happenings.has(:crashed(phase)) }
  expect happenings.any(it => it is :event(:delivered(delivery)) and delivery.is_flushed)
  expect happenings.any(it => it is :event(:excluded(_)))
}
