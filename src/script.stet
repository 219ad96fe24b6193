// What happens to the group in one simulation.
import ./network { Condition }
import ./view { Name }

// The points at which a node can be made to crash. From `pause` on, they're a flush's, in order.
pub type Phase = multicast | pause | report | propose | accept | install

// A crash that waits for the node to reach a phase. Of the packets that it's then sending, only
// those for `reaching` get out.
pub data Trap { phase: Phase, reaching: List<Name> = [] }

pub type Step =
  | send(Name, Text)
  | write(Name, Text)
  | wait(ms: u32)
  | join(Name)
  | crash(Name)
  | crash_during(Name, Trap)
  | network(Condition)

// Each node is named once among the founders and the joins, before any other step names it.
pub data Script { founders: List<Name>, steps: List<Step> }
