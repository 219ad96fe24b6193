// What a simulation records of each node.
import ./agreement { Ballot }
import ./message { Message }
import ./node { Event }
import ./script { Phase }
import ./view { Name }

pub type Happening =
  | event(Event)      // what the node told its application
  | sent(Message)     // its application multicast this
  | accepted(Ballot)  // it told this ballot's leader that it accepts its ending
  | in_doubt(Text)    // it was left out before it had delivered this message of its own
  | retrying(Text)    // the same, but it will multicast this one again
  | crashed(Phase?)

pub data Entry { ms: Int, happening: Happening }

// How a node stands when the simulation ends.
pub type Fate = running | crashed | paused | cut_off | outside

pub data History {
  name: Name,
  entries: List<Entry>,
  fate: Fate = :running,
  in_doubt: List<Text> = [],       // its own messages that it had multicast, and had yet to deliver
  unsent: List<Text> = [],         // messages that its application was still holding
  unreached_phase: Phase? = none,  // of a crash that never came
}

pub data Outcome {
  histories: List<History>,
  ms: Int,           // when the group settled, or else when the simulation gave up
  is_settled: Bool,  // the running nodes are all in one view, with nothing left to do
}
