// What a simulation records of each node.
import ./agreement { Ballot }
import ./message { Message }
import ./node { Event }
import ./script { Phase }
import ./view { Name }

pub type Happening =
  | event(Event)           // what the node told its application
  | sent(Message)          // its application multicast this
  | accepted(Ballot)       // it told this ballot's leader that it accepts its ending
  | in_doubt(Text, Cause)  // it multicast this message, but never got to deliver it
  | retrying(Text)         // it was left out, and will multicast this lost message again
  | crashed(Phase?)

// What left a message in doubt.
pub type Cause =
  | exclusion  // its node was left out
  | stop       // its node crashed, or the run ended

pub data Entry { ms: Int, happening: Happening }

// How a node stands when the simulation ends.
pub type Fate = running | crashed | paused | cut_off | outside

pub data History {
  name: Name,
  entries: List<Entry>,
  fate: Fate = :running,
  unsent: List<Text> = [],         // messages that its application was still holding
  unreached_phase: Phase? = none,  // of a crash that never came
}

pub data Outcome {
  histories: List<History>,
  ms: Int,           // when the group settled, or else when the simulation gave up
  is_settled: Bool,  // the running nodes are all in one view, with nothing left to do
}
