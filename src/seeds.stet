// One seed makes several kinds of choice. Each kind draws from a stream of its own, so that more or
// fewer draws of one kind leave the others as they were.
import random

// The numbers only have to differ, but changing one would change what every seed prints.
pub table Purpose | stream: Int {
  network         | 0
  tick_offsets    | 1
  script          | 2
  writes          | 6
}

pub fn rng_for(purpose: Purpose, seed: u64) -> random.Rng { random.stream(seed, purpose.stream) }
