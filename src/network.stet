// A simulated network that delays, reorders, loses and repeats packets. A seed fixes its choices.
import random
import ./node { Packet }
import ./seeds { rng_for }
import ./view { Name }

pub type Percent = Int where 0 <= it <= 100

// A change to the network. It applies to later packets, so those on their way still arrive.
pub type Condition =
  | partition(List<Name>)      // separates these nodes from all others
  | cut(from: Name, to: Name)  // in one direction only
  | heal                       // ends every partition and cut
  | loss(Percent)
  | duplication(Percent)
  | delay(Delay)

// In milliseconds.
pub data Delay { low: u32, high: u32 } where low <= high

pub const usual_delay = Delay { low: 1, high: 5 }

pub data Envelope { from: Name, to: Name, packet: Packet }

fn is_earlier(a: Int, b: Int) -> Bool { a < b }

pub type Network {
  rng: random.Rng,
  flights: Map<Int, Deque<Envelope>> = Map(),  // by when they arrive, in the order that they left
  arrivals: Heap<Int> = Heap(),                // those times
  islands: List<Set<Name>> = [],
  cuts: List<(Name, Name)> = [],
  loss: Percent = 0,
  duplication: Percent = 0,
  delay: Delay = usual_delay,
}

pub fn Network.new(seed: u64) -> Network { Network { rng: rng_for(:network, seed) } }

pub fn Network.set(edit self, condition: Condition) {
  match condition {
    :partition(names) => @islands.push(Set.of(names))
    :cut(from, to) => @cuts.push((from, to))
    :heal => {
      @islands.clear()
      @cuts.clear()
    }
    :loss(percent) => @loss = percent
    :duplication(percent) => @duplication = percent
    :delay(delay) => @delay = delay
  }
}

fn Network.connects(self, from: Str, to: Str) -> Bool {
  @islands.all(island => island.has(from) == island.has(to))
    and not @cuts.any(cut => cut.0 == from and cut.1 == to)
}

pub fn Network.send(edit self, now: Int, take envelope: Envelope) {
  // What a node sends to itself never touches the wire.
  if envelope.from == envelope.to { return @schedule(now, envelope) }

  if not @connects(envelope.from, envelope.to) or @rng.below(100) < @loss { return }
  if @rng.below(100) < @duplication { @launch(now, envelope) }
  @launch(now, envelope)
}

fn Network.launch(edit self, now: Int, take envelope: Envelope) {
  delay = @rng.between(@delay.low, @delay.high)
  @schedule(now + delay, envelope)
}

fn Network.schedule(edit self, arrival: Int, take envelope: Envelope) {
  edit queue = @flights.get_or_insert(arrival, Deque())
  if queue.is_empty() { @arrivals.push(arrival, is_earlier) }
  queue.push_back(envelope)
}

// Returns when the last of the packets that are on their way will arrive.
pub fn Network.last_arrival(self) -> Int? { @arrivals.unordered().max() }

// Returns the next packet that has arrived by now.
pub fn Network.take_arrival(edit self, now: Int) -> Envelope? {
  arrival = try @arrivals.peek()
  if arrival > now { return none }
  edit queue = @flights[arrival]
  envelope = queue.pop_front()
  if queue.is_empty() {
    _ = @flights.swap_remove(arrival)
    _ = @arrivals.pop(is_earlier)
  }

  envelope
}
