// Guesses which members have failed, from how long they've been silent. A wrong guess can cost a
// member its place, but never breaks a rule.
import ./view { Seat, is_majority }

pub const timeout_ticks = 10

// The timeout allows for packets that go one way. Where an answer depends on a packet going the
// other way first, it may take twice as long.
pub const round_trip_ticks = 2 * timeout_ticks

pub type Detector {
  patience: List<Size>,  // by seat, the ticks of silence left before it's suspected
}

pub fn Detector.trusting(size: Size, ticks: Size) -> Detector {
  Detector { patience: List.filled(size, ticks) }
}

pub fn Detector.doubting(size: Size) -> Detector { Detector { patience: List.filled(size, 0) } }

pub fn Detector.hear(edit self, seat: Seat) { @patience[seat] = timeout_ticks }

pub fn Detector.tick(edit self) {
  for edit ticks in @patience {
    if ticks > 0 { ticks -= 1 }
  }
}

pub fn Detector.hears(self, seat: Seat) -> Bool { @patience[seat] > 0 }

pub fn Detector.hears_all(self) -> Bool { @patience.all(ticks => ticks > 0) }

pub fn Detector.suspects(self) -> List<Seat> {
  var seats = List<Seat>()
  for seat, ticks in @patience {
    if ticks == 0 { seats.push(seat) }
  }

  seats
}

pub fn Detector.hears_majority(self) -> Bool { is_majority(@patience.map(ticks => ticks > 0)) }

// Returns how many of the members that it hears come before this seat.
pub fn Detector.rank(self, seat: Seat) -> Int { @patience[..seat].count(ticks => ticks > 0) }
