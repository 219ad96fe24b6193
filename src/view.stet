// Views, which are the agreed lists of who belongs to the group.

pub type Name = Text

// A member's position in its view. Within one view, members refer to each other by seat.
pub type Seat = Size

// Views are numbered from 1, with no gaps.
pub data View { number: Size, members: List<Name> }

pub fn View.seat_of(self, name: Str) -> Seat? { @members.find_where(member => member == name) }

pub fn View.has(self, name: Str) -> Bool { @seat_of(name) is not none }

// Whether more than half of the seats are marked.
pub fn is_majority(seats: [Bool]) -> Bool { 2 * seats.count(is_marked => is_marked) > seats.size }
