// Views, which are the agreed lists of who belongs to the group.

pub type Name = Text

// A member's position in its view. Within one view, members refer to each other by seat.
pub type Seat = Size

// How a member came to be left out. It may not hear of that until many views later.
pub data Departure {
  name: Name,
  view_number: Size,  // of the last view that listed it
  kept: Int,          // how many of its messages that view's closing set had
  was_alone: Bool,    // all the other members survived
}

// These pile up as members crash, so views share them. A view with no departures has `none` and not
// an empty list, which lets it be a constant, since a constant can't hold a Frozen.
pub type Departures = Frozen<DepartureList>
type DepartureList = List<Frozen<Departure>> where not it.is_empty()

// Views are numbered from 1, with no gaps.
pub data View { number: Size, members: List<Name>, departed: Departures? = none }

// Those of all the members that earlier views left out, and that haven't come back.
pub fn View.departures(self) -> [Frozen<Departure>] {
  if @departed is some(departures) { departures.value } else { [] }
}

pub fn View.departure(self, name: Str, view_number: Size) -> Departure? {
  @departures().first_where(it => it.name == name and it.view_number == view_number)?.value
}

pub fn View.seat_of(self, name: Str) -> Seat? { @members.find_where(member => member == name) }

pub fn View.has(self, name: Str) -> Bool { @seat_of(name) is not none }

// Whether more than half of the seats are marked.
pub fn is_majority(seats: [Bool]) -> Bool { 2 * seats.count(is_marked => is_marked) > seats.size }

pub spec fn are_distinct(names: [Name]) -> Bool {
  every i in 0..names.size {
    every j in 0..i { names[j] != names[i] }
  }
}

// Whether these names can be added to the view without listing anyone twice.
pub spec fn View.can_admit(self, names: [Name]) -> Bool {
  are_distinct(names) and every name in names { not @members.has(name) }
}
