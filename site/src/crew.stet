// The four friends, what each of them asks of a cove, and whether they agree.
import unicode
import ./coves { Comfort, Cove, Tenths }

pub const size = 4

// A friend's place in the crew.
pub type Seat = Int where 0 <= it < size

pub data Friend {
  name: Text,
  furthest: Tenths,
  wants: List<Comfort> = [],

  // The coves where this friend would be glad to stay.
  votes: List<Cove> = [],
}

pub type Crew = List<Friend> where it.size == size

pub fn name_of(crew: Crew, seat: Seat) -> Text {
  name = unicode.trim(crew[seat].name)
  if name.is_empty() { "Friend {seat + 1}" } else { name }
}

pub spec fn suits(crew: Crew, cove: Cove) -> Bool {
  every friend in crew {
    cove.distance() <= friend.furthest
      and every comfort in friend.wants { cove.comforts().has(comfort) }
  }
}

pub type Objection = too_far(seat: Seat) | lacks(seat: Seat, comfort: Comfort)

pub spec fn Objection.is_true(self, crew: Crew, cove: Cove) -> Bool {
  match self {
    :too_far(seat) => cove.distance() > crew[seat].furthest
    :lacks(seat, comfort) => crew[seat].wants.has(comfort) and not cove.comforts().has(comfort)
  }
}

// The first thing that anyone has against a cove.
pub fn objection_to(crew: Crew, cove: Cove) -> Objection? {
  claim (result is none) == suits(crew, cove)
  claim if result is some(objection) { objection.is_true(crew, cove) }

  for seat, friend in crew {
    if cove.distance() > friend.furthest { return :too_far(seat) }
    if friend.wants.first_where(comfort => not cove.comforts().has(comfort)) is some(missing) {
      return :lacks(seat, missing)
    }
  }

  none
}

// Adds an item to a friend's wants or votes, or takes it away if it's there.
pub fn toggle<T: Equal + Copy + Owned>(edit items: List<T>, item: T) {
  claim items.has(item) != old items.has(item)
  claim every other: T { other == item or items.has(other) == old items.has(other) }

  if items.has(item) { items.retain(other => other != item) } else { items.push(item) }
}
