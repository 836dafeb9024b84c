// One place in a room, and who has it.
import ./command { Name }

// A seat's position is its thread. Someone who is away has given up their name, so a player who
// has that name now is no more than a stranger.
pub type Seat = person(Name) | away(Name, since: MonotonicTime) | robot(label: Text)

pub fn Seat.label(self) -> Text {
  match self {
    :person(name) | :away(name, _) => name
    :robot(label) => label
  }
}

pub fn Seat.away_since(self) -> MonotonicTime? {
  if self is :away(_, since) { since } else { none }
}

pub spec fn Seat.belongs_to(self, name: Name) -> Bool {
  match self {
    :person(owner) | :away(owner, _) => owner == name
    :robot(_) => false
  }
}
