// One place in a room, and who has it.
import ./command { Name }
import ./seat_key { SeatKey }

const max_key_uses = 20

pub type KeyUses = Int where 1 <= it <= max_key_uses
pub data LivingKey { key: SeatKey, uses_left: KeyUses = max_key_uses }

// Someone who is away has given up their name, so a player who has that name now is no more than a
// stranger. They can only come back by their key, so nobody is away without one.
pub data Person { name: Name, key: LivingKey? = none, away_since: MonotonicTime? = none }
  where away_since is none or key is not none

pub type Seat = person(Person) | robot(label: Text)

pub fn Seat.label(self) -> Str {
  match self {
    :person(person) => person.name
    :robot(label) => label
  }
}

pub fn Seat.is_connected(self) -> Bool { self is :person(person) and person.away_since is none }

// Returns none for a robot, and for someone who is away.
pub fn Seat.connected_name(self) -> Name? {
  if self is :person(person) and person.away_since is none { person.name } else { none }
}

pub fn Seat.away_since(self) -> MonotonicTime? {
  if self is :person(person) { person.away_since } else { none }
}

pub fn Seat.key(self) -> SeatKey? {
  if self is :person(person) { person.key?.key } else { none }
}

// Returns none after the key's last use.
pub fn LivingKey.after_use(self) -> LivingKey? {
  LivingKey { key: @key, uses_left: try KeyUses.of(@uses_left - 1) }
}
