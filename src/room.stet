// A room: who sits in it, and what they're told. Methods return the news for everyone in the room,
// and fail with a Complaint for the one who asked.
import ./command { Name }
import ./game { QuiltSize }

// Why a command did nothing, in words for the player who sent it.
pub data Complaint { text: Text }

// A seat's position is its thread.
type Seat = person(Name) | robot(label: Text)

fn Seat.label(self) -> Text {
  match self {
    :person(name) => name
    :robot(label) => label
  }
}

pub type Room { size: QuiltSize, seats: List<Seat> } where seats.size <= game.max_seats

pub fn Room.new(size: QuiltSize, host: Name) -> Room { Room { size, seats: [:person(host)] } }

pub fn Room.people(self) -> List<Name> {
  @seats.filter_map(seat => if seat is :person(name) { name } else { none })
}

pub fn Room.is_open(self) -> Bool { @seats.size < game.max_seats }

pub fn Room.summary(self) -> Text {
  "{@size} by {@size}, with {@seats.map(seat => seat.label()).join(", ")}"
}

// ## Seats

pub fn Room.add_person(edit self, name: Name) -> Text { @add_seat(:person(name)) }

// A robot's label has a space, so no person can have it.
pub fn Room.add_robot(edit self) -> Text {
  @add_seat(:robot("robot {@seats.count(seat => seat is :robot(_)) + 1}"))
}

fn Room.add_seat(edit self, seat: Seat) -> Text {
  if @seats.size >= game.max_seats { fail Complaint { text: "That room is full." } }
  @seats.push(seat)
  "{seat.label()} sits down. The room is {@summary()}."
}

pub fn Room.remove_person(edit self, name: Name) -> Text {
  _ = @seats.remove(@thread_of(name))
  "{name} leaves."
}

fn Room.thread_of(self, name: Name) -> Size {
  @seats.find(:person(name)) else panic("a player has a seat in their room")
}
