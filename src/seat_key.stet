// The key that takes a player back to their seat.
import clock

const key_size = 12
const radix = 36

// A key's letters and digits are one number in base 36. So the time that it takes to compare two
// says nothing about how much of a guess was right.
pub type SeatKey { number: Int }

pub SeatKey is Equal

// It comes from the system and not from a room's generator, so that a seed says nothing about it.
pub fn SeatKey.new() -> SeatKey { SeatKey { number: clock.random_id(radix.pow(key_size)) } }

pub fn parse(word: Str) -> SeatKey? {
  if word.size == key_size { SeatKey { number: try word.parse_digits(radix) } } else { none }
}

fn SeatKey.spelling(self) -> Text { @number.to_radix(radix, key_size) }

// This is the only way that another module can put a key into words.
pub fn SeatKey.notice(self) -> Text {
  "Your key is {@spelling()}. If you're cut off, connect again and type back {@spelling()}."
}

expect SeatKey { number: 35 }.spelling() == "00000000000z"
expect SeatKey { number: radix.pow(key_size) - 1 }.spelling() == "zzzzzzzzzzzz"
expect parse(each("z", "0000000000000z", "+0000000000z", "0000000000é")) is none

test "a key is read as it's spelled" {
  key = SeatKey()
  expect parse(key.spelling()) == key
}

test "each place in a key can hold any letter or digit" {
  spellings = List.filled_by(1000, _ => SeatKey().spelling())
  expect spellings.all(spelling => spelling.size == 12) and Set.of(spellings).size == 1000
  for at in 0..12 {
    expect Set.of(spellings.map(spelling => spelling[at])).size == 36
  }
}
