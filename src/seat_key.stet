// The key that takes a player back to their seat.
import sha256

const key_size = 12
const radix = 36
const key_count = u64(radix.pow(key_size))

// A key's letters and digits are one number in base 36. So the time that it takes to compare two
// says nothing about how much of a guess was right.
pub type SeatKey { number: Int }

pub SeatKey is Equal

// Its secret comes from the system as the server starts, so a seed says nothing about a key, and
// nor does any other key.
pub type KeyMaker { secret_bytes: Frozen<List<u8>> } where secret_bytes.size == 32

pub fn KeyMaker.new() -> KeyMaker { KeyMaker { secret_bytes: Frozen.of(Random.bytes(32)) } }

// A room has just one game, and its number is never used again.
pub fn KeyMaker.key_for(self, room_id: Int, thread: Int) -> SeatKey {
  claim never panics
  claim terminates

  digest = sha256.hmac_bytes(@secret_bytes.value, "{room_id} {thread}")
  SeatKey { number: Int((digest.be64(0) else panic("a digest has 32 bytes")) % key_count) }
}

pub fn parse(word: Str) -> SeatKey? {
  if word.size == key_size { SeatKey { number: try word.parse_digits(radix) } } else { none }
}

fn SeatKey.spelling(self) -> Text { @number.to_radix(radix, key_size) }

// This is the only way that another module can put a key into words.
pub fn SeatKey.notice(self) -> Text {
  "Your key is {@spelling()}. If you're cut off, connect again and type back {@spelling()}."
}

expect SeatKey { number: 35 }.spelling() == "00000000000z"
expect SeatKey { number: radix.pow(key_size) - 1 }.spelling() == "zzzzzzzzzzzz"
expect parse(each("z", "0000000000000z", "+0000000000z", "0000000000é")) is none

test "a key is read as it's spelled" {
  key = KeyMaker().key_for(1, 0)
  expect parse(key.spelling()) == key
}

test "each place in a key can hold any letter or digit" {
  maker = KeyMaker()
  spellings = List.filled_by(1000, i => maker.key_for(i / 4, i % 4).spelling())
  expect spellings.all(spelling => spelling.size == 12) and Set.of(spellings).size == 1000
  for at in 0..12 {
    expect Set.of(spellings.map(spelling => spelling[at])).size == 36
  }
}

test "each server has keys of its own" {
  expect KeyMaker().key_for(1, 0) != KeyMaker().key_for(1, 0)
}
