// How the latest games ended, for players who weren't there to see it.
import ./game
import ./seat_key { SeatKey }

const max_results = 5000

// A game's last two lines, and the keys that were living as it ended.
pub data Outcome { keys: [SeatKey?; game.max_seats], ending: Frozen<Text> }

// The oldest is first. The list is frozen so that only the changes that edit it have to copy it.
pub type Results { pub readonly outcomes: Frozen<List<Outcome>> = Frozen.of([]) }
  claim @outcomes.size <= 5000

pub fn Results.new() -> Results { Results {} }

// Whether this outcome is the newest, and the 4,999 before it are still here.
pub spec fn Results.has_added(self, earlier: Results, outcome: Outcome) -> Bool {
  identical(@outcomes.value, earlier.outcomes.value.last_items(4999) + [outcome])
}

pub fn Results.add(edit self, take outcome: Outcome) {
  claim never panics
  claim @has_added(old self, old outcome)

  @outcomes.edit_value(outcomes => {
    if outcomes.size == max_results { _ = outcomes.remove(0) }
    outcomes.push(outcome)
  })
}

pub spec fn Results.knows(self, key: SeatKey) -> Bool {
  any outcome in @outcomes.value { outcome.keys.has(key) }
}

pub fn Results.ending_for(self, key: SeatKey) -> Text? {
  claim never panics
  claim (result is not none) == @knows(key)
  claim if result is some(ending) {
    any outcome in @outcomes.value { outcome.keys.has(key) and outcome.ending.value == ending }
  }

  (try @outcomes.value.first_where(outcome => outcome.keys.has(key))).ending.value
}
