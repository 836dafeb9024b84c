const names: List<Name> = ["ann", "bob", "cy", "di"]

// A finished game, with what its players could count from the news as it went.
data Playout { last_lines: List<Text>, moves_made: Int, scores: List<Int> }

// Plays random moves until the game is over.
fn play_out(size: QuiltSize, seats: SeatCount, seed: u64) -> Playout {
  var room = Room(size, names[0], 10m, seed), rng = random.new(seed)
  for name in names[1..seats] { _ = room.add_person(name) }
  _ = room.start(names[0], [seat_key.KeyMaker().key_for(1, 0); 4], Clock.monotonic())

  var moves = game.moves_on(size), moves_made = 0, scores = List.filled(seats, 0)
  while not room.is_finished() {
    seat = moves_made % seats
    rng.shuffle(edit moves)
    news = play_first(edit room, names[seat], moves)
    scores[seat] += news.count(" is sewn ")
    moves_made += 1
  }

  view = room.view("ann", :plain) else panic("the game has started")
  Playout { last_lines: view.lines().last_items(2).map(line => Text(line)), moves_made, scores }
}

fn play_first(edit room: Room, name: Name, moves: [Move]) -> Text {
  for move in moves {
    return room.play(name, move, Clock.monotonic()) catch _ { continue }
  }

  panic("{name} has no move")
}

test "a game that's stuck with a spot still empty says so" {
  playout = play_out(4, 2, 35)
  expect playout.moves_made == 15
  expect playout.last_lines == [
    "Sewn: ann (#) 3, bob (%) 12",
    "Game over. Nothing in the tray fits anywhere. The winner is bob.",
  ]
}

test "those who share the highest score tie, and nobody else does" {
  expect play_out(5, 3, 51).last_lines == [
    "Sewn: ann (#) 1, bob (%) 11, cy (@) 11",
    "Game over. Nothing in the tray fits anywhere. It's a tie between bob and cy.",
  ]
}

// Returns how many won.
fn check_ending(size: QuiltSize, seats: SeatCount, seed: u64) -> Int {
  Playout { last_lines, moves_made, scores } = play_out(size, seats, seed)
  var listed = List<Text>(), winners = List<Text>()
  for seat, score in scores {
    listed.push("{names[seat]} ({"#%@="[seat..seat + 1]}) {score}")
    if score == scores.max() { winners.push(names[seat]) }
  }

  is_full = moves_made == size * size
  cause = if is_full { "The quilt is full." } else { "Nothing in the tray fits anywhere." }
  outcome = match winners {
    [a] => "The winner is {a}."
    [a, b] => "It's a tie between {a} and {b}."
    [a, b, c] => "It's a tie between {a}, {b} and {c}."
    [a, b, c, d] => "It's a tie between {a}, {b}, {c} and {d}."
    else => panic("one to four seats win")
  }

  expect last_lines == ["Sewn: {listed.join(", ")}", "Game over. {cause} {outcome}"]
  winners.size
}

test "an ending agrees with the news of the moves" (size: QuiltSize, seats: SeatCount, seed: u64) {
  _ = check_ending(size, seats, seed)
}

// Generated games seldom end in a large tie.
test "an ending is worded rightly for any number of winners" {
  winner_counts = List.filled_by(160, seed => check_ending(4, 4, u64(seed)))
  expect Set.of(winner_counts) == Set.of([1, 2, 3, 4])
}
