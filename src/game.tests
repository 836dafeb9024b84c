import ./samples { at }

test "a move has to be in turn, on the quilt and on an empty spot" {
  var game = Game(4, 2, 1)
  expect game.play(1, Move { slot: 0, spot: at("a1") }) fails :out_of_turn
  expect game.play(0, Move { slot: 0, spot: at(each("e1", "a5")) }) fails :off_quilt
  expect game.play(0, Move { slot: 0, spot: at("d4") }) == []
  expect game.play(0, Move { slot: 0, spot: at("a1") }) fails :out_of_turn
  expect game.play(1, Move { slot: 1, spot: at("d4") }) fails :spot_taken
}

test "a dealt patch has different colors on opposite edges" (seed: u64) {
  for dealt in Game(4, 2, seed).tray {
    expect dealt.top != dealt.bottom and dealt.left != dealt.right
  }
}

test "a game of random moves goes around the table, ends, and is won by whoever sewed most" (
  seats: SeatCount,
  seed: u64,
) {
  var game = Game(4, seats, seed), rng = random.new(seed), scores = List.filled(seats, 0)
  var moves_made = 0
  while game.turn is some(thread) {
    expect thread == moves_made % seats
    move = rng.choice(moves_on(4)) else panic("there are moves")
    before = copy game
    reasons = game.play(thread, move) catch _ {
      expect game.quilt == before.quilt and game.tray == before.tray and game.turn == thread
      continue
    }

    for slot in 0..tray_size {
      expect slot == move.slot or game.tray[slot] == before.tray[slot]
    }

    scores[thread] += reasons.size
    moves_made += 1
  }

  for move in moves_on(4) {
    expect not game.quilt.accepts(move.spot, game.tray[move.slot])
  }

  for thread in 0..seats {
    expect game.score(thread) == scores[thread]
    expect game.leaders().has(thread) == (scores[thread] == scores.max())
  }
}
