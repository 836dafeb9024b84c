test "the robot plays a game to its end, and no move would have sewn more than its own" (
  seed: u64,
) {
  var current = Game(4, 2, seed), rng = random.new(seed)
  while current.turn is some(thread) {
    before = copy current
    sewn = current.play(thread, choose_move(current, edit rng) else panic("no move")).size
    for move in game.moves_on(4) {
      var trial = copy before
      reasons = trial.play(thread, move) catch _ { continue }
      expect reasons.size <= sewn
    }
  }

  expect choose_move(current, edit rng) is none
}
