// The computer's player. It takes as many patches as it can right now, and doesn't think about what
// that leaves for the next player, so a person who does can beat it.
import random
import ./game { Game, Move }

// Returns none if the game is over.
pub fn choose_move(current: Game, edit rng: random.Rng) -> Move? {
  claim never panics
  claim terminates
  claim (result is none) == (current.turn is none)
  claim if result is some(move) { current.allows(move) }

  thread = try current.turn
  var moves = game.moves_on(current.size)
  rng.shuffle(edit moves)  // So that chance decides between equal moves.

  var best: Move? = none, most_sewn = -1
  for at, move in moves {
    invariant if best is some(chosen) { current.allows(chosen) } else { most_sewn == -1 }
    invariant every i in 0..at { best is not none or not current.allows(moves[i]) }

    if current.quilt.layout.patches.has(move.spot) { continue }
    var trial = copy current.quilt
    reasons = trial.place(move.spot, current.tray[move.slot], thread) catch _ { continue }
    if reasons.size > most_sewn {
      best = move
      most_sewn = reasons.size
    }
  }

  best
}
