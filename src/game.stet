// One game: whose turn it is, the tray that everyone picks from, and who wins.
import random
import ./layout { Reason, Thread }
import ./patch { Color, Patch, Spot }
import ./quilt { Quilt, Refusal, with_patch }
import ./rules {
  adds_patch, can_be_arranged, explains, keeps_sewn, scores_for, sewn_in, sews_exactly,
}

pub const min_quilt_size = 4
pub const max_seats = 4
pub const tray_size = 3

pub type QuiltSize = Int where min_quilt_size <= it <= patch.max_quilt_size
pub type SeatCount = Int where 2 <= it <= max_seats
pub type Slot = Int where 0 <= it < tray_size
pub type Tray = [Patch; tray_size]

// Takes the patch in a slot of the tray, and puts it on a spot.
pub data Move { slot: Slot, spot: Spot }

pub type IllegalMove = out_of_turn | off_quilt | spot_taken | refused(Refusal)

pub type Game {
  pub readonly size: QuiltSize,
  pub readonly seats: SeatCount,
  pub readonly quilt: Quilt,
  pub readonly tray: Tray,
  pub readonly turn: Thread?,  // This is none once the game is over.
  dealer: random.Rng,
}
  claim if @turn is some(thread) { thread < @seats }
  claim every _, owner in @quilt.layout.sewn { owner < @seats }
  claim every dealt in @tray { dealt.top != dealt.bottom and dealt.left != dealt.right }

  // The game goes on for exactly as long as there's a move to make.
  claim (@turn is not none) == any move: Move { is_legal(@size, @quilt, @tray, move) }

spec fn is_legal(size: QuiltSize, quilt: Quilt, tray: Tray, move: Move) -> Bool {
  move.spot.column < size
    and move.spot.row < size
    and quilt.has_room_for(move.spot, tray[move.slot])
}

pub fn Game.new(size: QuiltSize, seats: SeatCount, seed: u64) -> Game {
  claim result.size == size and result.seats == seats and result.turn == 0
  claim result.quilt.layout.patches.is_empty() and result.quilt.layout.sewn.is_empty()

  var dealer = random.new(seed)
  tray = [deal(edit dealer), deal(edit dealer), deal(edit dealer)]
  quilt = Quilt()
  Game {
    size,
    seats,
    quilt,
    tray,
    turn: if has_move(size, quilt, tray) { 0 } else { none },
    dealer,
  }
}

// Opposite edges always differ, so a patch is never stuck with one color toward a neighbor. The
// first stitches have to come from a closed loop, which gives loose strings time to grow.
fn deal(edit dealer: random.Rng) -> Patch {
  claim result.top != result.bottom and result.left != result.right

  (top, bottom) = two_colors(edit dealer)
  (left, right) = two_colors(edit dealer)
  Patch { top, right, bottom, left }
}

fn two_colors(edit dealer: random.Rng) -> (Color, Color) {
  claim result.0 != result.1

  colors = dealer.sample(Color.all, 2)
  (colors[0], colors[1])
}

// Makes a move, and returns the reasons for the patches that it sewed.
pub fn Game.play(edit self, thread: Thread, move: Move) -> List<Reason> fails IllegalMove {
  spec before = old @quilt.layout
  claim never panics
  claim terminates

  // Only the player whose turn it is can move, and they can make any legal move.
  claim succeeds == (old @turn == thread and (old self).allows(move))
  claim if fails { identical(self, old self) }
  claim if fails why { is_fair_rejection(old self, thread, move, why) }
  claim if succeeds { @follows(old self, move) }

  // Each patch that's sewn has a true reason and scores one, and nobody else's score changes.
  claim if succeeds { explains(result, before.sewn, @quilt.layout) }
  claim if succeeds { scores_for(thread, result.size, before, @quilt.layout) }

  if @turn != thread { fail :out_of_turn }
  if move.spot.column >= @size or move.spot.row >= @size { fail :off_quilt }
  if @quilt.layout.patches.has(move.spot) { fail :spot_taken }
  reasons = @quilt.place(move.spot, @tray[move.slot], thread) catch refusal {
    fail :refused(refusal)
  }

  @tray[move.slot] = deal(edit @dealer)
  @turn = if has_move(@size, @quilt, @tray) { (thread + 1) % @seats } else { none }
  reasons
}

pub spec fn Game.allows(self, move: Move) -> Bool { is_legal(@size, @quilt, @tray, move) }

// Whether this game is what `earlier` becomes when the seat whose turn it is makes this move.
pub spec fn Game.follows(self, earlier: Game, move: Move) -> Bool {
  mover = earlier.turn else return false
  (before, after) = (earlier.quilt.layout, @quilt.layout)
  chosen = earlier.tray[move.slot]
  keeps_tray = every slot in 0..tray_size { slot == move.slot or @tray[slot] == earlier.tray[slot] }
  only_mover_gains = every spot, owner in after.sewn { before.sewn.has(spot) or owner == mover }

  @size == earlier.size
    and @seats == earlier.seats
    and (@turn is none or @turn == (mover + 1) % @seats)
    and keeps_tray
    and adds_patch(before, move.spot, chosen, after)
    and keeps_sewn(before, after)
    and only_mover_gains
    and sews_exactly(with_patch(before, move.spot, chosen), mover, after)
}

// Whether what a player is told against their move is true.
pub spec fn is_fair_rejection(game: Game, thread: Thread, move: Move, why: IllegalMove) -> Bool {
  layout = game.quilt.layout
  is_on_quilt = move.spot.column < game.size and move.spot.row < game.size
  match why {
    :out_of_turn => game.turn != thread
    :off_quilt => not is_on_quilt
    :spot_taken => layout.patches.has(move.spot)
    :refused(refusal) => {
      proposed = with_patch(layout, move.spot, game.tray[move.slot])
      not layout.patches.has(move.spot)
        and not can_be_arranged(proposed)
        and refusal.rules_out_both(proposed, move.spot)
    }
  }
}

fn has_move(size: QuiltSize, quilt: Quilt, tray: Tray) -> Bool {
  claim result == any move: Move { is_legal(size, quilt, tray, move) }

  moves_on(size).any(move => quilt.accepts(move.spot, tray[move.slot]))
}

// Every move on a quilt of this size, whether or not its patch would fit.
pub fn moves_on(size: QuiltSize) -> List<Move> {
  claim every move: Move {
    result.has(move) == (move.spot.column < size and move.spot.row < size)
  }

  var moves = List<Move>()
  for row in 0..size {
    for column in 0..size {
      for slot in 0..tray_size { moves.push(Move { slot, spot: Spot { column, row } }) }
    }
  }

  moves
}

pub fn Game.score(self, thread: Thread) -> Int {
  claim result == sewn_in(@quilt.layout, thread)

  @quilt.layout.sewn.values().count(owner => owner == thread)
}

// The threads that have sewn the most patches.
pub fn Game.leaders(self) -> List<Thread> {
  claim every thread: Thread { result.has(thread) == has_sewn_most(self, thread) }
  claim not result.is_empty() and result.all_distinct(thread => thread)

  threads: List<Thread> = List.filled_by(@seats, thread => thread)
  threads.filter(thread => threads.all(other => @score(other) <= @score(thread)))
}

spec fn has_sewn_most(game: Game, thread: Thread) -> Bool {
  layout = game.quilt.layout
  thread < game.seats
    and every other in 0..game.seats { sewn_in(layout, other) <= sewn_in(layout, thread) }
}
