// Puts where a game stands into words: its picture, the scores, and a prompt or the verdict.
import ./game { Game }
import ./layout { Thread }
import ./picture { Style }
import ./seat { Seat }

// What the player with this thread sees.
pub fn show(current: Game, seats: [Seat], viewer: Thread, style: Style) -> Text {
  proved require seats.size == current.seats

  var drawn = picture.draw_quilt(current.quilt.layout, current.size, style)
  if not is_full(current) { drawn.add("\n\n{picture.draw_tray(current.tray, style)}") }
  thread = current.turn else return "\n{drawn}\n\n{ending(current, seats)}"
  mover = seats[thread].label()
  prompt: Text = if thread == viewer {
    "Your move, {mover}. Type a tray number and a spot, such as 2 C3."
  } else {
    "Waiting for {mover}."
  }

  "\n{drawn}\n\n{scores(current, seats)}\n{prompt}"
}

// A finished game's last two lines.
pub fn ending(current: Game, seats: [Seat]) -> Text {
  proved require seats.size == current.seats

  "{scores(current, seats)}\n{verdict(current, seats)}"
}

fn is_full(current: Game) -> Bool {
  current.quilt.layout.patches.size == current.size * current.size
}

fn scores(current: Game, seats: [Seat]) -> Text {
  listed = List.filled_by(seats.size, thread => {
    "{seats[thread].label()} ({picture.thread_mark(thread)}) {current.score(thread)}"
  })

  "Sewn: {listed.join(", ")}"
}

fn verdict(current: Game, seats: [Seat]) -> Text {
  cause = if is_full(current) { "The quilt is full." } else { "Nothing in the tray fits anywhere." }
  var others = current.leaders().map(thread => seats[thread].label())
  last = others.pop() else panic("someone has sewn the most")
  outcome: Text = if others.is_empty() {
    "The winner is {last}."
  } else {
    "It's a tie between {others.join(", ")} and {last}."
  }

  "Game over. {cause} {outcome}"
}
