// Generated games, against a model of the time limits.
import server/scenarios { Checkpoint, checkpoint, write_bytes }
import /src/game
import /src/main { with_server }
import ./players { open_room, wait_until }
import ./replies { one_minute_left, out_of_time, silent_too_long }

with scenarios

const people: [Str; 4] = ["ann", "bob", "cy", "di"]

// Players act on the beat, and no limit falls within 20 seconds of one.
const beat = 260s

type Seat = Int where 0 <= it < 4
type Beats = Int where 1 <= it <= 4
type BeatsUnderAnHour = Int where 0 <= it <= 13

// Things to type that aren't a move.
table Noise | bytes: Str {
  blank     | "\n"
  look      | "look\n"
  off_quilt | "1 h8\n"
  start     | "start\n"
  nonsense  | "hurry up\n"
  half_line | " "
}

type Act = nothing | noise(Seat, Noise) | move | leave(Seat)
type Script = List<(Act, Beats)> where it.size <= 12

// `heard` and `due` are what they've read, and should have read, since the last beat.
data Sitter {
  name: Text,
  is_seated: Bool = true,
  is_connected: Bool = true,
  silent_since: Duration = 0s,
  heard: Text = "",
  due: List<Text> = [],
}

type Sitting {
  since: Checkpoint,
  sitters: List<Sitter>,
  now: Duration = 0s,
  mover: Int = 0,
  turn_began: Duration = 0s,
}

fn Sitting.has_clock(self) -> Bool { @sitters.count(each => each.is_seated) >= 2 }

fn Sitting.write(edit self, seat: Int, bytes: Str) {
  edit sitter = @sitters[seat]
  if not sitter.is_connected { return }
  reply = write_bytes(sitter.name, bytes, 100ms)
  sitter.heard.add(reply.bytes().utf8_lossy())
  if reply.is_closed() { sitter.heard.add("(closed)\n") }
  if not bytes.is_empty() { sitter.silent_since = @now }
}

// Time in a game with another person doesn't count as silence.
fn Sitting.excuse_silence(edit self, until: Duration) {
  if not @has_clock() { return }
  for edit each in @sitters {
    if each.is_seated { each.silent_since = until }
  }
}

fn Sitting.listen(edit self) {
  for seat in 0..@sitters.size { @write(seat, "") }
}

// Robots move at once, so the turn comes straight to the next person, unless the game ends.
fn Sitting.pass_turn(edit self, at: Duration) {
  @listen()
  if @sitters.any(each => each.heard.contains("Game over.")) {
    for edit each in @sitters { each.is_seated = false }
  }

  @turn_began = at
  for _ in 0..@sitters.size {
    @mover = (@mover + 1) % @sitters.size
    if @sitters[@mover].is_seated { return }
  }
}

fn Sitting.act(edit self, act: Act) {
  match act {
    :nothing => {}
    :noise(seat, noise) => @write(seat % @sitters.size, noise.bytes)
    :move => {
      // The first of these that fits is made, and the rest are out of turn.
      @write(@mover, game.moves_on(4).map(move => "{move.slot + 1} {move.spot}\n").join(""))
      @pass_turn(@now)
    }
    :leave(drawn) => {
      seat = drawn % @sitters.size
      @write(seat, "leave\n")
      @sitters[seat].is_seated = false
      if seat == @mover { @pass_turn(@now) }
    }
  }
}

fn Sitting.pass_beat(edit self) {
  before = @now
  @now += beat
  wait_until(@since, @now)

  if @has_clock() and before < @turn_began + 540s <= @now {
    @sitters[@mover].due.push(one_minute_left)
  }

  if @has_clock() and @turn_began + 600s <= @now {
    @excuse_silence(@turn_began + 600s)
    loser = copy @sitters[@mover].name
    @sitters[@mover].due.push(out_of_time)
    @sitters[@mover].is_seated = false
    for edit each in @sitters {
      if each.is_seated {
        each.due.push("{loser} ran out of time, and a robot carries on in their thread.\n")
      }
    }

    @pass_turn(@turn_began + 600s)
  }

  @excuse_silence(@now)
  @listen()
  for edit each in @sitters {
    if each.is_connected and each.silent_since + 1h <= @now {
      each.due.append([silent_too_long, "(closed)\n"])
      each.is_connected = false
    }

    expect each.heard.lines().filter(is_about_time).map(line => "{line}\n") == each.due
    each.heard.clear()
    each.due.clear()
  }
}

fn is_about_time(line: Str) -> Bool {
  ["minute", "time", "silent", "closed"].any(word => line.contains(word))
}

test "a seat or a connection is lost exactly when its time is up, whatever anyone types" (
  seats: game.SeatCount,
  delay: BeatsUnderAnHour,
  script: Script,
) {
  with_server(() => {
    open_room(people[1..seats])
    var sitting = Sitting {
      since: checkpoint(),
      sitters: people[..seats].map(name => Sitter { name }),
    }

    sitting.now = beat * delay
    sitting.turn_began = sitting.now
    wait_until(sitting.since, sitting.now)
    sitting.write(0, "start\n")
    sitting.excuse_silence(sitting.now)
    for (act, beats) in script {
      sitting.act(act)
      for _ in 0..beats { sitting.pass_beat() }
    }

    while sitting.sitters.any(each => each.is_connected) { sitting.pass_beat() }
  })
}
