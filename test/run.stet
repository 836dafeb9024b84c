// Loads the built server: many players at once each play the largest quilt against three robots.
import exec
import net
import settings
import tasks
import server/listener

const player_count = 200

// Returns whether the game ended among the lines before the wanted one.
fn read_until(edit client: listener.Connection, wanted: Str) -> Bool {
  var has_ended = false
  loop {
    line = client.read_line(1000)
    if line.starts_with(wanted) { return has_ended }
    if line.starts_with("Game over.") { has_ended = true }
  }
}

fn every_move() -> Text {
  var lines = ""
  for column in "ABCDEFGH".chars {
    for row in 1..=8 {
      for slot in 1..=3 { lines.add("{slot} {column}{row}\n") }
    }
  }

  lines
}

fn play_a_game(port: net.Port, name: Str) {
  socket = net.connect("127.0.0.1", port)
  var client = listener.wrap_outgoing(socket.id(), 60s)
  client.send("{name}\nnew 8\nrobot\nrobot\nrobot\nstart\n")

  // Each round makes at least one move, and a player has 16 turns at most.
  for _ in 0..16 {
    client.send("{every_move()}color off\n")
    if read_until(edit client, "Color is off.") { return }
  }

  panic("{name}'s game didn't end")
}

fn main() {
  program = Env.get("PROGRAM") else panic("PROGRAM isn't set")
  port = settings.port("PORT") else panic("PORT isn't set")
  command = exec.any_program(program, ["--listen", "127.0.0.1:{port}"])
  :started(server) = exec.start(command, exec.Start { output: :pipe, error: :inherit })
    else panic("the server didn't start")
  if Exec.stream(server, :output)?.next() is none { panic("the server didn't start") }

  _ = tasks.map_index(player_count, i => play_a_game(port, "player{i}"))

  if exec.stop(server, :term, 10s) is not :exited(0) { panic("the server didn't stop cleanly") }
}
