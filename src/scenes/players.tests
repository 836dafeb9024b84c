// What players do in a scene, and how they read the server's news.
import server/scenarios { Checkpoint, checkpoint, close, wait, write_bytes }
import /src/game
import ./replies { key_line }

// ## Connections

// Sends a line on the named connection, which stays open, and returns what arrives within a second.
pub fn send(connection: Str, line: Str) -> Text {
  write_bytes(connection, "{line}\n", 1s).bytes().utf8_lossy()
}

pub fn receive(connection: Str) -> Text { write_bytes(connection, "", 1s).bytes().utf8_lossy() }

// Opens a connection that's named after its player.
pub fn enter(name: Str) { expect send(name, name).contains("Hello, {name}.\n") }

// Returns once the server has noticed.
pub fn cut_off(connection: Str) {
  close(connection)
  wait(1s)
}

// Connects afresh under this name, and returns the reply to the key.
pub fn come_back(name: Str, key: Str) -> Text {
  enter(name)
  send(name, "back {key}")
}

// ## Time

// Lets time pass until it's this long after `since`. A longer wait would make the timers late.
pub fn wait_until(since: Checkpoint, elapsed: Duration) {
  while time_since(since) < elapsed { wait(min(elapsed - time_since(since), 10m)) }
}

pub fn time_since(since: Checkpoint) -> Duration { Duration.from_ms(checkpoint().at - since.at) }

// Expects nothing until just before that time, and returns what comes then.
pub fn receive_at(connection: Str, since: Checkpoint, elapsed: Duration) -> Text {
  wait_until(since, elapsed - 1.1s)
  expect receive(connection) == ""
  receive(connection)
}

// ## Rooms and games

// Ann opens room 1, and these guests join it in order. Nobody has any news left to read.
pub fn open_room(guests: [Str] = ["bob"]) {
  enter("ann")
  _ = send("ann", "new 4")
  for name in guests {
    enter(name)
    _ = send(name, "join 1")
  }

  _ = receive("ann")
  for name in guests[..guests.size - 1] { _ = receive(name) }
}

// `empty_quilt` is ann's first picture.
pub data Started { began: Checkpoint, anns_key: Text, bobs_key: Text, empty_quilt: Text }

// Ann starts a game in such a room, and has the first move. Bob has to be the first guest.
pub fn start_game(guests: [Str] = ["bob"], turn_seconds: Int = 600) -> Started {
  open_room(guests)
  began = checkpoint()
  anns_news = send("ann", "start")
  guests_news = guests.map(name => receive(name))
  news = [anns_news] + guests_news
  keys = news.map(text => key_in(text))

  unit = if turn_seconds == 1 { "second" } else { "seconds" }
  opening = "The game begins.\nEach turn has a limit of {turn_seconds} {unit}.\nYour key is "
  for seat, text in news {
    expect text.starts_with(opening)
    expect keys.filter(key => text.contains(key)) == [keys[seat]]
  }

  scores = List.filled_by(guests.size, i => "{guests[i]} ({"%@="[i..i + 1]}) 0").join(", ")
  expect anns_news.contains("\nYour move, ann.")
  expect guests_news.all(text => text.ends_with("Sewn: ann (#) 0, {scores}\nWaiting for ann.\n"))
  Started { began, anns_key: keys[0], bobs_key: keys[1], empty_quilt: picture_in(anns_news) }
}

// Starts a game against a robot, and returns the key.
pub fn start_solo(name: Str) -> Text { key_in(send(name, "{name}\nnew 4\nrobot\nstart")) }

// Tries each patch on each spot, and returns the reply to the first move that's accepted.
pub fn make_any_move(name: Str) -> Text {
  _ = receive(name)
  for move in game.moves_on(4) {
    reply = send(name, "{move.slot + 1} {move.spot}")
    if reply.starts_with("{name} puts") { return reply }
  }

  panic("{name} has no move")
}

// In turn, ann and bob put patch 1 on each spot up to C4, row by row. With seed 1, they all fit.
pub fn fill_all_but_d4() {
  for turn in 0..15 {
    _ = send(["ann", "bob"][turn % 2], "1 {"abcd"[turn % 4..turn % 4 + 1]}{turn / 4 + 1}")
  }
}

// ## Reading the news

// The seats that moved, in the order that this news tells of them.
pub fn movers_in(news: Str) -> List<Text> {
  news.lines().filter(line => line.contains(" puts ")).map(line => Text(line.cut_text(" puts ").0))
}

// The one key that this news tells of, just before its first picture.
pub fn key_in(news: Str) -> Text {
  expect news.count("Your key is ") == 1
  key = (news.cut_text("Your key is ").1 else panic("no key")).cut('.').0
  expect key.size == 12 and key.bytes.all(byte => byte is 'a'..='z' | '0'..='9')
  expect news.cut_text("\n     A ").0.ends_with(key_line(key))
  key
}

// From the last picture in this news to its end.
pub fn picture_in(news: Str) -> Text {
  "\n     A {news.split_text("\n     A ").last() else panic("no picture")}"
}

// What a key is told once its game has ended with this news.
pub fn result_in(news: Str) -> Text {
  "That game is over.\n{news.lines().last_items(3)[..2].join("\n")}\n"
}

// ## Talk

// A line's time in transit varies by a millisecond or so. talk_limit.tests tries the exact moment.
pub const talk_window = 30s + 10ms

pub const say_most = "say {"x".repeat(200)}\n"
