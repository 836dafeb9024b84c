// Talk that piles up for someone who isn't reading, and that mustn't do them any harm.
import server/scenarios { checkpoint, close, wait, write_bytes }
import /src/command
import /src/game
import /src/main { with_server }
import ./players {
  movers_in, open_room, receive, say_most, send, start_game, talk_window, time_since, wait_until,
}
import ./replies { ann_left_game, bob_takes_over, no_room }

with scenarios

const talkers: [Str; 3] = ["bob", "cy", "di"]

// Every 30 seconds, bob, cy and di each say 200 x's 10 times. Returns all that was said.
fn talk_for(length: Duration) -> Text {
  since = checkpoint()
  var said = ""
  while time_since(since) < length {
    round = checkpoint()
    for name in talkers {
      lines = "{name} says: {"x".repeat(200)}\n".repeat(10)
      expect write_bytes(name, say_most.repeat(10), 1s).bytes().ends_with(lines)
      said.add(lines)
    }

    for name in talkers[..2] { _ = receive(name) }
    wait_until(round, talk_window)
  }

  said
}

// Ann makes the first move, and reads it.
fn start_game_with_talkers() {
  _ = start_game(talkers, turn_seconds: 3600)
  _ = send("ann", "1 a1")
}

fn make_talkers_moves() {
  for (name, spot) in [("bob", "c3"), ("cy", "a4"), ("di", "d1")] { _ = send(name, "1 {spot}") }
}

test "someone who falls far behind misses some talk, but keeps their connection and their news" {
  with_server(turn_seconds: 3600, () => {
    start_game_with_talkers()
    said = talk_for(50m)
    make_talkers_moves()

    (talk, news) = receive("ann").cut_text("bob puts patch 1 at C3")
    expect said.starts_with(talk) and talk.ends_with("\n") and 256 << 10 <= talk.size < 512 << 10
    expect (news else "").ends_with(
      "Your move, ann. Type a tray number and a spot, such as 2 C3.\n"
    )
    _ = send("bob", "say Sorry")
    expect receive("ann") == "bob says: Sorry\n"
  })
}

test "someone who keeps up misses no talk, however much there is" {
  with_server(() => {
    open_room(talkers)
    for _ in 0..3 {
      said = talk_for(20m)
      expect said.lines().size == 1200 and send("ann", "") == said
    }
  })
}

test "talk can't end the connection of someone who doesn't read for a few minutes" {
  with_server(turn_seconds: 3600, () => {
    start_game_with_talkers()

    // 310 lines all but fill her link, so that it's the move that has to wait.
    _ = talk_for(each(5m, 50m))
    _ = send("bob", say_most.repeat(10))
    make_talkers_moves()
    _ = receive("bob")
    wait(5m)
    expect receive("bob") == ""
    expect receive("ann").contains("\nYour move, ann.")
    expect movers_in(send("ann", "1 a2")) == ["ann"]
  })
}

test "someone who stops reading behind talk is only timed out if they're silent or ask for a lot" {
  with_server(() => {
    open_room(talkers)
    var since = checkpoint()
    said = talk_for(17m)
    for name in talkers[1..] { _ = send(name, "quit") }
    _ = receive("bob")

    how = each("silent", "asks for a lot", "catches up, and asks for a lot")
    if how.starts_with("catches up") { expect receive("ann").starts_with(said) }
    if how != "silent" {
      since = checkpoint()
      _ = write_bytes("ann", "rules\n".repeat(1000), 0s)
    }

    limit = if how.starts_with("catches up") { 1m } else { 1h }
    for elapsed in [limit / 2, limit - 10s] {
      wait_until(since, elapsed)
      expect send("bob", "") == ""
    }

    wait_until(since, limit + 1m)
    expect receive("bob") == bob_takes_over
  })
}

test "my move and my quit are carried out at once, though I've read none of 50 minutes' talk" {
  with_server(turn_seconds: 3600, () => {
    _ = start_game(talkers, turn_seconds: 3600)
    _ = talk_for(50m)

    _ = write_bytes("ann", "1 a1\n", 0s)
    for name in talkers {
      expect receive(name).starts_with("ann puts patch 1 at A1, and sews nothing.\n")
    }

    _ = write_bytes("ann", "quit\n", 0s)
    for name in talkers { expect receive(name).starts_with(ann_left_game) }
  })
}

test "replies that wait behind talk don't hold up my move, and none of them is lost" {
  with_server(turn_seconds: 3600, () => {
    _ = start_game(talkers, turn_seconds: 3600)
    _ = talk_for(30m)
    _ = write_bytes("ann", "{"rules\n".repeat(70)}1 a1\n", 0s)
    expect movers_in(receive("bob")) == ["ann"]

    _ = write_bytes("ann", each("quit\n", "{"x".repeat(257)}\n"), 0s)
    expect receive("bob").starts_with("ann ")
    wait(5m)
    last = write_bytes("ann", "", 10s)
    news = last.bytes().utf8_lossy()
    expect news.count(command.rules) == 70 and movers_in(news) == ["ann"]
    expect news.ends_with("Goodbye.\n") and last.is_closed()
  })
}

// What ann types, as she reads next to nothing.
table Deed  | typed: Text {
  move      | game.moves_on(4).map(move => "{move.slot + 1} {move.spot}\n").join("")
  say       | "say Hush\n"
  ask_a_lot | "rules\n".repeat(5)
  leave     | "leave\n"
  quit      | "quit\n"
  long_line | "{"x".repeat(257)}\n"
}

type TalkMinutes = Int where 1 <= it <= 20
type Happening = talk(TalkMinutes) | ann_types(Deed) | ann_hangs_up | others_move | most_of_an_hour
type Happenings = List<Happening> where it.size <= 6

// Returns what bob reads after each of these, other than the talk. Ann is the last to move.
fn news_for_bob(happenings: [Happening], has_talk: Bool) -> List<Text> {
  var news = List<Text>()
  with_server(turn_seconds: 3600, () => {
    _ = send("bob", "bob\nnew 4")
    for name in ["cy", "di", "ann"] { _ = send(name, "{name}\njoin 1") }
    _ = send("bob", "start")
    for happening in happenings {
      since = checkpoint()
      var heard = "", length = 37s
      match happening {
        :talk(minutes) => {
          length += 1m * minutes
          for round in 0..2 * minutes {
            wait_until(since, talk_window * round)
            for name in talkers {
              reply = write_bytes(name, if has_talk { say_most.repeat(10) } else { "\n" }, 100ms)
              if name == "bob" { heard.add(reply.bytes().utf8_lossy()) }
            }
          }
        }
        :ann_types(deed) => _ = write_bytes("ann", deed.typed, 0s)
        :ann_hangs_up => close("ann")
        :others_move => {
          heard.add(send("bob", Deed.move.typed))
          for name in talkers[1..] { _ = send(name, Deed.move.typed) }
        }
        :most_of_an_hour => length = 55m
      }

      heard.add(receive("bob"))
      news.push(heard.lines().filter(is_news).join("\n"))
      if happening is :ann_hangs_up or heard.contains("out of time") { return }
      wait_until(since, length)
    }
  })

  news
}

// This leaves out talk, and its refusal once bob is out of the game.
fn is_news(line: Str) -> Bool { not line.contains("xxx") and "{line}\n" != no_room }

fn expect_talk_changes_nothing(happenings: [Happening]) {
  expect news_for_bob(happenings, has_talk: true) == news_for_bob(happenings, has_talk: false)
}

test "a game goes just as it would have without the talk that I've yet to read" (
  happenings: Happenings,
) {
  set_time_limit(120s)
  expect_talk_changes_nothing([Happening.talk(20)] + happenings)
}

test "talk that I've yet to read can't end my connection while I wait for my turn" {
  expect_talk_changes_nothing([:talk(20), :others_move, :most_of_an_hour, :ann_types(:move)])
}
