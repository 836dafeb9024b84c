// These tests run the real main on a simulated network and clock, so a wait takes no time and a
// race can be repeated.
import server/scenarios { checkpoint, close, run_command, send_sigterm, wait, write_bytes }
import ./command
import ./game
import ./scenes/players {
  come_back, cut_off, enter, key_in, movers_in, open_room, receive, receive_at, send, start_game,
  start_solo, time_since, wait_until,
}
import ./scenes/replies {
  already_in_room_1, ann_left_game, ann_ran_out, bad_message, bob_takes_over, line_too_long,
  no_message, no_room, not_understood, one_minute_left, out_of_time, shutting_down, silent_too_long,
  too_much_talk,
}

with scenarios

// Without `turn_seconds`, the server has its own default limit.
pub fn with_server(seed: Int = 1, turn_seconds: Int? = none, scenario: fn()) {
  var settings: List<Text> = ["--listen", "127.0.0.1:8090", "--seed", "{seed}"]
  if turn_seconds is some(limit) { settings.append(["--turn-seconds", "{limit}"]) }
  scenarios.run(main, settings: settings.map(word => word[..]), scenario)
}

test "a turn's limit is 1 to 3600 seconds" {
  scenarios.run(main, autostart: false, () => {
    limit = each("0", "3601", "-5", "1.5", "5s", "ten", "''")
    expect run_command("--listen 127.0.0.1:8090 --turn-seconds {limit}").exit_code == 2
  })
}

test "a shutdown says goodbye, and doesn't wait for an idle player" {
  with_server(() => {
    enter("ann")
    since = checkpoint()
    send_sigterm()
    expect since.exit_codes() == [0]
    expect checkpoint().at - since.at < 1000
    expect receive("ann") == shutting_down
  })
}

// ## Talk

test "what I say is read by those in my room, and isn't kept for anyone who joins later" {
  with_server(() => {
    open_room()
    enter("cy")
    _ = send("di", "di\nnew")
    expect send("ann", "say Shall we wait for a third?") == "ann says: Shall we wait for a third?\n"
    expect receive("bob") == "ann says: Shall we wait for a third?\n"
    expect receive("cy") == "" and receive("di") == ""
    expect send("cy", "join 1") == "cy sits down. The room is 4 by 4, with ann, bob, cy.\n"
  })
}

test "a message keeps its capitals and inner spaces, and is never taken for a command" {
  with_server(() => {
    open_room()
    expect send("bob", "  SAY   No,  let's GO  \r") == "bob says: No,  let's GO\n"
    expect receive("ann") == "bob says: No,  let's GO\n"
    expect send("bob", "say quit") == "bob says: quit\n"
    expect send("bob", "sayhello") == not_understood
    expect receive("ann") == "bob says: quit\n"
    expect send("bob", "new") == already_in_room_1
  })
}

test "a message is 1 to 200 plain characters, and only its speaker reads a refusal" {
  with_server(() => {
    open_room()
    for line in ["say", "say   "] { expect send("bob", line) == no_message }

    for text in ["x".repeat(201), "café", "a\tb", "a\rb", "a\u{1b}b", "a\r\r"] {
      expect send("bob", "say {text}") == bad_message
    }

    expect write_bytes("bob", concat(["say a", [0xff], "\n"]), 1s).bytes() == bad_message
    expect receive("ann") == ""

    longest = "x".repeat(200)
    expect send("bob", "say {longest}") == "bob says: {longest}\n"
    expect receive("ann") == "bob says: {longest}\n"

    _ = send("bob", "leave")
    for line in ["say", "say hi", "say café"] { expect send("bob", line) == no_room }
    expect send("bob", "say {"x".repeat(253)}") == line_too_long
    expect receive("ann") == "bob leaves.\n"
  })
}

test "talk changes neither the game nor its clock" {
  with_server(() => {
    duel = start_game()
    views = ["ann", "bob"].map(name => send(name, "look"))
    wait_until(duel.began, 100s)
    expect send("bob", "say Your move!") == "bob says: Your move!\n"
    expect receive("ann") == "bob says: Your move!\n"
    wait_until(duel.began, 500s)
    expect send("ann", "say 1 a1") == "ann says: 1 a1\n"
    expect receive("bob") == "ann says: 1 a1\n"
    expect ["ann", "bob"].map(name => send(name, "look")) == views and views[0] == duel.empty_quilt

    expect receive_at("ann", duel.began, 540s) == one_minute_left
    expect receive_at("bob", duel.began, 600s).starts_with(ann_ran_out)
    expect send("bob", "say Bad luck") == "bob says: Bad luck\n"
    expect receive("ann") == out_of_time
  })
}

test "talk reaches neither someone who is away nor their namesake, and uses my present name" {
  with_server(() => {
    duel = start_game()
    _ = send("ann", "1 a1")
    cut_off("ann")
    expect send("stranger", "ann").contains("Hello, ann.\n")
    _ = receive("bob")
    expect send("bob", "say Are you there?") == "bob says: Are you there?\n"

    recap = come_back("ann2", duel.anns_key)
    expect recap.starts_with("Welcome back") and not recap.contains("says:")
    expect send("ann2", "say Sorry") == "ann2 says: Sorry\n"
    expect receive("bob") == "ann is back, as ann2.\nann2 says: Sorry\n"
    expect receive("stranger") == ""
  })
}

test "talking to a robot changes none of its moves" {
  with_server(() => {
    _ = start_solo("ann")
    expect send("ann", "say Good luck") == "ann says: Good luck\n"
    expect send("ann", "1 b2\n1 b3\n1 c2")
      .contains("\nrobot 1 puts patch 2 at B1, and sews 4 patches.\n")
  })
}

test "when several talk at once, everyone reads the same whole lines in the same order" {
  with_server(() => {
    names = ["ann", "bob", "cy"]
    open_room(names[1..])
    replies = simulate(only: [], () => tasks.map(names, name => send(name, "say 1\nsay 2")))

    heard = replies[0] + receive("ann")
    expect replies[1] + receive("bob") == heard and replies[2] + receive("cy") == heard
    expect heard.lines().size == 6
    for name in names {
      expect heard.lines().filter(line => line.starts_with(name)).join(", ")
        == "{name} says: 1, {name} says: 2"
    }
  })
}

test "hearing talk doesn't end my silence, but talking does" {
  with_server(() => {
    _ = send("ann", "ann\nnew 4")
    since = checkpoint()
    _ = send("bob", "bob\njoin 1")
    wait_until(since, 30m)
    _ = send("ann", "say Still there?")
    expect receive("bob") == "ann says: Still there?\n"
    expect receive_at("bob", since, 1h) == silent_too_long
    expect send("ann", "say No") == "bob leaves.\nann says: No\n"
  })
}

// A line's time in transit varies by a millisecond or so. talk_limit.tests tries the exact moment.
const talk_window = 30s + 10ms

const long_line = "bob says: {"x".repeat(200)}\n"

test "a flood is refused after 10 messages, and the move that it would have buried is made" {
  with_server(turn_seconds: 5, () => {
    began = start_game(turn_seconds: 5).began
    var replies = ""
    for _ in 0..4 { replies.add(send("bob", say_most.repeat(5000))) }
    expect replies == long_line.repeat(10) + too_much_talk.repeat(19_990)
    expect time_since(began) < 3s

    headline = "ann puts patch 1 at A1, and sews nothing.\n"
    expect send("ann", "1 a1").starts_with(long_line.repeat(10) + headline)
    expect receive("bob").starts_with(headline)
  })
}

test "a room takes 10 messages from a name, and 40 in all, in 30 seconds" {
  with_server(() => {
    open_room()
    first = checkpoint()
    expect send("bob", "say hi\n".repeat(10)) == "bob says: hi\n".repeat(10)
    expect receive("ann") == "bob says: hi\n".repeat(10)
    cut_off("bob")
    _ = send("bob", "bob\njoin 1")
    _ = receive("ann")

    wait_until(first, 29s)
    expect send("bob", "say hi\nsay\nsay é") == "{too_much_talk}{no_message}{bad_message}"
    expect send("ann", "say hello") == "ann says: hello\n"
    expect receive("bob") == "ann says: hello\n"
    wait_until(first, talk_window)
    expect send("bob", "say hi") == "bob says: hi\n"

    wait_until(first, 100s)
    for name in ["cy", "di", "ed", "flo"] {
      expect send(name, "{name}\njoin 1\n{"say hi\n".repeat(10)}leave").count(" says: hi") == 10
    }

    _ = receive("ann")
    expect send("ann", "say hello") == too_much_talk
    expect send("gus", "gus\nnew\nsay hello").ends_with("gus says: hello\n")
    wait_until(first, 100s + talk_window)
    expect send("ann", "say hello") == "ann says: hello\n"
  })
}

test "neither start nor back lets me say more" {
  with_server(() => {
    open_room()
    _ = send("ann", "say hi\n".repeat(10))
    key = key_in(send("ann", "start"))
    expect send("ann", "say hi") == too_much_talk
    cut_off("ann")
    _ = come_back("ann", key)
    expect send("ann", "say hi") == too_much_talk
  })
}

test "when several flood a room at once, just 40 of their messages are accepted" {
  with_server(() => {
    _ = send("ann", "ann\nnew")
    names = ["bob", "cy", "di"]
    for name in ["ed", "flo"] {
      _ = send(name, "{name}\njoin 1\n{"say hi\n".repeat(10)}leave")
    }

    for name in names { _ = send(name, "{name}\njoin 1") }
    replies = simulate(only: [], () => tasks.map(names, name => send(name, "say hi\n".repeat(10))))
    expect replies.sum(reply => reply.count(too_much_talk)) == 10
    expect receive("ann").count(" says: hi") == 40
  })
}

const talkers: [Str; 3] = ["bob", "cy", "di"]
const say_most = "say {"x".repeat(200)}\n"

// Every 30 seconds, bob, cy and di each say 200 x's 10 times. Returns all that was said.
fn talk_for(length: Duration) -> Text {
  since = checkpoint()
  var said = ""
  while time_since(since) < length {
    round = checkpoint()
    for name in talkers {
      lines = "{name} says: {"x".repeat(200)}\n".repeat(10)
      expect write_bytes(name, say_most.repeat(10), 1s).bytes().ends_with(lines)
      said.add(lines)
    }

    for name in talkers[..2] { _ = receive(name) }
    wait_until(round, talk_window)
  }

  said
}

// Ann makes the first move, and reads it.
fn start_game_with_talkers() {
  _ = start_game(talkers, turn_seconds: 3600)
  _ = send("ann", "1 a1")
}

fn make_talkers_moves() {
  for (name, spot) in [("bob", "c3"), ("cy", "a4"), ("di", "d1")] { _ = send(name, "1 {spot}") }
}

test "someone who falls far behind misses some talk, but keeps their connection and their news" {
  with_server(turn_seconds: 3600, () => {
    start_game_with_talkers()
    said = talk_for(50m)
    make_talkers_moves()

    (talk, news) = receive("ann").cut_text("bob puts patch 1 at C3")
    expect said.starts_with(talk) and talk.ends_with("\n") and 256 << 10 <= talk.size < 512 << 10
    expect (news else "").ends_with(
      "Your move, ann. Type a tray number and a spot, such as 2 C3.\n"
    )
    _ = send("bob", "say Sorry")
    expect receive("ann") == "bob says: Sorry\n"
  })
}

test "someone who keeps up misses no talk, however much there is" {
  with_server(() => {
    open_room(talkers)
    for _ in 0..3 {
      said = talk_for(20m)
      expect said.lines().size == 1200 and send("ann", "") == said
    }
  })
}

test "talk can't end the connection of someone who doesn't read for a few minutes" {
  with_server(turn_seconds: 3600, () => {
    start_game_with_talkers()

    // 310 lines all but fill her link, so that it's the move that has to wait.
    _ = talk_for(each(5m, 50m))
    _ = send("bob", say_most.repeat(10))
    make_talkers_moves()
    _ = receive("bob")
    wait(5m)
    expect receive("bob") == ""
    expect receive("ann").contains("\nYour move, ann.")
    expect movers_in(send("ann", "1 a2")) == ["ann"]
  })
}

test "someone who stops reading behind talk is only timed out if they're silent or ask for a lot" {
  with_server(() => {
    open_room(talkers)
    var since = checkpoint()
    said = talk_for(17m)
    for name in talkers[1..] { _ = send(name, "quit") }
    _ = receive("bob")

    how = each("silent", "asks for a lot", "catches up, and asks for a lot")
    if how.starts_with("catches up") { expect receive("ann").starts_with(said) }
    if how != "silent" {
      since = checkpoint()
      _ = write_bytes("ann", "rules\n".repeat(1000), 0s)
    }

    limit = if how.starts_with("catches up") { 1m } else { 1h }
    for elapsed in [limit / 2, limit - 10s] {
      wait_until(since, elapsed)
      expect send("bob", "") == ""
    }

    wait_until(since, limit + 1m)
    expect receive("bob") == bob_takes_over
  })
}

test "my move and my quit are carried out at once, though I've read none of 50 minutes' talk" {
  with_server(turn_seconds: 3600, () => {
    _ = start_game(talkers, turn_seconds: 3600)
    _ = talk_for(50m)

    _ = write_bytes("ann", "1 a1\n", 0s)
    for name in talkers {
      expect receive(name).starts_with("ann puts patch 1 at A1, and sews nothing.\n")
    }

    _ = write_bytes("ann", "quit\n", 0s)
    for name in talkers { expect receive(name).starts_with(ann_left_game) }
  })
}

test "replies that wait behind talk don't hold up my move, and none of them is lost" {
  with_server(turn_seconds: 3600, () => {
    _ = start_game(talkers, turn_seconds: 3600)
    _ = talk_for(30m)
    _ = write_bytes("ann", "{"rules\n".repeat(70)}1 a1\n", 0s)
    expect movers_in(receive("bob")) == ["ann"]

    _ = write_bytes("ann", each("quit\n", "{"x".repeat(257)}\n"), 0s)
    expect receive("bob").starts_with("ann ")
    wait(5m)
    last = write_bytes("ann", "", 10s)
    news = last.bytes().utf8_lossy()
    expect news.count(command.rules) == 70 and movers_in(news) == ["ann"]
    expect news.ends_with("Goodbye.\n") and last.is_closed()
  })
}

// What ann types, as she reads next to nothing.
table Deed  | typed: Text {
  move      | game.moves_on(4).map(move => "{move.slot + 1} {move.spot}\n").join("")
  say       | "say Hush\n"
  ask_a_lot | "rules\n".repeat(5)
  leave     | "leave\n"
  quit      | "quit\n"
  long_line | "{"x".repeat(257)}\n"
}

type TalkMinutes = Int where 1 <= it <= 20
type Happening = talk(TalkMinutes) | ann_types(Deed) | ann_hangs_up | others_move | most_of_an_hour
type Happenings = List<Happening> where it.size <= 6

// Returns what bob reads after each of these, other than the talk. Ann is the last to move.
fn news_for_bob(happenings: [Happening], has_talk: Bool) -> List<Text> {
  var news = List<Text>()
  with_server(turn_seconds: 3600, () => {
    _ = send("bob", "bob\nnew 4")
    for name in ["cy", "di", "ann"] { _ = send(name, "{name}\njoin 1") }
    _ = send("bob", "start")
    for happening in happenings {
      since = checkpoint()
      var heard = "", length = 37s
      match happening {
        :talk(minutes) => {
          length += 1m * minutes
          for round in 0..2 * minutes {
            wait_until(since, talk_window * round)
            for name in talkers {
              reply = write_bytes(name, if has_talk { say_most.repeat(10) } else { "\n" }, 100ms)
              if name == "bob" { heard.add(reply.bytes().utf8_lossy()) }
            }
          }
        }
        :ann_types(deed) => _ = write_bytes("ann", deed.typed, 0s)
        :ann_hangs_up => close("ann")
        :others_move => {
          heard.add(send("bob", Deed.move.typed))
          for name in talkers[1..] { _ = send(name, Deed.move.typed) }
        }
        :most_of_an_hour => length = 55m
      }

      heard.add(receive("bob"))
      news.push(heard.lines().filter(is_news).join("\n"))
      if happening is :ann_hangs_up or heard.contains("out of time") { return }
      wait_until(since, length)
    }
  })

  news
}

// This leaves out talk, and its refusal once bob is out of the game.
fn is_news(line: Str) -> Bool { not line.contains("xxx") and "{line}\n" != no_room }

fn expect_talk_changes_nothing(happenings: [Happening]) {
  expect news_for_bob(happenings, has_talk: true) == news_for_bob(happenings, has_talk: false)
}

test "a game goes just as it would have without the talk that I've yet to read" (
  happenings: Happenings,
) {
  set_time_limit(120s)
  expect_talk_changes_nothing([Happening.talk(20)] + happenings)
}

test "talk that I've yet to read can't end my connection while I wait for my turn" {
  expect_talk_changes_nothing([:talk(20), :others_move, :most_of_an_hour, :ann_types(:move)])
}
