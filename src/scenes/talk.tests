// Who reads what is said, and how much a room may say.
import tasks
import server/scenarios { checkpoint, write_bytes }
import /src/main { with_server }
import ./players {
  come_back, cut_off, enter, key_in, open_room, receive, receive_at, say_most, send, start_game,
  start_solo, talk_window, time_since, wait_until,
}
import ./replies {
  already_in_room_1, ann_ran_out, bad_message, line_too_long, no_message, no_room, not_understood,
  one_minute_left, out_of_time, silent_too_long, too_much_talk,
}

with scenarios

test "what I say is read by those in my room, and isn't kept for anyone who joins later" {
  with_server(() => {
    open_room()
    enter("cy")
    _ = send("di", "di\nnew")
    expect send("ann", "say Shall we wait for a third?") == "ann says: Shall we wait for a third?\n"
    expect receive("bob") == "ann says: Shall we wait for a third?\n"
    expect receive("cy") == "" and receive("di") == ""
    expect send("cy", "join 1") == "cy sits down. The room is 4 by 4, with ann, bob, cy.\n"
  })
}

test "a message keeps its capitals and inner spaces, and is never taken for a command" {
  with_server(() => {
    open_room()
    expect send("bob", "  SAY   No,  let's GO  \r") == "bob says: No,  let's GO\n"
    expect receive("ann") == "bob says: No,  let's GO\n"
    expect send("bob", "say quit") == "bob says: quit\n"
    expect send("bob", "sayhello") == not_understood
    expect receive("ann") == "bob says: quit\n"
    expect send("bob", "new") == already_in_room_1
  })
}

test "a message is 1 to 200 plain characters, and only its speaker reads a refusal" {
  with_server(() => {
    open_room()
    for line in ["say", "say   "] { expect send("bob", line) == no_message }

    for text in ["x".repeat(201), "café", "a\tb", "a\rb", "a\u{1b}b", "a\r\r"] {
      expect send("bob", "say {text}") == bad_message
    }

    expect write_bytes("bob", concat(["say a", [0xff], "\n"]), 1s).bytes() == bad_message
    expect receive("ann") == ""

    longest = "x".repeat(200)
    expect send("bob", "say {longest}") == "bob says: {longest}\n"
    expect receive("ann") == "bob says: {longest}\n"

    _ = send("bob", "leave")
    for line in ["say", "say hi", "say café"] { expect send("bob", line) == no_room }
    expect send("bob", "say {"x".repeat(253)}") == line_too_long
    expect receive("ann") == "bob leaves.\n"
  })
}

test "talk changes neither the game nor its clock" {
  with_server(() => {
    duel = start_game()
    views = ["ann", "bob"].map(name => send(name, "look"))
    wait_until(duel.began, 100s)
    expect send("bob", "say Your move!") == "bob says: Your move!\n"
    expect receive("ann") == "bob says: Your move!\n"
    wait_until(duel.began, 500s)
    expect send("ann", "say 1 a1") == "ann says: 1 a1\n"
    expect receive("bob") == "ann says: 1 a1\n"
    expect ["ann", "bob"].map(name => send(name, "look")) == views and views[0] == duel.empty_quilt

    expect receive_at("ann", duel.began, 540s) == one_minute_left
    expect receive_at("bob", duel.began, 600s).starts_with(ann_ran_out)
    expect send("bob", "say Bad luck") == "bob says: Bad luck\n"
    expect receive("ann") == out_of_time
  })
}

test "talk reaches neither someone who is away nor their namesake, and uses my present name" {
  with_server(() => {
    duel = start_game()
    _ = send("ann", "1 a1")
    cut_off("ann")
    expect send("stranger", "ann").contains("Hello, ann.\n")
    _ = receive("bob")
    expect send("bob", "say Are you there?") == "bob says: Are you there?\n"

    recap = come_back("ann2", duel.anns_key)
    expect recap.starts_with("Welcome back") and not recap.contains("says:")
    expect send("ann2", "say Sorry") == "ann2 says: Sorry\n"
    expect receive("bob") == "ann is back, as ann2.\nann2 says: Sorry\n"
    expect receive("stranger") == ""
  })
}

test "talking to a robot changes none of its moves" {
  with_server(() => {
    _ = start_solo("ann")
    expect send("ann", "say Good luck") == "ann says: Good luck\n"
    expect send("ann", "1 b2\n1 b3\n1 c2")
      .contains("\nrobot 1 puts patch 2 at B1, and sews 4 patches.\n")
  })
}

test "when several talk at once, everyone reads the same whole lines in the same order" {
  with_server(() => {
    names = ["ann", "bob", "cy"]
    open_room(names[1..])
    replies = simulate(only: [], () => tasks.map(names, name => send(name, "say 1\nsay 2")))

    heard = replies[0] + receive("ann")
    expect replies[1] + receive("bob") == heard and replies[2] + receive("cy") == heard
    expect heard.lines().size == 6
    for name in names {
      expect heard.lines().filter(line => line.starts_with(name)).join(", ")
        == "{name} says: 1, {name} says: 2"
    }
  })
}

test "hearing talk doesn't end my silence, but talking does" {
  with_server(() => {
    _ = send("ann", "ann\nnew 4")
    since = checkpoint()
    _ = send("bob", "bob\njoin 1")
    wait_until(since, 30m)
    _ = send("ann", "say Still there?")
    expect receive("bob") == "ann says: Still there?\n"
    expect receive_at("bob", since, 1h) == silent_too_long
    expect send("ann", "say No") == "bob leaves.\nann says: No\n"
  })
}

const long_line = "bob says: {"x".repeat(200)}\n"

test "a flood is refused after 10 messages, and the move that it would have buried is made" {
  with_server(turn_seconds: 5, () => {
    began = start_game(turn_seconds: 5).began
    var replies = ""
    for _ in 0..4 { replies.add(send("bob", say_most.repeat(5000))) }
    expect replies == long_line.repeat(10) + too_much_talk.repeat(19_990)
    expect time_since(began) < 3s

    headline = "ann puts patch 1 at A1, and sews nothing.\n"
    expect send("ann", "1 a1").starts_with(long_line.repeat(10) + headline)
    expect receive("bob").starts_with(headline)
  })
}

test "a room takes 10 messages from a name, and 40 in all, in 30 seconds" {
  with_server(() => {
    open_room()
    first = checkpoint()
    expect send("bob", "say hi\n".repeat(10)) == "bob says: hi\n".repeat(10)
    expect receive("ann") == "bob says: hi\n".repeat(10)
    cut_off("bob")
    _ = send("bob", "bob\njoin 1")
    _ = receive("ann")

    wait_until(first, 29s)
    expect send("bob", "say hi\nsay\nsay é") == "{too_much_talk}{no_message}{bad_message}"
    expect send("ann", "say hello") == "ann says: hello\n"
    expect receive("bob") == "ann says: hello\n"
    wait_until(first, talk_window)
    expect send("bob", "say hi") == "bob says: hi\n"

    wait_until(first, 100s)
    for name in ["cy", "di", "ed", "flo"] {
      expect send(name, "{name}\njoin 1\n{"say hi\n".repeat(10)}leave").count(" says: hi") == 10
    }

    _ = receive("ann")
    expect send("ann", "say hello") == too_much_talk
    expect send("gus", "gus\nnew\nsay hello").ends_with("gus says: hello\n")
    wait_until(first, 100s + talk_window)
    expect send("ann", "say hello") == "ann says: hello\n"
  })
}

test "neither start nor back lets me say more" {
  with_server(() => {
    open_room()
    _ = send("ann", "say hi\n".repeat(10))
    key = key_in(send("ann", "start"))
    expect send("ann", "say hi") == too_much_talk
    cut_off("ann")
    _ = come_back("ann", key)
    expect send("ann", "say hi") == too_much_talk
  })
}

test "coming back under another name gives me that name's count of messages" {
  with_server(() => {
    duel = start_game()
    expect send("ann", "say hi\n".repeat(11)) == "ann says: hi\n".repeat(10) + too_much_talk
    cut_off("ann")
    _ = come_back("ann2", duel.anns_key)
    _ = receive("bob")
    expect send("ann2", "say hi") == "ann2 says: hi\n"
    expect receive("bob") == "ann2 says: hi\n"
  })
}

test "when several flood a room at once, just 40 of their messages are accepted" {
  with_server(() => {
    _ = send("ann", "ann\nnew")
    names = ["bob", "cy", "di"]
    for name in ["ed", "flo"] {
      _ = send(name, "{name}\njoin 1\n{"say hi\n".repeat(10)}leave")
    }

    for name in names { _ = send(name, "{name}\njoin 1") }
    replies = simulate(only: [], () => tasks.map(names, name => send(name, "say hi\n".repeat(10))))
    expect replies.sum(reply => reply.count(too_much_talk)) == 10
    expect receive("ann").count(" says: hi") == 40
  })
}
