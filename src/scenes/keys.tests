// Being given a key, taking up a seat with it, and what it shows once its game is over.
import tasks
import server/scenarios { checkpoint, close, wait }
import /src/main { with_server }
import ./players {
  come_back, cut_off, enter, fill_all_but_d4, key_in, make_any_move, movers_in, receive, receive_at,
  result_in, send, start_game, start_solo, time_since, wait_until,
}
import ./replies {
  already_in_room_1, ann_is_away, ann_left_game, bob_left_game, key_line, last_use, no_key, no_room,
  no_room_1, no_such_key, one_minute_left, out_of_time, silent_too_long, taken_up, welcome_back,
}

with scenarios

// ## Taking up a seat

test "each person has a key of their own for as long as they're in the game" {
  with_server(() => {
    enter("cy")
    expect send("cy", "key") == no_key
    duel = start_game()
    expect send("ann", "key") == key_line(duel.anns_key)
    expect send("bob", "KEY") == key_line(duel.bobs_key)
    expect receive("ann") == "" and receive("cy") == ""

    expect send("bob", "leave\nkey").ends_with(no_key)
    expect send("bob", "new\nrobot\nkey").ends_with(no_key)
    expect not [duel.anns_key, duel.bobs_key].has(key_in(send("bob", "start")))
  })
}

test "a key comes after the moves of robots that sit first" {
  with_server(() => {
    _ = send("ann", "ann\nnew 4\nrobot")
    _ = send("bob", "bob\njoin 1")
    _ = send("ann", "leave")
    opening = send("bob", "start")
    expect movers_in(opening.cut_text(key_line(key_in(opening))).0) == ["robot 1"]
  })
}

test "a key takes a seat from a connection that's still open, and its clock runs on" {
  with_server(() => {
    duel = start_game()
    enter("ann2")
    wait_until(duel.began, 200.5s)
    quilt = duel.empty_quilt.replace("ann", "ann2")
    expect send("ann2", "back {duel.anns_key}") == "{welcome_back}{quilt}Seconds left: 399.\n"
    expect receive("bob") == "ann is back, as ann2.\n"
    expect receive("ann") == taken_up
    expect send("ann", "1 a1\nkey") == no_room + no_key
    expect send("ann2", "key") == key_line(duel.anns_key)

    close("ann")
    expect receive("bob") == ""
    expect receive_at("ann2", duel.began, 540s) == one_minute_left
    expect receive_at("ann2", duel.began, 600s) == out_of_time
    expect send("ann2", "back {duel.anns_key}") == no_such_key
  })
}

test "a key that I say is passed on like anything else, and a stranger can take my seat with it" {
  with_server(() => {
    duel = start_game()
    expect send("ann", "say {duel.anns_key}") == "ann says: {duel.anns_key}\n"
    expect receive("bob") == "ann says: {duel.anns_key}\n"

    expect come_back("cy", duel.anns_key).starts_with(welcome_back)
    expect receive("ann") == taken_up
    expect receive("bob") == "ann is back, as cy.\n"
  })
}

test "a key is no use in a room, or once its holder has gone for good" {
  with_server(() => {
    duel = start_game()
    expect send("bob", "key") == key_line(duel.bobs_key)
    for key in [duel.anns_key[..], duel.bobs_key, "wrong"] {
      expect send("bob", "back {key}") == already_in_room_1
    }

    _ = send("bob", each("quit", "leave"))
    expect receive("ann").starts_with(bob_left_game)
    enter("cy")
    for key in [duel.bobs_key[..], duel.anns_key[1..], "0{duel.anns_key}", "000000000000", "?"] {
      expect send("cy", "back {key}") == no_such_key
    }

    expect receive("ann") == ""
  })
}

test "whoever comes back reads each seat's latest move, or else how the game ended" {
  with_server(() => {
    duel = start_game()
    var holders: List<Text> = ["ann", "bob"], stories = List<Text>()
    for turn in 0..16 {
      news = make_any_move(holders[turn % 2])
      if turn == 15 { expect news.contains("Game over.") }
      stories.push(news.cut_text("\n     A ").0)

      name = "p{turn}"
      enter(name)
      reply = send(name, "back {duel.anns_key}")
      holders[0] = name
      if turn == 15 {
        expect reply == result_in(news)
      } else {
        recap = "{welcome_back}{stories.last_items(2).join("")}{send(name, "look")}"
        expect reply == recap + if turn % 2 == 1 { "Seconds left: 599.\n" } else { "" }
      }
    }
  })
}

test "of those who give a key at once, the last to be heard has the seat" {
  with_server(() => {
    duel = start_game()
    names = ["cy", "di", "ed"]
    for name in names { enter(name) }
    replies = simulate(only: [], () => tasks.map(names, name => send(name, "back {duel.anns_key}")))
    expect replies.all(reply => reply.starts_with(welcome_back))
    expect receive("ann") == taken_up

    heard = receive("bob")
    expect heard.lines().size == 3
    for i, name in names {
      has_seat = heard.ends_with("as {name}.\n")
      expect (replies[i] + receive(name)).ends_with(taken_up) == not has_seat
      expect send(name, "1 h8") == if has_seat { "H8 is off the quilt.\n" } else { no_room }
    }
  })
}

test "my hour starts afresh when another connection takes up my seat" {
  with_server(turn_seconds: 3600, () => {
    duel = start_game(turn_seconds: 3600)
    wait_until(duel.began, 50m)
    enter("bob2")
    since = checkpoint()
    _ = send("bob2", "back {duel.bobs_key}")
    expect receive("bob") == taken_up
    expect receive_at("bob", since, 1h) == silent_too_long
  })
}

// ## The limit of 20 uses

test "a key works 20 times, and a refusal isn't one of them" {
  with_server(() => {
    key = start_solo("ann")
    for uses in 1..=20 {
      expect send("ann", "key") == key_line(key)
      expect send("ann", "back {key}").starts_with("You're already in room 1.")
      cut_off("ann")
      reply = come_back("ann", key)
      expect reply.starts_with(welcome_back)
      expect reply.ends_with("such as 2 C3.\n{last_use}") == (uses == 20)
    }

    expect send("ann", "key") == no_key
    expect come_back("bob", key) == no_such_key
    expect movers_in(send("ann", "1 b2")) == ["ann", "robot 1"]
    cut_off("ann")
    expect come_back("ann", key) == no_such_key
    expect send("ann", "join 1") == no_room_1
  })
}

test "a key can be copied with its full stop, and that's one of its uses" {
  with_server(() => {
    duel = start_game()
    cut_off("ann")
    enter("ann")
    for word in ["{duel.anns_key}..", ".", ".{duel.anns_key}"] {
      expect send("ann", "back {word}") == no_such_key
    }

    for uses in 1..=20 {
      reply = send("ann", "back {duel.anns_key}.")
      expect reply.starts_with(welcome_back)
      expect reply.ends_with(last_use) == (uses == 20)
      cut_off("ann")
      enter("ann")
    }
  })
}

test "a key's 20th use ends by saying that it was the last, and nobody else is told" {
  with_server(() => {
    duel = start_game()
    for uses in 1..=20 {
      close("ann")
      expect receive("bob") == ann_is_away
      reply = come_back("ann", duel.anns_key)
      ending = (reply.cut_text("\nSeconds left: ").1 else panic("no clock")).cut('.').1
      expect ending == if uses < 20 { "\n" } else { "\n{last_use}" }
      expect receive("bob") == "ann is back.\n"
    }

    expect time_since(duel.began) < 1m
  })
}

test "being cut off with a spent key is like leaving" {
  with_server(() => {
    duel = start_game()
    for _ in 0..20 {
      cut_off("ann")
      _ = come_back("ann", duel.anns_key)
    }

    expect receive("bob") == "{ann_is_away}ann is back.\n".repeat(20)
    close("ann")
    expect receive("bob").starts_with(ann_left_game)
  })
}

// ## Results

test "a finished game's key shows its result, as often as I like, and seats nobody" {
  with_server(() => {
    duel = start_game()
    fill_all_but_d4()
    cut_off("ann")
    _ = send("bob", "2 d4")
    enter("ann")
    outcome = """
      That game is over.
      Sewn: ann (#) 9, bob (%) 4
      Game over. The quilt is full. The winner is ann.

      """
    for _ in 0..26 { expect send("ann", "back {duel.anns_key}") == outcome }
    expect receive("bob") == ""
    for _ in 0..26 { expect send("bob", "back {duel.bobs_key}.") == outcome }
    expect send("ann", "look\nkey") == no_room + no_key

    _ = send("ann", "new")
    expect send("ann", "back {duel.anns_key}") == "You're already in room 2. Type leave first.\n"
  })
}

test "a key that had died by the end of its game shows no result" {
  with_server(() => {
    duel = start_game()
    match each("leave", "out of time", "spent") {
      "leave" => _ = send("ann", "leave")
      "out of time" => wait(601s)
      else => {
        for _ in 0..20 {
          cut_off("ann")
          _ = come_back("ann", duel.anns_key)
        }
      }
    }

    var news = ""
    while not news.contains("Game over.") {
      mover = if send("ann", "look").contains("Your move, ann.") { "ann" } else { "bob" }
      news = make_any_move(mover)
    }

    for name in ["ann", "bob"] { _ = receive(name) }
    expect send("bob", "back {duel.bobs_key}") == result_in(news)
    expect send("ann", "back {duel.anns_key}") == no_such_key
  })
}

test "I learn the result of a game that a robot finished with nobody connected" {
  with_server(() => {
    duel = start_game()
    for turn in 0..15 { _ = make_any_move(["ann", "bob"][turn % 2]) }
    cut_off("ann")
    _ = send("bob", "leave")
    wait(2 * 24h)
    expect come_back("ann", duel.anns_key) == """
      That game is over.
      Sewn: ann (#) 9, bob's robot (%) 5
      Game over. The quilt is full. The winner is ann.

      """
  })
}

test "a key that's given just as the last move is made gets either the seat or the result" {
  with_server(() => {
    duel = start_game()
    for turn in 0..15 { _ = make_any_move(["ann", "bob"][turn % 2]) }
    cut_off("ann")
    enter("ann")
    lines = [("ann", "back {duel.anns_key}"), ("bob", "2 d4")]
    replies = simulate(only: [], () => tasks.map(lines, ((name, line)) => send(name, line)))

    outcome = result_in(replies[1])
    was_seated = replies[1].contains("ann is back.")
    heard = replies[0] + receive("ann")
    expect heard.starts_with("Welcome back") == was_seated
    expect (if was_seated { result_in(heard) } else { heard }) == outcome
  })
}
