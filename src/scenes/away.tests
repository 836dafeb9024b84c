// Being cut off from a game, and how long the seat and the game are kept.
import tasks
import server/scenarios { checkpoint, close, wait, write_bytes }
import /src/main { with_server }
import ./players {
  Started, come_back, cut_off, enter, movers_in, picture_in, receive, receive_at, send, start_game,
  start_solo, wait_until,
}
import ./replies {
  already_started, ann_is_away, ann_ran_out, no_key, no_room, no_room_1, no_such_key,
  one_minute_left, out_of_time, silent_too_long, welcome_back, you_left,
}

with scenarios

test "a seat is kept for its key, and not for whoever takes its name" {
  with_server(() => {
    duel = start_game()
    var anns_news = send("ann", "1 a1"), bobs_news = receive("bob")
    close("ann")
    expect receive("bob") == ann_is_away
    expect send("stranger", "ann").contains("Hello, ann.\n")

    wait_until(duel.began, 300s)
    bobs_news.add(send("bob", "1 c3"))
    expect bobs_news.ends_with("Waiting for ann.\n")
    expect receive("stranger") == ""
    expect send("stranger", "key\n1 a4") == no_key + no_room

    enter("ann2")
    wait_until(duel.began, 400.5s)
    recap = send("ann2", "back {duel.anns_key}")
    expect receive("bob") == "ann is back, as ann2.\n"
    expect recap.starts_with("{welcome_back}ann puts patch 1 at A1, and sews nothing.\n")
    expect movers_in(recap) == ["ann", "bob"] and recap.contains("Sewn: ann2 (#) 0, bob (%) 0\n")
    expect recap.ends_with("Seconds left: 499.\n")

    wait_until(duel.began, 800s)
    anns_news.add(recap + send("ann2", "1 a4"))
    bobs_news.add(receive("bob"))
    expect movers_in(bobs_news) == ["ann", "bob", "ann2"]
    expect not anns_news.contains(duel.bobs_key) and not bobs_news.contains(duel.anns_key)
    expect receive("stranger") == ""
  })
}

test "color goes with my connection, and not with my seat" {
  with_server(() => {
    duel = start_game()
    _ = send("ann", "color on")
    cut_off("ann")
    plain = come_back("ann", duel.anns_key)
    expect plain.contains(duel.empty_quilt) and not plain.contains("\u{1b}")

    cut_off("ann")
    enter("ann")
    _ = send("ann", "color on")
    expect picture_in(send("ann", "back {duel.anns_key}")).contains("\u{1b}[")
  })
}

test "I can come back under the name of someone who has left the game" {
  with_server(() => {
    trio = start_game(["bob", "cy"])
    _ = send("ann", "quit")
    for name in ["ann", "bob"] { cut_off(name) }
    _ = receive("cy")
    _ = come_back("ann", trio.bobs_key)
    expect receive("cy") == "bob is back, as ann.\n"

    _ = send("ann", "leave")
    expect receive("cy").lines().last_items(2) == [
      "Sewn: ann's robot (#) 0, ann's robot (%) 0, cy (@) 0",
      "Your move, cy. Type a tray number and a spot, such as 2 C3.",
    ]
  })
}

test "a mover who is away runs out of time as usual, and their namesake hears nothing of it" {
  with_server(() => {
    duel = start_game()
    wait_until(duel.began, each(550s, 500s))
    cut_off("ann")
    expect receive("bob") == ann_is_away
    enter("ann")
    _ = send("ann", "new")

    news = receive_at("bob", duel.began, 600s)
    expect news.starts_with(ann_ran_out)
    expect movers_in(news) == ["ann's robot"] and receive("ann") == ""
    expect send("ann", "leave") == you_left
    expect send("ann", "back {duel.anns_key}") == no_such_key
  })
}

test "a mover who is away runs out of time after 120 seconds" {
  with_server(() => {
    duel = start_game()
    wait_until(duel.began, 30s)
    close("ann")
    expect receive("bob") == ann_is_away
    expect receive_at("bob", duel.began, 150s).starts_with(ann_ran_out)
    expect come_back("ann", duel.anns_key) == no_such_key
  })
}

test "the 120 seconds are unbroken ones, and of that very turn" {
  with_server(() => {
    duel = start_game()
    _ = send("ann", "1 a1")
    cut_off("ann")
    wait_until(duel.began, 300s)
    turn = checkpoint()
    _ = send("bob", "1 c3")

    comes_back = each(false, true)
    if comes_back {
      wait_until(turn, 119s)
      expect come_back("ann", duel.anns_key).ends_with("Seconds left: 480.\n")
      wait_until(turn, 130s)
      close("ann")
      expect receive("bob") == "ann is back.\n{ann_is_away}"
    }

    expect receive_at("bob", turn, if comes_back { 250s } else { 120s }).starts_with(ann_ran_out)
  })
}

test "when both are cut off together, neither loses their seat" {
  with_server(() => {
    duel = start_game()
    wait_until(duel.began, 10.5s)
    for name in ["ann", "bob"] { close(name) }
    wait_until(duel.began, 20s)
    expect come_back("ann", duel.bobs_key) == "Someone else in that game has your name.\n"

    wait_until(duel.began, 133s)
    expect send("ann", "back {duel.anns_key}").ends_with("Seconds left: 589.\n")
    expect come_back("bob", duel.bobs_key).ends_with("Waiting for ann.\n")
  })
}

// Ann is cut off 10 seconds into her turn, and bob just short of 40.
fn desert_duel() -> Started {
  duel = start_game()
  wait_until(duel.began, 10s)
  close("ann")
  wait_until(duel.began, 39.99s)
  close("bob")
  duel
}

test "a clock that has stood still goes on from where it was" {
  with_server(() => {
    duel = desert_duel()
    enter("ann2")
    wait_until(duel.began, 1000s)
    expect send("ann2", "back {duel.anns_key}").ends_with("Seconds left: 560.\n")
    expect receive_at("ann2", duel.began, 1500s) == one_minute_left
    expect receive_at("ann2", duel.began, 1560s) == out_of_time
  })
}

test "my 120 seconds away go on from where they were when someone else comes back" {
  with_server(() => {
    duel = desert_duel()
    enter("bob2")

    // The timer sleeps for two minutes at a time, so these come at different points of that.
    since_start = each(1000s, 1040s, 1080s)
    wait_until(duel.began, since_start)
    _ = send("bob2", "back {duel.bobs_key}")
    expect receive_at("bob2", duel.began, since_start + 90s).starts_with(ann_ran_out)
  })
}

test "a game of two closes after 24 hours with nobody connected" {
  with_server(() => {
    duel = desert_duel()
    is_in_time = each(true, false)
    wait_until(duel.began, 40s + 24h - 10s)
    enter("cy")
    wait_until(duel.began, 40s + if is_in_time { 24h - 1s } else { 24h })
    reply = send("cy", "back {each(duel.anns_key, duel.bobs_key)}")
    expect if is_in_time { reply.starts_with("Welcome back") } else { reply == no_such_key }
    enter("di")
    expect (send("di", "join 1") == no_room_1) == not is_in_time
  })
}

test "a turn that begins with nobody connected has all of its time" {
  with_server(() => {
    trio = start_game(["bob", "cy"])
    for name in ["bob", "cy"] { cut_off(name) }
    _ = send("ann", each("leave", "quit"))
    wait_until(trio.began, 5h)
    expect come_back("bob", trio.bobs_key).ends_with("Seconds left: 600.\n")
  })
}

test "the day of a game's last person counts from their cut, though its clock stood still" {
  with_server(() => {
    duel = desert_duel()
    wait_until(duel.began, 24h - 10s)
    _ = come_back("bob", duel.bobs_key)
    _ = send("bob", "leave")
    wait_until(duel.began, 24h + 9s)
    expect send("bob", "join 1") == already_started
    wait_until(duel.began, 24h + 11s)
    expect send("bob", "join 1") == no_room_1
  })
}

test "a game closes as soon as I leave it to someone who was cut off over a day ago" {
  with_server(() => {
    duel = desert_duel()
    wait_until(duel.began, 24h + 20s)
    expect come_back("bob", duel.bobs_key).ends_with("Waiting for ann.\n")
    expect send("bob", "leave") == you_left
    wait(1s)
    expect send("bob", "join 1") == no_room_1
    expect come_back("ann", duel.anns_key) == no_such_key
  })
}

test "a key that arrives just as the 120 seconds end either saves the seat or is dead" {
  with_server(() => {
    duel = start_game()
    since = checkpoint()
    cut_off("ann")
    enter("ann")
    offset = each(-50ms, -1ms, 0ms, 1ms, 50ms)
    wait_until(since, 120s + offset)
    reply = simulate(only: [], () => send("ann", "back {duel.anns_key}"))

    is_back = reply.starts_with("Welcome back")
    expect is_back or reply == no_such_key
    expect is_back == (offset < 0ms) or -1ms <= offset <= 1ms
    news = receive("bob").trim_prefix(ann_is_away)
    expect if is_back { news == "ann is back.\n" } else { news.starts_with(ann_ran_out) }
  })
}

test "someone who is away still excuses my silence, until their seat goes" {
  with_server(turn_seconds: 3600, () => {
    _ = start_game(["bob", "cy"], turn_seconds: 3600)
    _ = send("ann", "1 a1")
    cut_off("ann")
    _ = send("bob", "1 a2")
    _ = send("bob", "leave")
    wait(59m)
    turn = checkpoint()
    _ = send("cy", "1 a3")
    expect receive_at("cy", turn, 120s).starts_with(ann_ran_out)
    expect receive_at("cy", turn, 120s + 1h) == silent_too_long
  })
}

test "a warning that's missed doesn't come late" {
  with_server(() => {
    duel = start_game()
    wait_until(duel.began, 500s)
    cut_off("ann")
    enter("ann")
    wait_until(duel.began, 569.5s)
    expect send("ann", "back {duel.anns_key}").ends_with("Seconds left: 30.\n")
    expect receive("bob") == "{ann_is_away}ann is back.\n"
    expect receive_at("ann", duel.began, 600s) == out_of_time
  })
}

test "a game against a robot is kept for a day after each cut" {
  with_server(() => {
    key = start_solo("ann")
    _ = send("ann", "1 b2")
    last_seen = picture_in(send("ann", "1 b3"))
    var cut = checkpoint()
    close("ann")

    wait_until(cut, 23h)
    enter("ann")
    expect send("ann", "look") == no_room
    expect send("ann", "BACK {key.upper_ascii()}") == """
      Welcome back to room 1.
      ann puts patch 1 at B3, and sews nothing.
      robot 1 puts patch 1 at D1, and sews nothing.
      {last_seen}
      """

    news = send("ann", "1 c2")
    expect news.contains("robot 1 puts patch 2 at B1, and sews 4 patches.\n")
    expect news.contains("Turned around to make room: C1, D1.\n") and news.count(" is sewn ") == 4
    cut = checkpoint()
    close("ann")

    wait_until(cut, 2h)
    expect come_back("ann", key) == "{welcome_back}{news}"
    cut = checkpoint()
    close("ann")

    wait_until(cut, 24h + 1s)
    expect come_back("ann", key) == no_such_key
    expect send("ann", "join 1") == no_room_1
  })
}

test "the day counts from the cut, even if someone else stayed on after it" {
  with_server(() => {
    duel = start_game()
    cut = checkpoint()
    close("bob")
    wait(5m)
    _ = send("ann", each("leave", "quit", ""))

    is_in_time = each(true, false)
    wait_until(cut, if is_in_time { 24h - 1s } else { 24h + 1s })
    expect come_back("bob", duel.bobs_key).starts_with("Welcome back") == is_in_time
    enter("cy")
    expect (send("cy", "join 1") == no_room_1) == not is_in_time
  })
}

test "a connection that the server ends leaves its player away" {
  with_server(() => {
    key = start_solo("ann")
    match each("long line", "silence", "no reading") {
      "long line" => _ = write_bytes("ann", "{"x".repeat(257)}\n", 0s)
      "silence" => wait(1h)
      else => _ = write_bytes("ann", "rules\n".repeat(1000), 0s)
    }

    wait(2m)
    expect write_bytes("ann", "", 10s).is_closed()
    expect come_back("ann2", key).starts_with(welcome_back)
  })
}

test "when I'm cut off just as I come back on another connection, the new one has the seat" {
  with_server(() => {
    duel = start_game()
    enter("ann2")
    _ = simulate(only: [], () => tasks.map_index(2, i => {
      if i == 0 { close("ann") } else { _ = send("ann2", "back {duel.anns_key}") }
    }))

    expect receive("bob").trim_prefix(ann_is_away) == "ann is back, as ann2.\n"
    expect movers_in(send("ann2", "1 a1")) == ["ann2"]
  })
}
