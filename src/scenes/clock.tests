// A turn's time limit, and the silence that waiting for a turn excuses.
import server/scenarios { checkpoint, close, move_clock, send_sigterm, wait, write_bytes }
import /src/main { with_server }
import ./players {
  make_any_move, movers_in, open_room, receive, receive_at, send, start_game, wait_until,
}
import ./replies {
  ann_ran_out, no_room, one_minute_left, out_of_time, shutting_down, silent_too_long,
}

with scenarios

// ## Turns

test "a player who only sends blank lines can't hold a game" {
  with_server(() => {
    _ = start_game()
    for _ in 0..3 {
      wait(4m)
      _ = send("ann", "")
    }

    expect receive("bob").contains("Your move, bob.")
  })
}

test "a player who stalls is warned, and then a robot takes their seat" {
  with_server(() => {
    began = start_game().began
    wait_until(began, 300s)
    expect send("ann", "look").contains("Your move, ann.")
    wait_until(began, 500s)
    expect send("ann", "1 h8") == "H8 is off the quilt.\n"

    expect receive_at("ann", began, 540s) == one_minute_left
    expect receive("bob") == ""

    expect receive_at("ann", began, 600s) == out_of_time
    news = receive("bob")
    expect news.starts_with(ann_ran_out)
    expect movers_in(news) == ["ann's robot"] and news.contains("Your move, bob.")
    expect send("ann", "1 a1") == no_room

    wait_until(began, 600s + 50m)
    expect send("bob", "1 a1").starts_with("bob puts patch 1 at A1")
  })
}

test "each turn has its own time, and the last person has no clock" {
  with_server(turn_seconds: 5, () => {
    began = start_game(turn_seconds: 5).began
    for turn, name in ["ann", "bob", "ann"] {
      wait_until(began, 4s * (turn + 1))
      news = send(name, "1 a{turn + 1}")
      expect movers_in(news).last() == name and not news.contains("One minute")
    }

    _ = send("ann", "leave")
    wait(20s)
    expect not receive("bob").contains("One minute")
    expect send("bob", "1 d4").starts_with("bob puts patch 1 at D4")
  })
}

test "only a limit of over a minute has a warning" {
  limit = each(1, 60, 61, 3600)
  with_server(turn_seconds: limit, () => {
    began = start_game(turn_seconds: limit).began
    wait_until(began, Duration.from_seconds(limit) + 1s)
    expect receive("ann") == (if limit > 60 { one_minute_left } else { "" }) + out_of_time
  })
}

test "someone's going doesn't restart my clock, and stops it if I'm the last person" {
  with_server(turn_seconds: 30, () => {
    began = start_game(["bob", "cy"], turn_seconds: 30).began
    wait(10s)
    is_cy_away = each(false, true)
    if is_cy_away { close("cy") } else { _ = send("cy", "quit") }
    has_bob_left = each(false, true)
    if has_bob_left { _ = send("bob", "leave") }
    is_alone = has_bob_left and not is_cy_away
    _ = receive("ann")
    expect receive_at("ann", began, 30s) == if is_alone { "" } else { out_of_time }
  })
}

test "a mover who has stopped reading still runs out of time" {
  with_server(turn_seconds: 30, () => {
    began = start_game(turn_seconds: 30).began
    _ = write_bytes("ann", "rules\n".repeat(1000), 0s)
    expect receive_at("bob", began, 30s).starts_with("ann ran out of time")
  })
}

test "each game keeps its own time, whatever the date does" {
  with_server(turn_seconds: 30, () => {
    first = start_game(turn_seconds: 30).began
    wait(10s)
    _ = send("cy", "cy\nnew")
    _ = send("di", "di\njoin 2")
    second = checkpoint()
    _ = send("cy", "start")
    expect receive_at("ann", first, 30s) == out_of_time

    move_clock(1h)
    expect receive_at("cy", second, 1h + 30s) == out_of_time
  })
}

test "a move that arrives just as time runs out is either made or not made at all" {
  with_server(turn_seconds: 5, () => {
    var outcomes = Set<Bool>()
    for i, offset in [-50ms, -1ms, 0ms, 1ms, 50ms] {
      (mover, other) = ("ann{i}", "bob{i}")
      _ = send(mover, "{mover}\nnew 4")
      _ = send(other, "{other}\njoin {i + 1}")
      began = checkpoint()
      _ = send(mover, "start")
      wait_until(began, 5s + offset)
      reply = simulate(only: [], () => send(mover, "1 a1"))

      was_made = reply.starts_with("{mover} puts patch 1 at A1")
      news = receive(other)
      expect movers_in(news) == [if was_made { mover } else { "{mover}'s robot" }]
      expect news.contains("ran out of time") == not was_made
      expect was_made or reply == "{out_of_time}{no_room}"
      expect send(mover, "look").ends_with("Waiting for {other}.\n") == was_made
      outcomes.add(was_made)
    }

    expect outcomes.size == 2
  })
}

// ## Silence

test "waiting for someone's move isn't silence" {
  with_server(turn_seconds: 3600, () => {
    open_room()
    wait(30m)
    began = checkpoint()
    _ = send("ann", "start")
    wait_until(began, 59m)
    _ = send("ann", "1 a1")

    news = write_bytes("bob", "", 1s)
    expect news.bytes().contains("Your move, bob.") and not news.is_closed()
  })
}

// Ann takes 59 minutes over her move, and then bob over his, while cy says nothing.
fn keep_cy_waiting() {
  began = start_game(["bob", "cy"], turn_seconds: 3600).began
  _ = write_bytes("cy", each("", "half a li"), 1s)
  for turn, name in ["ann", "bob"] {
    wait_until(began, 59m * (turn + 1))
    _ = send(name, "1 a{turn + 1}")
  }

  expect receive("cy").contains("Your move, cy.")
}

test "my hour starts afresh when I'm no longer in a game with anyone, or type something later" {
  with_server(turn_seconds: 3600, () => {
    keep_cy_waiting()
    _ = send("ann", "quit")
    var since = checkpoint()
    _ = send("bob", "quit")
    _ = receive("cy")
    if each(false, true) {
      wait(9m)
      since = checkpoint()
      _ = write_bytes("cy", " ", 1s)
    }

    expect receive_at("cy", since, 1h) == silent_too_long
  })
}

test "my hour starts afresh when someone else's move ends the game" {
  with_server(seed: 112, () => {
    _ = start_game()
    for turn in 0..14 { _ = make_any_move(["ann", "bob"][turn % 2]) }
    wait(8m)
    expect make_any_move("ann").contains("Game over.")
    _ = receive("bob")
    wait(59m)
    expect receive("bob") == ""
    wait(1m)
    expect receive("bob") == silent_too_long
  })
}

test "silence still counts in a waiting room, and in a game with only robots" {
  with_server(() => {
    _ = send("ann", "ann\nnew")
    since = checkpoint()
    _ = send("bob", each("bob\njoin 1", "bob\nnew\nrobot\nstart"))
    wait(5m)
    _ = send("ann", each("", "leave"))
    _ = receive("bob")
    expect receive_at("bob", since, 1h) == silent_too_long
  })
}

test "a shutdown says goodbye to someone who has been waiting for hours" {
  with_server(turn_seconds: 3600, () => {
    keep_cy_waiting()
    since = checkpoint()
    send_sigterm()
    expect since.exit_codes() == [0]
    expect receive("cy") == shutting_down
  })
}
