// Starting a game, taking turns with people and robots, and how a game ends.
import tasks
import server/scenarios { close }
import /src/main { with_server }
import ./players {
  enter, fill_all_but_d4, make_any_move, movers_in, open_room, receive, send, start_game,
}
import ./replies {
  already_started, bob_left_game, bob_takes_over, no_key, no_room, no_room_1, not_your_turn,
}

with scenarios

test "a game needs two players, and starts once" {
  with_server(() => {
    for name in ["ann", "bob"] { enter(name) }
    _ = send("ann", "new")
    expect send("ann", each("look", "1 a1")) == "The game hasn't started. Type start.\n"
    expect send("ann", "start") == "It takes two. Wait for someone to join, or type robot.\n"
    expect send("ann", "robot\nstart").contains("The game begins.")

    expect send("ann", each("start", "robot")) == already_started
    expect send("bob", "join 1") == already_started
    expect send("bob", "rooms").starts_with("No room")
  })
}

test "before the game a guest waits for the host, and a limit of 1 is a second" {
  with_server(turn_seconds: 1, () => {
    open_room(["bob", "cy"])
    for line in ["look", "1 a1"] {
      expect send("bob", line) == "The game hasn't started. Waiting for ann, the host.\n"
    }

    expect send("ann", "look") == "The game hasn't started. Type start.\n"

    close("cy")
    for name in ["ann", "bob"] { expect receive(name) == "cy leaves.\n" }
    expect send("ann", "start")
      .starts_with("The game begins.\nEach turn has a limit of 1 second.\n")
  })
}

test "everyone sees a move, but a rejected one changes nothing and only its player hears of it" {
  with_server(() => {
    _ = start_game()
    expect send("ann", "2 b2").starts_with("ann puts patch 2 at B2, and sews nothing.\n")
    expect receive("bob").starts_with("ann puts patch 2 at B2, and sews nothing.\n")

    view = send("bob", "look")
    expect send("ann", "1 a1") == not_your_turn
    expect send("bob", "1 b2") == "B2 already has a patch.\n"
    expect send("bob", "1 e1") == "E1 is off the quilt.\n"
    expect send("bob", "look") == view
    expect receive("ann") == ""
  })
}

test "when two players go for one spot at once, it goes to the one whose turn it is" {
  with_server(() => {
    _ = start_game()
    replies = simulate(only: [], () => tasks.map(["ann", "bob"], name => send(name, "1 a1")))
    expect replies[0].starts_with("ann puts patch 1 at A1")
    expect replies[1].contains("It isn't your turn.")
      or replies[1].contains("A1 already has a patch.")
    expect send("ann", "look").ends_with("Waiting for bob.\n")
  })
}

test "a robot takes over from a player who goes, and the room closes with the last person" {
  with_server(() => {
    _ = start_game()
    _ = send("ann", "1 a1")
    _ = send("bob", each("leave", "quit"))

    news = receive("ann")
    expect news.starts_with("{bob_left_game}bob's robot puts")
    expect news.contains("Sewn: ann (#) 0, bob's robot (%) 0\nYour move, ann.")

    _ = send("ann", "leave")
    expect send("ann", "join 1") == no_room_1
  })
}

test "when someone leaves before the start, the others close up and move in that order" {
  with_server(() => {
    names = ["ann", "bob", "cy", "di"]
    for name in names { enter(name) }
    _ = send("ann", "new 8")
    for name in names[1..] { _ = send(name, "join 1") }

    // Whoever comes back goes to the end.
    leaver = each("ann", "bob", "di")
    var order = names.filter(name => name != leaver)
    _ = send(leaver, "leave")
    if each(false, true) {
      _ = send(leaver, "join 1")
      order.push(leaver)
    }

    expect send(order[0], "start")
      .contains("Sewn: {order[0]} (#) 0, {order[1]} (%) 0, {order[2]} (@) 0")
    for turn in 0..=order.size {
      mover = order[turn % order.size]
      for name in order {
        _ = receive(name)
        prompt = if name == mover { "\nYour move, {name}." } else { "\nWaiting for {mover}.\n" }
        expect send(name, "look").contains(prompt)
        if name != mover { expect send(name, "1 h8") == not_your_turn }
      }

      expect send(mover, "1 a{turn + 1}").starts_with("{mover} puts patch 1 at A{turn + 1},")
    }

    if not order.has(leaver) { expect send(leaver, "1 h8") == no_room }
  })
}

test "robots in the first seats move as the game starts, and then wait for the person" {
  with_server(() => {
    for name in ["ann", "bob"] { enter(name) }
    _ = send("ann", "new 4\nrobot\nrobot")
    _ = send("bob", "join 1")
    _ = send("ann", "leave")

    opening = send("bob", "start")
    expect movers_in(opening) == ["robot 1", "robot 2"]
    expect opening.contains("Sewn: robot 1 (#) 0, robot 2 (%) 0, bob (@) 0\nYour move, bob.")
    expect movers_in(make_any_move("bob")) == ["bob", "robot 1", "robot 2"]
  })
}

test "a player who goes out of turn is played for only when their turn comes" {
  with_server(() => {
    _ = start_game()
    _ = send("bob", "quit")
    news = receive("ann")
    expect movers_in(news) == [] and news.contains("Your move, ann.")

    // Taking the same name again doesn't give the seat back.
    expect send("again", "bob").contains("Hello, bob.")
    expect send("again", "join 1") == already_started
    expect send("again", "1 a1") == no_room
    expect movers_in(send("ann", "1 a1")) == ["ann", "bob's robot"]
    expect receive("again") == ""
  })
}

test "when one player leaves as the host starts the game, they're replaced only if it had begun" {
  with_server(() => {
    open_room(["bob", "cy"])
    lines = [("bob", "leave"), ("ann", "start\n1 a1")]
    replies = simulate(only: [], () => tasks.map(lines, ((name, line)) => send(name, line)))

    had_started = replies[0].contains("The game begins.")
    expect movers_in(receive("cy")).size == if had_started { 2 } else { 1 }
    seats = if had_started {
      "ann (#) 0, bob's robot (%) 0, cy (@) 0"
    } else {
      "ann (#) 0, cy (%) 0"
    }

    expect send("cy", "look").contains("Sewn: {seats}\nYour move, cy.")
    expect send("ann", "1 a1").ends_with(not_your_turn)
  })
}

test "when the host leaves as the next person types start, it starts only if the host had gone" {
  with_server(() => {
    open_room(["bob", "cy"])
    lines = [("ann", "leave"), ("bob", "start")]
    replies = simulate(only: [], () => tasks.map(lines, ((name, line)) => send(name, line)))

    expect not replies[0].contains("The game begins.")
    expect replies[1] == "Only ann, the host, can do that.\n{bob_takes_over}"
      or replies[1].starts_with("{bob_takes_over}The game begins.")
  })
}

test "color is each player's own choice" {
  with_server(() => {
    _ = start_game()
    plain = send("ann", "look")
    expect send("ann", "color on") == "Color is on.\n"
    expect send("ann", "look").contains("\u{1b}[")
    expect not send("bob", "look").contains("\u{1b}[")
    expect send("ann", "color off\nlook") == "Color is off.\n{plain}"
  })
}

test "two people play a game to its end, and can then start another" {
  with_server(() => {
    _ = start_game()
    var mover = "ann", other = "bob", ending = "", sewn = Map<Text, Int>()
    while not ending.contains("Game over.") {
      story = make_any_move(mover)
      sewn.get_or_insert(mover, 0) += story.count("is sewn upright") + story.count("is sewn turned")
      ending = receive(other)
      swap(edit mover, edit other)
    }

    expect sewn.get("ann") == 9 and sewn.get("bob") == 4
    expect ending.lines().last_items(3) == [
      "Sewn: ann (#) 9, bob (%) 4",
      "Game over. The quilt is full. The winner is ann.",
      "To play again, type new, or rooms.",
    ]
    expect send("ann", "new").starts_with("You've opened room 2.")
    expect send("bob", "join 2").starts_with("bob sits down.")
  })
}

test "a game's last move closes its room, so its players have no talk and no key" {
  with_server(() => {
    _ = start_game()
    fill_all_but_d4()
    expect send("bob", "2 d4").contains("Game over.")
    expect send("bob", "say Good game") == no_room
    expect receive("ann").ends_with("To play again, type new, or rooms.\n")
    expect send("ann", "join 1") == no_room_1
    expect send("ann", "key") == no_key
  })
}

test "a game that's stuck before the quilt is full ends for both players" {
  with_server(seed: 112, () => {
    _ = start_game()
    for turn in 0..14 { _ = make_any_move(["ann", "bob"][turn % 2]) }
    ending = make_any_move("ann")
    expect receive("bob") == ending
    expect ending.lines().last_items(11) == [
      " 4 r ^ y  B v R    .    Y ^ R",
      "   '-b-'  %%R%%         ##Y##",
      "",
      "Tray 1      2      3",
      "   .-r-.  .-r-.  .-r-.",
      "   b ^ r  y ^ r  b ^ r",
      "   '-y-'  '-b-'  '-y-'",
      "",
      "Sewn: ann (#) 9, bob (%) 5",
      "Game over. Nothing in the tray fits anywhere. The winner is ann.",
      "To play again, type new, or rooms.",
    ]
    expect send("bob", "1 c4") == no_room
  })
}

test "a game against robots has no limit, and its last tray is shown if a spot is empty" {
  with_server(seed: 2, () => {
    enter("ann")
    opening = send("ann", "new 4\nrobot\nrobot\nstart\n1 a1\n1 b1\n1 c1\n1 d1")
    expect opening.contains("The game begins.\nYour key is ") and not opening.contains("limit")

    // B4 has red on both sides of it, and each patch in the tray has a red side.
    expect send("ann", "1 a2").lines().last_items(12) == [
      "   ##B##         %%Y%%  %%B%%",
      " 4 Y ^ R    .    R ^ Y  R ^ Y",
      "   ##R##         %%B%%  %%Y%%",
      "",
      "Tray 1      2      3",
      "   .-b-.  .-r-.  .-r-.",
      "   b ^ r  b ^ r  y ^ r",
      "   '-r-'  '-b-'  '-b-'",
      "",
      "Sewn: ann (#) 3, robot 1 (%) 5, robot 2 (@) 6",
      "Game over. Nothing in the tray fits anywhere. The winner is robot 2.",
      "To play again, type new, or rooms.",
    ]
  })
}

test "a full quilt shows no tray, and a tie of three is told with a comma" {
  with_server(seed: 80, () => {
    enter("ann")
    _ = send("ann", "new 4\nrobot\nrobot\nrobot\nstart\n1 a1\n1 b1\n1 c1")
    ending = send("ann", "1 d1")
    expect not ending.contains("Tray")
    expect ending.lines().last_items(2) == [
      "Game over. The quilt is full. It's a tie between robot 1, robot 2 and robot 3.",
      "To play again, type new, or rooms.",
    ]
  })
}
