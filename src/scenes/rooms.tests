// Opening, joining and leaving a room before its game.
import tasks
import server/scenarios { close, write_bytes }
import /src/main { with_server }
import ./players { enter, movers_in, receive, send }
import ./replies {
  already_in_room_1, already_started, bob_takes_over, no_room, no_room_1, not_understood,
  room_is_full, you_left,
}

with scenarios

test "players find a room, fill it and leave it" {
  with_server(() => {
    for name in ["ann", "bob", "cy"] { enter(name) }
    expect send("bob", "rooms") == "No room is waiting for players. Type new to open one.\n"
    expect send("bob", "join 1") == no_room_1
    expect send("bob", "robot") == no_room
    expect send("ann", "new 5").starts_with("You've opened room 1.")
    expect send("ann", each("new", "join 1")) == already_in_room_1
    expect send("bob", "rooms") == "Room 1 is 5 by 5, with ann.\n"

    expect send("bob", "join 1") == "bob sits down. The room is 5 by 5, with ann, bob.\n"
    expect receive("ann") == "bob sits down. The room is 5 by 5, with ann, bob.\n"
    expect send("ann", "robot\nrobot\nrobot").ends_with("robot 1, robot 2.\n{room_is_full}")
    expect send("cy", "rooms").starts_with("No room")
    expect send("cy", "join 1") == room_is_full

    close("bob")
    expect receive("ann") == "bob leaves.\n"
    expect send("cy", "rooms") == "Room 1 is 5 by 5, with ann, robot 1, robot 2.\n"
    expect send("ann", "leave") == you_left
    expect send("cy", "join 1") == no_room_1
  })
}

test "a command with a wrong or missing word isn't understood, and a quilt is 6 wide by default" {
  with_server(() => {
    enter("ann")
    for line in ["new 9", "4 a1", "1 i1", "color", "back"] {
      expect send("ann", line) == not_understood
    }

    _ = send("ann", "new")
    expect send("ann", "rooms") == "Room 1 is 6 by 6, with ann.\n"
  })
}

test "only the host seats a robot or starts, and the next person takes over from them" {
  with_server(() => {
    _ = send("ann", "ann\nnew\nrobot")
    for name in ["bob", "cy"] { _ = send(name, "{name}\njoin 1") }
    for name in ["ann", "bob"] { _ = receive(name) }

    // The room is full, but that isn't what bob is told.
    expect send("bob", "robot\nstart") == "Only ann, the host, can do that.\n".repeat(2)
    expect receive("ann") == "" and receive("cy") == ""

    how = each("leave", "quit")
    _ = send("ann", how)
    for name in ["bob", "cy"] { expect receive(name) == bob_takes_over }

    if how == "quit" {
      close("ann")
      enter("ann")
    }

    _ = send("ann", "join 1")
    expect send("ann", "start") == "Only bob, the host, can do that.\n"
    expect movers_in(send("bob", "start")) == ["robot 1"]

    _ = receive("cy")
    expect send("cy", "robot\nstart") == already_started.repeat(2)
    _ = send("bob", "leave")
    expect not receive("cy").contains("host")
  })
}

test "of those who join a room at once, only as many as fit get a seat" {
  with_server(() => {
    names = ["bob", "cy", "di"]
    enter("ann")
    for name in names { enter(name) }
    _ = send("ann", "new\nrobot")
    replies = simulate(only: [], () => tasks.map(names, name => send(name, "join 1")))
    expect replies.count(reply => reply.contains("sits down")) == 2
    expect replies.count(reply => reply == room_is_full) == 1
  })
}

test "a long list of rooms shows the newest" {
  with_server(() => {
    for i in 1..=52 { _ = send("p{i}", "p{i}\nnew") }
    lines = send("p1", "rooms").lines().map(line => Text(line))
    expect lines.size == 51
    expect lines[0] == "Room 3 is 6 by 6, with p3."
    expect lines[50] == "Older rooms not shown: 2."
  })
}

test "a room can be joined 100 times, and then its people are told that it's closed to others" {
  with_server(() => {
    for name in ["ann", "bob", "cy"] { enter(name) }
    _ = send("ann", "new")
    expect send("bob", "join 1\nleave\n".repeat(98)).count("bob sits down.") == 98

    // A join that's refused doesn't count, and nor does a robot.
    _ = send("bob", "join 1")
    _ = send("ann", "robot\nrobot")
    expect send("cy", "join 1") == room_is_full
    _ = send("bob", "leave")
    expect send("cy", "rooms").starts_with("Room 1 is")
    expect not receive("ann").contains("nobody else")

    last_news = send("cy", "join 1")
    expect last_news.ends_with(
      "cy.\nSo many have come and gone that nobody else can join this room.\n"
    )
    expect receive("ann") == last_news

    _ = send("cy", "leave")
    expect send("bob", "rooms").starts_with("No room")
    expect send("bob", "join 1") == "Too many people have been in and out of that room.\n"
    expect send("ann", "start").contains("Your move, ann.")
  })
}

test "a stranger who keeps coming and going can't get a room's host disconnected" {
  with_server(() => {
    for name in ["ann", "bob"] { enter(name) }
    _ = send("ann", "new")

    // Ann's link is slower than Bob's, so she reads all this a moment later.
    for _ in 0..7 { _ = send("bob", "join 1\nleave\n".repeat(1000)) }
    expect not write_bytes("ann", "", 10s).is_closed()
    expect send("ann", "robot\nstart").contains("Your move, ann.")
  })
}
