// These tests run the real main on a simulated network and clock, so a wait takes no time and a
// race can be repeated.
import tasks
import server/scenarios { checkpoint, close, send_sigterm, wait, write_bytes }
import ./command

with scenarios

fn with_server(scenario: fn()) {
  scenarios.run(main, settings: ["--listen", "127.0.0.1:8090"], scenario)
}

// Sends a line on the named connection, which stays open, and returns what arrives within a second.
fn send(connection: Str, line: Str) -> Text {
  write_bytes(connection, "{line}\n", 1s).bytes().utf8_lossy()
}

fn receive(connection: Str) -> Text { write_bytes(connection, "", 1s).bytes().utf8_lossy() }

// Opens a connection that's named after its player.
fn enter(name: Str) { expect send(name, name).contains("Hello, {name}.\n") }

// ## Coming and going

test "a player gives a name, is forgiven a slip, and quits" {
  with_server(() => {
    expect receive("ann") == "Welcome to No Two Edges Alike. What's your name?\n"
    expect send("ann", "Ann\r") == "Hello, ann.\n{command.help}\n"
    expect send("ann", "") == ""
    expect send("ann", "hlep") == "I don't understand that. Type help for the commands.\n"

    reply = write_bytes("ann", "quit\nhelp\n", 1s)
    expect reply.bytes() == "Goodbye.\n"
    expect reply.is_closed()
  })
}

test "a first line that isn't a name closes the connection" {
  with_server(() => {
    _ = receive("stranger")
    reply = write_bytes("stranger", "EHLO example\nann\n", 1s)
    expect reply.bytes() == "A name is 1 to 12 letters or digits. Goodbye.\n"
    expect reply.is_closed()
  })
}

test "a name is taken until its connection ends" {
  with_server(() => {
    enter("ann")
    expect send("other", "ANN").ends_with("Someone here has that name. What else can I call you?\n")
    close("ann")
    wait(1s)
    expect send("other", "ann").starts_with("Hello, ann.\n")
  })
}

test "of those who ask for a name at once, one gets it" {
  with_server(() => {
    for i in 0..3 { _ = receive("client-{i}") }
    replies = simulate(only: [], () => tasks.map_index(3, i => send("client-{i}", "ann")))
    expect replies.count(reply => reply.starts_with("Hello, ann.")) == 1
    expect replies.count(reply => reply.starts_with("Someone here has that name.")) == 2
  })
}

test "a long line or a long silence ends the connection" {
  with_server(() => {
    enter("ann")
    expect send("ann", "x".repeat(257)) == "That line is too long. Goodbye.\n"

    enter("bob")
    wait(59m)
    expect receive("bob") == ""
    wait(5m)
    expect receive("bob") == "You've been silent for too long. Goodbye.\n"
  })
}

test "a shutdown says goodbye, and doesn't wait for an idle player" {
  with_server(() => {
    enter("ann")
    since = checkpoint()
    send_sigterm()
    expect since.exit_codes() == [0]
    expect checkpoint().at - since.at < 1000
    expect receive("ann") == "The server is shutting down. Goodbye.\n"
  })
}

// ## Rooms

test "players find a room, fill it and leave it" {
  with_server(() => {
    for name in ["ann", "bob", "cy"] { enter(name) }
    expect send("bob", "rooms") == "No room is waiting for players. Type new to open one.\n"
    expect send("bob", "join 1") == "There's no room 1.\n"
    expect send("bob", "robot") == "You aren't in a room. Type new, or rooms.\n"
    expect send("ann", "new 5").starts_with("You've opened room 1.")
    expect send("ann", each("new", "join 1")) == "You're already in room 1. Type leave first.\n"
    expect send("bob", "rooms") == "Room 1 is 5 by 5, with ann.\n"

    expect send("bob", "join 1") == "bob sits down. The room is 5 by 5, with ann, bob.\n"
    expect receive("ann") == "bob sits down. The room is 5 by 5, with ann, bob.\n"
    expect send("ann", "robot\nrobot\nrobot").ends_with("robot 1, robot 2.\nThat room is full.\n")
    expect send("cy", "rooms").starts_with("No room")
    expect send("cy", "join 1") == "That room is full.\n"

    close("bob")
    expect receive("ann") == "bob leaves.\n"
    expect send("cy", "rooms") == "Room 1 is 5 by 5, with ann, robot 1, robot 2.\n"
    expect send("ann", "leave") == "You've left the room.\n"
    expect send("cy", "join 1") == "There's no room 1.\n"
  })
}

test "of those who join a room at once, only as many as fit get a seat" {
  with_server(() => {
    names = ["bob", "cy", "di"]
    enter("ann")
    for name in names { enter(name) }
    _ = send("ann", "new\nrobot")
    replies = simulate(only: [], () => tasks.map(names, name => send(name, "join 1")))
    expect replies.count(reply => reply.contains("sits down")) == 2
    expect replies.count(reply => reply == "That room is full.\n") == 1
  })
}

test "a long list of rooms shows the newest" {
  with_server(() => {
    for i in 1..=52 { _ = send("p{i}", "p{i}\nnew") }
    lines = send("p1", "rooms").lines().map(line => Text(line))
    expect lines.size == 51
    expect lines[0] == "Room 3 is 6 by 6, with p3."
    expect lines[50] == "Older rooms not shown: 2."
  })
}

test "a player who stops reading is disconnected, and holds nobody up" {
  with_server(() => {
    for name in ["ann", "bob"] { enter(name) }
    _ = send("ann", "new")
    for _ in 0..7 { _ = send("bob", "join 1\nleave\n".repeat(1000)) }
    expect send("bob", "help") == "{command.help}\n"

    backlog = write_bytes("ann", "", 10s)
    expect backlog.bytes().ends_with("You fell too far behind.\n")
    expect backlog.is_closed()
  })
}
