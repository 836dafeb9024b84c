// These tests run the real main on a simulated network and clock, so a wait takes no time and a
// race can be repeated.
import tasks
import server/scenarios { checkpoint, close, send_sigterm, wait, write_bytes }
import ./command

with scenarios

fn with_server(scenario: fn()) {
  scenarios.run(main, settings: ["--listen", "127.0.0.1:8090"], scenario)
}

// Sends a line on the named connection, which stays open, and returns what arrives within a second.
fn send(connection: Str, line: Str) -> Text {
  write_bytes(connection, "{line}\n", 1s).bytes().utf8_lossy()
}

fn receive(connection: Str) -> Text { write_bytes(connection, "", 1s).bytes().utf8_lossy() }

// Opens a connection that's named after its player.
fn enter(name: Str) { expect send(name, name).contains("Hello, {name}.\n") }

// ## Coming and going

test "a player gives a name, is forgiven a slip, and quits" {
  with_server(() => {
    expect receive("ann") == "Welcome to No Two Edges Alike. What's your name?\n"
    expect send("ann", "Ann\r") == "Hello, ann.\n{command.help}\n"
    expect send("ann", "") == ""
    expect send("ann", "hlep") == "I don't understand that. Type help for the commands.\n"

    reply = write_bytes("ann", "quit\nhelp\n", 1s)
    expect reply.bytes() == "Goodbye.\n"
    expect reply.is_closed()
  })
}

test "a first line that isn't a name closes the connection" {
  with_server(() => {
    _ = receive("stranger")
    reply = write_bytes("stranger", "EHLO example\nann\n", 1s)
    expect reply.bytes() == "A name is 1 to 12 letters or digits. Goodbye.\n"
    expect reply.is_closed()
  })
}

test "a name is taken until its connection ends" {
  with_server(() => {
    enter("ann")
    expect send("other", "ANN").ends_with("Someone here has that name. What else can I call you?\n")
    close("ann")
    wait(1s)
    expect send("other", "ann").starts_with("Hello, ann.\n")
  })
}

test "of those who ask for a name at once, one gets it" {
  with_server(() => {
    for i in 0..3 { _ = receive("client-{i}") }
    replies = simulate(only: [], () => tasks.map_index(3, i => send("client-{i}", "ann")))
    expect replies.count(reply => reply.starts_with("Hello, ann.")) == 1
    expect replies.count(reply => reply.starts_with("Someone here has that name.")) == 2
  })
}

test "a long line or a long silence ends the connection" {
  with_server(() => {
    enter("ann")
    expect send("ann", "x".repeat(257)) == "That line is too long. Goodbye.\n"

    enter("bob")
    wait(59m)
    expect receive("bob") == ""
    wait(5m)
    expect receive("bob") == "You've been silent for too long. Goodbye.\n"
  })
}

test "a shutdown says goodbye, and doesn't wait for an idle player" {
  with_server(() => {
    enter("ann")
    since = checkpoint()
    send_sigterm()
    expect since.exit_codes() == [0]
    expect checkpoint().at - since.at < 1000
    expect receive("ann") == "The server is shutting down. Goodbye.\n"
  })
}
