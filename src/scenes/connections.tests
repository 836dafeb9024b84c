// Giving a name, and the limits that end a connection.
import shared_state
import tasks
import server/listener
import server/scenarios { close, wait, write_bytes }
import /src/command
import /src/hall { Shared }
import /src/session
import /src/main { with_server }
import ./players { enter, receive, send }
import ./replies {
  bob_takes_over, line_too_long, no_more_tries, not_a_name, not_understood, reserved_name,
  silent_too_long,
}

with scenarios

// ## Names

test "a player gives a name, is forgiven a slip, and quits" {
  with_server(() => {
    expect receive("ann") == "Welcome to No Two Edges Alike. What's your name?\n"
    expect send("ann", "Ann\r") == "Hello, ann.\n{command.help}\n"
    expect send("ann", "rules") == "{command.rules}\n"
    expect send("ann", "") == ""
    expect send("ann", "hlep") == not_understood

    reply = write_bytes("ann", "quit\nhelp\n", 1s)
    expect reply.bytes() == "Goodbye.\n"
    expect reply.is_closed()
  })
}

test "two slips in a name are forgiven, and a reserved word isn't one of them" {
  with_server(() => {
    _ = receive("newcomer")
    expect send("newcomer", "") == not_a_name
    expect send("newcomer", "robot") == reserved_name
    expect send("newcomer", "Ann Lee") == not_a_name
    expect send("newcomer", "Ann").starts_with("Hello, ann.\n")

    _ = receive("other")
    expect send("other", "") == not_a_name
    expect send("other", "quit") == "Goodbye.\n"
  })
}

test "a third line that isn't a name closes the connection" {
  with_server(() => {
    _ = receive("stranger")
    reply = write_bytes("stranger", "José\nthirteenchars\n{each("a b", "EHLO example")}\nann\n", 1s)
    expect reply.bytes() == not_a_name.repeat(2) + no_more_tries
    expect reply.is_closed()
  })
}

table Attempt | typed: Str      | is_slip: Bool {
  empty       | ""              | true
  blank       | " \t"           | true
  two_words   | "Ann Lee"       | true
  accented    | "José"          | true
  too_many    | "thirteenchars" | true
  control     | "a\u{1b}b"      | true
  reserved    | "help"          | false
  taken       | "bob"           | false
}

test "a newcomer gets in unless they've made three slips, whatever else they've tried" (
  attempts: List<Attempt>,
) {
  with_server(() => {
    enter("bob")
    _ = receive("newcomer")
    for at, attempt in attempts {
      reply = write_bytes("newcomer", "{attempt.typed}\n", 1s)
      expect reply.is_closed() == (attempts[..at + 1].count(each => each.is_slip) == 3)
      if reply.is_closed() {
        expect reply.bytes() == no_more_tries
        return
      }

      expect reply.bytes().ends_with("What else can I call you?\n")
      expect (reply.bytes() == not_a_name) == attempt.is_slip
    }

    expect send("newcomer", "ann").starts_with("Hello, ann.\n")
  })
}

test "a browser's request gets no second try" {
  with_server(() => {
    _ = receive("browser")
    reply = write_bytes("browser", "POST / HTTP/1.1\r\n\r\nann\n", 1s)
    expect reply.bytes() == "" and reply.is_closed()
  })
}

test "you, robot and help aren't names" {
  with_server(() => {
    _ = receive("newcomer")
    for word in ["You", "help", "robot", " ROBOT\r"] {
      expect send("newcomer", word) == reserved_name
    }

    expect send("newcomer", "robot2").starts_with("Hello, robot2.\n")
  })
}

test "quit in place of a name ends the connection" {
  with_server(() => {
    _ = receive("newcomer")
    if each(false, true) { _ = send("newcomer", "help") }
    reply = write_bytes("newcomer", "{each("quit", "Quit")}\nann\n", 1s)
    expect reply.bytes() == "Goodbye.\n"
    expect reply.is_closed()
  })
}

test "a name is taken until its connection ends" {
  with_server(() => {
    enter("ann")
    expect send("other", "ANN").ends_with("Someone here has that name. What else can I call you?\n")
    close("ann")
    wait(1s)
    expect send("other", "ann").starts_with("Hello, ann.\n")
  })
}

test "of those who ask for a name at once, one gets it" {
  with_server(() => {
    for i in 0..3 { _ = receive("client-{i}") }
    replies = simulate(only: [], () => tasks.map_index(3, i => send("client-{i}", "ann")))
    expect replies.count(reply => reply.starts_with("Hello, ann.")) == 1
    expect replies.count(reply => reply.starts_with("Someone here has that name.")) == 2
  })
}

// ## Long lines, silence and slow readers

test "a long line or a long silence ends the connection" {
  with_server(() => {
    enter("ann")
    expect send("ann", "x".repeat(257)) == line_too_long

    enter("bob")
    wait(59m)
    expect receive("bob") == ""
    wait(5m)
    expect receive("bob") == silent_too_long
  })
}

test "a line may have 256 bytes, and a stranger has five minutes to give a name" {
  with_server(() => {
    enter("ann")
    expect send("ann", "help".pad_end(256)) == "{command.help}\n"

    _ = receive("stranger")
    wait(290s)
    expect receive("stranger") == ""
    wait(1m)
    expect receive("stranger") == silent_too_long
  })
}

test "a player who stops reading is disconnected, and holds nobody up" {
  with_server(() => {
    for name in ["ann", "bob"] { enter(name) }
    _ = send("ann", "new")
    _ = write_bytes("ann", "rules\n".repeat(1000), 0s)
    wait(50s)
    expect send("bob", "join 1") == "bob sits down. The room is 6 by 6, with ann, bob.\n"

    wait(1m)
    expect receive("bob") == bob_takes_over
    expect write_bytes("ann", "", 10s).is_closed()
  })
}

test "a player who asks for a lot at once, and reads it a little later, gets it all" {
  with_server(() => {
    enter("ann")
    first = write_bytes("ann", "{"rules\n".repeat(1000)}quit\n", 0s)
    wait(30s)
    expect concat([first.bytes(), write_bytes("ann", "", 10s).bytes()])
      == "{"{command.rules}\n".repeat(1000)}Goodbye.\n"
  })
}

// No commands make a backlog this large, so this server adds one to ann's outbox after a minute.
fn serve_and_flood_ann() -> u8 {
  with Shared = hall.new(1, 10m) {
    _ = listener.serve(
      "127.0.0.1",
      scenarios.port,
      session.options,
      _ => {},
      connection => session.handle_connection(edit connection),
      session.send_goodbye,
      background: () => {
        _ = tasks.sleep(1m)
        shared_state.change(Shared, (state, tx) => {
          for _ in 0..300 { state.tell(edit tx, "ann", "x".repeat(1023)) }
        })
      },
    )
  }

  0
}

test "a player who is over 256 KB behind reads up to that, and is then disconnected" {
  scenarios.run(serve_and_flood_ann, () => {
    for name in ["ann", "bob"] { enter(name) }
    _ = send("bob", "new")
    _ = send("ann", "join 1")
    _ = receive("bob")

    wait(1m)
    last = write_bytes("ann", "", 10s)
    expect last.is_closed()
    expect last.bytes() == "{"x".repeat(1023)}\n".repeat(256) + "You fell too far behind.\n"
    expect receive("bob") == "ann leaves.\n"
    expect send("other", "ann").contains("Hello, ann.\n")
  })
}
