// Handles one connection. Only this task writes to its socket, and everything for a player goes
// through their outbox, so replies and news stay in order and a slow reader delays nobody else.
import net
import shared_state
import tasks
import server/listener
import ./command { Name }
import ./hall { Outbox, Shared }

const max_line_size = 256
const idle_timeout_with_name = 1h
const write_timeout_behind_talk = 1h
const reserved_words: List<Text> = ["you", "robot", "help"]

pub const options: listener.Options = listener.Options {
  idle_timeout: 5m,
  shutdown_timeout: 4s,
  files_per_connection: 0,
  memory_per_connection: 2 * hall.max_outbox_size,
}

// However the connection ends, even in a panic, its Guest is dropped, and that runs the cleanup.
unique type Guest { name: Name } cleanup exit(name)

fn exit(name: Name) {
  shared_state.change(Shared, (state, tx) => state.exit(edit tx, name, Clock.monotonic()))
}

pub fn handle_connection(edit connection: listener.Connection) {
  guest = greet(edit connection) else return
  loop {
    outbox = shared_state.change(Shared, (state, _) => state.take_outbox(guest.name))
    send_outbox(edit connection, outbox)
    if outbox.is_last { return }

    connection.mark_idle()  // A shutdown doesn't wait for a connection that is between commands.
    line = wait_for_line(edit connection, guest.name) else continue
    run_line(guest.name, line.utf8_lossy())
  }
}

// Other people's talk can fill a slow link, and then anything that's sent has to wait. So the usual
// minute for taking output only applies once all of that talk has been received.
fn send_outbox(edit connection: listener.Connection, outbox: Outbox) {
  if outbox.talk_size > 0 {
    connection.write_timeout = write_timeout_behind_talk
    connection.send(outbox.text)
    return connection.flush()  // Talk that was held back would look as if it had been received.
  }

  if connection.write_timeout is not none and Net.unacked_bytes(connection.socket) == 0 {
    connection.write_timeout = none
  }

  connection.send(outbox.text)
}

// Returns none if there's output to send, or if it's time to look at the player's silence again.
fn wait_for_line(edit connection: listener.Connection, name: Name) -> List<u8>? {
  read_line_or_output(edit connection, name, idle_timeout_with_name) catch :idle {
    // The listener counts from their last input, but some of the time since may be excused.
    excused_until = shared_state.read(Shared, state => state.excused_until(name))
    time_left = idle_timeout_with_name - (Clock.monotonic() - excused_until)
    if time_left <= 0s { fail listener.EndReason.idle }
    tasks.limit_waits(
      time_left,
      () => read_line_or_output(edit connection, name, forever),
    ) catch :idle {
      none
    }
  }
}

fn read_line_or_output(
  edit connection: listener.Connection,
  name: Name,
  idle_timeout: Duration,
) -> List<u8>? {
  connection.idle_timeout = idle_timeout
  connection.read_line_or(
    max_line_size,
    hall.output_signal(name),
    () => shared_state.read(Shared, state => state.has_output(name)),
  )
}

// A command that complains fails its change, so whatever it had done is dropped.
fn run_line(name: Name, line: Str) {
  now = Clock.monotonic()
  shared_state.change(
    Shared,
    (state, tx) => state.run_line(edit tx, name, line, now),
  ) catch complaint {
    shared_state.change(Shared, (state, tx) => state.tell(edit tx, name, complaint.text))
  }
}

// Asks for a name until it gets a free one. A line that isn't a name ends the connection, since the
// client may be speaking some other protocol. After this, a typing slip is forgiven.
fn greet(edit connection: listener.Connection) -> Guest? {
  connection.send("Welcome to No Two Edges Alike. What's your name?\n")
  loop {
    connection.mark_idle()
    name = command.parse_name(connection.read_line(max_line_size).utf8_lossy()) else {
      connection.send("A name is 1 to {command.max_name_size} letters or digits. Goodbye.\n")
      return none
    }

    if name == "quit" {
      connection.send("Goodbye.\n")
      return none
    } else if reserved_words.has(name) {
      connection.send("That word can't be a name. What else can I call you?\n")
    } else if shared_state.change(Shared, (state, tx) => state.enter(edit tx, name)) {
      return Guest { name }
    } else {
      connection.send("Someone here has that name. What else can I call you?\n")
    }
  }
}

// The listener calls this whenever a connection ends, unless handle_connection returned normally.
pub fn send_goodbye(socket: net.Conn, reason: listener.EndReason) {
  message = match reason {
    :full => "The server is full. Try again later.\n"
    :draining => "The server is shutting down. Goodbye.\n"
    :idle => "You've been silent for too long. Goodbye.\n"
    :too_long => "That line is too long. Goodbye.\n"
    :stopped(_) | :closed | :aborted => return
  }

  _ = Net.write(socket, message)
}
