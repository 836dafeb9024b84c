// Handles one connection. One task runs its commands while another sends its output, so a command
// never waits for talk to be read. Everything for a player goes through their outbox, so replies
// and news stay in order and a slow reader delays nobody else.
import net
import shared_state
import tasks
import server/listener
import ./command { Name }
import ./hall { Shared }
import ./link { Link, send_output, wait_until, write_timeout }

const max_line_size = 256
const max_name_slips = 2
const idle_timeout_with_name = 1h
const reserved_words: List<Text> = ["you", "robot", "help"]

pub const options: listener.Options = listener.Options {
  idle_timeout: 5m,
  write_timeout,
  shutdown_timeout: 4s,
  files_per_connection: 0,
  memory_per_connection: 2 * hall.max_outbox_size,
}

// However the connection ends, even in a panic, its Guest is dropped, and that runs the cleanup.
unique type Guest { name: Name } cleanup exit(name)

fn exit(name: Name) {
  // No seat outlasts a shutdown, so the others mustn't be told that this one is kept.
  if listener.is_draining() { return }
  shared_state.change(Shared, (state, tx) => state.exit(edit tx, name, Clock.monotonic()))
}

pub fn handle_connection(edit connection: listener.Connection) {
  (failure, link) = play(edit connection) else return
  if link.has_stalled or failure is some(:aborted) { fail listener.EndReason.aborted }

  // The others have heard by now that this player has gone, however long the rest takes to send.
  link.send_rest(edit connection)
  if failure is some(reason) { fail reason }
}

// Returns none if the client never gave a name.
fn play(edit connection: listener.Connection) -> (listener.EndReason?, Link)? {
  guest = try greet(edit connection)
  connection.flush()
  socket = connection.socket
  var (failure, link) = tasks.race(
    () => run_commands(edit connection, guest.name),
    () => send_output(socket, guest.name),
  )

  link.take_outbox(guest.name)
  (failure, link)
}

// ## Commands

// Returns none once the player's last output is in their outbox.
fn run_commands(edit connection: listener.Connection, name: Name) -> listener.EndReason? {
  while wait_until(name, state => state.is_ending(name) or not state.is_backlogged(name)) {
    if shared_state.read(Shared, state => state.is_ending(name)) { return none }

    connection.mark_idle()  // A shutdown doesn't wait for a connection that is between commands.
    line = wait_for_line(edit connection, name) catch reason { return reason }
    if line is some(bytes) { run_line(name, bytes.utf8_lossy()) }
  }

  :aborted
}

// Returns none if the connection is ending, or if it's time to look at the player's silence again.
fn wait_for_line(edit connection: listener.Connection, name: Name) -> List<u8>? {
  excused_until = shared_state.read(Shared, state => state.excused_until(name))
  read_line(edit connection, name, excused_until, idle_timeout_with_name) catch :idle {
    // The listener counts from their last input, but some of the time since may be excused.
    time_left = idle_timeout_with_name - (Clock.monotonic() - excused_until)
    if time_left <= 0s { fail listener.EndReason.idle }
    tasks.limit_waits(
      time_left,
      () => read_line(edit connection, name, excused_until, forever),
    ) catch :idle {
      none
    }
  }
}

fn read_line(
  edit connection: listener.Connection,
  name: Name,
  excused_until: MonotonicTime,
  idle_timeout: Duration,
) -> List<u8>? {
  connection.idle_timeout = idle_timeout
  connection.read_line_or(
    max_line_size,
    hall.outbox_signal(name),
    () => shared_state.read(Shared, state => {
      state.is_ending(name) or state.excused_until(name) != excused_until
    }),
  )
}

// A command that complains fails its change, so whatever it had done is dropped.
fn run_line(name: Name, line: Str) {
  now = Clock.monotonic()
  shared_state.change(
    Shared,
    (state, tx) => state.run_line(edit tx, name, line, now),
  ) catch complaint {
    shared_state.change(Shared, (state, tx) => state.tell(edit tx, name, complaint.text))
  }
}

// ## Greeting and parting

// Asks for a name until it gets a free one. A third line that isn't a name ends the connection,
// since the client may be speaking some other protocol. After this, any typing slip is forgiven.
fn greet(edit connection: listener.Connection) -> Guest? {
  connection.send("Welcome to No Two Edges Alike. What's your name?\n")
  var slips = 0
  loop {
    connection.mark_idle()
    name = command.parse_name(connection.read_line(max_line_size).utf8_lossy()) else {
      slips += 1
      rule = "A name is 1 to {command.max_name_size} letters or digits."
      if slips > max_name_slips {
        connection.send("{rule} Goodbye.\n")
        return none
      }

      connection.send("{rule} What else can I call you?\n")
      continue
    }

    if name == "quit" {
      connection.send("Goodbye.\n")
      return none
    } else if reserved_words.has(name) {
      connection.send("That word can't be a name. What else can I call you?\n")
    } else if shared_state.change(Shared, (state, tx) => state.enter(edit tx, name)) {
      return Guest { name }
    } else {
      connection.send("Someone here has that name. What else can I call you?\n")
    }
  }
}

// The listener calls this whenever a connection ends, unless handle_connection returned normally.
pub fn send_goodbye(socket: net.Conn, reason: listener.EndReason) {
  message = match reason {
    :full => "The server is full. Try again later.\n"
    :draining => "The server is shutting down. Goodbye.\n"
    :idle => "You've been silent for too long. Goodbye.\n"
    :too_long => "That line is too long. Goodbye.\n"
    :stopped(_) | :closed | :aborted => return
  }

  _ = Net.write(socket, message)
}
