// Handles one connection. One task runs its commands while another sends its output, so a command
// never waits for talk to be read. Everything for a player goes through their outbox, so replies
// and news stay in order and a slow reader delays nobody else.
import net
import shared_state
import tasks
import server/listener
import ./command { Name }
import ./hall { Shared }
import ./link { Link, send_output, wait_until, write_timeout }

const max_line_size = 256
const max_name_slips = 2
const max_silence = 1h
const max_silence_without_name = 5m
const reserved_words: List<Text> = ["you", "robot", "help"]

pub const options: listener.Options = listener.Options {
  idle_timeout: max_silence_without_name,
  write_timeout,
  shutdown_timeout: 4s,
  files_per_connection: 0,
  memory_per_connection: 2 * hall.max_outbox_size,
}

// However the connection ends, even in a panic, its Guest is dropped, and that runs the cleanup.
unique type Guest { name: Name } cleanup exit(name)

fn exit(name: Name) {
  // No seat outlasts a shutdown, so the others mustn't be told that this one is kept.
  if listener.is_draining() { return }
  shared_state.change(Shared, (state, tx) => state.exit(edit tx, name, Clock.monotonic()))
}

// Every way in which a connection ends, once it has a name.
type Ending =
  // The hall has put the player's last words in their outbox. They typed quit, or fell too far
  // behind.
  | dismissed

  // No more lines will be read. They hung up, sent too long a line or were silent for too long, or
  // the server is shutting down. send_goodbye has the words for each.
  | input_ended(listener.EndReason)

  // Nothing more can be sent. The connection was reset or canceled, or their link has stalled: they
  // took no output for a minute, or for an hour if they're behind talk and their commands wait too.
  | broken

pub fn handle_connection(edit connection: listener.Connection) {
  guest = greet(edit connection) else return
  connection.flush()
  (ending, link) = serve(edit connection, guest.name)

  // The others hear now that this player has gone, however long the rest takes to send.
  _ = take guest
  match ending {
    :dismissed => link.send_rest(edit connection)
    :input_ended(reason) => {
      link.send_rest(edit connection)
      fail reason
    }
    :broken => fail listener.EndReason.aborted
  }
}

// Runs commands and sends output until either stops. The link then holds all that's left to send.
fn serve(edit connection: listener.Connection, name: Name) -> (Ending, Link) {
  socket = connection.socket
  var (ending, link) =
    tasks.race(() => run_commands(edit connection, name), () => send_output(socket, name))

  link.take_outbox(name)
  (if link.has_stalled { :broken } else { ending }, link)
}

// ## Commands

fn run_commands(edit connection: listener.Connection, name: Name) -> Ending {
  while wait_until(name, state => state.is_ending(name) or not state.is_backlogged(name)) {
    if shared_state.read(Shared, state => state.is_ending(name)) { return :dismissed }

    connection.mark_idle()  // A shutdown doesn't wait for a connection that is between commands.
    line = wait_for_line(edit connection, name) catch reason {
      return if reason is :aborted { :broken } else { :input_ended(reason) }
    }

    if line is some(bytes) { run_line(name, bytes.utf8_lossy()) }
  }

  :broken
}

// A command that complains fails its change, so whatever it had done is dropped.
fn run_line(name: Name, line: Str) {
  now = Clock.monotonic()
  shared_state.change(
    Shared,
    (state, tx) => state.run_line(edit tx, name, line, now),
  ) catch complaint {
    shared_state.change(Shared, (state, tx) => state.tell(edit tx, name, complaint.text))
  }
}

// ## Silence

// Fails with `:idle` once both the player's last input and their last excuse for silence are an
// hour old. Returns none if there's no line yet, but the caller should look at the player again.
fn wait_for_line(edit connection: listener.Connection, name: Name) -> List<u8>? {
  excused_until = shared_state.read(Shared, state => state.excused_until(name))
  read_line(edit connection, name, excused_until, max_silence) catch :idle {
    wait_out_excuse(edit connection, name, excused_until)
  }
}

// The player's last input is an hour old by now, so only their excuse can keep them connected.
fn wait_out_excuse(
  edit connection: listener.Connection,
  name: Name,
  excused_until: MonotonicTime,
) -> List<u8>? {
  time_left = max_silence - (Clock.monotonic() - excused_until)
  if time_left <= 0s { fail listener.EndReason.idle }

  // Part of a line may arrive meanwhile, so this time's running out doesn't prove silence.
  tasks.limit_waits(
    time_left,
    () => read_line(edit connection, name, excused_until, forever),
  ) catch :idle {
    none
  }
}

// The timeout counts from the last input. Returns none if the player is dismissed, or their excuse
// changes.
fn read_line(
  edit connection: listener.Connection,
  name: Name,
  excused_until: MonotonicTime,
  idle_timeout: Duration,
) -> List<u8>? {
  connection.idle_timeout = idle_timeout
  connection.read_line_or(
    max_line_size,
    hall.outbox_signal(name),
    () => shared_state.read(Shared, state => {
      state.is_ending(name) or state.excused_until(name) != excused_until
    }),
  )
}

// ## Greeting and parting

// Asks for a name until it gets a free one. A third line that isn't a name ends the connection,
// since the client may be speaking some other protocol. After this, any typing slip is forgiven.
fn greet(edit connection: listener.Connection) -> Guest? {
  connection.send("Welcome to No Two Edges Alike. What's your name?\n")
  var slips = 0
  loop {
    connection.mark_idle()
    name = command.parse_name(connection.read_line(max_line_size).utf8_lossy()) else {
      slips += 1
      rule = "A name is 1 to {command.max_name_size} letters or digits."
      if slips > max_name_slips {
        connection.send("{rule} Goodbye.\n")
        return none
      }

      connection.send("{rule} What else can I call you?\n")
      continue
    }

    if name == "quit" {
      connection.send("Goodbye.\n")
      return none
    } else if reserved_words.has(name) {
      connection.send("That word can't be a name. What else can I call you?\n")
    } else if shared_state.change(Shared, (state, tx) => state.enter(edit tx, name)) {
      return Guest { name }
    } else {
      connection.send("Someone here has that name. What else can I call you?\n")
    }
  }
}

// The listener calls this whenever a connection ends, unless handle_connection returned normally.
pub fn send_goodbye(socket: net.Conn, reason: listener.EndReason) {
  message = match reason {
    :full => "The server is full. Try again later.\n"
    :draining => "The server is shutting down. Goodbye.\n"
    :idle => "You've been silent for too long. Goodbye.\n"
    :too_long => "That line is too long. Goodbye.\n"
    :stopped(_) | :closed | :aborted => return
  }

  _ = Net.write(socket, message)
}
