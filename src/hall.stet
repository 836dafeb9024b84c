// The state that all connections share, and what each command does to it. A change runs on a draft,
// so if it fails or panics, the state stays as it was and the other connections carry on.
import shared_state { SharedState, Table, Tx, Visitor }
import tasks
import ./command { Command, Name }

// A player who falls further behind than this is disconnected.
pub const max_outbox_size = 256 << 10

const output_added = tasks.Notify.new()

// What a player has yet to be sent. If `is_last` is set, their connection ends after that.
pub data Outbox { text: Text = "", is_last: Bool = false }

data Player { outbox: Outbox = Outbox {} }

pub shared port Shared = SharedState<Hall>

pub type Hall { players: Table<Name, Player> = Table() }

fn Hall.visit_tables(edit self, edit visitor: Visitor) { @players.visit(edit visitor) }

pub fn new() -> SharedState<Hall> { shared_state.new(Hall {}, Hall.visit_tables) }

// ## Coming and going

// Returns false if someone else has the name.
pub fn Hall.enter(edit self, edit tx: Tx, name: Name) -> Bool {
  if @players.has(name) { return false }
  @players.put(name, Player {})
  @tell(edit tx, name, "Hello, {name}.\n{command.help}")
  true
}

pub fn Hall.exit(edit self, name: Name) { @players.remove(name) }

// ## Commands

pub fn Hall.run_line(edit self, edit tx: Tx, name: Name, line: Str) {
  if line.is_blank() { return }
  parsed = command.parse(line)
    else return @tell(edit tx, name, "I don't understand that. Type help for the commands.")
  @run(edit tx, name, parsed)
}

fn Hall.run(edit self, edit tx: Tx, name: Name, parsed: Command) {
  match parsed {
    :help => @tell(edit tx, name, command.help)
    :quit => {
      @tell(edit tx, name, "Goodbye.")
      @players.at_to_edit(name).outbox.is_last = true
    }
  }
}

// ## Output

// This is woken whenever something is added to the player's outbox.
pub fn output_signal(name: Name) -> tasks.Notify { output_added.derive_from_text(name) }

fn Hall.tell(edit self, edit tx: Tx, name: Name, message: Str) {
  edit outbox = @players.at_to_edit(name).outbox
  if outbox.is_last { return }
  outbox.is_last = outbox.text.size + message.size > max_outbox_size
  outbox.text.add(if outbox.is_last { "You fell too far behind." } else { message })
  outbox.text.push('\n')
  tx.wake_all(output_signal(name))
}

pub fn Hall.has_output(self, name: Name) -> Bool { not @players.at(name).outbox.text.is_empty() }

pub fn Hall.take_outbox(edit self, name: Name) -> Outbox {
  replace(edit @players.at_to_edit(name).outbox, Outbox {})
}
