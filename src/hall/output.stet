// Each player's outbox, which holds their replies, news and talk until their link takes them.
part of hall

// A player who falls further behind than this misses other people's talk. If they're that far
// behind without counting it, they're disconnected.
pub const max_outbox_size = 256 << 10

// A player's commands wait while they're this far behind, not counting talk. That keeps their own
// replies from using up the room that their news needs.
const max_backlog = max_outbox_size / 2

const outbox_changed = tasks.Notify.new()

// What a player has yet to be sent. If `is_last` is set, their connection ends after that.
// `talk_size` is how much of the text is other people's talk.
pub data Outbox { text: Text = "", talk_size: Size = 0, is_last: Bool = false }
  where talk_size <= text.size

// This is woken when something is added to the player's outbox, and when it's emptied.
pub fn outbox_signal(name: Name) -> tasks.Notify { outbox_changed.derive_from_text(name) }

pub fn Hall.tell(edit self, edit tx: Tx, name: Name, message: Str) {
  require @players.has(name)
  claim never panics
  claim @has_same_seating(old self) and @only_tells(old self, name)

  // Other people's talk doesn't count toward the limit.
  spec waiting = (old @players).at(name).outbox
  claim @players.at(name).outbox.is_last
    == (waiting.is_last or waiting.text.size - waiting.talk_size + message.size > 256 * 1024)

  edit outbox = @players.at_to_edit(name).outbox
  if outbox.is_last { return }
  outbox.is_last = outbox.text.size - outbox.talk_size + message.size > max_outbox_size
  outbox.text.add(if outbox.is_last { "You fell too far behind." } else { message })
  outbox.text.push('\n')
  tx.wake_all(outbox_signal(name))
}

fn Hall.tell_room(edit self, edit tx: Tx, id: RoomId, message: Str) {
  proved require @rooms.has(id)
  claim never panics
  claim @has_same_seating(old self)

  for name in @rooms.at(id).people() { @tell(edit tx, name, message) }
}

// Talk can go on for as long as others like, so a line that doesn't fit is left out. It mustn't
// end this player's connection, or use up the room that the rest of their news has.
fn Hall.pass_on_talk(edit self, edit tx: Tx, name: Name, line: Str) {
  proved require @players.has(name)
  claim never panics
  claim @has_same_seating(old self) and @only_tells(old self, name)
  claim @players.at(name).has_heard((old @players).at(name), line)

  waiting = @players.at(name).outbox
  if waiting.is_last or waiting.text.size + line.size > max_outbox_size { return }
  edit outbox = @players.at_to_edit(name).outbox
  outbox.text.add("{line}\n")
  outbox.talk_size += line.size + 1
  tx.wake_all(outbox_signal(name))
}

pub fn Hall.has_output(self, name: Name) -> Bool { not @players.at(name).outbox.text.is_empty() }

pub fn Hall.is_ending(self, name: Name) -> Bool { @players.at(name).outbox.is_last }

pub fn Hall.is_backlogged(self, name: Name) -> Bool {
  outbox = @players.at(name).outbox
  outbox.text.size - outbox.talk_size > max_backlog
}

pub fn Hall.take_outbox(edit self, name: Name) -> Outbox {
  is_last = @is_ending(name)
  replace(edit @players.at_to_edit(name).outbox, Outbox { is_last })
}
