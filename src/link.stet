// Sends a player what's in their outbox, and decides when they've stopped reading it.
import net
import shared_state
import tasks
import server/listener
import ./command { Name }
import ./hall { Hall, Shared }

const batch_size = 64 << 10
pub const write_timeout = 1m
const write_timeout_behind_talk = 1h

// What has left a player's outbox, but has yet to reach them.
pub type Link {
  socket: net.ConnId,
  unsent: List<u8> = [],
  is_behind_talk: Bool = false,
  pub readonly has_stalled: Bool = false,
}

// ## Sending

// Runs until it's canceled, or the link has stalled.
pub fn send_output(socket: net.ConnId, name: Name) -> Link {
  var link = Link { socket }
  while not link.has_stalled and not tasks.is_canceled() {
    if link.unsent.is_empty() {
      if not wait_until(name, state => state.has_output(name)) { break }
      link.take_batch(name)
    }

    (outcome, size_sent) = net.write_counted(socket, link.unsent, link.timeout())
    match outcome {
      // A connection that has closed may still have commands to read, such as quit.
      :sent | :closed => link.unsent = []
      :canceled => link.unsent.remove_range(0, size_sent)
      :timed_out | :malformed => {
        link.unsent.remove_range(0, size_sent)
        link.has_stalled = outcome is :malformed or not link.forgives_timeout(name)
      }
    }
  }

  link
}

// Sends the last of the output as a connection ends. No timeout is forgiven here.
pub fn Link.send_rest(self, edit connection: listener.Connection) {
  connection.write_timeout = @timeout()
  connection.send(@unsent)
  connection.flush()
  connection.mark_idle()
}

// ## Slow readers

// Other people's talk can fill a slow link, and then anything that's sent has to wait. So the usual
// minute for taking output only applies once all of that talk has been received.
fn Link.timeout(self) -> Duration {
  if @is_behind_talk { write_timeout_behind_talk } else { write_timeout }
}

// Talk alone never ends a connection whose commands are still being read.
fn Link.forgives_timeout(self, name: Name) -> Bool {
  @is_behind_talk and not shared_state.read(Shared, state => state.is_backlogged(name))
}

// ## The outbox

pub fn Link.take_outbox(edit self, name: Name) {
  if @is_behind_talk and @unsent.is_empty() and Net.unacked_bytes(@socket) == 0 {
    @is_behind_talk = false
  }

  outbox = shared_state.change(Shared, (state, tx) => {
    tx.wake_all(hall.outbox_signal(name))
    state.take_outbox(name)
  })

  if outbox.talk_size > 0 { @is_behind_talk = true }
  @unsent.extend(outbox.text)
}

// A burst of commands is run one at a time, and a write for each reply would be three times slower.
fn Link.take_batch(edit self, name: Name) {
  loop {
    @take_outbox(name)
    if @unsent.size >= batch_size or tasks.sleep(0s) is not :woke { return }
    if not shared_state.read(Shared, state => state.has_output(name)) { return }
  }
}

// Waits for a change to this player's outbox that passes the test. Returns false if this task is
// canceled first.
pub fn wait_until(name: Name, test: pure fn(Hall) -> Bool) -> Bool {
  hall.outbox_signal(name).wait_until(forever, () => shared_state.read(Shared, test))
}
