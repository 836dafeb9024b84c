// Watches the clocks of all games. No player's own task could do that, since time also runs out for
// a mover who is away, and for a game with nobody connected.
import shared_state
import tasks
import ./hall { Shared }

const pause_after_failure = 1s

// Runs until the server stops. A change can panic when memory is short, and that mustn't end it.
pub fn run() {
  loop {
    end = hall.alarm_moved.watch(watch => {
      pause = tasks.isolated(check_clocks) catch why {
        Log.line("couldn't check the clocks: {why}")
        pause_after_failure
      }

      watch.wait(pause)
    })

    if end is :canceled | :malformed { return }
  }
}

// Returns how long it is until they next need checking.
fn check_clocks() -> Duration {
  now = Clock.monotonic()
  for id in shared_state.read(Shared, state => state.rooms_with_alarm_due(now)) {
    shared_state.change(Shared, (state, tx) => state.check_clock(edit tx, id, Clock.monotonic()))
    if not tasks.yield_now() { break }
  }

  shared_state.read(Shared, state => state.next_alarm(now)) - Clock.monotonic()
}
