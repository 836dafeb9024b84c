// The time that's been used on a turn.

pub type TurnSeconds = Int where 1 <= it <= 3600

const warning_lead = 1m

pub type TurnClock {
  pub readonly limit: Duration,
  pub readonly began: MonotonicTime,
  owes_warning: Bool,
}

pub fn TurnClock.new(limit: Duration, began: MonotonicTime) -> TurnClock {
  TurnClock { limit, began, owes_warning: limit > warning_lead }
}

pub fn TurnClock.has_run_out(self, now: MonotonicTime) -> Bool { now - @began >= @limit }

pub fn TurnClock.time_left(self, now: MonotonicTime) -> Duration { @limit - (now - @began) }

// When the mover is next to be warned, or else to lose their seat.
pub fn TurnClock.next_alarm(self) -> MonotonicTime {
  @began + if @owes_warning { @limit - warning_lead } else { @limit }
}

// Returns true just once, when it's time to warn the mover.
pub fn TurnClock.take_warning(edit self, now: MonotonicTime) -> Bool {
  is_due = @owes_warning and now >= @next_alarm()
  if is_due { @owes_warning = false }
  is_due
}
