// The time that's been used on a turn.

pub type TurnSeconds = Int where 1 <= it <= 3600

const warning_lead = 1m
const away_limit = 120s

pub type TurnClock {
  pub readonly limit: Duration,
  pub readonly began: MonotonicTime,
  owes_warning: Bool,
}

pub fn TurnClock.new(limit: Duration, began: MonotonicTime) -> TurnClock {
  TurnClock { limit, began, owes_warning: limit > warning_lead }
}

// `away_since` is when the mover was cut off, if they're away. Time before this turn doesn't count.
pub fn TurnClock.has_run_out(self, away_since: MonotonicTime?, now: MonotonicTime) -> Bool {
  now - @began >= @limit or (away_since is some(since) and now - max(since, @began) >= away_limit)
}

pub fn TurnClock.time_left(self, now: MonotonicTime) -> Duration { @limit - (now - @began) }

// When the mover is next to be warned, or else to lose their seat.
pub fn TurnClock.next_alarm(self, away_since: MonotonicTime?) -> MonotonicTime {
  usual = if @owes_warning { @warning_time() } else { @began + @limit }
  since = away_since else return usual
  min(usual, max(since, @began) + away_limit)
}

fn TurnClock.warning_time(self) -> MonotonicTime { @began + (@limit - warning_lead) }

// Returns true just once, when it's time to warn the mover.
pub fn TurnClock.take_warning(edit self, now: MonotonicTime) -> Bool {
  is_due = @owes_warning and now >= @warning_time()
  if is_due { @owes_warning = false }
  is_due
}
