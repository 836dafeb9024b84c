// The time that's been used on a turn. Like a stopwatch, the clock can be paused and go on.

pub type TurnSeconds = Int where 1 <= it <= 3600

const warning_lead = 1m
const away_limit = 120s

pub type TurnClock {
  pub readonly limit: Duration,
  pub readonly is_paused: Bool = false,
  pub readonly since: MonotonicTime,  // When it was last started, paused or resumed.
  used_before: Duration = 0s,         // The time that this turn had used by then.
  used_at_cut: Duration = 0s,         // The same, for when its mover was last cut off.
  owes_warning: Bool,
}

pub fn TurnClock.new(limit: Duration, now: MonotonicTime) -> TurnClock {
  TurnClock { limit, since: now, owes_warning: limit > warning_lead }
}

// A clock that's paused stays so.
pub fn TurnClock.begin_turn(edit self, now: MonotonicTime) {
  since = if @is_paused { @since } else { now }
  self = TurnClock { ..TurnClock(@limit, since), is_paused: @is_paused }
}

pub fn TurnClock.set_paused(edit self, is_paused: Bool, now: MonotonicTime) {
  if is_paused == @is_paused { return }
  @used_before = @time_used(now)
  @since = now
  @is_paused = is_paused
}

pub fn TurnClock.note_mover_cut_off(edit self, now: MonotonicTime) {
  @used_at_cut = @time_used(now)
}

pub fn TurnClock.time_used(self, now: MonotonicTime) -> Duration {
  if @is_paused { @used_before } else { @used_before + (now - @since) }
}

// How much of that a mover who is away has been so without a break.
pub fn TurnClock.time_away(self, now: MonotonicTime) -> Duration { @time_used(now) - @used_at_cut }

pub fn TurnClock.has_run_out(self, is_mover_away: Bool, now: MonotonicTime) -> Bool {
  @time_used(now) >= @limit or (is_mover_away and @time_away(now) >= away_limit)
}

pub fn TurnClock.time_left(self, now: MonotonicTime) -> Duration { @limit - @time_used(now) }

// When the mover is next to be warned, or else to lose their seat.
pub fn TurnClock.next_alarm(self, is_mover_away: Bool) -> MonotonicTime {
  var used_by_then = if @owes_warning { @limit - warning_lead } else { @limit }
  if is_mover_away { used_by_then = min(used_by_then, @used_at_cut + away_limit) }

  // An alarm that was due before the clock was paused is still due.
  to_go = used_by_then - @used_before
  if @is_paused and to_go > 0s { MonotonicTime.distant_future() } else { @since + to_go }
}

// Returns true just once, when it's time to warn the mover.
pub fn TurnClock.take_warning(edit self, now: MonotonicTime) -> Bool {
  is_due = @owes_warning and @time_left(now) <= warning_lead
  if is_due { @owes_warning = false }
  is_due
}
