// Acting on the rooms' clocks, and excusing the silence of those who wait on them.
part of hall

// This is woken when a room's alarm may have come nearer than next_alarm allowed for.
pub const alarm_moved = tasks.Notify.new()

// ## Alarms

// Warns this room's mover, takes their seat or closes the room, if it's time to. The room may have
// closed or moved on since its alarm was due.
pub fn Hall.check_clock(edit self, edit tx: Tx, id: RoomId, now: MonotonicTime) {
  claim never panics except [shared_state.Table.remove]
  claim terminates
  claim @keeps_ground_rules(old self, now, set_up_by: none)
  claim @has_same_players(old self)

  // A connected mover who is overdue is left in no room.
  claim every name: Name {
    if (old self).is_overdue(id, name, now) { @players.get(name)?.room is none }
  }

  // Nobody else who is connected loses their seat, their turn or any of their time.
  claim every name: Name {
    (old self).is_overdue(id, name, now)
      or (@keeps_seat(old self, name) and @holds_turn(old self, name, now))
  }

  // A forsaken game closes, and an overdue mover's seat goes to a robot. Any other mover who is
  // away keeps their turn.
  claim every each: RoomId {
    if (old @rooms).get(each) is some(before) {
      if each == id and before.is_forsaken(now) {
        not @rooms.has(id)
      } else if each == id and before.is_overdue(now) {
        if @rooms.get(id) is some(after) { after.unseats_mover(before) }
      } else {
        @keeps_away_turn_in(old self, each, now) or @has_evicted(old self, each)
      }
    }
  }

  // The clock gives no seat to a person, and takes none but the mover's.
  claim every each: RoomId {
    if (old self).game_room(each) is some(before) and @rooms.get(each) is some(after) {
      every thread in 0..game.max_seats {
        after.has_same_seat(before, thread) or (each == id and after.unseats_mover(before))
      }
    }
  }

  if not @rooms.has(id) { return }
  if @rooms.at(id).has_expired(now) { return @close_room(id) }
  if @rooms.at(id).overdue_thread(now) is some(thread) {
    mover = @rooms.at(id).name_connected_at(thread)
    @unseat(edit tx, id, thread, :out_of_time, now)
    if mover is some(name) {
      @tell(edit tx, name, "You ran out of time, and a robot carries on in your thread.")
    }
  } else if @rooms.at_to_edit(id).take_warning(now) is some(name) {
    @tell(edit tx, name, "One minute left.")
  }
}

pub fn Hall.rooms_with_alarm_due(self, now: MonotonicTime) -> List<RoomId> {
  @rooms.keys_where((_, each) => each.next_alarm() <= now)
}

// No alarm comes before this, even for a turn that has yet to begin, or a mover who has yet to be
// cut off. Whatever else can bring one nearer, such as a clock's going on, has to wake alarm_moved.
pub fn Hall.next_alarm(self, now: MonotonicTime) -> MonotonicTime {
  var earliest = TurnClock(@turn_limit, now).next_alarm(is_mover_away: true)
  @rooms.each((_, each) => { earliest = min(earliest, each.next_alarm()) })
  earliest
}

// ## Silence

// Time in a game with another person isn't silence. This records that it lasted until now, so it's
// called before whatever could end it, which is a move, a departure or a seat's changing hands.
fn Hall.excuse_silence(edit self, id: RoomId, now: MonotonicTime) {
  proved require @rooms.has(id)
  claim never panics
  claim @has_same_seating(old self)

  if not @rooms.at(id).is_timed() { return }
  for name in @rooms.at(id).people() { @players.at_to_edit(name).excused_until = now }
}

// A player's silence only counts from this time on. If it comes nearer, they're sent some output.
pub fn Hall.excused_until(self, name: Name) -> MonotonicTime {
  claim every id: RoomId {
    if @rooms.get(id) is some(found) and found.has_company(name) {
      result == MonotonicTime.distant_future()
    }
  }

  player = @players.at(name)
  if player.room is some(id) and @rooms.at(id).is_timed() { return MonotonicTime.distant_future() }

  player.excused_until
}
