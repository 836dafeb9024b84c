// Listing, opening, joining, leaving and closing rooms.
part of hall

const max_rooms_listed = 50
const max_unattended = 5000

// ## Finding a room

fn Hall.room_of(self, name: Name) -> RoomId {
  proved require @players.has(name)
  claim never panics
  claim if succeeds { @players.get(name)?.room == result } else { @players.get(name)?.room is none }

  @players.at(name).room else fail Complaint { text: "You aren't in a room. Type new, or rooms." }
}

fn Hall.check_has_no_room(self, name: Name) {
  proved require @players.has(name)
  claim never panics
  claim succeeds == (@players.get(name)?.room is none)

  if @players.at(name).room is some(id) {
    fail Complaint { text: "You're already in room {id}. Type leave first." }
  }
}

fn Hall.list_rooms(self) -> Text {
  ids = @rooms.keys_where((_, each) => each.is_open()).sorted()
  if ids.is_empty() {
    return "No room is waiting for players. Type new to open one."
  }

  var lines = ids.last_items(max_rooms_listed).map(id => {
    listed = @rooms.get(id) else listed_room_is_missing()
    "Room {id} is {listed.summary()}."
  })

  if ids.size > lines.size {
    lines.push("Older rooms not shown: {ids.size - lines.size}.")
  }

  lines.join("\n")
}

fn listed_room_is_missing() -> never { panic("keys_where only returns keys that are in the table") }

// ## Taking and giving up a seat

fn Hall.open_room(edit self, edit tx: Tx, name: Name, size: QuiltSize) {
  proved require @players.has(name)
  claim @only_seats_people(old self) and identical(@unattended, old @unattended)

  @check_has_no_room(name)
  @last_room_id = @last_room_id.checked_add(1) else out_of_room_ids()
  id = @last_room_id
  @rooms.put(id, Room(size, name, @turn_limit, @rng.next()))
  @players.at_to_edit(name).room = id
  @tell(
    edit tx,
    name,
    "You've opened room {id}. Others can type join {id}, or you can type robot. Then type start.",
  )
}

fn out_of_room_ids() -> never { panic("fewer than 2^63 rooms are ever opened") }

fn Hall.join_room(edit self, edit tx: Tx, name: Name, id: RoomId) {
  proved require @players.has(name)
  claim @only_seats_people(old self) and identical(@unattended, old @unattended)

  @check_has_no_room(name)
  edit joined = @rooms.get_to_edit(id) else fail Complaint { text: "There's no room {id}." }
  news = joined.add_person(name)
  @players.at_to_edit(name).room = id
  @tell_room(edit tx, id, news)
}

fn Hall.seat_robot(edit self, edit tx: Tx, name: Name) {
  proved require @players.has(name)
  claim every now: MonotonicTime { @keeps_ground_rules(old self, now, set_up_by: name) }
  claim every now: MonotonicTime { @has_no_coming_or_going(old self, now) }
  claim every each: Name, now: MonotonicTime { @holds_turn(old self, each, now) }

  id = @room_of(name)
  @tell_room(edit tx, id, @rooms.at_to_edit(id).add_robot(name))
}

fn Hall.leave_room(edit self, edit tx: Tx, name: Name, id: RoomId, now: MonotonicTime) {
  proved require @players.get(name)?.room == id
  claim never panics except [shared_state.Table.remove]
  claim @keeps_ground_rules(old self, now, set_up_by: none)
  claim @has_same_players(old self) and @players.get(name)?.room is none
  claim @spares_others(old self, name, now) and @keeps_away_turns_unless_evicted(old self, now)
  claim @only_unseats(old self, name)

  @unseat(edit tx, id, @rooms.at(id).thread_of(name), :by_choice, now)
}

// This is the one way in which a person loses their seat, whether or not they're away.
fn Hall.unseat(
  edit self,
  edit tx: Tx,
  id: RoomId,
  thread: Thread,
  why: Departure,
  now: MonotonicTime,
) {
  proved require @rooms.get(id) is some(found) and found.has_person_at(thread)
  spec before = (old @rooms).at(id)
  claim never panics except [shared_state.Table.remove]
  claim @keeps_ground_rules(old self, now, set_up_by: none)
  claim @has_same_players(old self) and @only_gives_to_robot(old self, id, thread)

  // Whoever was connected in that seat is in no room, and nobody else loses a seat or a turn.
  claim every name: Name {
    if before.is_seat_of(thread, name) {
      @players.get(name)?.room is none
    } else {
      @keeps_seat(old self, name) and @holds_turn(old self, name, now)
    }
  }

  claim every each: RoomId {
    (each == id and before.playing?.turn == thread and before.waits_for_absentee())
      or @keeps_away_turn_in(old self, each, now)
      or @has_evicted(old self, each)
  }

  if not @rooms.at(id).has_other_person(thread) { return @close_room(id) }
  @excuse_silence(id, now)
  if @rooms.at(id).name_connected_at(thread) is some(name) { @players.at_to_edit(name).room = none }
  news = @rooms.at_to_edit(id).unseat(thread, why, now)
  set_unattended(edit @unattended, id, @rooms.at(id).is_unattended())

  // The person who is left may have been away for most of their day.
  if @rooms.at(id).is_unattended() { tx.wake_all(alarm_moved) }
  prove @keeps_all_away_turns(old self, now)
  @carry_on(edit tx, id, news, now)
  @limit_unattended()  // This comes last, since the robots may have finished the game.
}

// ## Closing a room

fn Hall.close_room(edit self, id: RoomId) {
  proved require @rooms.has(id)
  claim never panics except [shared_state.Table.remove]
  claim @has_closed(old self, id)
  claim every name: Name {
    @players.get(name)?.room
      == if (old @rooms).at(id).has_person(name) { none } else { (old @players).get(name)?.room }
  }

  @forget_keys(id)
  people = @rooms.at(id).people()
  for at, name in people {
    invariant @has_same_players(old self)
    invariant every each: Name {
      @players.get(each)?.room
        == if people[..at].has(each) { none } else { (old @players).get(each)?.room }
    }

    @players.at_to_edit(name).room = none
  }

  set_unattended(edit @unattended, id, false)
  @rooms.remove(id)
}

fn set_unattended(edit unattended: Frozen<List<RoomId>>, id: RoomId, is_unattended: Bool) {
  spec before = old unattended.value
  claim never panics
  claim every each: RoomId {
    unattended.value.has(each) == if each == id { is_unattended } else { before.has(each) }
  }

  claim if before.has(id) == is_unattended {
    identical(unattended, old unattended)
  } else if is_unattended {
    unattended.value == before + [id]
  } else {
    unattended.size < before.size
  }

  if unattended.value.has(id) == is_unattended { return }
  unattended.edit_value(ids => {
    if is_unattended { ids.push(id) } else { ids.retain(each => each != id) }
  })
}

fn Hall.limit_unattended(edit self) {
  claim never panics except [shared_state.Table.remove]
  claim every name: Name { @players.get(name)?.room == (old @players).get(name)?.room }
  claim every name: Name, now: MonotonicTime { @holds_turn(old self, name, now) }
  claim if old @unattended.size > 5000 {
    @has_closed(old self, old @unattended.value[0]) and @unattended.size < old @unattended.size
  } else {
    identical(self, old self)
  }

  if @unattended.size > max_unattended { @close_room(@unattended.value[0]) }
}
