// Keys, and going away from a seat and coming back to it.
part of hall

// The keys for this room's seats, by thread. They're the same each time.
fn Hall.make_keys(self, id: RoomId) -> List<SeatKey> {
  proved require @rooms.has(id)

  List.filled_by(@rooms.at(id).seat_count(), thread => @key_maker.key_for(id, thread))
}

fn Hall.forget_keys(edit self, id: RoomId) {
  proved require @rooms.has(id)
  claim never panics except [shared_state.Table.remove]
  claim identical(self, Hall { ..old self, rooms_by_key: @rooms_by_key })

  if @rooms.at(id).playing is none { return }
  for key in @make_keys(id) { @rooms_by_key.remove(key) }
}

// Nothing else shows a key to anyone.
fn Hall.tell_key(edit self, edit tx: Tx, name: Name) {
  proved require @players.has(name)
  claim never panics
  claim @has_same_seating(old self)

  if @players.at(name).room is some(id) and @rooms.at(id).key_of(name) is some(key) {
    @tell(edit tx, name, key.notice())
  } else {
    @tell(edit tx, name, "You have no key.")
  }
}

fn Hall.go_away(edit self, edit tx: Tx, name: Name, id: RoomId, now: MonotonicTime) {
  proved require @players.get(name)?.room == id and @rooms.at(id).key_of(name) is not none
  claim never panics except [shared_state.Table.remove]
  claim @keeps_ground_rules(old self, now, set_up_by: none)
  claim @has_same_players(old self) and @players.get(name)?.room is none
  claim @keeps_seat_for(old self, name, now) and @keeps_turns(old self, now)
  claim @spares_others(old self, name, now) and @keeps_away_turns_unless_evicted(old self, now)

  @players.at_to_edit(name).room = none
  news = @rooms.at_to_edit(id).keep_seat(name, now)
  set_unattended(edit @unattended, id, @rooms.at(id).is_unattended())
  @tell_room(edit tx, id, news)
  prove @spares_others(old self, name, now)
  @limit_unattended()
}

fn Hall.room_with_key(self, key: SeatKey, now: MonotonicTime) -> RoomId? {
  claim never panics
  claim if result is some(id) { @rooms.has(id) }

  id = try @rooms_by_key.get(key)
  if (try @rooms.get(id)).accepts(key, now) { id } else { none }
}

fn Hall.come_back(edit self, edit tx: Tx, name: Name, given: SeatKey?, now: MonotonicTime) {
  proved require @players.has(name)
  claim never panics
  claim @keeps_ground_rules(old self, now, set_up_by: none)
  claim @only_admits(old self, name, given) and @keeps_turns(old self, now)
  claim @holds_turn(old self, name, now) and @keeps_all_away_turns(old self, now)
  claim @unattended.size <= old @unattended.size
  claim if given is some(key) and (old @results).knows(key) { fails and identical(self, old self) }

  @check_has_no_room(name)
  key = given else fail room.no_such_key()
  if @results.ending_for(key) is some(ending) {
    fail Complaint { text: "That game is over.\n{ending}" }
  }

  id = @room_with_key(key, now) else fail room.no_such_key()
  @excuse_silence(id, now)
  holder = @rooms.at(id).holder_of(key)
  if @rooms.at(id).is_timed() and @rooms.at(id).is_unattended() { tx.wake_all(alarm_moved) }
  news = @rooms.at_to_edit(id).take_up_seat(key, name, now)
  @players.at_to_edit(name).room = id
  set_unattended(edit @unattended, id, false)
  prove @keeps_quilts(old self)  // Without this, the proof needs the longer search.
  if holder is some(displaced) {
    @players.at_to_edit(displaced).room = none
    @tell(edit tx, displaced, "Your seat has been taken up on another connection.")
  }

  for other in @rooms.at(id).people() {
    if other != name { @tell(edit tx, other, news) }
  }

  recap = @rooms.at(id).recap(name, @players.at(name).style, now)
  @tell(edit tx, name, "Welcome back to room {id}.\n{recap}")
  if @rooms.at(id).key_of(name) is none {
    @tell(
      edit tx,
      name,
      "That was your key's last use. If you're cut off again, you can't come back.",
    )
  }
}
