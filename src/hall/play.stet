// Starting a room's game, making its moves and showing where it stands.
part of hall

fn Hall.start_game(edit self, edit tx: Tx, name: Name, now: MonotonicTime) {
  proved require @players.has(name)
  claim @keeps_ground_rules(old self, now, set_up_by: name)
  claim @has_no_coming_or_going(old self, now)
  claim every each: Name { @holds_turn(old self, each, now) }

  id = @room_of(name)
  keys = @make_keys(id)
  @tell_room(edit tx, id, @rooms.at_to_edit(id).start(name, keys, now))
  for key in keys { @rooms_by_key.put(key, id) }
  @let_robots_move(edit tx, id, now)
  for each in @rooms.at(id).people() { @tell_key(edit tx, each) }
  @conclude(edit tx, id)
}

fn Hall.make_move(edit self, edit tx: Tx, name: Name, move: Move, now: MonotonicTime) {
  proved require @players.has(name)
  claim @keeps_ground_rules(old self, now, set_up_by: none)
  claim @has_no_coming_or_going(old self, now)
  claim succeeds == (old self).allows(name, move)
  claim if succeeds { @has_made(old self, name, move) } else { @holds_turn(old self, name, now) }
  claim @spares_others(old self, name, now)

  id = @room_of(name)
  @excuse_silence(id, now)
  news = @rooms.at_to_edit(id).play(name, move, now)
  prove @keeps_quilts(old self)  // Without this, the proof needs the longer search.
  @carry_on(edit tx, id, news, now)
}

// Tells a room its news, lets any robots move, and shows everyone where the game stands.
fn Hall.carry_on(edit self, edit tx: Tx, id: RoomId, news: Str, now: MonotonicTime) {
  proved require @rooms.has(id)
  claim never panics except [shared_state.Table.remove]
  claim @keeps_ground_rules(old self, now, set_up_by: none)
  claim @has_same_players(old self)
  claim every name: Name {
    if (old @players).get(name)?.room is none { @players.get(name)?.room is none }
  }

  claim every name: Name {
    @holds_turn(old self, name, now) and @keeps_seat(old self, name)
  }

  claim @only_plays_on(old self, id) and not @waits_for_robot(id)
  claim @keeps_all_away_turns(old self, now) and @keeps_unattended(old self, id)

  @tell_room(edit tx, id, news)
  @let_robots_move(edit tx, id, now)
  @conclude(edit tx, id)
}

fn Hall.let_robots_move(edit self, edit tx: Tx, id: RoomId, now: MonotonicTime) {
  proved require @rooms.has(id)
  claim never panics
  claim terminates
  claim @keeps_ground_rules(old self, now, set_up_by: none)
  claim @rooms.has(id) and @has_same_players(old self)
  claim every name: Name { @players.get(name)?.room == (old @players).get(name)?.room }
  claim every name: Name { @holds_turn(old self, name, now) }
  claim @only_plays_on(old self, id) and not @waits_for_robot(id)
  claim @keeps_all_away_turns(old self, now) and identical(@unattended, old @unattended)

  while @rooms.at_to_edit(id).play_robot(now) is some(move) {
    invariant @rooms.has(id) and @has_same_players(old self)
    invariant every name: Name { @holds_turn(old self, name, now) }
    invariant @keeps_quilts(old self) and @gives_whole_turns(old self, now)
    invariant @only_plays_on(old self, id)
    invariant @keeps_all_away_turns(old self, now) and identical(@unattended, old @unattended)
    decreases @rooms.at(id).max_moves_left()

    @tell_room(edit tx, id, move)
  }
}

// Shows everyone where the game stands, and if it's over, records how it ended and closes the room.
fn Hall.conclude(edit self, edit tx: Tx, id: RoomId) {
  proved require @rooms.has(id)
  claim never panics except [shared_state.Table.remove]
  claim if (old @rooms).at(id).is_finished() {
    @has_closed(old self, id) and @results.has_added(old @results, (old @rooms).at(id).outcome())
  } else {
    @has_same_seating(old self) and identical(@results, old @results)
  }

  @show_game(edit tx, id)
  if @rooms.at(id).is_finished() {
    @tell_room(edit tx, id, "To play again, type new, or rooms.")
    @results.add(@rooms.at(id).outcome())
    @close_room(id)
  }
}

fn Hall.show_game(edit self, edit tx: Tx, id: RoomId) {
  proved require @rooms.has(id)
  claim never panics
  claim @has_same_seating(old self)

  for name in @rooms.at(id).people() {
    if @view(name, id) is some(view) { @tell(edit tx, name, view) }
  }
}

fn Hall.view(self, name: Name, id: RoomId) -> Text? {
  proved require @players.get(name)?.room == id

  @rooms.at(id).view(name, @players.at(name).style)
}
