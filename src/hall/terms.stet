// The terms that the hall's claims use. Most compare the hall with what it was `earlier`.
part of hall

// ## The ground rules

// What holds of every command, departure and check of a clock. `set_up_by` is the one person, if
// any, who may have started a game or seated a robot, and then only in a room that they host.
spec fn Hall.keeps_ground_rules(self, earlier: Hall, now: MonotonicTime, set_up_by: Name?) -> Bool {
  @keeps_quilts(earlier)
    and @keeps_robots_moving(earlier)
    and @gives_whole_turns(earlier, now)
    and @respects_hosts(earlier, set_up_by)
    and @stays_within_limit(earlier)
}

// Whether nothing has been undone on the quilt of any room that's still open.
spec fn Hall.keeps_quilts(self, earlier: Hall) -> Bool {
  every id: RoomId {
    if earlier.rooms.get(id) is some(before) and @rooms.get(id) is some(after) {
      after.builds_on(before)
    }
  }
}

// Whether no room has been left with a robot's move still to make.
spec fn Hall.keeps_robots_moving(self, earlier: Hall) -> Bool {
  every id: RoomId { earlier.waits_for_robot(id) or not @waits_for_robot(id) }
}

// Whether each game is either on the same turn as it was, or on one whose time begins now.
spec fn Hall.gives_whole_turns(self, earlier: Hall, now: MonotonicTime) -> Bool {
  every id: RoomId {
    if @game_room(id) is some(after) and not after.has_fresh_turn(now) {
      earlier.rooms.get(id) is some(before) and after.has_same_turn(before, now)
    }
  }
}

// Whether every room that wasn't `actor`'s to set up is still waiting, with no more robots.
spec fn Hall.respects_hosts(self, earlier: Hall, actor: Name?) -> Bool {
  every id: RoomId {
    if earlier.rooms.get(id) is some(before) and @rooms.get(id) is some(after) {
      before.playing is not none
        or (actor is some(name) and before.has_host(name))
        or (after.playing is none and after.robot_count() == before.robot_count())
    }
  }
}

// Whether the games with nobody connected haven't been taken over their limit.
spec fn Hall.stays_within_limit(self, earlier: Hall) -> Bool {
  @unattended.size <= max(earlier.unattended.size, 5000)
}

// ## Moves and turns

spec fn Hall.game_room(self, id: RoomId) -> Room? {
  if @rooms.get(id) is some(found) and found.playing is not none { found } else { none }
}

spec fn Hall.waits_for_robot(self, id: RoomId) -> Bool {
  @rooms.get(id) is some(found) and found.waits_for_robot()
}

spec fn Hall.allows(self, name: Name, move: Move) -> Bool {
  id = @players.get(name)?.room else return false
  @rooms.get(id) is some(found) and found.waits_for(name) and found.allows(move)
}

// Whether this person's room, unless it has closed, has gone on from their making this move.
spec fn Hall.has_made(self, earlier: Hall, name: Name, move: Move) -> Bool {
  id = earlier.players.get(name)?.room else return false
  before = earlier.rooms.get(id) else return false
  after = @rooms.get(id) else return true
  any played: Room { played.follows(before, move) and after.builds_on(played) }
}

spec fn Hall.is_overdue(self, id: RoomId, name: Name, now: MonotonicTime) -> Bool {
  @rooms.get(id) is some(found) and found.waits_for(name) and found.is_overdue(now)
}

spec fn Hall.holds_turn(self, earlier: Hall, name: Name, now: MonotonicTime) -> Bool {
  every id: RoomId {
    if earlier.rooms.get(id) is some(before) and before.waits_for(name) {
      @rooms.get(id) is some(after) and after.holds_turn(before, name, now)
    }
  }
}

// Whether every game that was waiting for someone other than `actor` is just as it was.
spec fn Hall.spares_others(self, earlier: Hall, actor: Name, now: MonotonicTime) -> Bool {
  every name: Name { name == actor or @holds_turn(earlier, name, now) }
}

// Whether every room that's still open is on the same turn of the same game, with the same clock.
spec fn Hall.keeps_turns(self, earlier: Hall, now: MonotonicTime) -> Bool {
  every id: RoomId {
    if earlier.rooms.get(id) is some(before) and @rooms.get(id) is some(after) {
      after.has_same_turn(before, now)
    }
  }
}

// Whether the rooms that are still open have the same seats, and the only one that has changed at
// all is this one, if its game had begun.
spec fn Hall.only_plays_on(self, earlier: Hall, id: RoomId) -> Bool {
  every each: RoomId {
    if each == id and earlier.rooms.get(id) is some(before) and before.playing is not none {
      if @rooms.get(id) is some(after) { after.has_same_seats(before) }
    } else {
      identical(@rooms.get(each), earlier.rooms.get(each))
    }
  }
}

// ## Seats and keys

// Whether this person still sits where they did, unless that room has closed.
spec fn Hall.keeps_seat(self, earlier: Hall, name: Name) -> Bool {
  id = earlier.players.get(name)?.room else return true
  not @rooms.has(id) or @players.get(name)?.room == id
}

// Whether each game that had begun, and is still open, has the same seats and keys.
spec fn Hall.keeps_all_seats(self, earlier: Hall) -> Bool {
  every id: RoomId {
    if earlier.game_room(id) is some(before) and @rooms.get(id) is some(after) {
      after.has_same_seats(before)
    }
  }
}

// Whether every game is just as it was, and no other room has started or gained a robot.
spec fn Hall.only_seats_people(self, earlier: Hall) -> Bool {
  every id: RoomId {
    if earlier.rooms.get(id) is some(before) {
      @rooms.get(id) is some(after)
        and if before.playing is none {
          after.playing is none and after.robot_count() == before.robot_count()
        } else {
          identical(after, before)
        }
    } else {
      @rooms.get(id)?.playing is none
    }
  }
}

// Whether each game that's still open has the same seats, but that `actor`'s may be a robot's.
spec fn Hall.only_unseats(self, earlier: Hall, actor: Name) -> Bool {
  every id: RoomId {
    if earlier.game_room(id) is some(before) and @rooms.get(id) is some(after) {
      after.only_unseats(before, actor)
    }
  }
}

// Whether each game that's still open has the same seats, but that this one has gone to a robot.
spec fn Hall.only_gives_to_robot(self, earlier: Hall, id: RoomId, thread: Thread) -> Bool {
  every each: RoomId {
    if earlier.game_room(each) is some(before) and @rooms.get(each) is some(after) {
      if each == id { after.gives_to_robot(before, thread) } else { after.has_same_seats(before) }
    }
  }
}

// Whether every room is still open, and only the seat with this key has changed, by going to
// `actor`.
spec fn Hall.only_admits(self, earlier: Hall, actor: Name, key: SeatKey?) -> Bool {
  every id: RoomId {
    if earlier.rooms.get(id) is some(before) {
      @rooms.get(id) is some(after) and after.only_admits(before, actor, key)
    }
  }
}

spec fn Hall.has_living_key(self, name: Name) -> Bool {
  id = @players.get(name)?.room else return false
  @rooms.get(id) is some(found) and found.has_person(name) and found.key_of(name) is not none
}

// Whether each seat and key that's left is as it was, but that this person is away from theirs.
spec fn Hall.keeps_seat_for(self, earlier: Hall, name: Name, now: MonotonicTime) -> Bool {
  every id: RoomId {
    if earlier.rooms.get(id) is some(before) {
      if @rooms.get(id) is some(after) {
        after.keeps_seat_for(before, name, now)
      } else {
        not before.has_person(name)
      }
    }
  }
}

// ## Movers who are away

// Whether this room, if it was waiting for a mover who is away, still has that turn as it was.
spec fn Hall.keeps_away_turn_in(self, earlier: Hall, id: RoomId, now: MonotonicTime) -> Bool {
  before = earlier.rooms.get(id) else return true
  not before.waits_for_absentee()
    or (@rooms.get(id) is some(after) and after.keeps_away_turn(before, now))
}

// The same, for every room.
spec fn Hall.keeps_all_away_turns(self, earlier: Hall, now: MonotonicTime) -> Bool {
  every id: RoomId { @keeps_away_turn_in(earlier, id, now) }
}

// The same, for every room but one that has closed to make way.
spec fn Hall.keeps_away_turns_unless_evicted(self, earlier: Hall, now: MonotonicTime) -> Bool {
  every id: RoomId {
    @keeps_away_turn_in(earlier, id, now) or @has_evicted(earlier, id)
  }
}

// Whether no game's seats have changed hands, no more games are unattended, and those who are away
// still have their turns.
spec fn Hall.has_no_coming_or_going(self, earlier: Hall, now: MonotonicTime) -> Bool {
  @keeps_all_seats(earlier)
    and @keeps_all_away_turns(earlier, now)
    and @unattended.size <= earlier.unattended.size
}

// ## Rooms that close

// Whether this room has closed, and all else is as it was.
spec fn Hall.has_closed(self, earlier: Hall, id: RoomId) -> Bool {
  keeps_players = every name: Name {
    if earlier.players.get(name)?.room is none { @players.get(name)?.room is none }
  }

  keeps_rooms = every other: RoomId {
    other == id or identical(@rooms.get(other), earlier.rooms.get(other))
  }

  not @rooms.has(id)
    and @has_same_players(earlier)
    and keeps_players
    and keeps_rooms
    and @keeps_unattended(earlier, id)
}

// Whether this room has closed to make way, being the first in a full list of unattended ones. The
// list is never over its limit, by stays_within_limit, so it doesn't matter which would close then.
spec fn Hall.has_evicted(self, earlier: Hall, id: RoomId) -> Bool {
  not @rooms.has(id)
    and earlier.unattended.size >= 5000
    and (earlier.unattended.value[0] == id or earlier.unattended.size > 5000)
}

// Whether the list of unattended rooms is as it was, unless this room has closed and left it.
spec fn Hall.keeps_unattended(self, earlier: Hall, id: RoomId) -> Bool {
  identical(@unattended, earlier.unattended)
    or (not @rooms.has(id) and @unattended.size < earlier.unattended.size)
}

// ## Talk

spec fn Hall.may_say(self, name: Name, text: Str, now: MonotonicTime) -> Bool {
  id = @players.get(name)?.room else return false
  @rooms.get(id) is some(found)
    and found.talk_limit.allows(name, now)
    and 1 <= text.size <= 200
    and every byte in text.bytes { ' ' <= byte <= '~' }
}

// Whether the same rooms are open, and each is as it was but for its count of talk.
spec fn Hall.only_counts_talk(self, earlier: Hall) -> Bool {
  keeps_rooms = every id: RoomId {
    if earlier.rooms.get(id) is some(before) {
      @rooms.get(id) is some(after) and after.only_counts_talk(before)
    } else {
      not @rooms.has(id)
    }
  }

  keeps_rooms and identical(@unattended, earlier.unattended) and @has_same_players(earlier)
}

// Whether the others in the speaker's room were passed this one line, and no stranger anything.
spec fn Hall.has_said(self, earlier: Hall, speaker: Name, text: Str) -> Bool {
  every name: Name {
    if name != speaker and earlier.players.get(name) is some(before) {
      @players.get(name) is some(after)
        and if before.room == earlier.players.get(speaker)?.room {
          after.has_heard(before, talk_line(speaker, text))
        } else {
          identical(after, before)
        }
    }
  }
}

// Whether this line has been added as talk, unless it doesn't fit, and nothing else has changed.
spec fn Player.has_heard(self, earlier: Player, line: Str) -> Bool {
  before = earlier.outbox
  if before.is_last or before.text.size + line.size > 256 * 1024 { return identical(self, earlier) }
  @outbox.text.bytes == before.text.bytes + line.bytes + ['\n']
    and @outbox.talk_size == before.talk_size + line.size + 1
    and not @outbox.is_last
    and @excused_until == earlier.excused_until
}

// ## Players and their output

spec fn Hall.has_same_players(self, earlier: Hall) -> Bool {
  every name: Name { @players.has(name) == earlier.players.has(name) }
}

// Whether the rooms are as they were in `earlier`, and so is where each player sits.
spec fn Hall.has_same_seating(self, earlier: Hall) -> Bool {
  identical(@rooms, earlier.rooms)
    and identical(@unattended, earlier.unattended)
    and @last_room_id == earlier.last_room_id
    and @turn_limit == earlier.turn_limit
    and @has_same_players(earlier)
    and every name: Name { @players.get(name)?.room == earlier.players.get(name)?.room }
}

spec fn Hall.only_tells(self, earlier: Hall, name: Name) -> Bool {
  every other: Name {
    other == name or identical(@players.get(other), earlier.players.get(other))
  }
}
