// The terms that the claims about a room use. Many compare it with what it was `earlier`.
part of room

// ## One seat

spec fn has_connected_person(seat: Seat) -> Bool {
  seat is :person(person) and person.away_since is none
}

// Whether this person has this seat, and isn't away.
spec fn is_held_by(seat: Seat, name: Name) -> Bool {
  seat is :person(person) and person.away_since is none and person.name == name
}

spec fn living_key_of(seat: Seat) -> LivingKey? {
  if seat is :person(person) { person.key } else { none }
}

// ## Who sits where

// Whether this person has a seat, and isn't away.
pub spec fn Room.has_person(self, name: Name) -> Bool {
  any seat in @seats { is_held_by(seat, name) }
}

// Whether this person has the seat with this thread, and isn't away.
pub spec fn Room.is_seat_of(self, thread: Thread, name: Name) -> Bool {
  @seats.get(thread) is some(seat) and is_held_by(seat, name)
}

// Whether this seat is a person's, even one who is away.
pub spec fn Room.has_person_at(self, thread: Thread) -> Bool {
  @seats.get(thread) is some(:person(_))
}

// Whether this person has a seat, and only robots sit ahead of it.
pub spec fn Room.has_host(self, name: Name) -> Bool {
  any i, seat in @seats {
    is_held_by(seat, name) and every j in 0..i { @seats[j] is :robot(_) }
  }
}

// Whether this person is in a game that's going on, and so is another person, who may be away.
pub spec fn Room.has_company(self, name: Name) -> Bool {
  @seat_to_move() is not none
    and @has_person(name)
    and any seat in @seats { seat is :person(other) and other.name != name }
}

pub spec fn Room.robot_count(self) -> Int { @seats.count(seat => seat is :robot(_)) }

// ## Whose turn it is

// The seat whose turn it is, while a game is going on.
spec fn Room.seat_to_move(self) -> Seat? {
  current = try @playing
  @seats.get(try current.turn)
}

pub spec fn Room.waits_for(self, name: Name) -> Bool {
  @seat_to_move() is some(seat) and is_held_by(seat, name)
}

pub spec fn Room.waits_for_robot(self) -> Bool { @seat_to_move() is some(:robot(_)) }

pub spec fn Room.waits_for_absentee(self) -> Bool {
  @seat_to_move() is some(:person(mover)) and mover.away_since is not none
}

// ## Moves

pub spec fn Room.allows(self, move: Move) -> Bool {
  @playing is some(current) and current.allows(move)
}

// Whether this room is what `earlier` becomes when the seat whose turn it is makes this move.
pub spec fn Room.follows(self, earlier: Room, move: Move) -> Bool {
  @has_same_seats(earlier)
    and @clock.limit == earlier.clock.limit
    and @playing is some(current)
    and earlier.playing is some(previous)
    and current.follows(previous, move)
}

// Whether a game that had begun in `earlier` is still here, with nothing on its quilt undone.
pub spec fn Room.builds_on(self, earlier: Room) -> Bool {
  previous = earlier.playing else return true
  @playing is some(current) and keeps_work(previous.quilt.layout, current.quilt.layout)
}

pub spec fn Room.max_moves_left(self) -> Int {
  patch.max_spot_count
    - if @playing is some(current) { current.quilt.layout.patches.size } else { 0 }
}

// ## Time

// Whether the mover has kept another person waiting for the whole of the limit, or for 120 seconds
// of this turn in which the mover was away throughout.
pub spec fn Room.is_overdue(self, now: MonotonicTime) -> Bool {
  some(:person(mover)) = @seat_to_move() else return false
  has_company = any seat in @seats { seat is :person(other) and other.name != mover.name }
  is_away_too_long = mover.away_since is not none and @clock.time_away(now) >= 120s
  has_company and (@clock.time_used(now) >= @clock.limit or is_away_too_long)
}

// Whether the game's only person was cut off a day ago or more, or it has several, and its clock
// has been paused for that long.
pub spec fn Room.is_forsaken(self, now: MonotonicTime) -> Bool {
  any seat in @seats {
    seat is :person(person)
      and person.away_since is some(since)
      and if every other in @seats { other == seat or other is :robot(_) } {
        now - since >= 24h
      } else {
        @clock.is_paused and now - @clock.since >= 24h
      }
  }
}

// Whether none of this turn's time has been used, and so none of its 120 seconds away.
pub spec fn Room.has_fresh_turn(self, now: MonotonicTime) -> Bool {
  @clock.time_used(now) == 0s and @clock.time_away(now) == 0s
}

// Whether this is still the turn that it was in `earlier`, in the same game and with as much time
// used. The mover's 120 seconds away may have begun again.
pub spec fn Room.has_same_turn(self, earlier: Room, now: MonotonicTime) -> Bool {
  identical(@playing, earlier.playing)
    and @clock.time_used(now) == earlier.clock.time_used(now)
    and (@clock.time_away(now) == earlier.clock.time_away(now) or @clock.time_away(now) == 0s)
}

// Whether a person whose turn it was in `earlier` still has that turn.
pub spec fn Room.holds_turn(self, earlier: Room, name: Name, now: MonotonicTime) -> Bool {
  if earlier.waits_for(name) { @waits_for(name) and @has_same_turn(earlier, now) } else { true }
}

// Whether a mover who was away in `earlier` still has that turn, and as much of their 120 seconds.
pub spec fn Room.keeps_away_turn(self, earlier: Room, now: MonotonicTime) -> Bool {
  if earlier.waits_for_absentee() {
    @has_same_turn(earlier, now) and @clock.time_away(now) == earlier.clock.time_away(now)
  } else {
    true
  }
}

// ## How seats change

pub spec fn Room.has_same_seats(self, earlier: Room) -> Bool { @seats == earlier.seats }

pub spec fn Room.has_same_seat(self, earlier: Room, thread: Thread) -> Bool {
  @seats.get(thread) == earlier.seats.get(thread)
}

// Whether each seat is as it was, but that this person's may have gone to a robot.
pub spec fn Room.only_unseats(self, earlier: Room, name: Name) -> Bool {
  every thread in 0..game.max_seats {
    @has_same_seat(earlier, thread)
      or (earlier.is_seat_of(thread, name) and @seats.get(thread) is some(:robot(_)))
  }
}

// Whether each seat is as it was, but that this one has gone to a robot.
pub spec fn Room.gives_to_robot(self, earlier: Room, vacated: Thread) -> Bool {
  every thread in 0..game.max_seats {
    if thread == vacated {
      @seats.get(thread) is some(:robot(_))
    } else {
      @has_same_seat(earlier, thread)
    }
  }
}

pub spec fn Room.unseats_mover(self, earlier: Room) -> Bool {
  earlier.playing?.turn is some(mover) and @gives_to_robot(earlier, mover)
}

// Whether each seat is as it was, but that this person has been away since `now`, with
// all of their 120 seconds to come if it's their turn.
pub spec fn Room.keeps_seat_for(self, earlier: Room, name: Name, now: MonotonicTime) -> Bool {
  (not earlier.waits_for(name) or @clock.time_away(now) == 0s)
    and @seats.size == earlier.seats.size
    and every thread, seat in earlier.seats {
      if is_held_by(seat, name) {
        @seats[thread] is :person(after)
          and after.name == name
          and after.key == living_key_of(seat)
          and after.away_since == now
      } else {
        @seats[thread] == seat
      }
    }
}

// Whether each seat is as it was, but that this person may have the seat that had this key.
pub spec fn Room.only_admits(self, earlier: Room, name: Name, given: SeatKey?) -> Bool {
  every thread in 0..game.max_seats {
    @has_same_seat(earlier, thread)
      or (earlier.seats.get(thread) is some(before)
        and living_key_of(before) is some(living)
        and living.key == given
        and @seats.get(thread) is some(after)
        and is_held_by(after, name)
        and (living_key_of(after)?.uses_left else 0) == living.uses_left - 1)
  }
}

// Whether each seat is as it was, but for its key.
spec fn Room.only_gives_keys(self, earlier: Room) -> Bool {
  @seats.size == earlier.seats.size and every thread, seat in earlier.seats {
    if seat is :person(before) {
      @seats[thread] is :person(after)
        and after.name == before.name
        and after.away_since == before.away_since
    } else {
      @seats[thread] == seat
    }
  }
}

// ## Talk

// Whether nothing has changed but what counts toward the limit on talk.
pub spec fn Room.only_counts_talk(self, earlier: Room) -> Bool {
  identical(self, Room { ..earlier, talk_limit: @talk_limit })
}
