// The state that all connections share, and the three things that a connection can do to it: enter,
// run a line and exit. The parts in hall/ do the work. A change runs on a draft, so if it fails or
// panics, the state stays as it was and the other connections carry on.
part hall/rooms, hall/play, hall/keys, hall/talk, hall/clocks, hall/output, hall/terms

import random
import shared_state { SharedState, Table, Tx, Visitor }
import tasks
import ./command { Message, Name, RoomId }
import ./game { Move, QuiltSize }
import ./layout { Thread }
import ./picture { Style }
import ./results { Results }
import ./room { Complaint, Departure, Room }
import ./seat_key { KeyMaker, SeatKey }
import ./turn_clock { TurnClock }

data Player {
  outbox: Outbox = Outbox {},
  room: RoomId? = none,
  style: Style = :plain,
  excused_until: MonotonicTime = MonotonicTime.distant_past(),  // See excuse_silence.
}

pub shared port Shared = SharedState<Hall>

// A room has someone connected or is unattended, so those two limits also limit the rooms.
pub type Hall {
  players: Table<Name, Player> = Table(),
  rooms: Table<RoomId, Room> = Table(),
  last_room_id: RoomId = 0,

  // Where `back` should look for each key that was made for a game that's still open. Only the room
  // knows whether that key is living.
  rooms_by_key: Table<SeatKey, RoomId> = Table(),

  // The rooms with nobody connected, in the order in which they became so. It's frozen so that only
  // the changes that edit it have to copy it.
  unattended: Frozen<List<RoomId>> = Frozen.of([]),

  results: Results = Results(),
  turn_limit: Duration,
  rng: random.Rng,  // This seeds each room.
  key_maker: KeyMaker,
}
  // A player is in a room exactly if they have a seat there, so nobody is in two.
  claim every name: Name, id: RoomId {
    (@players.get(name) is some(player) and player.room == id)
      == (@rooms.get(id) is some(found) and found.has_person(name))
  }

  claim every id: RoomId {
    @unattended.value.has(id) == (@rooms.get(id) is some(found) and found.is_unattended())
  }

  claim every id: RoomId {
    if @unattended.value.has(id) { @rooms.get(id)?.playing is not none }
  }

  claim every id: RoomId {
    if @rooms.has(id) { id <= @last_room_id }
  }

  claim every id: RoomId {
    if @rooms.get(id) is some(found) { found.clock.limit == @turn_limit }
  }

fn Hall.visit_tables(edit self, edit visitor: Visitor) {
  @players.visit(edit visitor)
  @rooms.visit(edit visitor)
  @rooms_by_key.visit(edit visitor)
}

pub fn new(seed: Int, turn_limit: Duration) -> SharedState<Hall> {
  hall = Hall { turn_limit, rng: random.new(seed), key_maker: KeyMaker() }
  shared_state.new(hall, Hall.visit_tables)
}

// ## Coming and going

// Returns false if someone else has the name.
pub fn Hall.enter(edit self, edit tx: Tx, name: Name) -> Bool {
  claim never panics except [shared_state.Table.put]
  claim result == not (old @players).has(name)
  claim identical(@rooms, old @rooms) and identical(@unattended, old @unattended)
  claim every each: Name {
    @players.has(each) == (each == name or (old @players).has(each))
  }

  if @players.has(name) { return false }
  @players.put(name, Player {})
  @tell(edit tx, name, "Hello, {name}.\n{command.help}")
  true
}

// Someone who has a living key keeps their seat. Anyone who typed quit has already left theirs.
pub fn Hall.exit(edit self, edit tx: Tx, name: Name, now: MonotonicTime) {
  require @players.has(name)
  claim never panics except [shared_state.Table.remove]
  claim terminates
  claim @keeps_ground_rules(old self, now, set_up_by: none)
  claim @spares_others(old self, name, now) and @keeps_away_turns_unless_evicted(old self, now)
  claim every each: Name {
    @players.has(each) == (each != name and (old @players).has(each))
  }

  // Going away keeps my seat and its key, and changes no game, turn or clock.
  claim if (old self).has_living_key(name) {
    @keeps_seat_for(old self, name, now) and @keeps_turns(old self, now)
  } else {
    @only_unseats(old self, name)
  }

  if @players.at(name).room is some(id) {
    if @rooms.at(id).key_of(name) is none {
      @leave_room(edit tx, name, id, now)
    } else {
      @go_away(edit tx, name, id, now)
    }
  }

  @players.remove(name)
}

// ## Commands

pub fn Hall.run_line(edit self, edit tx: Tx, name: Name, line: Str, now: MonotonicTime)
    fails Complaint {
  require @players.has(name)
  claim terminates
  claim @keeps_ground_rules(old self, now, set_up_by: name)

  // Only a seat's key gets anyone that seat, and coming back changes no game, turn or clock. While
  // it's my turn, nothing else that anyone else types changes my game, my turn or my clock.
  claim if not line.is_blank() and command.parse(line) is some(:back(key)) {
    @only_admits(old self, name, key) and @keeps_turns(old self, now)
  } else {
    @only_unseats(old self, name) and @spares_others(old self, name, now)
  }

  // A finished game's key gets nobody a seat, and changes nothing.
  claim if not line.is_blank() and command.parse(line) is some(:back(some(key))) {
    if (old @results).knows(key) { fails and identical(self, old self) }
  }

  // Nothing that I type myself changes my turn, but for a move or leaving.
  claim command.parse(line) is some(:play(_) | :leave | :quit) or @holds_turn(old self, name, now)
  claim if fails { @holds_turn(old self, name, now) }

  // My turn waits for me while I'm away, too.
  claim @keeps_away_turns_unless_evicted(old self, now)

  // A move is accepted exactly when it's legal in the sender's room, and it's their turn there.
  claim if not line.is_blank() and command.parse(line) is some(:play(move)) {
    succeeds == (old self).allows(name, move)
  }

  // A move that's accepted is really made.
  claim if succeeds and not line.is_blank() and command.parse(line) is some(:play(move)) {
    @has_made(old self, name, move)
  }

  // Talking changes no patch, tray, score, seat, turn or clock. It's accepted exactly when the
  // speaker is in a room that's within its limits and the message is fit to show, and then their
  // room reads it.
  claim if not line.is_blank() and command.parse(line) is some(:say(text)) {
    @only_counts_talk(old self)
      and succeeds == (old self).may_say(name, text, now)
      and if succeeds { @has_said(old self, name, text) } else { identical(@players, old @players) }
  }

  // The room numbers could run out after 2^63 rooms, and a proof can't see that a Table counts and
  // lists its own rows correctly.
  claim never panics except [
    out_of_room_ids,
    listed_room_is_missing,
    shared_state.Table.put,
    shared_state.Table.remove,
  ]

  if line.is_blank() { return }
  parsed = command.parse(line)
    else fail Complaint { text: "I don't understand that. Type help for the commands." }
  match parsed {
    :help => @tell(edit tx, name, command.help)
    :rules => @tell(edit tx, name, command.rules)
    :style(style) => {
      @players.at_to_edit(name).style = style
      @tell(edit tx, name, "Color is {if style is :color { "on" } else { "off" }}.")
    }
    :quit => {
      if @players.at(name).room is some(id) { @leave_room(edit tx, name, id, now) }
      @tell(edit tx, name, "Goodbye.")
      @players.at_to_edit(name).outbox.is_last = true
    }
    :rooms => @tell(edit tx, name, @list_rooms())
    :new(size) => @open_room(edit tx, name, size)
    :join(id) => @join_room(edit tx, name, id)
    :robot => @seat_robot(edit tx, name)
    :leave => {
      @leave_room(edit tx, name, @room_of(name), now)
      @tell(edit tx, name, "You've left the room.")
    }
    :start => @start_game(edit tx, name, now)
    :look => {
      id = @room_of(name)
      @tell(edit tx, name, @view(name, id) else fail @rooms.at(id).not_started(name))
    }
    :key => @tell_key(edit tx, name)
    :back(key) => @come_back(edit tx, name, key, now)
    :say(text) => @say(edit tx, name, text, now)
    :play(move) => @make_move(edit tx, name, move, now)
  }
}
