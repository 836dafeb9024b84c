// The state that all connections share, and what each command does to it. A change runs on a draft,
// so if it fails or panics, the state stays as it was and the other connections carry on.
part hall/terms
part hall/keys
part hall/play
part hall/clocks
part hall/talk
part hall/output

import random
import shared_state { SharedState, Table, Tx, Visitor }
import tasks
import ./command { Message, Name, RoomId }
import ./game { Move, QuiltSize }
import ./picture { Style }
import ./results { Results }
import ./room { Complaint, Departure, Room }
import ./seat_key { KeyMaker, SeatKey }
import ./turn_clock { TurnClock }

const max_rooms_listed = 50
const max_unattended = 5000

data Player {
  outbox: Outbox = Outbox {},
  room: RoomId? = none,
  style: Style = :plain,
  excused_until: MonotonicTime = MonotonicTime.distant_past(),  // See excuse_silence.
}

pub shared port Shared = SharedState<Hall>

// A room has someone connected or is unattended, so those two limits also limit the rooms.
pub type Hall {
  players: Table<Name, Player> = Table(),
  rooms: Table<RoomId, Room> = Table(),
  last_room_id: RoomId = 0,

  // The rooms with nobody connected, in the order in which they became so. It's frozen so that only
  // the changes that edit it have to copy it.
  unattended: Frozen<List<RoomId>> = Frozen.of([]),

  results: Results = Results(),
  turn_limit: Duration,
  rng: random.Rng,  // This seeds each room.
  key_maker: KeyMaker,
}
  // A player is in a room exactly if they have a seat there, so nobody is in two.
  claim every name: Name, id: RoomId {
    (@players.get(name) is some(player) and player.room == id)
      == (@rooms.get(id) is some(found) and found.has_person(name))
  }

  claim every id: RoomId {
    @unattended.value.has(id) == (@rooms.get(id) is some(found) and found.is_unattended())
  }

  claim every id: RoomId {
    if @unattended.value.has(id) { @rooms.get(id)?.playing is not none }
  }

  claim every id: RoomId {
    if @rooms.has(id) { id <= @last_room_id }
  }

  claim every id: RoomId {
    if @rooms.get(id) is some(found) { found.clock.limit == @turn_limit }
  }

fn Hall.visit_tables(edit self, edit visitor: Visitor) {
  @players.visit(edit visitor)
  @rooms.visit(edit visitor)
}

pub fn new(seed: Int, turn_limit: Duration) -> SharedState<Hall> {
  hall = Hall { turn_limit, rng: random.new(seed), key_maker: KeyMaker() }
  shared_state.new(hall, Hall.visit_tables)
}

// ## Coming and going

// Returns false if someone else has the name.
pub fn Hall.enter(edit self, edit tx: Tx, name: Name) -> Bool {
  claim never panics except [shared_state.Table.put]
  claim result == not (old @players).has(name)
  claim identical(@rooms, old @rooms) and identical(@unattended, old @unattended)
  claim every each: Name {
    @players.has(each) == (each == name or (old @players).has(each))
  }

  if @players.has(name) { return false }
  @players.put(name, Player {})
  @tell(edit tx, name, "Hello, {name}.\n{command.help}")
  true
}

// Someone who has a living key keeps their seat. Anyone who typed quit has already left theirs.
pub fn Hall.exit(edit self, edit tx: Tx, name: Name, now: MonotonicTime) {
  require @players.has(name)
  claim never panics except [shared_state.Table.remove]
  claim terminates
  claim @spares_others(old self, name, now) and @keeps_robots_moving(old self)
  claim @keeps_quilts(old self) and @gives_whole_turns(old self, now)
  claim @respects_hosts(old self, name)
  claim @spares_absentees(old self, now) and @stays_within_limit(old self)
  claim every each: Name {
    @players.has(each) == (each != name and (old @players).has(each))
  }

  // Going away keeps my seat and its key, and changes no game, turn or clock.
  claim if (old self).has_living_key(name) {
    @keeps_seat_for(old self, name, now) and @keeps_turns(old self, now)
  } else {
    @only_unseats(old self, name)
  }

  if @players.at(name).room is some(id) {
    if @rooms.at(id).key_of(name) is none {
      @leave_room(edit tx, name, id, :by_choice, now)
    } else {
      @go_away(edit tx, name, id, now)
    }
  }

  @players.remove(name)
}

// ## Commands

pub fn Hall.run_line(edit self, edit tx: Tx, name: Name, line: Str, now: MonotonicTime)
    fails Complaint {
  require @players.has(name)
  claim terminates

  // Only a seat's key gets anyone that seat, and coming back changes no game, turn or clock. While
  // it's my turn, nothing else that anyone else types changes my game, my turn or my clock.
  claim if not line.is_blank() and command.parse(line) is some(:back(key)) {
    @only_admits(old self, name, key) and @keeps_turns(old self, now)
  } else {
    @only_unseats(old self, name) and @spares_others(old self, name, now)
  }

  // A finished game's key gets nobody a seat, and changes nothing.
  claim if not line.is_blank() and command.parse(line) is some(:back(some(key))) {
    if (old @results).knows(key) { fails and identical(self, old self) }
  }

  // Nothing that I type myself changes my turn, but for a move or leaving.
  claim command.parse(line) is some(:play(_) | :leave | :quit) or @holds_turn(old self, name, now)
  claim if fails { @holds_turn(old self, name, now) }

  // My turn waits for me while I'm away, too.
  claim @spares_absentees(old self, now)

  claim @gives_whole_turns(old self, now) and @stays_within_limit(old self)

  // Only the host starts a game or seats a robot.
  claim @respects_hosts(old self, name)

  // No command moves a patch, or turns or unpicks one that's sewn.
  claim @keeps_quilts(old self)

  // Robots make their moves before the command that gave them the turn is over.
  claim @keeps_robots_moving(old self)

  // A move is accepted exactly when it's legal in the sender's room, and it's their turn there.
  claim if not line.is_blank() and command.parse(line) is some(:play(move)) {
    succeeds == (old self).allows(name, move)
  }

  // A move that's accepted is really made.
  claim if succeeds and not line.is_blank() and command.parse(line) is some(:play(move)) {
    @has_made(old self, name, move)
  }

  // Talking changes no patch, tray, score, seat, turn or clock. It's accepted exactly when the
  // speaker is in a room that's within its limits and the message is fit to show, and then their
  // room reads it.
  claim if not line.is_blank() and command.parse(line) is some(:say(text)) {
    @only_counts_talk(old self)
      and succeeds == (old self).may_say(name, text, now)
      and if succeeds { @has_said(old self, name, text) } else { identical(@players, old @players) }
  }

  // The room numbers could run out after 2^63 rooms, and a proof can't see that a Table counts and
  // lists its own rows correctly.
  claim never panics except [
    out_of_room_ids,
    listed_room_is_missing,
    shared_state.Table.put,
    shared_state.Table.remove,
  ]

  if line.is_blank() { return }
  parsed = command.parse(line)
    else fail Complaint { text: "I don't understand that. Type help for the commands." }
  match parsed {
    :help => @tell(edit tx, name, command.help)
    :rules => @tell(edit tx, name, command.rules)
    :style(style) => {
      @players.at_to_edit(name).style = style
      @tell(edit tx, name, "Color is {if style is :color { "on" } else { "off" }}.")
    }
    :quit => {
      if @players.at(name).room is some(id) { @leave_room(edit tx, name, id, :by_choice, now) }
      @tell(edit tx, name, "Goodbye.")
      @players.at_to_edit(name).outbox.is_last = true
    }
    :rooms => @tell(edit tx, name, @list_rooms())
    :new(size) => @open_room(edit tx, name, size)
    :join(id) => @join_room(edit tx, name, id)
    :robot => @seat_robot(edit tx, name)
    :leave => {
      @leave_room(edit tx, name, @room_of(name), :by_choice, now)
      @tell(edit tx, name, "You've left the room.")
    }
    :start => @start_game(edit tx, name, now)
    :look => {
      id = @room_of(name)
      @tell(edit tx, name, @view(name, id) else fail @rooms.at(id).not_started(name))
    }
    :key => @tell_key(edit tx, name)
    :back(key) => @come_back(edit tx, name, key, now)
    :say(text) => @say(edit tx, name, text, now)
    :play(move) => @make_move(edit tx, name, move, now)
  }
}

fn Hall.seat_robot(edit self, edit tx: Tx, name: Name) {
  proved require @players.has(name)
  claim every each: Name, now: MonotonicTime { @holds_turn(old self, each, now) }
  claim @keeps_robots_moving(old self) and @keeps_quilts(old self)
  claim every now: MonotonicTime {
    @gives_whole_turns(old self, now) and @disturbs_nobody(old self, now)
  }

  claim @respects_hosts(old self, name)

  id = @room_of(name)
  @tell_room(edit tx, id, @rooms.at_to_edit(id).add_robot(name))
}

// ## Rooms

fn Hall.room_of(self, name: Name) -> RoomId {
  proved require @players.has(name)
  claim never panics
  claim if succeeds { @players.get(name)?.room == result } else { @players.get(name)?.room is none }

  @players.at(name).room else fail Complaint { text: "You aren't in a room. Type new, or rooms." }
}

fn Hall.check_has_no_room(self, name: Name) {
  proved require @players.has(name)
  claim never panics
  claim succeeds == (@players.get(name)?.room is none)

  if @players.at(name).room is some(id) {
    fail Complaint { text: "You're already in room {id}. Type leave first." }
  }
}

fn Hall.list_rooms(self) -> Text {
  ids = @rooms.keys_where((_, each) => each.is_open()).sorted()
  if ids.is_empty() {
    return "No room is waiting for players. Type new to open one."
  }

  var lines = ids.last_items(max_rooms_listed).map(id => {
    listed = @rooms.get(id) else listed_room_is_missing()
    "Room {id} is {listed.summary()}."
  })

  if ids.size > lines.size {
    lines.push("Older rooms not shown: {ids.size - lines.size}.")
  }

  lines.join("\n")
}

fn listed_room_is_missing() -> never { panic("keys_where only returns keys that are in the table") }

fn out_of_room_ids() -> never { panic("fewer than 2^63 rooms are ever opened") }

fn Hall.open_room(edit self, edit tx: Tx, name: Name, size: QuiltSize) {
  proved require @players.has(name)
  claim @only_seats_people(old self) and identical(@unattended, old @unattended)

  @check_has_no_room(name)
  @last_room_id = @last_room_id.checked_add(1) else out_of_room_ids()
  id = @last_room_id
  @rooms.put(id, Room(size, name, @turn_limit, @rng.next()))
  @players.at_to_edit(name).room = id
  @tell(
    edit tx,
    name,
    "You've opened room {id}. Others can type join {id}, or you can type robot. Then type start.",
  )
}

fn Hall.join_room(edit self, edit tx: Tx, name: Name, id: RoomId) {
  proved require @players.has(name)
  claim @only_seats_people(old self) and identical(@unattended, old @unattended)

  @check_has_no_room(name)
  edit joined = @rooms.get_to_edit(id) else fail Complaint { text: "There's no room {id}." }
  news = joined.add_person(name)
  @players.at_to_edit(name).room = id
  @tell_room(edit tx, id, news)
}

fn Hall.leave_room(
  edit self,
  edit tx: Tx,
  name: Name,
  id: RoomId,
  why: Departure,
  now: MonotonicTime,
) {
  proved require @players.get(name)?.room == id
  claim never panics except [shared_state.Table.remove]
  claim @has_same_players(old self) and @players.get(name)?.room is none
  claim @spares_others(old self, name, now) and @keeps_robots_moving(old self)
  claim @keeps_quilts(old self) and @gives_whole_turns(old self, now)
  claim @respects_hosts(old self, name)
  claim every other: Name { other == name or @keeps_seat(old self, other) }
  claim @only_unseats(old self, name)
  claim @spares_absentees(old self, now) and @stays_within_limit(old self)

  @excuse_silence(id, now)
  @players.at_to_edit(name).room = none
  news = @rooms.at_to_edit(id).remove_person(name, why, now)
  if @rooms.at(id).person_count() == 0 { return @rooms.remove(id) }
  set_unattended(edit @unattended, id, @rooms.at(id).is_unattended())

  // The person who is left may have been away for most of their day.
  if @rooms.at(id).is_unattended() { tx.wake_all(alarm_moved) }
  prove @holds_absent_turns(old self, now)
  prove every each: RoomId {
    if (old @rooms).get(each) is some(before) and before.waits_for_absentee() {
      @rooms.get(each) is some(after) and after.waits_for_absentee()
    }
  }

  @carry_on(edit tx, id, news, now)
  prove @holds_absent_turns(old self, now)
  @limit_unattended()  // This comes last, since the robots may have finished the game.
}

fn Hall.close_room(edit self, id: RoomId) {
  proved require @rooms.has(id)
  claim never panics except [shared_state.Table.remove]
  claim @has_closed(old self, id)

  people = @rooms.at(id).people()
  for at, name in people {
    invariant @has_same_players(old self)
    invariant every each: Name {
      @players.get(each)?.room
        == if people[..at].has(each) { none } else { (old @players).get(each)?.room }
    }

    @players.at_to_edit(name).room = none
  }

  set_unattended(edit @unattended, id, false)
  @rooms.remove(id)
}

fn set_unattended(edit unattended: Frozen<List<RoomId>>, id: RoomId, is_unattended: Bool) {
  spec before = old unattended.value
  claim never panics
  claim every each: RoomId {
    unattended.value.has(each) == if each == id { is_unattended } else { before.has(each) }
  }

  claim if before.has(id) == is_unattended {
    identical(unattended, old unattended)
  } else if is_unattended {
    unattended.value == before + [id]
  } else {
    unattended.size < before.size
  }

  if unattended.value.has(id) == is_unattended { return }
  unattended.edit_value(ids => {
    if is_unattended { ids.push(id) } else { ids.retain(each => each != id) }
  })
}

fn Hall.limit_unattended(edit self) {
  claim never panics except [shared_state.Table.remove]
  claim every name: Name { @players.get(name)?.room == (old @players).get(name)?.room }
  claim every name: Name, now: MonotonicTime { @holds_turn(old self, name, now) }
  claim if old @unattended.size > 5000 {
    @has_closed(old self, old @unattended.value[0]) and @unattended.size < old @unattended.size
  } else {
    identical(self, old self)
  }

  if @unattended.size > max_unattended { @close_room(@unattended.value[0]) }
}
