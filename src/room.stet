// A room: who sits in it, their game, and what they're told. Methods return the news for everyone
// in the room, and fail with a Complaint for the one who asked.
part room/terms

import random
import ./command { Name }
import ./game { Game, IllegalMove, Move, QuiltSize, SeatCount }
import ./layout { Thread }
import ./patch
import ./picture
import ./quilt
import ./results { Outcome }
import ./robot
import ./rules { keeps_work }
import ./seat { LivingKey, Person, Seat }
import ./seat_key { SeatKey }
import ./story
import ./talk_limit { TalkLimit }
import ./turn_clock { TurnClock }
import ./view

// Everyone in a room hears of each person who comes and goes. Without a limit, a stranger could
// make that news faster than they can read it, and so have them disconnected.
const max_joins = 100
const time_kept = 24h

// Why a command did nothing, in words for the player who sent it.
pub data Complaint { text: Text }

// Why a person gives up their seat, and what the others are told that they did.
pub table Departure | verb: Str {
  by_choice         | "leaves"
  out_of_time       | "ran out of time"
}

pub type Room {
  size: QuiltSize,
  seats: List<Seat>,  // A seat's position is its thread.
  joins_left: Size = max_joins,
  pub readonly playing: Game? = none,
  pub readonly clock: TurnClock,  // Each turn restarts it, but it only counts in a timed game.
  latest_moves: List<Frozen<Text>> = [],  // Each seat's as it was told, oldest first.
  pub readonly talk_limit: TalkLimit = TalkLimit(),
  rng: random.Rng,
} where seats.size <= game.max_seats
  claim if @playing is some(current) { current.size == @size and current.seats == @seats.size }

  // Nobody has two seats, and no two people in a room go by one name, even if they're away.
  claim every i, seat in @seats {
    every j in 0..i {
      if seat is :person(one) and @seats[j] is :person(other) { one.name != other.name }
    }
  }

  // The clock is paused exactly while nobody is connected to a game.
  claim @clock.is_paused
    == (@playing is not none and every seat in @seats { not has_connected_person(seat) })

  // Nobody has a key before the game, and so nobody is away.
  claim every seat in @seats {
    if @playing is none and seat is :person(person) { person.key is none }
  }

pub fn Room.new(size: QuiltSize, host: Name, turn_limit: Duration, seed: u64) -> Room {
  claim result.seats == [:person(Person { name: host })]
    and result.size == size
    and result.playing is none
  claim result.clock.limit == turn_limit

  clock = TurnClock(turn_limit, MonotonicTime.distant_past())
  Room { size, seats: [:person(Person { name: host })], clock, rng: random.new(seed) }
}

// Those who are connected.
pub fn Room.people(self) -> List<Name> {
  claim every name: Name { result.has(name) == @has_person(name) }
  claim every at, name in result { not result[..at].has(name) }

  @seats.filter_map(seat => seat.connected_name())
}

pub fn Room.is_unattended(self) -> Bool {
  claim result == every name: Name { not @has_person(name) }

  not @seats.any(seat => seat.is_connected())
}

pub fn Room.seat_count(self) -> Int { @seats.size }

// This counts those who are away too.
fn Room.person_count(self) -> Int { @seats.count(seat => seat is :person(_)) }

// Whether any seat but this one is a person's, even one who is away.
pub fn Room.has_other_person(self, thread: Thread) -> Bool {
  claim result == any other in 0..@seats.size { other != thread and @has_person_at(other) }

  for other, seat in @seats {
    if other != thread and seat is :person(_) { return true }
  }

  false
}

// Seats are in the order in which they were taken, so this is the person who has sat longest.
fn Room.host(self) -> Name? {
  proved require @playing is none
  claim every name: Name { (result == name) == @has_host(name) }
  claim (result is none) == @seats.all(seat => seat is :robot(_))

  for seat in @seats {
    if seat is :person(person) { return person.name }
  }

  none
}

pub fn Room.is_open(self) -> Bool {
  @playing is none and @seats.size < game.max_seats and @joins_left > 0
}

pub fn Room.is_finished(self) -> Bool { @playing is some(current) and current.turn is none }

pub fn Room.summary(self) -> Text {
  "{@size} by {@size}, with {@seats.map(seat => seat.label()).join(", ")}"
}

// ## Seats

pub fn Room.add_person(edit self, name: Name) -> Text {
  proved require not @has_person(name)
  claim succeeds == (old self).is_open()
  claim if succeeds {
    @seats == old @seats + [:person(Person { name })]
  } else {
    identical(self, old self)
  }

  if @joins_left == 0 {
    fail Complaint { text: "Too many people have been in and out of that room." }
  }

  news = @add_seat(:person(Person { name }))
  @joins_left -= 1
  if @joins_left > 0 { return news }
  "{news}\nSo many have come and gone that nobody else can join this room."
}

// A robot's label has a space, so no person can have it.
pub fn Room.add_robot(edit self, name: Name) -> Text {
  proved require @has_person(name)
  claim succeeds
    == (old @playing is none and (old self).has_host(name) and old @seats.size < game.max_seats)

  @check_may_set_up(name)
  @add_seat(:robot("robot {@seats.count(seat => seat is :robot(_)) + 1}"))
}

fn Room.add_seat(edit self, seat: Seat) -> Text {
  proved require if seat is :person(person) { person.key is none and not @has_person(person.name) }
  claim succeeds == (old @playing is none and old @seats.size < game.max_seats)
  claim @seats == if succeeds { old @seats + [seat] } else { old @seats }
  claim identical(@playing, old @playing)

  @check_not_started()
  if @seats.size >= game.max_seats { fail Complaint { text: "That room is full." } }
  @seats.push(seat)
  "{seat.label()} sits down. The room is {@summary()}."
}

// Takes this seat from its person, who may be away. Once the game has begun, a robot takes it, so
// that the others can finish.
pub fn Room.unseat(edit self, thread: Thread, why: Departure, now: MonotonicTime) -> Text {
  proved require @has_person_at(thread)
  claim never panics
  claim @has_same_turn(old self, now) and @keeps_away_turn(old self, now)
  claim if @playing is none { @robot_count() == (old self).robot_count() }
  claim every name: Name {
    @has_person(name) == ((old self).has_person(name) and not (old self).is_seat_of(thread, name))
  }

  claim every name: Name {
    (old self).is_seat_of(thread, name) or @holds_turn(old self, name, now)
  }

  // Before a game the others close up in order, and during one they keep their threads.
  claim if @playing is none { @seats == (old @seats).without(thread) }
  claim if @playing is not none { @gives_to_robot(old self, thread) }

  name = copy @person_at(thread).name
  if @playing is none {
    was_host = @host() == name
    _ = @seats.remove(thread)
    if was_host and @host() is some(host) { return "{name} leaves.\n{host} is now the host." }
    return "{name} leaves."
  }

  @seats[thread] = :robot("{name}'s robot")
  update_clock(edit @clock, @seats, now)
  "{name} {why.verb}, and a robot carries on in their thread."
}

pub fn Room.keep_seat(edit self, name: Name, now: MonotonicTime) -> Text {
  proved require @has_person(name) and @key_of(name) is not none
  claim never panics
  claim @has_same_turn(old self, now) and @keeps_away_turn(old self, now)
  claim @playing is not none and @keeps_seat_for(old self, name, now)
  claim every each: Name {
    @has_person(each) == (each != name and (old self).has_person(each))
  }

  thread = @thread_of(name)
  @seats[thread] = :person(Person { ..@person_at(thread), away_since: now })
  if @playing?.turn == thread { @clock.note_mover_cut_off(now) }
  update_clock(edit @clock, @seats, now)
  "{name} is away, and their seat is kept."
}

pub fn Room.thread_of(self, name: Name) -> Thread {
  proved require @has_person(name)
  claim never panics
  claim @is_seat_of(result, name)

  @seats.find_where(seat => seat is :person(person) and person.name == name and seat.is_connected())
    else panic("a player has a seat in their room")
}

// Returns none if that seat's person is away.
pub fn Room.name_connected_at(self, thread: Thread) -> Name? {
  proved require @has_person_at(thread)
  claim never panics
  claim every name: Name { (result == name) == @is_seat_of(thread, name) }

  @seats[thread].connected_name()
}

fn Room.person_at(self, thread: Thread) -> read Person {
  :person(person) = @seats[thread] else panic("that seat is a person's")
  person
}

// ## Keys

pub fn Room.key_of(self, name: Name) -> SeatKey? {
  proved require @has_person(name)
  claim never panics
  claim every seat in @seats {
    if is_held_by(seat, name) { result == living_key_of(seat)?.key }
  }

  @seats[@thread_of(name)].key()
}

fn Room.thread_with_key(self, key: SeatKey) -> Thread? {
  @seats.find_where(seat => seat.key() == key)
}

// A seat whose time is up is as good as gone, even if the timer has yet to get to it.
pub fn Room.accepts(self, key: SeatKey, now: MonotonicTime) -> Bool {
  thread = @thread_with_key(key) else return false
  @overdue_thread(now) != thread and not @has_expired(now)
}

// The person who now sits in the seat that has this key.
pub fn Room.holder_of(self, key: SeatKey) -> Name? {
  claim never panics
  claim if result is some(name) { @has_person(name) }

  @seats[try @thread_with_key(key)].connected_name()
}

// Gives a person the seat that has this key. Returns the news for the others.
pub fn Room.take_up_seat(edit self, key: SeatKey, name: Name, now: MonotonicTime) -> Text {
  proved require not @has_person(name)
  claim never panics
  claim @has_same_turn(old self, now) and @keeps_away_turn(old self, now)
  claim @only_admits(old self, name, key)
  claim if fails { identical(self, old self) } else { @playing is not none }
  claim if succeeds {
    every each: Name {
      @has_person(each)
        == (each == name or ((old self).has_person(each) and (old self).holder_of(key) != each))
    }
  }

  thread = @thread_with_key(key) else fail no_such_key()
  for other, seat in @seats {
    if other != thread and seat is :person(person) and person.name == name {
      fail Complaint { text: "Someone else in that game has your name." }
    }
  }

  former = copy @person_at(thread)
  living = former.key else panic("that thread has the key")
  @seats[thread] = :person(Person { name, key: living.after_use() })
  update_clock(edit @clock, @seats, now)
  if former.name == name { "{name} is back." } else { "{former.name} is back, as {name}." }
}

pub fn no_such_key() -> Complaint { Complaint { text: "No seat has that key." } }

// ## Playing

fn Room.check_not_started(self) {
  if @playing is not none {
    fail Complaint { text: "That room's game has already started." }
  }
}

fn Room.check_may_set_up(self, name: Name) {
  proved require @has_person(name)

  @check_not_started()
  host = @host() else panic("a room with a person in it has a host")
  if name != host {
    fail Complaint { text: "Only {host}, the host, can do that." }
  }
}

pub fn Room.not_started(self, name: Name) -> Complaint {
  proved require @playing is none

  if @host() is some(host) and host != name {
    return Complaint { text: "The game hasn't started. Waiting for {host}, the host." }
  }

  Complaint { text: "The game hasn't started. Type start." }
}

// Each person is given the key for their thread.
pub fn Room.start(edit self, name: Name, keys: [SeatKey], now: MonotonicTime) -> Text {
  proved require @has_person(name) and keys.size >= @seat_count()
  claim succeeds == (old @playing is none and @has_host(name) and @seats.size >= 2)
  claim @only_gives_keys(old self) and @clock.limit == old @clock.limit
  claim every each: Name { @has_person(each) == (old self).has_person(each) }
  claim if succeeds { @has_fresh_turn(now) }
  claim if succeeds { @seat_to_move() == @seats[0] } else { identical(self, old self) }

  @check_may_set_up(name)
  seats = SeatCount.of(@seats.size)
    else fail Complaint { text: "It takes two. Wait for someone to join, or type robot." }
  @playing = Game(@size, seats, @rng.next())
  @clock.begin_turn(now)
  for thread in 0..@seats.size {
    if edit @seats[thread] is :person(person) { person.key = LivingKey { key: keys[thread] } }
  }

  if not @is_timed() { return "The game begins." }
  limit = @clock.limit.seconds()
  "The game begins.\nEach turn has a limit of {limit} {if limit == 1 { "second" } else { "seconds" }}."
}

pub fn Room.play(edit self, name: Name, move: Move, now: MonotonicTime) -> Text {
  proved require @has_person(name)
  claim never panics
  claim terminates

  // Only the person whose turn it is can move, and they can make any legal move.
  claim succeeds == ((old self).waits_for(name) and (old self).allows(move))
  claim if succeeds { @follows(old self, move) } else { identical(self, old self) }
  claim if succeeds { @has_fresh_turn(now) }

  if @playing is none { fail @not_started(name) }
  @play_as(@thread_of(name), move, now)
}

// Makes a robot's move if it's a robot's turn.
pub fn Room.play_robot(edit self, now: MonotonicTime) -> Text? {
  claim never panics
  claim terminates

  // A robot never moves for a person, and never leaves them waiting.
  claim (result is not none) == (old self).waits_for_robot()
  claim if result is none { identical(self, old self) }
  claim if result is not none {
    any move: Move { @follows(old self, move) }
  }

  claim if result is not none { @has_fresh_turn(now) }
  claim if result is not none { 0 <= @max_moves_left() < (old self).max_moves_left() }

  current = try @playing
  thread = try current.turn
  if @seats[thread] is not :robot(_) { return none }
  move = robot.choose_move(current, edit @rng) else panic("there's a move until the game is over")
  @play_as(thread, move, now) catch _ { panic("a robot only chooses legal moves") }
}

fn Room.play_as(edit self, thread: Thread, move: Move, now: MonotonicTime) -> Text {
  proved require @playing is not none
  claim never panics
  claim succeeds
    == (old @playing is some(current) and current.turn == thread and (old self).allows(move))
  claim if succeeds { @follows(old self, move) } else { identical(self, old self) }
  claim if succeeds { @has_fresh_turn(now) }

  edit current = @playing else panic("the game has started")
  before = copy current.quilt.layout
  reasons = current.play(thread, move) catch why {
    fail Complaint { text: describe_illegal_move(current, move, why) }
  }

  @clock.begin_turn(now)
  sewn = if reasons.is_empty() { "nothing" } else { reasons.size.with_noun("patch", "patches") }
  headline = "{@seats[thread].label()} puts patch {move.slot + 1} at {move.spot}, and sews {sewn}."
  news = ([headline] + story.tell_effects(before, current.quilt.layout, reasons)).join("\n")

  // Seats move in turn, so the oldest of a full list is this seat's.
  if @latest_moves.size == @seats.size { _ = @latest_moves.remove(0) }
  @latest_moves.push(Frozen.of(news))
  news
}

fn describe_illegal_move(current: Game, move: Move, why: IllegalMove) -> Text {
  proved require any thread: Thread { game.is_fair_rejection(current, thread, move, why) }
  claim never panics

  match why {
    :out_of_turn => "It isn't your turn."
    :off_quilt => "{move.spot} is off the quilt."
    :spot_taken => "{move.spot} already has a patch."
    :refused(refusal) => {
      tried = quilt.with_patch(current.quilt.layout, move.spot, current.tray[move.slot])
      story.tell_refusal(tried, refusal)
    }
  }
}

// ## Talk

pub fn Room.count_message(edit self, speaker: Name, now: MonotonicTime) {
  claim never panics
  claim succeeds == (old @talk_limit).allows(speaker, now)
  claim @only_counts_talk(old self)

  if not @talk_limit.admit(speaker, now) {
    fail Complaint { text: "Too much talk. Wait a little." }
  }
}

// ## The clock

// The clock is paused while nobody is connected, since nobody is then being kept waiting.
fn update_clock(edit clock: TurnClock, seats: [Seat], now: MonotonicTime) {
  clock.set_paused(not seats.any(seat => seat.is_connected()), now)
}

// Left to itself, a turn uses all of the time when someone is connected, and none when nobody is.
// The bounds, which no timed turn comes near, only keep the arithmetic from being clamped.
pub proof fn Room.counts_attended_time(self, now: MonotonicTime, later: MonotonicTime) {
  require @playing is not none
  require @clock.since <= now <= later and later - @clock.since <= 24h * 365
  require 0s <= @clock.time_away(now) <= @clock.time_used(now) <= 24h

  spec attended = if @is_unattended() { 0s } else { later - now }
  claim @clock.time_used(later) - @clock.time_used(now) == attended
  claim @clock.time_away(later) - @clock.time_away(now) == attended
}

// Whether a game is going on that has at least two people in it.
pub fn Room.is_timed(self) -> Bool {
  claim every name: Name {
    if @has_person(name) { result == @has_company(name) }
  }

  @playing?.turn is not none and @person_count() >= 2
}

pub fn Room.next_alarm(self) -> MonotonicTime {
  closing = @deserted_since().map(since => since + time_kept) else MonotonicTime.distant_future()
  thread = @timed_thread() else return closing
  min(closing, @clock.next_alarm(@seats[thread].away_since() is not none))
}

// When the game's day of being kept began. With just one person, that's when they were cut off,
// even if someone else stayed on for a while.
fn Room.deserted_since(self) -> MonotonicTime? {
  if not @clock.is_paused { return none }
  if @person_count() >= 2 { return @clock.since }
  (try @seats.first_where(seat => seat is :person(_))).away_since()
}

pub fn Room.has_expired(self, now: MonotonicTime) -> Bool {
  claim result == @is_forsaken(now)

  @deserted_since() is some(since) and now - since >= time_kept
}

// The thread whose turn it is, if that turn has a limit. Its clock may be paused.
fn Room.timed_thread(self) -> Thread? {
  if @is_timed() { @playing?.turn } else { none }
}

fn Room.timed_mover(self) -> Name? { @seats[try @timed_thread()].connected_name() }

// The mover's thread, if their time is up.
pub fn Room.overdue_thread(self, now: MonotonicTime) -> Thread? {
  claim result == if @is_overdue(now) { @playing?.turn } else { none }

  thread = try @timed_thread()
  :person(mover) = @seats[thread] else return none
  if @clock.has_run_out(mover.away_since is not none, now) { thread } else { none }
}

// Returns the mover, just once, when it's time to warn them. One who is away misses the warning.
pub fn Room.take_warning(edit self, now: MonotonicTime) -> Name? {
  if @is_timed() and @clock.take_warning(now) { @timed_mover() } else { none }
}

// ## What a player sees

// Returns none until the game starts.
pub fn Room.view(self, name: Name, style: picture.Style) -> Text? {
  proved require @has_person(name)
  claim never panics
  claim terminates
  claim (result is none) == (@playing is none)

  view.show(try @playing, @seats, @thread_of(name), style)
}

// What someone who has just come back needs in order to play on.
pub fn Room.recap(self, name: Name, style: picture.Style, now: MonotonicTime) -> Text {
  proved require @has_person(name) and @playing is not none
  claim never panics
  claim terminates

  var text = ""
  for news in @latest_moves { text.add("{news.value}\n") }
  text.add(@view(name, style) else panic("the game has started"))
  if @timed_mover() == name {
    text.add("\nSeconds left: {@clock.time_left(now).seconds()}.")
  }

  text
}

pub fn Room.outcome(self) -> Outcome {
  proved require @is_finished()
  claim never panics
  claim terminates
  claim every thread in 0..game.max_seats {
    result.keys[thread]
      == if @seats.get(thread) is some(seat) { living_key_of(seat)?.key } else { none }
  }

  current = @playing else panic("the game has started")
  var keys: [SeatKey?; game.max_seats] = [none; game.max_seats]
  for thread, seat in @seats { keys[thread] = seat.key() }
  Outcome { keys, ending: Frozen.of(view.ending(current, @seats)) }
}
