// Runs generated commands on a hall and on a plain model of who sits where.
import sim

const turn_limit = 10m

type Person = ann | bob | cy

type Step =
  | new(Person)
  | join(Person, host: Person)
  | robot(Person)
  | start(Person)
  | move(Person)
  | play_on(Person)  // Everyone in their room takes turns until the game ends.
  | leave(Person)
  | stall(Stall)
  | reconnect(Person)

// These add up to just short of a warning or the limit, and to exactly those.
table Stall     | length: Duration {
  instant       | 1us
  nearly_minute | 1m - 1us
  nearly_nine   | 9m - 1us
  whole_turn    | turn_limit
}

type Steps = List<Step> where it.size <= 40

// A seat that's none is a robot's. `moves_made` is none until the game starts.
data ModelRoom {
  id: RoomId,
  seats: List<Person?>,
  moves_made: Int? = none,
  time_used: Duration = 0s,
}

fn ModelRoom.mover(self) -> Person? { @seats[(try @moves_made) % @seats.size] }

type Trial { hall: Hall, rooms: List<ModelRoom> = [], rooms_opened: Int = 0, now: MonotonicTime }

fn Trial.new(seed: u64) -> Trial {
  Trial { hall: Hall { turn_limit, rng: random.new(seed) }, now: Clock.monotonic() }
}

fn name_of(person: Person) -> Name { Name.of(person.name) else panic("not a name") }

// Returns whether the line was accepted. Like the server, it drops the changes of one that wasn't.
fn Trial.send(edit self, person: Person, line: Str) -> Bool {
  var draft = copy @hall, tx = Tx.for_test()
  draft.run_line(edit tx, name_of(person), line, @now) catch _ { return false }
  @hall = draft
  true
}

fn Trial.reconnect(edit self, person: Person) {
  var tx = Tx.for_test()
  @hall.exit(edit tx, name_of(person), @now)
  expect @hall.enter(edit tx, name_of(person))
}

fn Trial.room_of(self, person: Person) -> Int? { @rooms.find_where(each => each.seats.has(person)) }

fn Trial.is_host(self, person: Person) -> Bool {
  @room_of(person) is some(i) and @rooms[i].seats.filter_map(seat => seat)[0] == person
}

fn Trial.has_free_seat(self, at: Int?) -> Bool {
  at is some(i) and @rooms[i].moves_made is none and @rooms[i].seats.size < 4
}

fn Trial.vacate(edit self, person: Person) {
  at = @room_of(person) else return
  edit left = @rooms[at]
  seat = left.seats.find(person) else panic("no seat")
  if left.moves_made is none { _ = left.seats.remove(seat) } else { left.seats[seat] = none }
  if left.seats.all(each => each is none) { _ = @rooms.remove(at) }
}

fn Trial.take_step(edit self, step: Step) {
  match step {
    :new(person) => {
      is_free = @room_of(person) is none
      expect @send(person, "new 4") == is_free
      if is_free {
        @rooms_opened += 1
        @rooms.push(ModelRoom { id: @rooms_opened, seats: [person] })
      }
    }
    :join(person, host) => {
      at = @room_of(host)
      can_join = @room_of(person) is none and @has_free_seat(at)
      expect @send(person, "join {at.map(i => @rooms[i].id) else @rooms_opened + 1}") == can_join
      if can_join and at is some(i) { @rooms[i].seats.push(person) }
    }
    :robot(person) => {
      at = @room_of(person)
      can_add = @is_host(person) and @has_free_seat(at)
      expect @send(person, "robot") == can_add
      if can_add and at is some(i) { @rooms[i].seats.push(none) }
    }
    :start(person) => {
      at = @room_of(person)
      can_start = @is_host(person)
        and at is some(i)
        and @rooms[i].moves_made is none
        and @rooms[i].seats.size >= 2
      expect @send(person, "start") == can_start
      if can_start and at is some(i) { @rooms[i].moves_made = 0 }
    }
    :move(person) => {
      is_mover = @room_of(person) is some(i) and @rooms[i].mover() == person
      expect @try_every_move(person) == is_mover
    }
    :play_on(person) => {
      while @room_of(person) is some(i) and @rooms[i].mover() is some(mover) {
        @take_step(:move(mover))
      }
    }
    :leave(person) => {
      expect @send(person, "leave") == (@room_of(person) is not none)
      @vacate(person)
    }
    :stall(stall) => @let_time_pass(stall.length)
    :reconnect(person) => {
      expect @send(person, "quit")
      @reconnect(person)
      @vacate(person)
    }
  }

  @read_news()
  @compare()
}

fn Trial.let_time_pass(edit self, length: Duration) {
  var warned = List<Person>(), overdue = List<Person>()
  for edit each in @rooms {
    mover = each.mover() else continue
    if each.seats.count(seat => seat is not none) < 2 { continue }
    before = each.time_used
    each.time_used += length
    if each.time_used >= 10m {
      overdue.push(mover)
    } else if before < 9m <= each.time_used {
      warned.push(mover)
    }
  }

  // The timer has to be awake by the time that there's anything to do.
  wake_time = @hall.next_alarm(@now)
  @now += length
  expect wake_time <= @now or (warned + overdue).is_empty()

  var tx = Tx.for_test()
  for id in @hall.rooms_with_alarm_due(@now) { @hall.check_clock(edit tx, id, @now) }
  expect @hall.next_alarm(@now) > @now
  for person in Person.all {
    heard = @hall.players.at(name_of(person)).outbox.text
    expect (heard == "One minute left.\n") == warned.has(person)
    expect heard.starts_with("You ran out of time") == overdue.has(person)
  }

  for person in overdue { @vacate(person) }
}

fn Trial.try_every_move(edit self, person: Person) -> Bool {
  for move in game.moves_on(4) {
    if @send(person, "{move.slot + 1} {move.spot}") { return true }
  }

  false
}

// The model follows a game by its news, which has to reach just the people in its room.
fn Trial.read_news(edit self) {
  news = Person.all.map(person => @hall.take_outbox(name_of(person)).text)
  moves = news.map(text => text.lines().filter(line => line.contains(" puts ")).join("\n"))
  for person in Person.all {
    expect @room_of(person) is not none or moves[Int(person)] == ""
  }

  var ended = List<RoomId>()
  for edit each in @rooms {
    people = each.seats.filter_map(seat => seat)
    heard = moves[Int(people[0])]
    expect people.all(person => moves[Int(person)] == heard)
    for line in heard.lines() {
      if each.mover() is some(mover) {
        expect line.starts_with("{mover.name} puts ")
      } else {
        expect line.contains("robot")
      }

      each.moves_made = (each.moves_made else panic("a move before the start")) + 1
      each.time_used = 0s
    }

    if people.all(person => news[Int(person)].contains("Game over.")) { ended.push(each.id) }
  }

  @rooms.retain(each => not ended.has(each.id))
}

fn Trial.compare(self) {
  expect @hall.rooms.keys().sorted() == @rooms.map(each => each.id)
  for person in Person.all {
    expect @hall.players.at(name_of(person)).room == @room_of(person).map(i => @rooms[i].id)
  }

  for each in @rooms {
    people = each.seats.filter_map(seat => seat)
    expect @hall.rooms.at(each.id).people() == people.map(name_of)

    // Nobody is left waiting for a robot.
    expect (each.mover() is none) == (each.moves_made is none)
  }
}

// Random steps seldom get as far as a game, so most runs begin in a room that's ready for one.
const openings: List<List<Step>> = [
  [],
  [:new(:ann), :robot(:ann), :join(:bob, :ann), :join(:cy, :ann)],
  [:new(:ann), :join(:bob, :ann), :robot(:ann), :join(:cy, :ann), :start(:ann)],
  [:new(:ann), :robot(:ann), :start(:ann), :new(:bob), :join(:cy, :bob), :start(:bob)],
]

test "a hall agrees with a plain list of rooms" (steps: Steps, seed: u64) {
  var trial = Trial.new(seed), tx = Tx.for_test()
  for person in Person.all { expect trial.hall.enter(edit tx, name_of(person)) }
  for step in sim.one_of(openings) + steps { trial.take_step(step) }
}

// ## What others can make a player hear

// Everything that a player can do.
type Act =
  | help
  | rules
  | color
  | quit
  | rooms
  | new
  | join
  | robot
  | leave
  | start
  | look
  | key
  | move
  | reconnect

fn Trial.act(edit self, person: Person, act: Act) {
  match act {
    :color => _ = @send(person, "color on")
    :join => _ = @send(person, "join 1")
    :move => _ = @try_every_move(person)
    :reconnect => @reconnect(person)
    else => _ = @send(person, act.name)
  }

  _ = @hall.take_outbox(name_of(person))
}

// Ann's room, with bob outside it, waiting in it, hosting it, and about to move in its game.
const hostings: List<List<Step>> = [
  [:new(:ann)],
  [:new(:ann), :join(:bob, :ann)],
  [:new(:bob), :join(:ann, :bob)],
  [:new(:bob), :robot(:bob), :join(:ann, :bob), :start(:bob)],
]

test "nothing that one player keeps doing can fill another's outbox" {
  var trial = Trial.new(1), tx = Tx.for_test()
  for person in Person.all { expect trial.hall.enter(edit tx, name_of(person)) }
  for step in each(hostings) { trial.take_step(step) }

  // Bob repeats his routine for as long as ann still hears of it.
  routine = [each(Act.all), each(Act.all), each(Act.all)]
  var quiet_rounds = 0
  while quiet_rounds < 3 {
    size_before = trial.hall.players.at("ann").outbox.text.size
    for act in routine { trial.act(:bob, act) }
    outbox = trial.hall.players.at("ann").outbox
    expect not outbox.is_last
    quiet_rounds = if outbox.text.size == size_before { quiet_rounds + 1 } else { 0 }
  }
}

test "a player who is over 256 KB behind is told so, and then hears no more" {
  var hall = Hall { turn_limit, rng: random.new(1) }, tx = Tx.for_test()
  expect hall.enter(edit tx, "ann")
  _ = hall.take_outbox("ann")

  backlog = "x".repeat(256 << 10)
  for message in [backlog[..], "one more", "and another"] { hall.tell(edit tx, "ann", message) }
  expect hall.take_outbox("ann")
    == Outbox { text: "{backlog}\nYou fell too far behind.\n", is_last: true }
}

// ## Games with nobody connected

fn Trial.key_of(self, name: Name) -> SeatKey {
  id = @hall.players.at(name).room else panic("{name} is in no room")
  @hall.rooms.at(id).key_of(name) else panic("{name} has no key")
}

fn Trial.run(edit self, name: Name, lines: [Str]) {
  var tx = Tx.for_test()
  for line in lines { @hall.run_line(edit tx, name, line, @now) }
  _ = @hall.take_outbox(name)
}

// Starts a game against a robot, and returns its key.
fn Trial.start_solo(edit self, person: Person) -> SeatKey {
  @run(name_of(person), ["new 4", "robot", "start"])
  @key_of(name_of(person))
}

fn back_line(key: SeatKey) -> Text { "back {key.notice().trim_suffix(".").last_bytes(12)}" }

test "the 5,001st game with nobody connected closes the one that has been so for longest" {
  var trial = Trial.new(1), tx = Tx.for_test()
  for person in Person.all { expect trial.hall.enter(edit tx, name_of(person)) }

  // Bob is cut off from room 1 before anyone, but ann stays. Cy stays in room 2 throughout.
  trial.run("ann", ["new 4"])
  trial.run("bob", ["join 1"])
  trial.run("ann", ["start"])
  trial.reconnect(:bob)
  _ = trial.start_solo(:cy)

  var keys = List<SeatKey>()
  for _ in 3..5003 {
    keys.push(trial.start_solo(:bob))
    trial.reconnect(:bob)
  }

  expect trial.hall.rooms.size() == 5002

  // Room 3 goes to the end of the line, so room 4 is the first to close.
  trial.run("bob", [back_line(keys[0])])
  trial.reconnect(:bob)
  expect trial.hall.rooms.size() == 5002
  match each("leave", "cut off", "out of time") {
    "leave" => trial.run("ann", ["leave"])
    "cut off" => trial.reconnect(:ann)
    else => trial.hall.check_clock(edit tx, 1, trial.now + turn_limit)
  }

  expect trial.hall.rooms.size() == 5001 and not trial.hall.rooms.has(4)
  _ = trial.start_solo(:bob)
  trial.reconnect(:bob)
  expect trial.hall.rooms.size() == 5001 and not trial.hall.rooms.has(5)

  // A game that closes by itself makes room for another.
  trial.hall.check_clock(edit tx, 100, trial.now + 24h)
  trial.reconnect(:cy)
  expect trial.hall.rooms.size() == 5000 and trial.hall.rooms.has(6)
}
