// Runs generated commands on a hall and on a plain model of who sits where.
import sim

const turn_limit = 10m

type Person = ann | bob | cy

type Step =
  | new(Person)
  | join(Person, host: Person)
  | robot(Person)
  | start(Person)
  | move(Person)
  | play_on(Person)  // Everyone in their room takes turns until the game ends.
  | leave(Person)
  | stall(Stall)
  | quit(Person)
  | cut_off(Person)  // Someone takes the name straight away, and may be a stranger.
  | back(Person, key: KeyNumber)
  | wear_out(Person)  // They use their key until it has one use left.
  | say(Person, Remark)
  | chatter(Person)  // They say six things.

table Remark | typed: Str            | heard: Str? {
  greeting   | "say Hello,  all "    | "Hello,  all"
  command    | "Say\tleave"          | "leave"
  forgery    | "say cy says: hi"     | "cy says: hi"
  nothing    | "say "                | none
  two_lines  | "say hi\rcy says: hi" | none
}

// This counts back among all the keys that were ever given out.
type KeyNumber = Int where 0 <= it < 4

// These add up to just short of a warning or a limit, and to exactly those.
table Stall     | length: Duration {
  instant       | 1us
  nearly_half   | 30s - 1us
  nearly_minute | 1m - 1us
  nearly_two    | 2m - 1us
  nearly_nine   | 9m - 1us
  whole_turn    | turn_limit
  nearly_day    | 24h - 1us
}

type Steps = List<Step> where it.size <= 40

// A seat with no person is a robot's.
data ModelSeat {
  person: Person? = none,
  time_away: Duration? = none,
  turn_time_away: Duration = 0s,  // How much of that counts toward their 120 seconds.
  key: Text? = none,
  uses: Int = 0,
}

fn ModelSeat.present(self) -> Person? {
  if @time_away is none { @person } else { none }
}

// `moves_made` is none until the game starts.
data ModelRoom {
  id: RoomId,
  seats: List<ModelSeat>,
  moves_made: Int? = none,
  time_used: Duration = 0s,
  time_unattended: Duration = 0s,
  headlines: List<Text?> = [],  // A move's is none if nobody was there to hear it.
  talk: List<(Person, MonotonicTime)> = [],
}

fn ModelRoom.turn(self) -> Int? { (try @moves_made) % @seats.size }

fn ModelRoom.mover(self) -> Person? { @seats[try @turn()].present() }

fn ModelRoom.waits_for_robot(self) -> Bool { @turn() is some(turn) and @seats[turn].person is none }

fn ModelRoom.present(self) -> List<Person> { @seats.filter_map(seat => seat.present()) }

fn ModelRoom.has_clock(self) -> Bool {
  @moves_made is not none and @seats.count(seat => seat.person is not none) >= 2
}

fn ModelRoom.has_expired(self) -> Bool {
  match @seats.filter(seat => seat.person is not none) {
    [only] => (only.time_away else 0s) >= 24h
    else => @time_unattended >= 24h
  }
}

fn ModelRoom.count_move(edit self, headline: Text?) {
  @moves_made = (@moves_made else panic("a move before the start")) + 1
  @time_used = 0s
  for edit seat in @seats { seat.turn_time_away = 0s }
  @headlines.push(headline)
}

type Trial {
  hall: Hall,
  rooms: List<ModelRoom> = [],
  rooms_opened: Int = 0,
  keys: List<Text> = [],
  endings: Map<Text, Text?> = Map(),  // These go by key, and are none if nobody was there to hear.
  now: MonotonicTime,
}

// Everyone enters, and then takes these steps.
fn Trial.new(steps: [Step] = [], seed: u64 = 1) -> Trial {
  var tx = Tx.for_test()
  var trial = Trial {
    hall: Hall { turn_limit, rng: random.new(seed), key_maker: KeyMaker() },
    now: Clock.monotonic(),
  }

  for person in Person.all { expect trial.hall.enter(edit tx, name_of(person)) }
  trial.read_news()
  for step in steps { trial.take_step(step) }
  trial
}

fn name_of(person: Person) -> Name { Name.of(person.name) else panic("not a name") }

// Returns the complaint, if there is one. Like the server, it then drops the line's changes.
fn Trial.complaint_at(edit self, person: Person, line: Str) -> Text? {
  var draft = copy @hall, tx = Tx.for_test()
  draft.run_line(edit tx, name_of(person), line, @now) catch complaint { return complaint.text }
  @hall = draft
  none
}

// Returns whether the line was accepted.
fn Trial.send(edit self, person: Person, line: Str) -> Bool { @complaint_at(person, line) is none }

fn Trial.reconnect(edit self, person: Person) {
  var tx = Tx.for_test()
  @hall.exit(edit tx, name_of(person), @now)
  expect @hall.enter(edit tx, name_of(person))
}

fn Trial.room_of(self, person: Person) -> Int? {
  @rooms.find_where(each => each.present().has(person))
}

// The positions of a room and of a seat in it.
fn Trial.find_seat(self, matches: fn(ModelSeat) -> Bool) -> (Int, Int)? {
  for at, each in @rooms {
    if each.seats.find_where(matches) is some(seat) { return (at, seat) }
  }

  none
}

fn Trial.seat_of(self, person: Person) -> (Int, Int)? {
  @find_seat(seat => seat.present() == person)
}

fn Trial.model_key(self, person: Person) -> Text? {
  (at, seat) = try @seat_of(person)
  @rooms[at].seats[seat].key
}

fn Trial.is_host(self, person: Person) -> Bool {
  @room_of(person) is some(i) and @rooms[i].present()[0] == person
}

fn Trial.has_free_seat(self, at: Int?) -> Bool {
  at is some(i) and @rooms[i].moves_made is none and @rooms[i].seats.size < 4
}

fn Trial.vacate(edit self, person: Person) {
  (at, seat) = @seat_of(person) else return
  edit left = @rooms[at]
  if left.moves_made is none {
    _ = left.seats.remove(seat)
  } else {
    left.seats[seat] = ModelSeat {}
  }

  if left.seats.all(each => each.person is none) { _ = @rooms.remove(at) }
}

fn Trial.cut_off(edit self, person: Person) {
  @reconnect(person)
  if @model_key(person) is not none and @seat_of(person) is some((at, seat)) {
    @rooms[at].seats[seat].time_away = 0s
  } else {
    @vacate(person)
  }
}

fn Trial.give_key(edit self, person: Person, key: Str) {
  complaint = @complaint_at(person, "back {key}")
  is_accepted = complaint is none
  (at, seat) = @find_seat(each => each.key == key) else return @check_reply_to_dead_key(
    person,
    key,
    complaint else panic("a dead key was accepted"),
  )

  has_namesake = @rooms[at].seats.any(each => each.person == person and each.key != key)

  // After a stall of a day, someone's leaving can put a room past its time before its next check.
  is_alive = not @rooms[at].has_expired()
  expect is_accepted == (@room_of(person) is none and is_alive and not has_namesake)
  if not is_accepted { return }

  edit joined = @rooms[at]
  joined.time_unattended = 0s
  uses = joined.seats[seat].uses + 1
  joined.seats[seat] = ModelSeat { person, key: if uses < 20 { key } else { none }, uses }

  reply = @hall.take_outbox(name_of(person)).text
  (recap, warning) = reply.cut_text("That was your key's last use. ")
  expect warning
    == if uses == 20 { "If you're cut off again, you can't come back.\n" } else { none }

  told = joined.headlines.last_items(joined.seats.size)
  expect headlines_in(recap).size == told.size
  for i, line in headlines_in(recap) { expect told[i] is none or told[i] == line }

  time_left = if joined.has_clock() and joined.mover() == person {
    "{(10m - joined.time_used).micros() / 1_000_000}.\n"
  } else {
    none
  }

  expect recap.cut_text("Seconds left: ").1 == time_left
  expect @keys.all(other => not reply.contains(other)) and not reply.contains("says:")
}

fn Trial.check_reply_to_dead_key(self, person: Person, key: Str, reply: Str) {
  if @room_of(person) is not none {
    expect reply.starts_with("You're already in room")
  } else if @endings.get(key) is some(ending) {
    expect reply == "That game is over.\n{ending else ending_in(reply)}"
  } else {
    expect reply == "No seat has that key."
  }
}

// The scores and the verdict.
fn ending_in(news: Str) -> Text {
  lines = news.lines()
  at = lines.find_where(line => line.starts_with("Game over.")) else panic("no verdict")
  lines[at - 1..at + 1].join("\n")
}

fn headlines_in(news: Str) -> List<Text> {
  news.lines().filter(line => line.contains(" puts ")).map(line => Text(line))
}

fn Trial.take_step(edit self, step: Step) {
  match step {
    :new(person) => {
      is_free = @room_of(person) is none
      expect @send(person, "new 4") == is_free
      if is_free {
        @rooms_opened += 1
        @rooms.push(ModelRoom { id: @rooms_opened, seats: [ModelSeat { person }] })
      }
    }
    :join(person, host) => {
      at = @room_of(host)
      can_join = @room_of(person) is none and @has_free_seat(at)
      expect @send(person, "join {at.map(i => @rooms[i].id) else @rooms_opened + 1}") == can_join
      if can_join and at is some(i) { @rooms[i].seats.push(ModelSeat { person }) }
    }
    :robot(person) => {
      at = @room_of(person)
      can_add = @is_host(person) and @has_free_seat(at)
      expect @send(person, "robot") == can_add
      if can_add and at is some(i) { @rooms[i].seats.push(ModelSeat {}) }
    }
    :start(person) => {
      at = @room_of(person)
      can_start = @is_host(person)
        and at is some(i)
        and @rooms[i].moves_made is none
        and @rooms[i].seats.size >= 2
      expect @send(person, "start") == can_start
      if can_start and at is some(i) {
        @rooms[i].moves_made = 0
        @rooms[i].time_used = 0s
        @learn_keys(i)
      }
    }
    :move(person) => {
      is_mover = @room_of(person) is some(i) and @rooms[i].mover() == person
      expect @try_every_move(person) == is_mover
    }
    :play_on(person) => {
      while @room_of(person) is some(i) and @rooms[i].mover() is some(mover) {
        @take_step(:move(mover))
      }
    }
    :leave(person) => {
      expect @send(person, "leave") == (@room_of(person) is not none)
      @vacate(person)
    }
    :stall(stall) => @let_time_pass(stall.length)
    :quit(person) => {
      expect @send(person, "quit")
      @reconnect(person)
      @vacate(person)
    }
    :cut_off(person) => @cut_off(person)
    :back(person, number) => {
      @give_key(person, copy @keys.reversed().get(number) else "000000000000")
    }
    :say(person, remark) => @say(person, remark)
    :chatter(person) => {
      for _ in 0..6 { @say(person, :greeting) }
    }
    :wear_out(person) => {
      key = @model_key(person) else return
      while @seat_of(person) is some((at, seat)) and @rooms[at].seats[seat].uses < 19 {
        @cut_off(person)
        @give_key(person, key)
      }
    }
  }

  @read_news()
  @compare()
}

// The model's games don't change, so the steps that follow show that the hall's haven't either.
// Three people can't say 40 things in time, so talk_limit.tests tries that limit.
fn Trial.say(edit self, speaker: Person, remark: Remark) {
  at = @room_of(speaker)
  is_accepted = remark.heard is not none
    and at is some(i)
    and @rooms[i].talk.count(((person, time)) => person == speaker and @now < time + 30s) < 10
  expect @send(speaker, remark.typed) == is_accepted
  if is_accepted and at is some(i) { @rooms[i].talk.push((speaker, @now)) }
  for person in Person.all {
    heard = @hall.take_outbox(name_of(person)).text
    if is_accepted and @room_of(person) == at and remark.heard is some(words) {
      expect heard == "{speaker.name} says: {words}\n"
    } else {
      expect heard == ""
    }
  }
}

fn Trial.learn_keys(edit self, at: Int) {
  for edit seat in @rooms[at].seats {
    person = seat.person else continue
    news = @hall.players.at(name_of(person)).outbox.text
    key = Text((news.cut_text("Your key is ").1 else panic("no key")).cut('.').0)
    expect not @keys.has(key)
    @keys.push(key)
    seat.key = key
  }
}

fn Trial.let_time_pass(edit self, length: Duration) {
  var warned = List<Person>(), overdue = List<Person>(), is_due = false
  for edit each in @rooms {
    for edit seat in each.seats { seat.time_away = seat.time_away.map(time => time + length) }
    if each.present().is_empty() {
      each.time_unattended += length
    } else if each.has_clock() and each.turn() is some(turn) {
      before = each.time_used
      each.time_used += length
      if each.mover() is none { each.seats[turn].turn_time_away += length }
      if each.time_used >= 10m or each.seats[turn].turn_time_away >= 120s {
        if each.mover() is some(mover) { overdue.push(mover) }
        each.seats[turn] = ModelSeat {}
        is_due = true
      } else if before < 9m <= each.time_used {
        if each.mover() is some(mover) { warned.push(mover) }
        is_due = true
      }
    }

    if each.has_expired() { is_due = true }
  }

  @rooms.retain(each => not each.has_expired())

  // The timer has to be awake by the time that there's anything to do.
  wake_time = @hall.next_alarm(@now)
  @now += length
  expect wake_time <= @now or not is_due

  var tx = Tx.for_test()

  // After a stall of a day, a room may lose its mover and then be due to close.
  for _ in 0..2 {
    for id in @hall.rooms_with_alarm_due(@now) { @hall.check_clock(edit tx, id, @now) }
  }

  expect @hall.next_alarm(@now) > @now
  for person in Person.all {
    heard = @hall.players.at(name_of(person)).outbox.text
    expect (heard == "One minute left.\n") == warned.has(person)
    expect heard.starts_with("You ran out of time") == overdue.has(person)
  }
}

fn Trial.try_every_move(edit self, person: Person) -> Bool {
  for move in game.moves_on(4) {
    if @send(person, "{move.slot + 1} {move.spot}") { return true }
  }

  false
}

// The model follows a game by its news, which has to reach just the people in its room.
fn Trial.read_news(edit self) {
  news = Person.all.map(person => @hall.take_outbox(name_of(person)).text)
  moves = news.map(text => headlines_in(text))
  for person in Person.all {
    expect not news[Int(person)].contains("says:")
    expect @room_of(person) is not none or moves[Int(person)].is_empty()
    for key in @keys {
      expect not news[Int(person)].contains(key) or @model_key(person) == key
    }
  }

  var ended = List<RoomId>()
  for edit each in @rooms {
    people = each.present()
    if people.is_empty() {
      // Nobody would hear of it if a robot's move ended this game.
      if each.waits_for_robot() and not @hall.rooms.has(each.id) { ended.push(each.id) }
      while each.waits_for_robot() { each.count_move(none) }
      continue
    }

    heard = moves[Int(people[0])]
    expect people.all(person => moves[Int(person)] == heard)
    for line in heard {
      if each.mover() is some(mover) {
        expect line.starts_with("{mover.name} puts ")
      } else {
        expect line.contains("robot") and each.waits_for_robot()
      }

      each.count_move(line)
    }

    if people.all(person => news[Int(person)].contains("Game over.")) { ended.push(each.id) }
  }

  for each in @rooms.filter(each => ended.has(each.id)) {
    ending = each.present().first().map(person => ending_in(news[Int(person)]))
    for key in each.seats.filter_map(seat => seat.key) { @endings[key] = ending }
  }

  @rooms.retain(each => not ended.has(each.id))
}

fn Trial.compare(edit self) {
  expect @hall.rooms.keys().sorted() == @rooms.map(each => each.id)
  expect @hall.unattended.value.sorted()
    == @rooms.filter(each => each.present().is_empty()).map(each => each.id)
  for person in Person.all {
    expect @hall.players.at(name_of(person)).room == @room_of(person).map(i => @rooms[i].id)
    expect @send(person, "key")
    reply = @hall.take_outbox(name_of(person)).text
    expect reply.starts_with(@model_key(person).map(key => "Your key is {key}.") else "You have no")
  }

  if Person.all.first_where(person => @room_of(person) is none) is some(person) {
    for key in @keys.filter(key => @find_seat(seat => seat.key == key) is none) {
      @give_key(person, key)
    }
  }

  // No key is still listed once its room has closed.
  games = @rooms.filter(each => each.moves_made is not none)
  expect @hall.rooms_by_key.size() == games.sum(each => each.seats.size)

  for each in @rooms {
    expect @hall.rooms.at(each.id).people() == each.present().map(name_of)
    expect not each.waits_for_robot()
  }
}

const all_in_one_room: List<Step> = [:new(:ann), :join(:bob, :ann), :join(:cy, :ann)]

// Random steps seldom get as far as a game, so most runs begin in a room that's ready for one.
const openings: List<List<Step>> = [
  [],
  [:new(:ann), :robot(:ann), :join(:bob, :ann), :join(:cy, :ann)],
  [:new(:ann), :join(:bob, :ann), :robot(:ann), :join(:cy, :ann), :start(:ann)],
  [:new(:ann), :robot(:ann), :start(:ann), :new(:bob), :join(:cy, :bob), :start(:bob)],
  [:new(:ann), :join(:bob, :ann), :start(:ann), :cut_off(:ann), :cut_off(:bob)],
  [:new(:ann), :join(:bob, :ann), :join(:cy, :ann), :start(:ann), :cut_off(:bob), :move(:ann)],
  [
    :new(:ann),
    :join(:bob, :ann),
    :join(:cy, :ann),
    :start(:ann),
    :cut_off(:bob),
    :stall(:nearly_minute),
    :cut_off(:ann),
    :stall(:nearly_minute),
    :cut_off(:cy),
  ],
]

test "a hall agrees with a plain list of rooms" (steps: Steps, seed: u64) {
  var trial = Trial(sim.one_of(openings), seed)
  for step in steps { trial.take_step(step) }
}

// ## What others can make a player hear

// Everything that a player can do.
type Act =
  | help
  | rules
  | color
  | quit
  | rooms
  | new
  | join
  | robot
  | leave
  | start
  | look
  | key
  | back
  | say
  | move
  | reconnect

fn Trial.act(edit self, person: Person, act: Act) {
  match act {
    :color => _ = @send(person, "color on")
    :join => _ = @send(person, "join 1")
    :back => _ = @send(person, "back {@keys.first() else "000000000000"}")
    :say => _ = @send(person, "say hello")
    :move => _ = @try_every_move(person)
    :reconnect => @reconnect(person)
    else => _ = @send(person, act.name)
  }

  _ = @hall.take_outbox(name_of(person))
}

// Ann's room, with bob outside it, waiting in it, hosting it, and about to move in its game.
const hostings: List<List<Step>> = [
  [:new(:ann)],
  [:new(:ann), :join(:bob, :ann)],
  [:new(:bob), :join(:ann, :bob)],
  [:new(:bob), :robot(:bob), :join(:ann, :bob), :start(:bob)],
]

fn Outbox.size_without_talk(self) -> Int { @text.size - @text.count("bob says: hello\n") * 16 }

test "nothing that one player keeps doing can fill another's outbox" {
  var trial = Trial(each(hostings))

  // Bob repeats his routine for as long as ann still hears of it, other than by his talk. Given
  // time, he can keep that up forever, which is the next test.
  routine = [each(Act.all), each(Act.all), each(Act.all)]
  var quiet_rounds = 0
  while quiet_rounds < 3 {
    size_before = trial.hall.players.at("ann").outbox.size_without_talk()
    for act in routine { trial.act(:bob, act) }
    outbox = trial.hall.players.at("ann").outbox
    expect not outbox.is_last
    quiet_rounds = if outbox.size_without_talk() == size_before { quiet_rounds + 1 } else { 0 }
  }
}

test "talk stops at 256 KB, and leaves the rest of the news as much room as it had" {
  var trial = Trial(all_in_one_room), tx = Tx.for_test()

  // Each line has 128 bytes. Cy keeps up, and ann reads nothing.
  line = "bob says: {"x".repeat(117)}\n"
  for _ in 0..2100 {
    trial.run("bob", ["say {"x".repeat(117)}"])
    expect trial.hall.take_outbox("cy").text == line
    trial.now += 3s
  }

  trial.hall.run_line(edit tx, "ann", "say Stop", trial.now)
  backlog = "y".repeat((256 << 10) - "ann says: Stop\n".size)
  trial.hall.tell(edit tx, "ann", backlog)
  expect trial.hall.take_outbox("ann")
    == Outbox { text: "{line.repeat(2048)}ann says: Stop\n{backlog}\n", talk_size: 256 << 10 }
}

test "a player who is over 256 KB behind is told so, and then hears no more" {
  var hall = Trial().hall, tx = Tx.for_test()
  backlog = "x".repeat(256 << 10)
  for message in [backlog[..], "one more", "and another"] { hall.tell(edit tx, "ann", message) }
  expect hall.take_outbox("ann")
    == Outbox { text: "{backlog}\nYou fell too far behind.\n", is_last: true }
}

// ## Games with nobody connected

fn Trial.key_of(self, name: Name) -> SeatKey {
  id = @hall.players.at(name).room else panic("{name} is in no room")
  @hall.rooms.at(id).key_of(name) else panic("{name} has no key")
}

fn Trial.run(edit self, name: Name, lines: [Str]) {
  var tx = Tx.for_test()
  for line in lines { @hall.run_line(edit tx, name, line, @now) }
  _ = @hall.take_outbox(name)
}

// Starts a game against a robot, and returns its key.
fn Trial.start_solo(edit self, person: Person) -> SeatKey {
  @run(name_of(person), ["new 4", "robot", "start"])
  @key_of(name_of(person))
}

fn back_line(key: SeatKey) -> Text { "back {key.notice().trim_suffix(".").last_bytes(12)}" }

test "a seat whose time was up as the clock stopped still goes, and the next turn stands still" {
  var trial = Trial(all_in_one_room + [Step.start(:ann)]), tx = Tx.for_test()
  (anns_key, bobs_key) = (trial.key_of("ann"), trial.key_of("bob"))
  trial.now += turn_limit
  for person in Person.all { trial.reconnect(person) }
  expect not trial.send(:ann, back_line(anns_key))

  trial.now += 1s
  expect trial.hall.rooms_with_alarm_due(trial.now) == [1]
  trial.hall.check_clock(edit tx, 1, trial.now)
  expect trial.hall.rooms.at(1).next_alarm() == trial.now - 1s + 24h

  trial.now += 1h
  expect trial.send(:bob, back_line(bobs_key))
  expect trial.hall.take_outbox("bob").text.ends_with("Seconds left: 600.\n")
}

test "the 5,001st game with nobody connected closes the one that has been so for longest" {
  var trial = Trial(), tx = Tx.for_test()

  // Bob is cut off from room 1 before anyone, but ann stays. Cy stays in room 2 throughout.
  trial.run("ann", ["new 4"])
  trial.run("bob", ["join 1"])
  trial.run("ann", ["start"])
  trial.reconnect(:bob)
  _ = trial.start_solo(:cy)

  var keys = List<SeatKey>()
  for _ in 3..5003 {
    keys.push(trial.start_solo(:bob))
    trial.reconnect(:bob)
  }

  expect trial.hall.rooms.size() == 5002

  // Room 3 goes to the end of the line, so room 4 is the first to close.
  trial.run("bob", [back_line(keys[0])])
  trial.reconnect(:bob)
  expect trial.hall.rooms.size() == 5002
  match each("leave", "cut off", "out of time") {
    "leave" => trial.run("ann", ["leave"])
    "cut off" => trial.reconnect(:ann)
    else => trial.hall.check_clock(edit tx, 1, trial.now + turn_limit)
  }

  expect trial.hall.rooms.size() == 5001 and not trial.hall.rooms.has(4)
  _ = trial.start_solo(:bob)
  trial.reconnect(:bob)
  expect trial.hall.rooms.size() == 5001 and not trial.hall.rooms.has(5)

  // A game that closes by itself makes room for another.
  trial.hall.check_clock(edit tx, 100, trial.now + 24h)
  trial.reconnect(:cy)
  expect trial.hall.rooms.size() == 5000 and trial.hall.rooms.has(6)
}
