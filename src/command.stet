// Parses the lines that players type. Case and extra spaces don't matter, except in a message.
import ./game { Move, QuiltSize, Slot }
import ./patch
import ./picture { Style }
import ./seat_key { SeatKey }

const default_quilt_size = 6
pub const max_name_size = 12
pub const max_message_size = 200
const spaces = ascii_set(" \t")

// Others see a name, so it's a single word that can't forge a line or hold an escape code.
pub type Name = Text where is_name(it)

fn is_name(text: Str) -> Bool {
  1 <= text.size <= max_name_size and text.bytes.all(byte => byte is 'a'..='z' | '0'..='9')
}

pub fn parse_name(line: Str) -> Name? { Name.of(line.trim().lower_ascii()) }

// Others see a message too, so it can't hold a line's end or an escape code.
pub type Message = Text where is_message(it)

fn is_message(text: Str) -> Bool {
  1 <= text.size <= max_message_size and text.bytes.all(byte => byte is ' '..='~')
}

pub type RoomId = Int

pub type Command =
  | help
  | rules
  | style(Style)
  | quit
  | rooms
  | new(QuiltSize)
  | join(RoomId)
  | robot
  | leave
  | start
  | look
  | key
  | back(SeatKey?)  // This is none if the word couldn't be a key.
  | say(Text)       // This has yet to be checked as a Message.
  | play(Move)

pub fn parse(line: Str) -> Command? {
  (verb, rest) = line.trim_start().cut_in(spaces)
  if verb.equals_no_case_ascii("say") { return :say((rest else "").trim_chars(spaces)) }

  lowered = line.lower_ascii()
  match lowered.words().list() {
    ["help"] => :help
    ["rules"] => :rules
    ["color", "on"] => :style(:color)
    ["color", "off"] => :style(:plain)
    ["quit"] => :quit
    ["rooms"] => :rooms
    ["new"] => :new(default_quilt_size)
    ["new", size] => :new(try QuiltSize.of(try size.parse_digits(10)))
    ["join", id] => :join(try id.parse_digits(10))
    ["robot"] => :robot
    ["leave"] => :leave
    ["start"] => :start
    ["look"] => :look
    ["key"] => :key
    ["back", word] => :back(seat_key.parse(word.trim_suffix(".")))  // A key's notice ends so.
    [number, spot] => :play(Move { slot: try parse_slot(number), spot: try patch.parse_spot(spot) })
    else => none
  }
}

// Players count the tray's slots from 1.
fn parse_slot(word: Str) -> Slot? { Slot.of((try word.parse_digits(10)) - 1) }

pub const help = """
  Commands:
    rules        explain the game, the time limit on turns, and keys
    new [SIZE]   open a room, for a quilt 4 to 8 patches wide (6 if you don't say)
    rooms        list the rooms that you can join
    join ROOM    sit down in one of them
    robot        seat a computer player, if you're the host
    start        begin the game, with 2 to 4 players, if you're the host
    2 C3         on your turn, put patch 2 from the tray on the spot C3
    look         show the quilt again
    say TEXT     talk to the people in your room, up to 10 times in 30 seconds
    key          show your seat's key again (anyone who has it can take the seat)
    back KEY     come back to your game, or learn how it ended
                 (keys don't outlast the server)
    leave        leave your room, and let a robot finish your game
    color on     draw the edges in color, or stop with color off
    help         show this list
    quit         disconnect, and give up your seat
  """

pub const rules = """
  Each patch has four edges, which are red, yellow or blue. It can lie upright (^)
  or turned halfway around (v). Edges that touch must never be the same color.

  On your turn, put a patch from the tray on any empty spot. You don't say which
  way it lies: it stays loose, and may be turned around to suit later patches.
  If no way of turning the loose patches avoids every match, it's refused, and you
  try another move.

  Each patch that your move leaves with only one way to lie is sewn down in your
  thread, and is yours for good. That may be a whole string of them.

     .-r-.              ##R##
     y ^ b  is loose.   Y ^ B  is sewn in the thread #.
     '-b-'              ##B##

  A room's host is the person who has sat there longest. Only the host can seat a
  robot or start the game.

  While two or more people are playing, each turn has a time limit, which you're
  told at the start. If your time runs out, a robot carries on in your thread.

  As a game starts, you're given a key. If you're cut off, your seat is kept:
  connect again, give any name, and type back and the key. If your clock is
  running, 120 seconds away uses up your time. While nobody is connected to a
  game its clock stands still, and it's kept for up to 24 hours. A key works 20
  times, and not after leave or quit. If your game is played to its end, your
  key shows the result instead, until 5,000 more games have finished.
  Anyone with the key can take the seat, and keys don't outlast the server.

  In any 30 seconds, a room accepts 10 messages from one name, and 40 in all.

  The game ends when nothing in the tray fits anywhere. Whoever sewed most wins.

  A tip: nothing is forced until four or more patches close a loop. After that,
  look for a gap between a sewn patch and a string of loose ones.
  """

expect parse_name(" Ann2 ") == "ann2"
expect parse_name(each("", "ann lee", "änn", "a\rb", "thirteenchars")) is none
expect parse("  QUIT ") == :quit
expect parse("new") == :new(6) and parse("new 4") == :new(4) and parse("new  8") == :new(8)
expect parse(each("", "quit now", "sew", "new 3", "new 9", "join", "join -1")) is none
expect parse(each("back", "back a b")) is none and parse("back a1") == :back(none)
expect parse("join 99999999999999999999") is none
expect parse("3 B4") == :play(Move { slot: 2, spot: patch.Spot { column: 1, row: 3 } })
expect parse(each("0 a1", "4 a1", "1 a9", "1", "a1 1", "1 a1 a2")) is none
expect parse(each("say Hi,  Bo", " \tSaY\t Hi,  Bo \t")) == :say("Hi,  Bo")
expect parse(each("say", "say \t ")) == :say("") and parse("say \ra\r") == :say("\ra\r")
expect parse(each("sayhello", "say\rhello", "say: hello", "1 say")) is none
expect Message.of(each("a", "! ~", "x".repeat(200))) is not none
expect Message.of(each("", "x".repeat(201), "é", "a\nb", "\u{0}", "\u{1f}", "\u{7f}")) is none
