// The server's words that several scenes expect. They're spelled out here, and not taken from the
// program, so that a change to them fails a test.

// ## Names and connections

pub const not_a_name = "A name is 1 to 12 letters or digits. What else can I call you?\n"
pub const no_more_tries = "A name is 1 to 12 letters or digits. Goodbye.\n"
pub const reserved_name = "That word can't be a name. What else can I call you?\n"
pub const not_understood = "I don't understand that. Type help for the commands.\n"
pub const line_too_long = "That line is too long. Goodbye.\n"
pub const silent_too_long = "You've been silent for too long. Goodbye.\n"
pub const shutting_down = "The server is shutting down. Goodbye.\n"

// ## Rooms

pub const no_room = "You aren't in a room. Type new, or rooms.\n"
pub const no_room_1 = "There's no room 1.\n"
pub const already_in_room_1 = "You're already in room 1. Type leave first.\n"
pub const room_is_full = "That room is full.\n"
pub const already_started = "That room's game has already started.\n"
pub const you_left = "You've left the room.\n"
pub const bob_takes_over = "ann leaves.\nbob is now the host.\n"

// ## Turns

pub const not_your_turn = "It isn't your turn.\n"
pub const one_minute_left = "One minute left.\n"
pub const out_of_time = "You ran out of time, and a robot carries on in your thread.\n"
pub const ann_ran_out = "ann ran out of time, and a robot carries on in their thread.\n"
pub const ann_left_game = "ann leaves, and a robot carries on in their thread.\n"
pub const bob_left_game = "bob leaves, and a robot carries on in their thread.\n"

// ## Keys

pub const no_key = "You have no key.\n"
pub const no_such_key = "No seat has that key.\n"
pub const ann_is_away = "ann is away, and their seat is kept.\n"
pub const welcome_back = "Welcome back to room 1.\n"
pub const taken_up = "Your seat has been taken up on another connection.\n"
pub const last_use = "That was your key's last use. If you're cut off again, you can't come back.\n"

pub fn key_line(key: Str) -> Text {
  "Your key is {key}. If you're cut off, connect again and type back {key}.\n"
}

// ## Talk

pub const no_message = "Type say and then your message.\n"

pub const bad_message =
  "A message is at most 200 plain letters, digits, spaces and punctuation marks.\n"

pub const too_much_talk = "Too much talk. Wait a little.\n"
