// The limit on how much is said in one room, so that talk can't bury a player's prompt.
import ./command { Name }

const window = 30s
const max_from_one_name = 10
const max_in_all = 40

data Said { speaker: Name, at: MonotonicTime }

// Messages go by name and not by seat, so nobody gets a fresh start by leaving and joining again.
pub type TalkLimit { recent: List<Said> = [] }

pub fn TalkLimit.new() -> TalkLimit { TalkLimit {} }

pub spec fn TalkLimit.allows(self, speaker: Name, now: MonotonicTime) -> Bool {
  counted = @recent.filter(said => now - said.at < 30s)
  counted.size < 40 and counted.count(said => said.speaker == speaker) < 10
}

// Counts a message, or returns false if it's one too many.
pub fn TalkLimit.admit(edit self, speaker: Name, now: MonotonicTime) -> Bool {
  claim never panics
  claim result == (old self).allows(speaker, now)
  claim if result {
    @recent == (old @recent).filter(said => now - said.at < 30s) + [Said { speaker, at: now }]
  } else {
    identical(self, old self)
  }

  counted = @recent.filter(said => now - said.at < window)
  if counted.size >= max_in_all { return false }
  if counted.count(said => said.speaker == speaker) >= max_from_one_name { return false }
  @recent = counted + [Said { speaker, at: now }]
  true
}
