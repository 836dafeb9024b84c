// Passing on what a player says to their room.
part of hall

fn talk_line(speaker: Name, text: Str) -> Text {
  claim result.bytes == speaker.bytes + " says: ".bytes + text.bytes

  "{speaker} says: {text}"
}

fn Hall.say(edit self, edit tx: Tx, name: Name, text: Str, now: MonotonicTime) {
  proved require @players.has(name)
  claim never panics
  claim @only_counts_talk(old self)
  claim succeeds == (old self).may_say(name, text, now)
  claim if succeeds { @has_said(old self, name, text) } else { identical(@players, old @players) }

  // Nothing that I say ends anyone else's connection, or brings that any nearer.
  claim every other: Name {
    if other != name and (old @players).get(other)?.outbox is some(before) {
      @players.get(other)?.outbox is some(after)
        and after.is_last == before.is_last
        and after.text.size - after.talk_size == before.text.size - before.talk_size
    }
  }

  id = @room_of(name)
  if text.is_empty() { fail Complaint { text: "Type say and then your message." } }
  message = Message.of(text) else fail Complaint {
    text: "A message is at most {command.max_message_size} plain letters, digits, spaces and punctuation marks.",
  }

  @rooms.at_to_edit(id).count_message(name, now)
  spec counted = self
  line = talk_line(name, message)
  people = @rooms.at(id).people()
  for at, each in people {
    invariant @has_same_seating(counted)
    invariant every other: Name {
      if other != name and (old @players).get(other) is some(before) {
        @players.get(other) is some(after)
          and if people[..at].has(other) {
            after.has_heard(before, line)
          } else {
            identical(after, before)
          }
      }
    }

    if each == name { @tell(edit tx, name, line) } else { @pass_on_talk(edit tx, each, line) }
  }
}
