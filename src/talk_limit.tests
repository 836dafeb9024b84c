const names: List<Name> = ["ann", "bob", "cy", "di", "ed", "flo"]

type Speaker = Int where 0 <= it < 6
type Repeats = Int where 1 <= it <= 12

table Pause    | length: Duration {
  no_time      | 0s
  instant      | 1us
  third        | 10s
  nearly_whole | 30s - 1us
}

test "a message is refused exactly when it would be too many in some 30 seconds" (
  bursts: List<(Speaker, Repeats, Pause)>,
) {
  var limit = TalkLimit(), now = Clock.monotonic(), accepted = List<(Speaker, MonotonicTime)>()

  // Most runs would never come near 40 without a start.
  start: List<(Speaker, Repeats, Pause)> = [(0, 9, :instant), (1, 9, :no_time), (2, 9, :third)]
  for (speaker, repeats, pause) in start + bursts {
    for _ in 0..repeats {
      counted = accepted.filter(((_, at)) => now < at + 30s)
      is_allowed = counted.size < 40 and counted.count(((each, _)) => each == speaker) < 10
      expect limit.admit(names[speaker], now) == is_allowed
      if is_allowed { accepted.push((speaker, now)) }
    }

    now += pause.length
  }

  expect limit.recent.size <= 40
}
