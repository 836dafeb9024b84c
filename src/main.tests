// A scene runs the real main on a simulated network and clock, so a wait takes no time and a race
// can be repeated. Those here are about starting and stopping the server. The rest are in scenes/,
// with a file for each subject.
import server/scenarios { checkpoint, run_command, send_sigterm }
import ./scenes/players { enter, receive }
import ./scenes/replies { shutting_down }

with scenarios

// Without `turn_seconds`, the server has its own default limit.
pub fn with_server(seed: Int = 1, turn_seconds: Int? = none, scenario: fn()) {
  var settings: List<Text> = ["--listen", "127.0.0.1:8090", "--seed", "{seed}"]
  if turn_seconds is some(limit) { settings.append(["--turn-seconds", "{limit}"]) }
  scenarios.run(main, settings: settings.map(word => word[..]), scenario)
}

test "a turn's limit is 1 to 3600 seconds" {
  scenarios.run(main, autostart: false, () => {
    limit = each("0", "3601", "-5", "1.5", "5s", "ten", "''")
    expect run_command("--listen 127.0.0.1:8090 --turn-seconds {limit}").exit_code == 2
  })
}

test "a shutdown says goodbye, and doesn't wait for an idle player" {
  with_server(() => {
    enter("ann")
    since = checkpoint()
    send_sigterm()
    expect since.exit_codes() == [0]
    expect checkpoint().at - since.at < 1000
    expect receive("ann") == shutting_down
  })
}
