// A scene runs the real main on a simulated network and clock, so a wait takes no time and a race
// can be repeated. Those here are about running the server. The rest are in scenes/, with a file
// for each subject.
import server/scenarios { checkpoint, run_command, send_sigterm }
import ./scenes/players { enter, receive, send }
import ./scenes/replies { shutting_down }

with scenarios

// Without `turn_seconds`, the server has its own default limit.
pub fn with_server(seed: Int = 1, turn_seconds: Int? = none, scenario: fn()) {
  var settings: List<Text> = ["--listen", "127.0.0.1:8090", "--seed", "{seed}"]
  if turn_seconds is some(limit) { settings.append(["--turn-seconds", "{limit}"]) }
  scenarios.run(main, settings: settings.map(word => word[..]), scenario)
}

test "README.md's example runs as shown" {
  with_server(() => {
    news = send("ann", "ann\nnew 4\nrobot\nstart\n1 b2\n1 b3\n1 c2")
    shown = """
      robot 1 puts patch 2 at B1, and sews 4 patches.
        C1 is sewn turned. If upright:
          C1 would show red to C2, so C2 would have to be turned.
          C2 would show blue to B2, so B2 would have to be turned.
          B2 would show red to B1, so B1 would have to be turned.
          B1 would match the yellow edge of C1 itself.
        D1 is sewn turned. If upright, it would match the yellow edge of sewn C1.
        C2 is sewn upright. If turned, it would match the yellow edge of sewn C1.
        B1 is sewn turned. If upright, it would match the red edge of sewn C1.

           A      B      C      D
                %%R%%  %%R%%  %%R%%
       1   .    R v Y  R v Y  R v Y
                %%B%%  %%Y%%  %%B%%
                .-y-.  %%R%%
       2   .    r ^ b  Y ^ B    .
                '-r-'  %%Y%%
                .-y-.
       3   .    b ^ y    .      .
                '-b-'
      """
    expect news.contains(shown)
  })
}

test "a turn's limit is 1 to 3600 seconds" {
  scenarios.run(main, autostart: false, () => {
    limit = each("0", "3601", "-5", "1.5", "5s", "ten", "''")
    expect run_command("--listen 127.0.0.1:8090 --turn-seconds {limit}").exit_code == 2
  })
}

test "a shutdown says goodbye, and doesn't wait for an idle player" {
  with_server(() => {
    enter("ann")
    since = checkpoint()
    send_sigterm()
    expect since.exit_codes() == [0]
    expect checkpoint().at - since.at < 1000
    expect receive("ann") == shutting_down
  })
}
