// Runs the built server on real sockets.
import exec
import net
import settings
import server/listener

fn read_until(edit client: listener.Connection, wanted: Str) {
  while not client.read_line(1000).starts_with(wanted) {}
}

fn main() {
  program = Env.get("PROGRAM") else panic("PROGRAM isn't set")
  port = settings.port("PORT") else panic("PORT isn't set")
  command = exec.any_program(program, ["--listen", "127.0.0.1:{port}"])
  :started(server) = exec.start(command, exec.Start { output: :pipe, error: :inherit })
    else panic("the server didn't start")
  if Exec.stream(server, :output)?.next() is none { panic("the server didn't start") }

  socket = net.connect("127.0.0.1", port)
  var client = listener.wrap_outgoing(socket.id(), 30s)
  client.send("ann\nquit\n")
  read_until(edit client, "Hello, ann.")
  read_until(edit client, "Goodbye.")

  if exec.stop(server, :term, 10s) is not :exited(0) { panic("the server didn't stop cleanly") }
}
