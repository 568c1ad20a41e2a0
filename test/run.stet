// Runs the built server, for what a simulation can't show: real sockets, threads, speed and memory.
// It starts in an empty folder, with the program's path in PROGRAM and a free port in PORT.
import exec
import net
import settings

const plan = `{"type":"plan","battery_seconds":[250,250,250,250],"site":{`
  + `"outline":[{"x":0,"y":0},{"x":40000,"y":0},{"x":40000,"y":10000},{"x":0,"y":10000}],`
  + `"obstacles":[],"launch":{"x":0,"y":0},"wind":{"to_east_cm_s":0,"to_north_cm_s":0},`
  + `"picture_width_cm":2000}}`

fn main() {
  program = Env.get("PROGRAM") else panic("PROGRAM isn't set")
  port = settings.port("PORT") else panic("PORT isn't set")
  command = exec.any_program(program, ["--listen", "127.0.0.1:{port}"])
  :started(server) = exec.start(command, exec.Start { output: :pipe, error: :inherit })
    else panic("the server didn't start")
  if Exec.stream(server, :output)?.next() is none { panic("the server didn't start") }

  client = net.connect("127.0.0.1", port)
  client.add("{plan}\n".bytes)
  if not (client.next() else []).starts_with(`{"type":"survey"`) { panic("no survey was opened") }

  if exec.stop(server, :term, 10s) is not :exited(0) { panic("the server didn't stop cleanly") }
}
