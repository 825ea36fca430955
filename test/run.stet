// Tries the built server, for what a simulation can't show: real sockets, and a class of students
// who all ask for the most work that they can.
import exec
import net
import settings
import unix

const students = 100

fn read_until(client: net.Conn, end: Str) -> Text {
  var reply = ""
  while not reply.ends_with(end) {
    reply.add((client.next() else panic("the server hung up")).utf8_lossy())
    if reply.contains("ERR") { panic("a command was refused") }
  }

  reply
}

fn ask(client: net.Conn, line: Str) -> Text {
  client.add("{line}\n".bytes)
  read_until(client, "OK\n")
}

fn main() {
  program = Env.get("PROGRAM") else panic("PROGRAM isn't set")
  port = settings.port("PORT") else panic("PORT isn't set")
  command = exec.any_program(program, [
    "--listen",
    "127.0.0.1:{port}",
    "--scan-tools",
    "127.0.0.1:{port + 1}",
  ])
  instructors = exec.EnvVar { name: "INSTRUCTORS", value: "pat:an-instructors-token" }
  start = exec.Start { output: :pipe, error: :inherit, settings: [instructors] }
  :started(server) = exec.start(command, start) else panic("the server didn't start")
  output = Exec.stream(server, :output) else panic("the server has no output")
  var printed = ""
  while printed.count("listening") < 2 {
    printed.add((output.next() else panic("the server didn't start")).utf8_lossy())
  }

  driver = net.connect("127.0.0.1", port)
  for line in ["START", "DRIVE 80"] { _ = ask(driver, line) }

  var clients = List<net.Conn>()
  for _ in 0..students { clients.push(net.connect("127.0.0.1", port)) }
  for client in clients { client.add("WAIT 600\n".bytes) }
  for client in clients { _ = read_until(client, "OK\n") }
  if not ask(driver, "LIVE").contains("speed=80km/h") { panic("the car isn't cruising") }

  tool = net.connect("127.0.0.1", port + 1)
  tool.add("010D\r\n".bytes)
  if read_until(tool, ">") != "010D\r41 0D 50\r\r>" { panic("the scan tool got the wrong speed") }

  // On Windows, :term is a kill.
  stopping_since = Clock.monotonic()
  stopped = exec.stop(server, :term, 10s)
  if stopped is not :exited(0) and Process.system() is not :windows {
    panic("the server didn't stop cleanly")
  }

  // Waiting for the scan tool's line feed would take 3.5 s.
  if Clock.monotonic() - stopping_since > 3s { panic("the server waited for an idle client") }
}
