// Tries the built server, for what a simulation can't show: real sockets, and a class of students
// who all ask for the most work that they can.
import exec
import net
import settings
import unix

const students = 100
const bays = 40

fn read_until(client: net.Conn, end: Str) -> Text {
  var reply = ""
  while not reply.ends_with(end) {
    reply.add((client.next() else panic("the server hung up")).utf8_lossy())
    if reply.contains("ERR") { panic("a command was refused") }
  }

  reply
}

fn ask(client: net.Conn, line: Str) -> Text {
  client.add("{line}\n".bytes)
  read_until(client, "OK\n")
}

fn start_server(program: Str, arguments: [Text]) -> exec.Child {
  instructors = exec.EnvVar { name: "INSTRUCTORS", value: "pat:an-instructors-token" }
  start = exec.Start { output: :pipe, error: :inherit, settings: [instructors] }
  :started(server) =
    exec.start(exec.any_program(program, arguments), start) else panic("the server didn't start")
  server
}

// Returns the lines that the server prints as it opens this many ports.
fn wait_for_ports(server: exec.Child, count: Int) -> Text {
  output = Exec.stream(server, :output) else panic("the server has no output")
  var printed = ""
  while printed.count("\n") < count {
    printed.add((output.next() else panic("the server didn't start")).utf8_lossy())
  }

  printed
}

fn stop_server(server: exec.Child) {
  // On Windows, :term is a kill.
  stopping_since = Clock.monotonic()
  stopped = exec.stop(server, :term, 10s)
  if stopped is not :exited(0) and Process.system() is not :windows {
    panic("the server didn't stop cleanly")
  }

  // Waiting for the scan tool's line feed would take 3.5 s.
  if Clock.monotonic() - stopping_since > 3s { panic("the server waited for an idle client") }
}

// The students' waits have pushed out the driver's two commands, and each began after the last.
fn check_history(reply: Str) {
  lines = reply.lines()
  if lines.size != students + 2 or lines[0] != "earlier=2" { panic("the history isn't full") }
  times = lines[1..=students].map(line => {
    line.strip_prefix("time=")?.strip_suffix("s WAIT 600")?.replace(".", "").to_int()
      else panic("a line of the history is wrong")
  })

  for index in 1..times.size {
    if times[index] - times[index - 1] < 6_000 { panic("the history is out of order") }
  }
}

fn try_one_bay(program: Str, port: net.Port) {
  server =
    start_server(program, ["--listen", "127.0.0.1:{port}", "--scan-tools", "127.0.0.1:{port + 1}"])
  _ = wait_for_ports(server, 2)

  driver = net.connect("127.0.0.1", port)
  for line in ["START", "DRIVE 80"] { _ = ask(driver, line) }

  var clients = List<net.Conn>()
  for _ in 0..students { clients.push(net.connect("127.0.0.1", port)) }
  for client in clients { client.add("WAIT 600\n".bytes) }
  for client in clients { _ = read_until(client, "OK\n") }
  if not ask(driver, "LIVE").contains("speed=80km/h") { panic("the car isn't cruising") }

  for client in clients { client.add("HISTORY\n".bytes) }
  for client in clients { check_history(read_until(client, "OK\n")) }

  tool = net.connect("127.0.0.1", port + 1)
  tool.add("010D\r\n".bytes)
  if read_until(tool, ">") != "010D\r41 0D 50\r\r>" { panic("the scan tool got the wrong speed") }

  stop_server(server)
}

fn port_after(printed: Str, prefix: Str) -> net.Port {
  number = printed.lines().filter_map(line => line.strip_prefix("{prefix} on 127.0.0.1:")).first()
  net.Port.of(number?.to_int() else panic("a port wasn't announced")) else panic("that's no port")
}

// Fills every bay's history with the longest answers, each of which is erased by one order for all.
fn check_reopening(instructor: net.Conn, teams: [net.Conn]) {
  answer = "ANSWER air_leak lazy_sensor misfire_1 misfire_2 misfire_3 misfire_4"
  _ = ask(instructor, "REOPEN{" 1".repeat(509)}")  // This is as long as a line can be.
  for _ in 0..60 {
    for team in teams { _ = ask(team, answer) }
    _ = ask(instructor, "REOPEN all")
  }

  history = ask(instructor, "HISTORY")
  if history.count("s {answer}\n") != 50 or history.count("s REOPEN\n") != 50 {
    panic("the instructor's history doesn't have the answers")
  }

  if ask(instructor, "BAYS").contains("answer=") { panic("a bay wasn't reopened") }
  if ask(teams[1], "HISTORY").contains("ANSWER") { panic("a student was shown an answer") }
}

// The server gets only 1,024 files, as on some machines, which its 41 ports have to share.
fn try_most_bays(program: Str) {
  options = "--bays {bays} --listen 127.0.0.1:0 --scan-tools 127.0.0.1:0"
  server = start_server("sh", ["-c", "ulimit -n 1024 && exec \"$0\" {options}", program])
  printed = wait_for_ports(server, bays + 1)
  port = port_after(printed, "listening")

  var clients = List<net.Conn>()
  for _ in 0..students { clients.push(net.connect("127.0.0.1", port)) }
  for index, client in clients { _ = ask(client, "BAY {index % bays + 1}") }
  for index, client in clients[..bays] {
    for line in ["START", "DRIVE {index + 1}"] { _ = ask(client, line) }
  }

  for client in clients { client.add("WAIT 600\n".bytes) }
  for client in clients { _ = read_until(client, "OK\n") }

  var tools = List<net.Conn>()
  for bay in 1..=bays {
    tool = net.connect("127.0.0.1", port_after(printed, "listening for scan tools in bay {bay}"))
    tool.add("010D\r\n".bytes)
    if read_until(tool, ">") != "010D\r41 0D {bay.hex(2).upper_ascii()}\r\r>" {
      panic("a scan tool got the wrong bay's speed")
    }

    tools.push(tool)
  }

  // The last three lines are as long as a line can be.
  instructor = clients[0]
  for line in [
    "INSTRUCTOR an-instructors-token",
    "RESET 40{" 1".repeat(508)}",
    "PLANT air_leak{" 1".repeat(505)}",
    "ANSWER{" air_leak".repeat(113)} ",
  ] {
    _ = ask(instructor, line)
  }

  listed = ask(instructor, "BAYS")
  if listed.count("bay=") != bays
      or not listed.starts_with("bay=1 faults=air_leak codes=none answer=air_leak mark=right\n") {
    panic("the bays aren't listed as they should be")
  }

  check_reopening(instructor, clients[..bays])
  stop_server(server)
}

fn main() {
  program = Env.get("PROGRAM") else panic("PROGRAM isn't set")
  try_one_bay(program, settings.port("PORT") else panic("PORT isn't set"))
  if Process.system() is not :windows { try_most_bays(program) }
}
