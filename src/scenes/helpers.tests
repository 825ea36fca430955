// What the scenes in this folder share. A scene is a test that runs the real main on a simulated
// network and clock. Connections have names: pat is the instructor, and ann and bob are students.
import net
import server/scenarios { checkpoint, connect_to, write_bytes }
import /src/engine { Fault }
import /src/main

// ## Starting the server

pub const token = "an-Instructors-token"

// Every test starts the server here. It may exit at once, so `scenario` is given the moment before
// it started, to see what it has done since.
pub fn start_server(
  flags: [Str] = [],
  instructors: Str = "pat:{token}",
  scenario: fn(scenarios.Checkpoint),
) {
  setting = "INSTRUCTORS={instructors}"
  settings: List<Str> = [setting, "--listen", "127.0.0.1:8090"]
  scenarios.run(main.main, autostart: false, settings: settings + flags, () => {
    since = checkpoint()
    scenarios.start([])
    scenario(since)
  })
}

// Time is stepped, so that the readings are exact.
pub fn with_server(flags: [Str] = [], scenario: fn()) {
  start_server(["--stepped"] + flags, _ => scenario())
}

// The connection named tool is a scan tool, which still has its echo on.
pub fn with_scan_tool(flags: [Str] = [], scenario: concurrent fn()) {
  with_server(["--scan-tools", "127.0.0.1:35000"] + flags, () => {
    connect_to("tool", 35000)
    scenario()
  })
}

pub fn with_confirmed_leak(scenario: concurrent fn()) {
  with_scan_tool(() => {
    run("pat", ["INSTRUCTOR {token}", "PLANT air_leak"])
    run("ann", two_idle_trips)
    connect_tool("tool")
    scenario()
  })
}

// The instructor, pat, has signed in, and nobody is in a bay. Bay 1's scan tool is tool-1, and so
// on.
pub fn with_three_bays(flags: [Str] = [], scenario: concurrent fn()) {
  with_server(["--bays", "3", "--scan-tools", "127.0.0.1:35000"] + flags, () => {
    run("pat", ["INSTRUCTOR {token}"])
    for bay in 1..=3 { connect_tool("tool-{bay}", bay) }
    scenario()
  })
}

// ## Sending lines

// Sends bytes on the named connection, which stays open, and returns all that comes back.
pub fn send(connection: Str, bytes: [u8]) -> Text {
  write_bytes(connection, bytes, 1s).bytes().utf8_lossy()
}

// Sends a line to the text port, and returns the reply.
pub fn ask(connection: Str, line: Str) -> Text { send(connection, "{line}\n") }

// Sends commands that all have to be accepted.
pub fn run(connection: Str, lines: [Str]) {
  for line in lines { expect ask(connection, line) == "OK\n" }
}

// Sends a line from a scan tool, and returns the reply, with any echo. A prompt has to follow it.
pub fn scan(tool: Str, line: Str) -> Text {
  reply = write_bytes(tool, "{line}\r", 1s)
  expect not reply.is_closed()
  reply.bytes().utf8_lossy().strip_suffix("\r\r>") else panic("there's no prompt")
}

// Opens a new connection to a bay's port for scan tools, and turns its echo off.
pub fn connect_tool(tool: Str, bay: Int = 1) {
  connect_to(tool, net.Port.of(35000 + bay - 1) else panic("there's no such bay"))
  expect scan(tool, "ATE0") == "ATE0\rOK"
}

pub type AdapterReset = atz | atws | atd

// ## Refusals

pub const usage = "ERR usage: the arguments are wrong; send HELP\n"
pub const forbidden = "ERR forbidden: only the instructor may do that\n"
pub const no_bay = "ERR no_bay: this connection isn't in a bay; send BAY and a number\n"
pub const answered = "ERR answered: this bay has already handed in its answer\n"
pub const no_connection = "UNABLE TO CONNECT"

// ## Cars and their codes

// The fuel test finishes on each of these trips, so they confirm an air leak.
pub const two_idle_trips: [Str] = ["START", "WAIT 180", "STOP", "START", "WAIT 30", "STOP"]

// A scan tool's replies to 03, with P0171 confirmed and with no code confirmed.
pub const leak_code = "43 01 71 00 00 00 00"
pub const no_codes = "43 00 00 00 00 00 00"

pub fn is_leak_confirmed() -> Bool { ask("ann", "CODES").starts_with("P0171 status=confirmed ") }

pub fn has_new_car(student: Str) -> Bool {
  live = ask(student, "LIVE")
  live.starts_with("time=0.0s speed=0km/h rpm=0 load=0% coolant=20.0C ")
    and live.ends_with(" lamp=off actuator=none\nOK\n")
}

pub fn student_view() -> List<Text> { ["LIVE", "TESTS", "CODES"].map(line => ask("ann", line)) }

// The lines of HISTORY, without the OK.
pub fn history_of(connection: Str) -> List<Text> {
  lines = ask(connection, "HISTORY").strip_suffix("OK\n") else panic("HISTORY was refused")
  lines.lines().map(line => copy line)
}

// ## Bays and their answers

// This bay's line of BAYS.
pub fn bay_line(bay: Int) -> Text { ask("pat", "BAYS").lines()[bay - 1] }

pub type Guess = List<Fault> where it.size <= 2

pub fn hand_in(connection: Str, guess: Guess) -> Text {
  words = if guess.is_empty() { "none" } else { guess.map(fault => fault.name).join(" ") }
  ask(connection, "ANSWER {words}")
}

// The faults as BAYS should list them.
pub fn in_order(faults: [Fault]) -> Text {
  if faults.is_empty() { return "none" }
  Fault.all.filter(fault => faults.has(fault)).map(fault => fault.name).join(",")
}
