// Answers the standard OBD-II requests (SAE J1979) that an ordinary scan tool makes.
import codec
import ./car { Car, is_cleared, looks_the_same }
import ./codes { Status }
import ./diagnostics { Diagnostics }
import ./fuel { Trim }
import ./reading { Reading }
import ./self_tests { SelfTest }
import ./signals { degree }

// At most seven bytes, as on an ISO 9141 line. A response is any number of these.
pub type Message = List<u8>

// A PID is the standard number of a value.
pub type Request =
  | live_value(pid: u8)
  | frozen_value(pid: u8, frame: u8)
  | confirmed_codes
  | clear_codes
  | pending_codes
  | unsupported

// The first byte is the number of a service.
pub fn parse(bytes: [u8]) -> Request {
  // Only service 04, with nothing after it, asks to clear the codes.
  claim (result is :clear_codes) == (bytes is [0x04])

  match bytes {
    [0x01, pid] => :live_value(pid)
    [0x02, pid, frame] => :frozen_value(pid, frame)
    [0x03] => :confirmed_codes
    [0x04] => :clear_codes
    [0x07] => :pending_codes
    else => :unsupported
  }
}

// A request that the computer doesn't support gets no messages.
pub fn respond(edit car: Car, request: Request) -> List<Message> {
  // No request but one to clear the codes changes anything.
  claim if request is :clear_codes { is_cleared(old car, car) } else { identical(car, old car) }

  diagnostics = car.computer.diagnostics
  match request {
    :live_value(pid) => [
      concat([[0x41, pid], live_value(diagnostics, car.reading(), pid) else return []]),
    ]
    :frozen_value(pid, frame) => [
      concat([[0x42, pid, frame], frozen_value(diagnostics, pid, frame) else return []]),
    ]
    :confirmed_codes => code_messages(diagnostics, 0x43, :confirmed)
    :clear_codes => {
      car.clear_codes()
      [[0x44]]
    }
    :pending_codes => code_messages(diagnostics, 0x47, :pending)
    :unsupported => []
  }
}

// Only for its proof, that a scan tool learns of a fault only from the sensors and the computer.
pub fn hides_faults(take a: Car, take b: Car, request: Request) -> Bool {
  proved require looks_the_same(a, b)

  claim result

  respond(edit a, request) == respond(edit b, request)
}

// ## Values

// The PIDs that come from a Reading.
const reading_pids: [u8] = [0x03, 0x04, 0x05, 0x06, 0x07, 0x0c, 0x0d, 0x10, 0x14]

fn value(reading: Reading, pid: u8) -> List<u8>? {
  sensors = reading.sensors
  match pid {
    0x03 => [loop_status(reading), 0]
    0x04 => [u8(sensors.load * 255 / 100)]
    0x05 => [u8(sensors.coolant / degree + 40)]
    0x06 => [trim_byte(reading.short_trim)]
    0x07 => [trim_byte(reading.long_trim)]
    0x0c => copy u16(sensors.rpm * 4).be_bytes()[..]
    0x0d => [u8(sensors.speed)]
    0x10 => copy u16(sensors.airflow).be_bytes()[..]
    0x14 => [u8(sensors.oxygen / 5), trim_byte(reading.short_trim)]
    else => none
  }
}

fn trim_byte(trim: Trim) -> u8 { u8(128 + trim * 128 / 1_000) }

fn loop_status(reading: Reading) -> u8 {
  if not reading.sensors.is_running { return 0 }
  if reading.is_closed_loop { return 2 }
  if fuel.is_sensor_ready(reading.sensors) { 4 } else { 1 }  // Held open, or still cold.
}

// PID 0 has a bit for each of the PIDs from 1 to 32.
fn supported(other_pids: [u8]) -> List<u8> {
  var bits: u32 = 0
  for pid in 1..=32 {
    if reading_pids.has(u8(pid)) or other_pids.has(u8(pid)) { bits |= 1 << (32 - pid) }
  }

  copy bits.be_bytes()[..]
}

fn live_value(diagnostics: Diagnostics, now: Reading, pid: u8) -> List<u8>? {
  match pid {
    0x00 => supported([0x01, 0x13, 0x1c])
    0x01 => readiness(diagnostics, now)
    0x13 => [0x01]  // There's one oxygen sensor.
    0x1c => [0x01]  // The standard is OBD-II.
    else => value(now, pid)
  }
}

// The lamp, the number of confirmed codes, and for each kind of self-test a bit that says that it
// exists and a bit that says that it has not yet run.
fn readiness(diagnostics: Diagnostics, now: Reading) -> List<u8> {
  var continuous: u8 = 0x03, occasional: u8 = 0
  for test in SelfTest.all {
    if diagnostics.monitor(test).latest is not none { continue }
    match test.method {
      :misfire(_) => continuous |= 0x10
      :fuel_trim => continuous |= 0x20
      :sensor_response => occasional |= 0x20
    }
  }

  lamp: u8 = if now.is_lamp_on { 0x80 } else { 0 }
  [lamp | u8(tests_with(diagnostics, :confirmed).size), continuous, 0x20, occasional]
}

// ## Codes

// There's a freeze frame for each pending or confirmed code, and the oldest is number 0.
fn frozen_value(diagnostics: Diagnostics, pid: u8, frame: u8) -> List<u8>? {
  frames = SelfTest.all.filter_map(test => {
    record = diagnostics.record(test)
    if record.is_open() { (test, (try record.code).first_seen) } else { none }
  })

  if pid == 0x00 { return supported([0x02]) }
  (test, reading) = frames.sorted_by(((_, seen)) => seen.ticks).get(frame) else {
    return if pid == 0x02 { [0, 0] } else { none }
  }

  if pid == 0x02 { code_bytes(test) } else { value(reading, pid) }
}

fn tests_with(diagnostics: Diagnostics, status: Status) -> List<SelfTest> {
  SelfTest.all.filter(test => diagnostics.record(test).code?.status == status)
}

// A powertrain code's four digits are sent as if they were hexadecimal.
fn code_bytes(test: SelfTest) -> List<u8> {
  codec.from_hex(test.code.trim_prefix("P")) else panic("a code is P and four digits")
}

// Each message has room for three codes, and is filled out with zeros.
fn code_messages(diagnostics: Diagnostics, header: u8, status: Status) -> List<Message> {
  tests = tests_with(diagnostics, status)
  if tests.is_empty() { return [code_message(header, [])] }
  tests.chunks(3).map(three => code_message(header, three))
}

fn code_message(header: u8, tests: [SelfTest]) -> Message {
  var message: Message = [header]
  for test in tests { message.extend(code_bytes(test)) }
  message.grow_to(7, 0)
  message
}
