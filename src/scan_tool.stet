// Handles one connection from a scan tool, by playing the ELM327 Wi-Fi adapter that most of them
// expect, plugged into a car that speaks ISO 9141-2.
import codec
import net
import tasks
import server/listener
import ./idle
import ./obd { Message }
import ./workshop { BayNumber, Workshop }

const max_line_size = 256
const padding = ascii_set("\t\n\u{0}")  // Terminals send the last two after a carriage return.
const blank = ascii_set(" \t\n\u{0}")   // Spaces are ignored too, but they're echoed.
const identity = "ELM327 v1.5"
const message_header: [u8] = [0x48, 0x6b, 0x10]  // A reply to the tester, from the engine computer.

// The bus that the tool has told the adapter to use. Another bus is named by one character.
type Bus = automatic | this_car | other(Char)

// What a line asks of the adapter.
type Command =
  | setting(Text)  // What follows AT.
  | request(obd.Request)
  | unknown  // It gets a question mark, and keeps the connection.

type Adapter {
  echoes: Bool = true,
  adds_linefeeds: Bool = false,
  adds_spaces: Bool = true,
  shows_headers: Bool = false,
  bus: Bus = :automatic,
  repeatable: Command? = none,  // What a blank line would repeat.
}
  claim @repeatable is not some(:request(:clear_codes))

pub fn handle_connection(edit connection: listener.Connection, bay: BayNumber) {
  claim never uses Workshop except [Adapter.ask_car]

  // A tool reaches just its port's bay.
  claim never uses Workshop except [workshop.change_bay]
  claim before workshop.change_bay(number, _) { number == bay }

  var adapter = Adapter {}
  loop {
    blanks = idle.read_blanks(edit connection, blank, max_line_size)
    rest = connection.read_until('\r', max_line_size - blanks.size)
    line = (blanks + rest).filter(byte => not padding.has(byte))
    if adapter.echoes { connection.send(concat([line, adapter.line_end()])) }

    // The client may be speaking another protocol, so its later lines mustn't run as commands.
    lines = adapter.respond(bay, line.utf8_lossy()) else return connection.send("?\r")
    end = adapter.line_end()
    connection.send("{lines.join(end)}{end}{end}>")
  }
}

// An adapter has no message for the end of a connection.
pub fn send_goodbye(_socket: net.Conn, _reason: listener.EndReason) {}

fn Adapter.line_end(self) -> Text {
  if @adds_linefeeds { "\r\n" } else { "\r" }
}

// ## Commands

// Returns none if the line isn't meant for an adapter at all.
fn Adapter.respond(edit self, bay: BayNumber, line: Str) -> List<Text>? {
  // No line gets around the setting, even by changing it.
  claim if old @bus is :other(_) { Adapter.ask_car never called }

  // Whatever came before, only a line that itself says 04, with at most a count, clears the codes.
  claim before Adapter.ask_car(_, _, request) {
    digits = line.replace(" ", "").upper_ascii()
    if request is :clear_codes { digits.starts_with("04") and digits.size <= 3 }
  }

  typed = line.replace(" ", "").upper_ascii()
  command = if typed.is_empty() { @repeatable else :unknown } else { try parse_command(typed) }
  @repeatable = if may_repeat(command) { command } else { none }
  match command {
    :setting(setting) => [@configure(setting)]
    :request(_) if @bus is :other(_) => ["UNABLE TO CONNECT"]
    :request(request) => @message_lines(@ask_car(bay, request))
    :unknown => ["?"]
  }
}

// If a bare Enter repeated a request to clear, it would erase the codes that were stored since.
fn may_repeat(command: Command) -> Bool { command is not :request(:clear_codes) }

fn Adapter.ask_car(self, number: BayNumber, request: obd.Request) -> List<Message> {
  // A tool that's set to another bus reads nothing from the car, and changes nothing in it.
  proved require @bus is :automatic | :this_car

  workshop.change_bay(number, bay => bay.serve_scan_tool(request))
}

// `typed` is a line that isn't blank, in upper case and without its spaces.
fn parse_command(typed: Str) -> Command? {
  claim if result is some(:request(:clear_codes)) { typed.starts_with("04") and typed.size <= 3 }

  if typed.strip_prefix("AT") is some(setting) { return :setting(setting) }
  if is_for_other_make(typed) or is_probe(typed) or is_lone_digit(typed) { return :unknown }
  :request(obd.parse(try request_bytes(typed)))
}

fn is_for_other_make(typed: Str) -> Bool { typed.starts_with("ST") or typed.starts_with("VT") }

// Some tools begin with a line of DELs, to get a prompt without repeating a command.
fn is_probe(typed: Str) -> Bool { typed.bytes.all(byte => byte == 0x7f) }

fn is_lone_digit(typed: Str) -> Bool { typed.size == 1 and is_hex(typed) }

// An odd digit at the end says how many messages to wait for, and here there's no waiting.
fn request_bytes(digits: Str) -> List<u8>? {
  if not is_hex(digits) { return none }
  codec.from_hex(digits.first_bytes(digits.size - digits.size % 2))
}

fn is_hex(text: Str) -> Bool { text.bytes.all(byte => byte.to_digit(16) is not none) }

// ## Settings

// Settings for the bus's timing and addresses, which make no difference here.
fn is_ignored_setting(setting: Str) -> Bool {
  if setting.strip_prefix("ST") is some(time) { return is_hex(time) and time.size is 1 | 2 }
  if setting.strip_prefix("SH") is some(header) {
    return is_hex(header) and header.size is 3 | 6 | 8
  }

  setting is "AT0" | "AT1" | "AT2" | "M0" | "M1" | "CAF0" | "CAF1" | "PC" | "AL"
}

fn Adapter.configure(edit self, setting: Str) -> Text {
  if (setting.strip_prefix("SP") else setting.strip_prefix("TP")) is some(argument) {
    @bus = parse_bus(argument) else return "?"
    return "OK"
  }

  match setting {
    "Z" | "WS" => {
      self = Adapter {}
      return identity
    }
    "I" => return identity
    "@1" => return "Teaching Engine Computer"
    "DP" => return @bus.description()
    "DPN" => return @bus.number()
    "RV" => return "12.6V"
    "D" => self = Adapter {}
    "E0" | "E1" => @echoes = setting == "E1"
    "L0" | "L1" => @adds_linefeeds = setting == "L1"
    "S0" | "S1" => @adds_spaces = setting == "S1"
    "H0" | "H1" => @shows_headers = setting == "H1"
    else => if not is_ignored_setting(setting) { return "?" }
  }

  "OK"
}

// An A beside a bus says to try that one first, and the search always ends at this car's.
fn parse_bus(argument: Str) -> Bus? {
  match argument.bytes {
    ['0'] | ['0', '0'] | ['A', '0'] | ['0', 'A'] => :automatic
    ['A', bus] if is_bus(bus) => :automatic
    [bus, 'A'] if is_bus(bus) => :automatic
    ['3'] => :this_car
    [bus] if is_bus(bus) => :other(Char(bus))
    else => none
  }
}

fn is_bus(byte: u8) -> Bool { byte is '1'..='9' | 'A'..='C' }

fn Bus.number(self) -> Text {
  match self {
    :automatic => "A3"
    :this_car => "3"
    :other(number) => "{number}"
  }
}

fn Bus.description(self) -> Text {
  match self {
    :automatic => "AUTO, ISO 9141-2"
    :this_car => "ISO 9141-2"
    :other(number) => "PROTOCOL {number}"
  }
}

// ## The car's messages

fn Adapter.message_lines(self, messages: [Message]) -> List<Text> {
  if messages.is_empty() { ["NO DATA"] } else { messages.map(message => @show(message)) }
}

fn Adapter.show(self, message: Message) -> Text {
  bytes = if @shows_headers { framed(message) } else { message }
  bytes.map(byte => byte.hex(2).upper_ascii()).join(if @adds_spaces { " " } else { "" })
}

// The message as it would be on the wire, between its header and its checksum.
fn framed(message: Message) -> List<u8> {
  bytes = concat([message_header, message])
  var checksum: u8 = 0
  for byte in bytes { checksum = checksum +% byte }
  bytes + [checksum]
}
