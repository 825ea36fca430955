// What a scan tool is told of the car, and which of its lines clear the codes.
import server/scenarios { write_bytes }
import ./helpers {
  ask, connect_tool, history_of, no_codes, no_connection, run, scan, send, token, with_scan_tool,
  with_three_bays,
}

// ## Reading and clearing

test "a scan tool sets up its adapter, and reads the car that a student drives" with scenarios {
  with_scan_tool(() => {
    expect scan("tool", "ATZ") == "ATZ\rELM327 v1.5"
    expect scan("tool", "at e0") == "at e0\rOK"
    expect scan("tool", "ATSP0") == "OK" and scan("tool", "ATDPN") == "A3"
    for line in ["ATXYZ", "STI", "1"] { expect scan("tool", line) == "?" }
    expect scan("tool", "0902") == "NO DATA"

    expect scan("tool", "01 0d") == "41 0D 00"
    run("ann", ["START", "DRIVE 80", "WAIT 10"])
    expect scan("tool", "\n") == "41 0D 50"

    for line in ["ATH1", "ATS0"] { expect scan("tool", line) == "OK" }
    expect send("tool", "ATL1\r") == "OK\r\n\r\n>"
    expect send("tool", "010D1\r") == "486B10410D5061\r\n\r\n>"
  })
}

test "a scan tool reads the adapter's name, and the values of a car at rest" with scenarios {
  with_scan_tool(() => {
    connect_tool("tool")
    expect scan("tool", "AT@1") == "Teaching Engine Computer"
    expect scan("tool", "VTI") == "?"
    expect ["0113", "011C", "0106", "0107", "0103"].map(line => scan("tool", line))
      == ["41 13 01", "41 1C 01", "41 06 80", "41 07 80", "41 03 00 00"]
  })
}

test "four codes take two lines, each with its header and checksum" with scenarios {
  with_scan_tool(() => {
    connect_tool("tool")
    run("pat", ["INSTRUCTOR {token}"])
    for cylinder in 1..=4 { run("pat", ["PLANT misfire_{cylinder}"]) }
    run("pat", ["START", "WAIT 5"])
    expect scan("tool", "ATH1") == "OK"
    expect scan("tool", "07")
      == "48 6B 10 47 03 01 03 02 03 03 19\r48 6B 10 47 03 04 00 00 00 00 11"
  })
}

test "a scan tool sees a confirmed code and its freeze frame, until it heals" with scenarios {
  requests = ["03", "0101", "020200", "020D00"]
  with_scan_tool(["--confirm-trips", "1", "--heal-trips", "1"], () => {
    connect_tool("tool")
    run("pat", ["INSTRUCTOR {token}", "PLANT misfire_2", "START", "WAIT 5", "STOP"])
    expect requests.map(line => scan("tool", line))
      == ["43 03 02 00 00 00 00", "41 01 81 23 20 20", "42 02 00 03 02", "42 0D 00 00"]

    run("pat", ["REPAIR misfire_2", "START", "WAIT 5", "STOP"])
    expect ask("pat", "CODES").starts_with("P0302 status=healed")
    expect requests.map(line => scan("tool", line))
      == [no_codes, "41 01 00 23 20 20", "42 02 00 00 00", "NO DATA"]
  })
}

test "a scan tool clears the same codes that a student sees" with scenarios {
  with_scan_tool(() => {
    run("pat", ["INSTRUCTOR {token}", "PLANT misfire_3", "START", "WAIT 5"])
    expect scan("tool", "07") == "07\r47 03 03 00 00 00 00"

    // This isn't a scan tool, so it's cut off before it can clear anything.
    reply = write_bytes("tool", "hello\r04\r", 1s)
    expect reply.bytes() == "hello\r?\r" and reply.is_closed()
    expect ask("ann", "CODES").starts_with("P0303")

    expect scan("tool", "04") == "04\r44"
    run("ann", ["CODES"])
    expect ask("pat", "FAULTS") == "misfire_3\nOK\n"
  })
}

// ## Lines that aren't requests

test "a garbled line from a scan tool closes the connection, and clears nothing" with scenarios {
  with_scan_tool(() => {
    // The garbled line mustn't be taken for this request, or repeat it.
    expect scan("tool", "04") == "04\r44"
    run("pat", ["INSTRUCTOR {token}", "PLANT misfire_3", "START", "WAIT 5"])

    // In the second, a student has gone back to change 04 to 03.
    line = each("04?", "04\u{8}3", "0é4", "привет")
    reply = write_bytes("tool", "{line}\r", 1s)
    expect ask("ann", "CODES").starts_with("P0303")
    expect reply.bytes().ends_with("\r?\r") and reply.is_closed()
  })
}

test "a scan tool that probes for a prompt gets one, and repeats nothing" with scenarios {
  // A blank line would repeat the first of these.
  (request, reply) = each(("010D", "41 0D 00"), ("04", "44"))
  with_scan_tool(() => {
    connect_tool("tool")
    expect scan("tool", request) == reply
    for line in ["\u{7f}\u{7f}", ""] { expect scan("tool", line) == "?" }
    expect scan("tool", "010D") == "41 0D 00"
  })
}

// ## Blank lines

test "a new connection has nothing for a blank line to repeat" with scenarios {
  with_scan_tool(() => { expect scan("tool", "") == "\r?" })
}

test "a blank line doesn't repeat a request to clear" with scenarios {
  with_three_bays(() => {
    run("pat", ["PLANT misfire_1 1"])
    expect scan("tool-1", "04") == "44"
    run("ann", ["BAY 1", "START", "WAIT 30", "STOP", "START", "WAIT 30", "STOP"])
    for line in ["", "   "] { expect scan("tool-1", line) == "?" }
    for line in ["03", ""] { expect scan("tool-1", line) == "43 03 01 00 00 00 00" }
    expect scan("tool-1", "041") == "44" and scan("tool-1", "") == "?"
    expect history_of("ann").count(line => line.ends_with(" CLEAR by=scan_tool")) == 2
    expect ["ATSP6", "04", ""].map(line => scan("tool-1", line)) == ["OK", no_connection, "?"]
  })
}

const clearing_lines: [Str] = ["04", " 0 4 ", "040", "041", "04f"]
const blank_lines: [Str] = ["", "  ", "\n", "\t\u{0} "]

const other_lines: [Str] = [
  "0400",
  "04001",
  "0104",
  "07",
  "4",
  "ATSP6",
  "ATSP0",
  "ATI",
  "STI",
  "\u{7f}",
]

type ClearingLine = Int where 0 <= it < 5
type BlankLine = Int where 0 <= it < 4
type OtherLine = Int where 0 <= it < 10
type ToolLine = clearing(ClearingLine) | blank(BlankLine) | other(OtherLine)
type ToolLines = List<ToolLine> where it.size <= 12

test "only a line that asks to clear does, and a blank line repeats anything else" (
  lines: ToolLines,
) with scenarios {
  with_three_bays(() => {
    run("pat", ["BAY 1", "PLANT misfire_1", "START"])
    var is_on_car = true, after_blank: Text = "OK", clearings = 0
    for line in lines {
      // There's always a code to lose.
      run("pat", ["WAIT 5"])
      before = ask("pat", "CODES")
      expect before.starts_with("P0301 ")

      match line {
        :clearing(index) => {
          expect scan("tool-1", clearing_lines[index])
            == if is_on_car { "44" } else { no_connection }
          after_blank = "?"
        }
        :blank(index) => expect scan("tool-1", blank_lines[index]) == after_blank
        :other(index) => {
          after_blank = scan("tool-1", other_lines[index])
          if other_lines[index].starts_with("ATSP") { is_on_car = other_lines[index] == "ATSP0" }
        }
      }

      is_cleared = line is :clearing(_) and is_on_car
      if is_cleared { clearings += 1 }
      expect ask("pat", "CODES") == if is_cleared { "OK\n" } else { before }
      expect ask("pat", "HISTORY").count(" CLEAR by=scan_tool") == clearings
    }
  })
}
