// The AT commands with which a scan tool sets up its adapter.
import codec
import tasks
import server/scenarios { write_bytes }
import ./helpers {
  AdapterReset, connect_tool, is_leak_confirmed, leak_code, no_connection, run, scan, send,
  student_view, token, with_confirmed_leak, with_scan_tool, with_three_bays,
}

// ## Echoes, formats and resets

test "a scan tool's echo keeps the spaces that began its line" with scenarios {
  with_scan_tool(() => { expect scan("tool", "\n \t 01 0d") == "  01 0d\r41 0D 00" })
}

test "a scan tool keeps its settings through RESET, and can turn each one back" with scenarios {
  with_scan_tool(() => {
    connect_tool("tool")
    for line in ["ATH1", "ATS0", "ATL1"] { _ = send("tool", "{line}\r") }
    run("pat", ["INSTRUCTOR {token}", "RESET"])
    expect send("tool", "010D\r") == "486B10410D0011\r\n\r\n>"

    for line in ["ATH0", "ATS1", "ATL0", "ATE1"] { _ = send("tool", "{line}\r") }
    expect scan("tool", "010D") == "010D\r41 0D 00"
  })
}

test "resetting an adapter undoes its settings, and leaves nothing to repeat" with scenarios {
  (reset, reply) = each(("ATZ", "ELM327 v1.5"), ("ATWS", "ELM327 v1.5"), ("ATD", "OK"))
  with_scan_tool(() => {
    connect_tool("tool")
    expect scan("tool", "ATH1") == "OK" and scan("tool", reset) == reply
    expect scan("tool", "") == "\r?"
    expect scan("tool", "010D") == "010D\r41 0D 00"
  })
}

test "a scan tool stays with its port's bay when its adapter is reset" with scenarios {
  with_three_bays(() => {
    for bay in 1..=3 { run("ann", ["BAY {bay}", "START", "DRIVE {bay}", "WAIT 1"]) }
    for bay in 1..=3 {
      for reset in AdapterReset.all {
        for line in [reset.name, "ATE0"] { _ = scan("tool-{bay}", line) }
        expect scan("tool-{bay}", "010D") == "41 0D 0{bay}"
      }
    }
  })
}

// ## Buses

test "a tool that's set to CAN can't read or clear the codes" with scenarios {
  with_confirmed_leak(() => {
    expect scan("tool", "ATSP6") == "OK"
    for line in ["0100", "03", "", "0902", "04"] { expect scan("tool", line) == no_connection }
    expect scan("tool", "ATDPN") == "6" and scan("tool", "ATDP") == "PROTOCOL 6"
    expect is_leak_confirmed()
    expect scan("tool", "ATSP0") == "OK" and scan("tool", "03") == leak_code
  })
}

test "going back to automatic reaches the car again" with scenarios {
  with_confirmed_leak(() => {
    for line in ["ATSP00", "ATSPA6", "at tp 6a", "ATSPAA", "ATTP0"] {
      expect scan("tool", "ATSP6") == "OK" and scan("tool", line) == "OK"
      expect scan("tool", "ATDPN") == "A3" and scan("tool", "03") == leak_code
    }
  })
}

test "bus 3 is this car's, and an A alone is another bus" with scenarios {
  with_confirmed_leak(() => {
    expect scan("tool", "ATTP3") == "OK" and scan("tool", "ATDPN") == "3"
    expect scan("tool", "ATDP") == "ISO 9141-2" and scan("tool", "03") == leak_code
    expect scan("tool", "ATSPA") == "OK" and scan("tool", "ATDPN") == "A"
    expect scan("tool", "03") == no_connection
  })
}

test "on another bus, lines that aren't requests are treated as usual" with scenarios {
  with_confirmed_leak(() => {
    expect scan("tool", "ATTP5") == "OK"
    for line in ["ATSP", "ATSPD", "ATSP36", "ATSPA66", "3", "STI", "\u{7f}"] {
      expect scan("tool", line) == "?"
    }

    for line in ["ATPC", "ATH1", "ATST32"] { expect scan("tool", line) == "OK" }
    expect scan("tool", "ATDPN") == "5" and scan("tool", "ATRV") == "12.6V"
    reply = write_bytes("tool", "04?\r", 1s)
    expect reply.bytes() == "?\r" and reply.is_closed()
    expect is_leak_confirmed()
  })
}

test "a tool's bus is its own, and a reset puts it back to automatic" with scenarios {
  with_confirmed_leak(() => {
    connect_tool("second")
    expect scan("tool", "ATSP6") == "OK"
    expect scan("second", "03") == leak_code and scan("tool", "03") == no_connection
    expect scan("tool", "ATZ") == "ELM327 v1.5" and scan("tool", "ATE0") == "ATE0\rOK"
    expect scan("tool", "03") == leak_code
  })
}

const buses = "123456789ABC"

// What ATDPN says once ATSP or ATTP has been given this argument, or none if it's refused.
fn bus_chosen_by(argument: Str) -> Text? {
  if argument is "0" | "00" | "A0" | "0A" { return "A3" }
  for bus in buses.chars {
    if argument == "{bus}" { return "{bus}" }
    if argument == "A{bus}" or argument == "{bus}A" { return "A3" }
  }

  none
}

fn expect_bus(tool: Str, bus: Str) {
  (description, codes) = match bus {
    "A3" => ("AUTO, ISO 9141-2", leak_code)
    "3" => ("ISO 9141-2", leak_code)
    else => ("PROTOCOL {bus}", no_connection)
  }

  expect scan(tool, "ATDPN") == bus and scan(tool, "ATDP") == description
  expect scan(tool, "03") == codes
}

test "whatever follows ATSP or ATTP, only automatic and this car's bus are answered"
    with scenarios {
  var arguments: List<Text> = ["", "000", "A00", "0A0", "A66", "6A6", "AAA", "é", "Aé"]
  symbols = "/0{buses}:@D"
  for first in symbols.chars {
    arguments.push("{first}")
    for second in symbols.chars { arguments.push("{first}{second}") }
  }

  (command, before) = each(("ATSP", "5"), ("ATTP", "3"))
  with_confirmed_leak(() => {
    for argument in arguments {
      expect scan("tool", "{command}{before}") == "OK"
      chosen = bus_chosen_by(argument)
      expect scan("tool", "{command}{argument}") == if chosen is none { "?" } else { "OK" }
      expect_bus("tool", chosen else before)
    }
  })
}

type Tool = red | blue
type Digit = Int where 0 <= it <= 13  // For ATSP0 to ATSPD.
type Request = List<u8> where 1 <= it.size <= 4

type ToolStep =
  | choose(Digit)
  | reset(AdapterReset)
  | reconnect
  | request(Request)
  | read_codes
  | clear_codes

type ToolSteps = List<(Tool, ToolStep)> where it.size <= 16

// A tool that reaches the car is told just what one that never chose a bus is told.
fn expect_reply(tool: Str, bus: Str, request: Str) {
  if bus is "A3" | "3" {
    expect scan(tool, request) == scan("tool", request)
  } else {
    before = student_view()
    expect scan(tool, request) == no_connection
    expect scan(tool, "") == if request == "04" { "?" } else { no_connection }
    expect student_view() == before
  }
}

test "each tool reaches the car or not by its own setting alone" (steps: ToolSteps) with scenarios {
  with_confirmed_leak(() => {
    var chosen: List<Text> = ["A3", "A3"]
    for tool in Tool.all { connect_tool(tool.name) }
    for (tool, step) in steps {
      edit bus = chosen[Int(tool)]
      match step {
        :choose(number) => {
          argument = number.hex(1).upper_ascii()
          _ = scan(tool.name, "ATSP{argument}")
          if bus_chosen_by(argument) is some(next) { bus = next }
        }
        :reset(reset) => {
          for line in [reset.name, "ATE0"] { _ = scan(tool.name, line) }
          bus = "A3"
        }
        :reconnect => {
          connect_tool(tool.name)
          bus = "A3"
        }
        :request(bytes) => expect_reply(tool.name, bus, codec.hex(bytes))
        :read_codes => expect_reply(tool.name, bus, "03")
        :clear_codes => expect_reply(tool.name, bus, "04")
      }

      for any_tool in Tool.all { expect scan(any_tool.name, "ATDPN") == chosen[Int(any_tool)] }

      expect scan("tool", "010D") == "41 0D 00"
    }
  })
}

test "tools on different buses can ask at the same time" with scenarios {
  with_confirmed_leak(() => {
    sessions = [("ATSP6", "04"), ("ATSP3", "03"), ("ATTPA", "03"), ("ATI", "03")]
    for i in 0..4 { connect_tool("tool-{i}") }
    replies = simulate(only: [], () => tasks.map_index(4, i => {
      (setting, request) = sessions[i]
      _ = scan("tool-{i}", setting)
      scan("tool-{i}", request)
    }))

    expect replies == [no_connection, leak_code, no_connection, leak_code]
    expect is_leak_confirmed()
  })
}

// ## Settings that make no difference

test "a line that only begins like a setting gets a question mark" with scenarios {
  with_three_bays(() => {
    for line in [
      "AT START", "AT STOP", "ATATSP6", "ATSTATUS", "ATSHOW", "ATALL", "ATM10", "ATPCX", "ATCAFE",
      "ATST", "ATST123", "ATAT3", "ATSH7E", "ATAT1\nATSP6",
    ] {
      expect scan("tool-1", line) == "?"
    }

    expect scan("tool-1", "ATDPN") == "A3"
    for line in [
      "ATST32", "at st a", "ATSH7E0", "AT SH 68 6A F1", "ATSH18DA10F1", "ATAT2", "ATM0", "ATCAF1",
      "ATPC", "ATAL",
    ] {
      expect scan("tool-1", line) == "OK"
    }
  })
}

// All that may follow AT, apart from a choice of bus. A # stands for any hex digit.
const idle_settings: [Str] = [
  "ST#", "ST##", "SH###", "SH######", "SH########", "AT0", "AT1", "AT2", "M0", "M1", "CAF0", "CAF1",
  "PC", "AL",
]

const other_settings: [Str] = [
  "Z", "WS", "D", "I", "@1", "DP", "DPN", "RV", "E0", "E1", "L0", "L1", "S0", "S1", "H0", "H1",
]

fn has_form(setting: Str, form: Str) -> Bool {
  if setting.size != form.size { return false }
  for index, byte in form.bytes {
    if not (if byte == '#' { "0123456789ABCDEF" } else { form[index..=index] }).has(
      setting[index]
    ) {
      return false
    }
  }

  true
}

// Each form cut short, and with a character changed or added at each place.
fn near_misses(form: Str) -> List<Text> {
  whole = form.replace("#", "E")
  var settings = List<Text>()
  for at in 0..=whole.size {
    (start, rest) = (whole[..at], whole[at..])
    settings.push(start)
    for stray in ["0", "1", "2", "3", "9", "A", "F", "G", "/", ":", "@", "+", "é", "AT", "ATSP6"] {
      settings.push(start + stray + rest)
      if not rest.is_empty() { settings.push(start + stray + rest[1..]) }
    }
  }

  settings
}

test "near any setting, just the listed forms get OK, and no other line changes anything"
    with scenarios {
  form = each(idle_settings + other_settings)
  with_confirmed_leak(() => {
    expect scan("tool", "ATSP3") == "OK"
    for setting in near_misses(form).filter(setting => not other_settings.has(setting)) {
      expected = if idle_settings.any(idle => has_form(setting, idle)) { "OK" } else { "?" }
      expect scan("tool", "AT{setting}") == expected
      expect scan("tool", "at {setting.lower_ascii()} ") == expected
    }

    expect_bus("tool", "3")
  })
}
