// How both ports read lines, and when they close a connection.
import net
import tasks
import server/scenarios { checkpoint, connect_to, send_sigterm, wait, write_bytes }
import ./helpers {
  ask, connect_tool, no_codes, run, scan, send, start_server, token, with_confirmed_leak,
  with_scan_tool, with_server,
}

table Port  | number: net.Port | line_end: Str | ignored: Str | request: Str | max_line_size: Int {
  people    | 8090             | "\n"          | " \t\r\u{c}" | "LIVE"       | 1_024
  scan_tool | 35000            | "\r"          | " \t\n\u{0}" | "010D"       | 256
}

type Blank = Int where 0 <= it < 4
type Blanks = List<Blank> where it.size <= 8

fn Port.blanks(self, blanks: Blanks) -> List<u8> { blanks.map(blank => @ignored.bytes[blank]) }

// ## Reading lines

test "a blank line or a wrong argument keeps the connection" with scenarios {
  with_server(() => {
    expect ask("ann", " \r") == ""
    expect ask("ann", "DRIVE fast") == "ERR usage: the arguments are wrong; send HELP\n"
    expect ask("ann", "HELP\r").contains("\nDRIVE 0..180      speed up or brake")
  })
}

test "nothing runs after QUIT, an unknown command or an overlong line" with scenarios {
  with_server(() => {
    for (line, answer) in [
      ("QUIT", "OK"),
      ("FLY", "ERR unknown"),
      ("x".repeat(1_025), "ERR too_long"),
    ] {
      reply = write_bytes(answer, "{line}\nSTART\n", 1s)
      expect reply.bytes().starts_with(answer) and reply.is_closed()
    }

    expect ask("bob", "LIVE").contains("rpm=0 ")
  })
}

// Whether sending these bytes on the connection clears a code, with its misfire still planted.
fn clears_codes(connection: Str, bytes: [u8]) -> Bool {
  run("pat", ["WAIT 5"])
  _ = send(connection, bytes)
  ask("pat", "CODES") == "OK\n"
}

test "on either port, a stray byte in a command stops it from running, unless it's blank"
    with scenarios {
  with_scan_tool(() => {
    run("pat", ["INSTRUCTOR {token}", "PLANT misfire_3", "START"])
    for number in 0..=255 {
      stray = u8(number)
      if stray != '\n' {
        is_space = " \t\r\u{c}".bytes.has(stray)
        expect clears_codes("ann", concat([[stray], "CLEAR\n"])) == is_space
        expect clears_codes("ann", concat(["CLEAR", [stray], "\n"])) == is_space
      }

      if stray != '\r' {
        is_blank = " \t\n\u{0}".bytes.has(stray)
        is_count = "0123456789abcdefABCDEF".bytes.has(stray)  // Of the messages to wait for.
        expect clears_codes("tool", concat(["04", [stray], "\r"])) == (is_blank or is_count)
        expect clears_codes("tool", concat(["0", [stray], "4\r"])) == (is_blank or stray == '4')
        expect clears_codes("tool", concat([[stray], "04\r"])) == is_blank

        // No line repeats a clearing, even a blank one.
        expect clears_codes("tool", "04\r")
        expect not clears_codes("tool", [stray, '\r'])
      }
    }
  })
}

test "on either port, the blanks that begin a line count toward its limit" with scenarios {
  port = each(Port.all)
  with_scan_tool(() => {
    for request in [port.request, ""] {
      connect_to("client", port.number)
      longest = request.pad_start(port.max_line_size)
      expect not write_bytes("client", "{longest}{port.line_end}", 1s).is_closed()
      expect write_bytes("client", " {longest}{port.line_end}", 1s).is_closed()
    }
  })
}

test "on either port, an hour of silence after a blank closes the connection" with scenarios {
  port = each(Port.all)
  with_scan_tool(() => {
    connect_to("client", port.number)
    _ = send("client", "{port.request}{port.line_end} ")
    wait(59m, jumps: 10)
    expect not write_bytes("client", "", 1s).is_closed()
    wait(2m, jumps: 10)
    expect write_bytes("client", "", 1s).is_closed()
  })
}

// ## Shutting down

fn expect_quick_exit() {
  since = checkpoint()
  send_sigterm()
  expect since.exit_codes() == [0]
  expect checkpoint().at - since.at < 1000
}

test "a shutdown doesn't wait for an idle client" with scenarios {
  start_server(_ => {
    run("ann", ["START"])
    expect_quick_exit()
  })
}

test "a shutdown doesn't wait for tools that end their lines with CR LF or CR NUL" with scenarios {
  with_confirmed_leak(() => {
    connect_tool("second")
    for (tool, line) in [("tool", "0100\r\n"), ("second", "0100\r\u{0}")] {
      expect write_bytes(tool, line, 1s).bytes() == "41 00 BE 19 30 10\r\r>"
    }

    expect_quick_exit()
  })
}

test "a shutdown doesn't wait for a tool in each of 40 bays" with scenarios {
  start_server(["--bays", "40", "--scan-tools", "127.0.0.1:35000"], _ => {
    for bay in 1..=40 {
      connect_tool("tool-{bay}", bay)
      expect scan("tool-{bay}", "03") == no_codes
    }

    expect_quick_exit()
  })
}

test "on either port, no ignored bytes hold up a shutdown, whenever they arrive" (
  with_line: Blanks,
  later: Blanks,
) with scenarios {
  port = each(Port.all)
  with_scan_tool(() => {
    connect_to("client", port.number)
    expect not send("client", concat([port.request, port.line_end, port.blanks(with_line)]))
      .is_empty()
    for blank in port.blanks(later) { expect send("client", [blank]).is_empty() }
    expect_quick_exit()
  })
}

test "on either port, a shutdown waits for a request that has begun" (blanks: Blanks)
    with scenarios {
  port = each(Port.all)
  with_scan_tool(() => {
    connect_to("client", port.number)
    line = concat([port.blanks(blanks), port.request, port.line_end])
    answer = send("client", line)
    expect not answer.is_empty() and send("client", line[..blanks.size + 1]).is_empty()
    _ = tasks.all(
      () => send_sigterm(),
      () => {
        wait(1s)
        expect send("client", line[blanks.size + 1..]) == answer
      },
    )
  })
}
