// Handles one connection to the text port. Each request gets any number of lines, and then OK or
// ERR.
import net
import server/config
import server/listener
import ./bay { Bay }
import ./idle
import ./instructor { Instructor }
import ./protocol
import ./refusal { Refusal }
import ./reports
import ./workshop { BayCount, Location, Workshop }

pub const max_line_size = 1_024
const blank = ascii_set(" \t\r\u{c}")

type Reply { text: Text, is_last: Bool = false }

type Session { bay_count: BayCount, location: Location, signed_in: Instructor? = none }

fn Session.history_lines(self, bay: Bay) -> List<Text> {
  match @signed_in {
    some(signed_in) => reports.history_lines(signed_in.listing_in(bay))
    none => reports.history_lines(bay.history.for_students)
  }
}

pub fn handle_connection(
  edit connection: listener.Connection,
  tokens: config.Tokens,
  bay_count: BayCount,
) {
  location = Location { bay: if bay_count == 1 { 1 } else { none } }
  var session = Session { bay_count, location }
  loop {
    blanks = idle.read_blanks(edit connection, blank, max_line_size)
    line = connection.read_line(max_line_size - blanks.size)
    if line.trim().is_empty() { continue }

    reply = respond(line, connection.socket, tokens, edit session) catch refusal { refuse(refusal) }

    connection.send(reply.text)
    if reply.is_last { return }
  }
}

fn respond(line: [u8], socket: net.Conn, tokens: config.Tokens, edit session: Session) -> Reply {
  // Apart from the instructor's orders, a command reaches just the connection's own bay.
  claim never uses Workshop except [workshop.read_bay, workshop.change_bay, Instructor.carry_out]
  claim before workshop.read_bay(number, _) { old session.location.bay == number }
  claim before workshop.change_bay(number, _) { old session.location.bay == number }

  match protocol.parse(line, session.bay_count) {
    :action(action) => {
      workshop.change_bay(session.location.own_bay(), bay => bay.act(action))
      accept([])
    }
    :query(query) => {
      number = session.location.own_bay()
      accept(workshop.read_bay(number, bay => reports.query_lines(bay.car, query)))
    }
    :history => {
      number = session.location.own_bay()
      accept(workshop.read_bay(number, bay => session.history_lines(bay)))
    }
    :hand_in(faults) => {
      workshop.change_bay(session.location.own_bay(), bay => bay.hand_in(faults))
      accept([])
    }
    :enter_bay(number) => {
      session.location.bay = number
      accept([])
    }
    :show_bay => {
      number = if session.location.bay is some(own) { "{own}" } else { "none" }
      accept(["bay={number}/{session.bay_count}"])
    }
    :sign_in(token) => {
      session.signed_in = instructor.sign_in(socket, token, tokens)
      accept([])
    }
    :order(order) => {
      signed_in = session.signed_in else fail Refusal.forbidden
      accept(signed_in.carry_out(order, session.location))
    }
    :help => accept(protocol.help())
    :quit => Reply { ..accept([]), is_last: true }
  }
}

fn accept(lines: [Text]) -> Reply {
  var text = ""
  for line in lines { text.add("{line}\n") }
  Reply { text: text + "OK\n" }
}

fn refuse(refusal: Refusal) -> Reply {
  Reply { text: "ERR {refusal.name}: {refusal.explanation}\n", is_last: refusal.disconnects }
}

pub fn send_goodbye(socket: net.Conn, reason: listener.EndReason) {
  match reason {
    :full => _ = Net.write(socket, refuse(:full).text)
    :too_long => _ = Net.write(socket, refuse(:too_long).text)
    :draining | :idle | :stopped(_) | :closed | :aborted => {}
  }
}
