// Handles one connection. Each request gets any number of lines, and then OK or ERR.
import net
import shared_state
import tasks
import server/listener
import ./car { Car, Workshop }
import ./protocol { Action }
import ./refusal { Refusal }
import ./reports

const max_line_size = 1_024

pub const options: listener.Options = listener.Options {
  idle_timeout: 1h,  // A student may think for a long time between commands.
  files_per_connection: 0,
  shutdown_timeout: 4s,
  limits: tasks.Limits { cpu: :per_slice(10s), memory: (1 << 20) + 16 * max_line_size },
}

type Reply { text: Text, is_last: Bool = false }

pub fn handle_connection(edit connection: listener.Connection) {
  loop {
    connection.mark_idle()  // A shutdown doesn't wait for a connection that is between requests.
    line = connection.read_line(max_line_size)
    if line.trim().is_empty() { continue }

    reply = respond(line) catch refusal { refuse(refusal) }
    connection.send(reply.text)
    if reply.is_last { return }
  }
}

fn respond(line: [u8]) -> Reply {
  match protocol.parse(line) {
    :action(action) => {
      shared_state.change(Workshop, (car, _) => act(edit car, action))
      accept([])
    }
    :query(query) => accept(shared_state.read(Workshop, car => reports.answer(car, query)))
    :help => accept(protocol.help())
    :quit => Reply { ..accept([]), is_last: true }
  }
}

fn act(edit car: Car, action: Action) {
  match action {
    :start => car.start()
    :stop => car.stop()
    :drive(speed) => car.drive(speed)
    :rev(rpm) => car.rev(rpm)
    :wait(seconds) => car.wait(seconds)
  }
}

fn accept(lines: [Text]) -> Reply {
  var text = ""
  for line in lines { text.add("{line}\n") }
  Reply { text: text + "OK\n" }
}

fn refuse(refusal: Refusal) -> Reply {
  Reply {
    text: "ERR {refusal.name}: {refusal.explanation}\n",
    // The client may be speaking another protocol, so its later lines mustn't run as commands.
    is_last: refusal is :unknown,
  }
}

pub fn send_goodbye(socket: net.Conn, reason: listener.EndReason) {
  match reason {
    :full => _ = Net.write(socket, refuse(:full).text)
    :too_long => _ = Net.write(socket, refuse(:too_long).text)
    :draining | :idle | :stopped(_) | :closed | :aborted => {}
  }
}
