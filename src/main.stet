// A simulated car and its engine computer, for students to diagnose over TCP. See README.md.
import cli
import net
import shared_state
import tasks
import server/listener
import ./car { Car, Workshop }
import ./talk

// Simulates a car and its engine computer.
data Options is cli.Cli {
  listen: net.Address,  // where students and the instructor connect
}

// The exit code is 2 for a bad option, and 1 for any other failure.
fn main() {
  options = cli.read<Options>("engine-computer")
  address = options.listen
  with Workshop = shared_state.new(Car()) {
    has_listened = listener.serve(
      address.host,
      address.port,
      talk.options,
      port => Console.line("listening on {address.line_with_port(port)}"),
      connection => talk.handle_connection(edit connection),
      talk.send_goodbye,
    )
    if not has_listened { tasks.quit(1) }
  }
}
