// Simulated cars and their engine computers, for students to diagnose over TCP. See README.md.
must only panic explicitly

import cli
import net
import tasks
import server/config
import server/listener
import ./car { Car }
import ./codes { Policy, TripCount }
import ./instructor { Instructor }
import ./scan_tool
import ./signals { ticks_per_second }
import ./talk
import ./workshop { BayCount, Workshop }

// Only a signed-in instructor can plant or repair a fault.
claim never uses Car.plant except [Instructor.carry_out]
claim never uses Car.repair except [Instructor.carry_out]

// Simulates a car and its engine computer. Set INSTRUCTORS to NAME:TOKEN, with commas for several.
data Options is cli.Cli {
  listen: net.Address,           // where students and the instructor connect
  scan_tools: net.Address?,      // where OBD-II scan tools connect
  bays: BayCount = 1,            // how many bays there are, each with its own car
  confirm_trips: TripCount = 2,  // how many failing trips in a row confirm a fault
  heal_trips: TripCount = 3,     // how many passing trips in a row heal it
  stepped: Bool,                 // let time pass only when a client sends WAIT
}

// Ticks are due at fixed times, so that one which runs late doesn't slow the cars down.
fn follow_real_time() {
  var due = Clock.monotonic()
  loop {
    due = due + 1s / ticks_per_second
    if tasks.sleep(max(due - Clock.monotonic(), 0s)) is not :woke { return }
    workshop.tick()
  }
}

fn serve_people(
  address: net.Address,
  tokens: config.Tokens,
  bay_count: BayCount,
  is_stepped: Bool,
) {
  claim never uses Car.new  // A new car would have lost its faults and its codes.

  has_listened = listener.serve(
    address.host,
    address.port,
    talk.options,
    port => Console.line("listening on {address.line_with_port(port)}"),
    connection => talk.handle_connection(edit connection, tokens, bay_count),
    talk.send_goodbye,
    background: () => if not is_stepped { follow_real_time() },
  )
  if not has_listened { tasks.quit(1) }
}

fn serve_scan_tools(address: net.Address) {
  claim never uses Car.new

  has_listened = listener.serve(
    address.host,
    address.port,
    talk.options,
    port => Console.line("listening for scan tools on {address.line_with_port(port)}"),
    connection => scan_tool.handle_connection(edit connection, 1),
    scan_tool.send_goodbye,
  )
  if not has_listened { tasks.quit(1) }
}

// The exit code is 2 for a bad option or setting, and 1 for any other failure.
fn main() {
  options = cli.read<Options>("engine-computer")
  tokens = config.tokens_from_env("INSTRUCTORS")
  policy = Policy { confirm_trips: options.confirm_trips, heal_trips: options.heal_trips }
  with Workshop = workshop.new(options.bays, policy) {
    _ = tasks.all(
      () => serve_people(options.listen, tokens, options.bays, options.stepped),
      () => if options.scan_tools is some(address) { serve_scan_tools(address) },
    )
  }
}
