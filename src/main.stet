// Simulated cars and their engine computers, for students to diagnose over TCP. See README.md.
must only panic explicitly

import cli
import net
import tasks
import server/config
import server/listener
import ./bay { Bay }
import ./car { Car }
import ./codes { Policy, TripCount }
import ./history { History }
import ./instructor { Instructor }
import ./scan_tool
import ./signals { ticks_per_second }
import ./talk
import ./token_setting
import ./workshop { BayCount, BayNumber, Workshop }

// Only a signed-in instructor can plant or repair a fault, erase an answer, or replace a car.
claim never uses Car.plant except [Instructor.carry_out]
claim never uses Car.repair except [Instructor.carry_out]
claim never uses Bay.reopen except [Instructor.carry_out]
claim never uses Bay.reset except [Instructor.carry_out]

// Nobody else is shown the history that names the faults and the answers.
claim never uses History.for_instructor except [Instructor.listing_in]

// Simulates a car and its engine computer. Set INSTRUCTORS to NAME:TOKEN, with commas for several.
data Options is cli.Cli {
  listen: net.Address,           // where students and the instructor connect
  scan_tools: net.Address?,      // where OBD-II scan tools connect to bay 1; later bays count up
  bays: BayCount = 1,            // how many bays there are, each with its own car
  confirm_trips: TripCount = 2,  // how many failing trips in a row confirm a fault
  heal_trips: TripCount = 3,     // how many passing trips in a row heal it
  stepped: Bool,                 // let time pass only when a client sends WAIT
}

// These govern the text port and the scan tools' ports alike. The text port has the longer lines.
const listener_options: listener.Options = listener.Options {
  idle_timeout: 1h,  // A student may think for a long time between commands.
  files_per_connection: 0,
  shutdown_timeout: 4s,
  limits: tasks.Limits { cpu: :per_slice(10s), memory: (1 << 20) + 16 * talk.max_line_size },
}

// Ticks are due at fixed times, so that one which runs late doesn't slow the cars down.
fn follow_real_time() {
  var due = Clock.monotonic()
  loop {
    due = due + 1s / ticks_per_second
    if tasks.sleep(max(due - Clock.monotonic(), 0s)) is not :woke { return }
    workshop.tick()
  }
}

fn serve_people(
  address: net.Address,
  tokens: config.Tokens,
  bay_count: BayCount,
  is_stepped: Bool,
) {
  claim never uses Car.new except [Bay.reset]  // A new car has lost its faults and its codes.

  has_listened = listener.serve(
    address.host,
    address.port,
    listener_options,
    port => Console.line("listening on {address.line_with_port(port)}"),
    connection => talk.handle_connection(edit connection, tokens, bay_count),
    talk.send_goodbye,
    background: () => if not is_stepped { follow_real_time() },
  )
  if not has_listened { tasks.quit(1) }
}

// Returns each bay with the port for its scan tools. Port 0 stands for any that's free.
fn scan_ports(first: net.Port, bay_count: BayCount) -> List<(BayNumber, net.Port)> {
  workshop.numbers(bay_count).map(bay => {
    port = net.Port.of(if first.number() == 0 { 0 } else { first.number() + bay - 1 })
      else fail cli.invalid("engine-computer", "--scan-tools would put bay {bay} past port 65535")

    (bay, port)
  })
}

// Left alone, every port gets an equal share of the connections that fit, which with many bays may
// be too few for the students. So the scan tools' ports split the half that a single one gets.
fn scan_options(bay_count: BayCount) -> listener.Options {
  if bay_count == 1 { return listener_options }
  share = listener_options.effective_max_connections() / (2 * bay_count)
  listener.Options { ..listener_options, max_connections: max(share, 1) }
}

fn serve_scan_tools(address: net.Address, port: net.Port, bay: BayNumber, bay_count: BayCount) {
  claim never uses Car.new

  has_listened = listener.serve(
    address.host,
    port,
    scan_options(bay_count),
    opened => if bay_count == 1 {
      Console.line("listening for scan tools on {address.line_with_port(opened)}")
    } else {
      Console.line("listening for scan tools in bay {bay} on {address.line_with_port(opened)}")
    },
    connection => scan_tool.handle_connection(edit connection, bay),
    scan_tool.send_goodbye,
  )
  if not has_listened { tasks.quit(1) }
}

// The exit code is 2 for a bad option or setting, and 1 for any other failure.
pub fn main() {
  options = cli.read<Options>("engine-computer")
  ports = if options.scan_tools is some(first) { scan_ports(first.port, options.bays) } else { [] }
  tokens = token_setting.read_tokens()
  policy = Policy { confirm_trips: options.confirm_trips, heal_trips: options.heal_trips }
  with Workshop = workshop.new(options.bays, policy) {
    _ = tasks.all(
      () => serve_people(options.listen, tokens, options.bays, options.stepped),
      () => if options.scan_tools is some(address) {
        _ = tasks.map(ports, ((bay, port)) => serve_scan_tools(address, port, bay, options.bays))
      },
    )
  }
}
