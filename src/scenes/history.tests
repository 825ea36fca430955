// What HISTORY lists, for students and for the instructor.
import tasks
import server/scenarios { wait }
import ./helpers {
  answered, ask, forbidden, Guess, hand_in, history_of, in_order, no_bay, no_codes, no_connection,
  run, scan, send, start_server, student_view, token, usage, with_server, with_three_bays,
}

fn wait_lines(from: Int, count: Int) -> List<Text> {
  List.filled_by(count, index => "time={from + index}.0s WAIT 1")
}

// ## What's listed

test "HISTORY needs a bay and no arguments, and lists nothing that only reads" with scenarios {
  with_three_bays(() => {
    for who in ["ann", "pat"] {
      expect ask(who, "HISTORY") == no_bay and ask(who, "HISTORY 1") == usage
    }

    for line in ["BAY 1", "LIVE", "TESTS", "CODES", "HELP"] {
      for who in ["ann", "pat"] { _ = ask(who, line) }
    }

    for line in ["INSTRUCTOR {token}", "FAULTS", "BAYS"] { _ = ask("pat", line) }
    run("ann", ["HISTORY"])
    run("pat", ["history"])
    expect ask("ann", "HELP").count("\nHISTORY ") == 1
  })
}

test "everyone in a bay gets its commands in one spelling, however often they ask" with scenarios {
  with_three_bays(() => {
    run("ann", ["BAY 1", "start", "WAIT   030"])
    run("bob", ["BAY 1", "actuate INJECTOR_2", "WAIT 2", "RELEASE", "RELEASE"])
    before = student_view()
    for who in ["ann", "bob", "ann", "bob"] {
      expect history_of(who) == [
        "time=0.0s START",
        "time=0.0s WAIT 30",
        "time=30.0s ACTUATE injector_2",
        "time=30.0s WAIT 2",
        "time=32.0s RELEASE",
        "time=32.0s RELEASE",
      ]
    }

    expect student_view() == before
    run("bob", ["BAY 2", "HISTORY"])
  })
}

test "a refused command isn't listed" with scenarios {
  with_three_bays(() => {
    run("ann", ["BAY 2"])
    lines = ["STOP", "START", "START", "DRIVE 181", "DRIVE 50", "WAIT 5", "ACTUATE fuel_pump"]
    expect lines.map(line => ask("ann", line)).count(reply => reply.starts_with("ERR ")) == 4
    expect history_of("ann") == ["time=0.0s START", "time=0.0s DRIVE 50", "time=0.0s WAIT 5"]
  })
}

test "each clearing by a scan tool that reaches the car is listed, and a stall isn't"
    with scenarios {
  with_three_bays(() => {
    run("ann", ["BAY 3", "START", "ACTUATE fuel_pump", "WAIT 5", "CLEAR"])
    expect ask("ann", "LIVE").contains(" rpm=0 ")
    expect ["03", "04", "", "04", "ATSP6", "04"].map(line => scan("tool-3", line))
      == [no_codes, "44", "?", "44", "OK", no_connection]
    expect history_of("ann") == [
      "time=0.0s START",
      "time=0.0s ACTUATE fuel_pump",
      "time=0.0s WAIT 5",
      "time=5.0s CLEAR",
      "time=5.0s CLEAR by=scan_tool",
      "time=5.0s CLEAR by=scan_tool",
    ]

    // The last digit of 041 is a count of messages, but 0400 is no request that the car knows.
    for line in ["0400", "0104", "07", "020200", "4", "041"] { _ = scan("tool-1", line) }
    run("ann", ["BAY 1"])
    expect history_of("ann") == ["time=0.0s CLEAR by=scan_tool"]
  })
}

test "time that passes by itself shows in the clock, and isn't listed" with scenarios {
  start_server(_ => {
    run("ann", ["WAIT 600"])
    wait(2s)  // Reading the last reply took another tenth of a second.
    run("ann", ["START"])
    expect history_of("ann") == ["time=0.0s WAIT 600", "time=602.1s START"]
  })
}

test "the latest 100 lines are shown, until RESET empties that bay's history" with scenarios {
  with_three_bays(() => {
    run("ann", ["BAY 1"])
    for _ in 0..100 { run("ann", ["WAIT 1"]) }
    expect history_of("ann") == wait_lines(0, 100)
    for earlier in 1..=7 {
      run("ann", ["WAIT 1"])
      expect history_of("ann") == ["earlier={earlier}"] + wait_lines(earlier, 100)
    }

    run("bob", ["BAY 2", "START"])
    run("pat", ["RESET 1"])
    run("ann", ["HISTORY"])
    expect history_of("bob") == ["time=0.0s START"]
    run("pat", ["BAY 1", "START", "REV 2500"])
    for who in ["pat", "ann"] {
      expect history_of(who) == ["time=0.0s START", "time=0.0s REV 2500"]
    }
  })
}

// ## What only the instructor sees

test "only the instructor's history has PLANT and REPAIR" with scenarios {
  with_three_bays(() => {
    run("ann", ["BAY 1", "WAIT 3"])
    run("pat", ["BAY 1", "plant AIR_LEAK 1 2 1", "START", "REPAIR misfire_2", "PLANT air_leak all"])
    expect ask("ann", "PLANT lazy_sensor") == forbidden
    expect ask("pat", "REPAIR air_leak 1 4") == usage
    expect history_of("ann") == ["time=0.0s WAIT 3", "time=3.0s START"]
    expect history_of("pat") == [
      "time=0.0s WAIT 3",
      "time=3.0s PLANT air_leak",
      "time=3.0s START",
      "time=3.0s REPAIR misfire_2",
      "time=3.0s PLANT air_leak",
    ]

    run("ann", ["BAY 3", "HISTORY"])
    run("pat", ["BAY 3"])
    expect history_of("pat") == ["time=0.0s PLANT air_leak"]
    run("pat", ["RESET", "HISTORY"])
  })
}

test "a student can't tell of a planted fault by counting lines" with scenarios {
  with_server(() => {
    run("pat", ["INSTRUCTOR {token}", "PLANT air_leak"])
    for _ in 0..100 { run("ann", ["WAIT 1"]) }
    run("pat", ["REPAIR air_leak"])
    expect history_of("ann") == wait_lines(0, 100)
    expect history_of("pat") == ["earlier=2"] + wait_lines(1, 99) + ["time=100.0s REPAIR air_leak"]
    run("ann", ["WAIT 1"])
    expect history_of("ann") == ["earlier=1"] + wait_lines(1, 100)
  })
}

test "only the instructor's history shows when each answer came, and each REOPEN" with scenarios {
  with_three_bays(() => {
    run("pat", ["PLANT misfire_3 1"])
    run("ann", ["BAY 1", "START", "WAIT 30", "answer MISFIRE_3 air_leak misfire_3"])
    expect ask("ann", "ANSWER none") == answered
    run("ann", ["ACTUATE injector_3"])
    run("pat", ["REOPEN 1 1", "BAY 1"])
    run("ann", ["WAIT 2", "ANSWER none none"])
    expect history_of("pat") == [
      "time=0.0s PLANT misfire_3",
      "time=0.0s START",
      "time=0.0s WAIT 30",
      "time=30.0s ANSWER air_leak misfire_3",
      "time=30.0s ACTUATE injector_3",
      "time=30.0s REOPEN",
      "time=30.0s WAIT 2",
      "time=32.0s ANSWER none",
    ]
    expect history_of("ann") == [
      "time=0.0s START",
      "time=0.0s WAIT 30",
      "time=30.0s ACTUATE injector_3",
      "time=30.0s WAIT 2",
    ]
  })
}

test "ANSWER and REOPEN count toward the instructor's 100 lines, and not a student's"
    with scenarios {
  with_three_bays(() => {
    run("ann", ["BAY 1"])
    for _ in 0..100 { run("ann", ["WAIT 1"]) }
    run("ann", ["ANSWER none"])
    run("pat", ["BAY 1", "REOPEN"])
    expect history_of("ann") == wait_lines(0, 100)
    expect history_of("pat")
      == ["earlier=2"] + wait_lines(2, 98) + ["time=100.0s ANSWER none", "time=100.0s REOPEN"]
  })
}

// ## Any commands, in any order

// Each is spelled as HISTORY should list it.
const car_commands: [Str] = [
  "START", "STOP", "DRIVE 0", "DRIVE 50", "REV 0", "REV 900", "WAIT 1", "WAIT 6", "CLEAR",
  "ACTUATE fan", "ACTUATE fuel_pump", "RELEASE", "PLANT misfire_1", "REPAIR misfire_1",
]

type CarCommand = Int where 0 <= it < 14
type Person = ann | pat

type HistoryStep =
  | send(Person, CarCommand)
  | answer(Person, Guess)
  | reopen(Person)
  | clear_by_tool
  | reset

type HistorySteps = List<HistoryStep> where it.size <= 16

fn shortened(lines: [Text]) -> List<Text> {
  if lines.size <= 100 { return copy lines }
  ["earlier={lines.size - 100}"] + lines[lines.size - 100..]
}

fn is_for_instructor(line: Str) -> Bool {
  ["PLANT", "REPAIR", "ANSWER", "REOPEN"].any(verb => line.contains(verb))
}

test "the history is every accepted command, with the time that LIVE showed before it" (
  steps: HistorySteps,
) with scenarios {
  with_three_bays(() => {
    // A few more lines will fill it.
    run("pat", ["BAY 2", "START"])
    run("ann", ["BAY 2"])
    expect ask("ann", "WAIT 1\n".repeat(95)) == "OK\n".repeat(95)
    var lines = ["time=0.0s START"] + wait_lines(0, 95)

    for step in steps {
      time = copy ask("ann", "LIVE").cut(' ').0
      match step {
        :send(who, index) => {
          command = car_commands[index]
          if ask(who.name, command.lower_ascii()) == "OK\n" { lines.push("{time} {command}") }
        }
        :answer(who, guess) => if hand_in(who.name, guess) == "OK\n" {
          lines.push("{time} ANSWER {in_order(guess).replace(",", " ")}")
        }
        :reopen(who) => if ask(who.name, "reopen all") == "OK\n" { lines.push("{time} REOPEN") }
        :clear_by_tool => {
          expect scan("tool-2", "04") == "44"
          lines.push("{time} CLEAR by=scan_tool")
        }
        :reset => {
          run("pat", ["RESET"])
          lines.clear()
        }
      }

      expect history_of("pat") == shortened(lines)
      expect history_of("ann") == shortened(lines.filter(line => not is_for_instructor(line)))
    }
  })
}

// Sends a listed command from a connection that's named for it, and returns whether it's accepted.
fn send_listed(command: Str, bay: Int) -> Bool {
  if command == "CLEAR by=scan_tool" { return scan("tool-{bay}", "04") == "44" }
  ask(command, command) == "OK\n"
}

test "commands that are sent at once are listed in an order that gives the same car"
    with scenarios {
  with_three_bays(() => {
    // Whether there's a code, a trip and a snapshot at the end depends on the order.
    commands = ["WAIT 6", "STOP", "DRIVE 50", "CLEAR by=scan_tool"]
    run("pat", ["PLANT misfire_1 all"])
    for command in commands { run(command, ["BAY 1"]) }
    run("ann", ["BAY 1", "START"])
    accepted = simulate(only: [], () => tasks.map(commands, command => send_listed(command, 1)))

    (history, view) = (history_of("ann"), student_view())
    listed = history.map(line => copy (line.cut(' ').1 else panic("a line has no command")))
    for index, command in commands {
      expect listed.count(other => other == command) == if accepted[index] { 1 } else { 0 }
    }

    for command in listed {
      run(command, ["BAY 2"])
      expect send_listed(command, 2)
    }

    run("ann", ["BAY 2"])
    expect history_of("ann") == history and student_view() == view
  })
}
