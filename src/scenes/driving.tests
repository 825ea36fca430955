// Driving the car, and its actuator tests.
import tasks
import server/scenarios { wait }
import ./helpers { ask, run, start_server, with_server }

test "one student drives, and another sees it" with scenarios {
  with_server(() => {
    expect ask("bob", "LIVE")
      == "time=0.0s speed=0km/h rpm=0 load=0% coolant=20.0C airflow=0.0g/s oxygen=450mV"
        + " loop=open short_trim=+0.0% long_trim=+0.0% fan=off lamp=off actuator=none\nOK\n"
    run("ann", ["START", "drive 80", "WAIT 600"])
    expect ask("bob", "LIVE")
      .contains("speed=80km/h rpm=2160 load=45% coolant=88.0C airflow=19.4g/s")
  })
}

test "the car follows real time, unless time is stepped" with scenarios {
  (flags, speed) = each((List<Str>(), 51), (["--stepped"], 0))
  start_server(flags, _ => {
    run("ann", ["START", "DRIVE 100"])
    wait(5s)  // Reading the last reply took another tenth of a second.
    expect ask("ann", "LIVE").contains("speed={speed}km/h")
  })
}

test "the controls refuse what a car can't do" with scenarios {
  with_server(() => {
    for line in ["STOP", "DRIVE 50", "REV 2500"] {
      expect ask("ann", line) == "ERR not_running: the engine isn't running\n"
    }

    run("ann", ["START", "DRIVE 50", "WAIT 5", "DRIVE 0", "WAIT 4"])
    expect ask("ann", "START") == "ERR running: the engine is already running\n"
    for line in ["STOP", "REV 2500"] {
      expect ask("ann", line) == "ERR moving: the car is moving\n"
    }

    run("ann", ["WAIT 1", "REV 2500"])
    expect ask("ann", "LIVE").contains("rpm=2500 ")
    run("ann", ["STOP"])
  })
}

test "when several students start the engine at once, one of them does" with scenarios {
  with_server(() => {
    replies = simulate(only: [], () => tasks.map_index(3, i => ask("student-{i}", "START")))
    expect replies.count(reply => reply == "OK\n") == 1
    expect replies.count(reply => reply.starts_with("ERR running")) == 2
  })
}

// ## Actuator tests

test "on the move, only the tests that can't stall the engine are accepted" with scenarios {
  with_server(() => {
    run("ann", ["START"])
    for lines in [["DRIVE 50", "RELEASE"], ["WAIT 9", "DRIVE 0"]] {
      run("ann", lines)
      for name in ["fuel_pump", "injector_1", "injector_2", "injector_3", "injector_4"] {
        expect ask("bob", "ACTUATE {name}") == "ERR moving: the car is moving\n"
      }

      run("bob", ["ACTUATE fan", "ACTUATE lamp", "ACTUATE enrich"])
    }

    run("bob", ["WAIT 5", "ACTUATE fuel_pump"])
    expect ask("ann", "TESTS").count("now=paused by=fuel_pump") == 6
    expect ask("ann", "DRIVE 50").starts_with("ERR actuating")
    run("ann", ["RELEASE", "DRIVE 50"])
  })
}

test "if one student drives off as another cuts the fuel pump, one of them is refused"
    with scenarios {
  with_server(() => {
    run("ann", ["START"])
    lines = ["DRIVE 50", "ACTUATE fuel_pump"]
    replies = simulate(only: [], () => tasks.map_index(2, i => ask("student-{i}", lines[i])))
    expect replies.count(reply => reply == "OK\n") == 1
  })
}
