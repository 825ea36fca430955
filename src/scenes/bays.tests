// Choosing a bay, and the instructor's orders for several of them.
import server/scenarios { wait }
import ./helpers {
  ask, bay_line, forbidden, has_new_car, is_leak_confirmed, leak_code, no_bay, no_codes, run, scan,
  start_server, token, two_idle_trips, usage, with_server, with_three_bays,
}

// ## A connection's bay

test "with several bays, a connection begins in none" with scenarios {
  with_three_bays(() => {
    expect ask("ann", "BAY") == "bay=none/3\nOK\n"
    for line in ["LIVE", "TESTS", "CODES", "CLEAR", "WAIT 5", "STOP", "RELEASE", "ANSWER none"] {
      expect ask("ann", line) == no_bay
    }

    expect ask("ann", "DRIVE 181") == usage and ask("ann", "FAULTS") == forbidden
    expect ask("ann", "HELP").starts_with("BAY [NUMBER]      move to this bay")
    for line in ["FAULTS", "RESET", "PLANT air_leak", "REPAIR air_leak"] {
      expect ask("pat", line) == no_bay
    }

    run("ann", ["BAY 2"])
    for line in ["BAY 0", "BAY 4", "BAY 1 2", "BAY all"] { expect ask("ann", line) == usage }
    expect ask("ann", "BAY") == "bay=2/3\nOK\n" and has_new_car("ann")
  })
}

test "with one bay, a connection begins in it" with scenarios {
  start_server(each(List<Str>(), ["--bays", "1"]), _ => {
    expect ask("ann", "BAY") == "bay=1/1\nOK\n" and ask("ann", "BAY 2") == usage
    run("ann", ["START", "BAY 1", "STOP"])
  })
}

test "a command means the connection's bay, and moving changes no car and keeps a sign-in"
    with scenarios {
  with_three_bays(() => {
    run("pat", ["BAY 3", "PLANT misfire_1", "START", "DRIVE 50", "WAIT 10", "BAY 1", "FAULTS"])
    expect has_new_car("pat")
    run("ann", ["BAY 3"])
    expect ask("ann", "LIVE").starts_with("time=10.0s speed=50km/h ")
    run("pat", ["REPAIR misfire_1", "BAY 3"])
    expect ask("pat", "FAULTS") == "misfire_1\nOK\n"
  })
}

test "every car follows real time, even unattended" with scenarios {
  start_server(["--bays", "40"], _ => {
    run("ann", ["BAY 1", "WAIT 600"])
    run("bob", ["BAY 40"])
    wait(4700ms)  // Reading each reply takes a tenth of a second.
    expect ask("bob", "LIVE").starts_with("time=5.0s ")
    expect ask("ann", "LIVE").starts_with("time=605.1s ")
  })
}

test "HELP lists the commands for bays and answers" with scenarios {
  with_server(() => {
    help = ask("ann", "HELP").lines()
    for verb in ["BAY", "ANSWER", "REOPEN", "RESET", "BAYS"] {
      expect help.count(line => line.starts_with("{verb} ")) == 1
    }
  })
}

// ## The instructor's orders

test "an order that names bays acts on just those, wherever the instructor is" with scenarios {
  with_three_bays(() => {
    run("pat", ["BAY 1", "PLANT misfire_3 ALL", "REPAIR misfire_3 2", "PLANT air_leak 3 2 3"])
    expect ask("pat", "BAY") == "bay=1/3\nOK\n"
    for index, faults in ["misfire_3", "air_leak", "air_leak\nmisfire_3"] {
      run("pat", ["BAY {index + 1}"])
      expect ask("pat", "FAULTS") == "{faults}\nOK\n"
    }
  })
}

test "an order with a wrong bay, or from a student, changes no bay" with scenarios {
  with_three_bays(() => {
    run("ann", ["BAY 1", "WAIT 1"])
    for line in [
      "PLANT air_leak 1 4",
      "PLANT air_leak all 1",
      "PLANT all",
      "RESET 0",
      "RESET 1 x",
    ] {
      expect ask("pat", line) == usage
    }

    for line in ["RESET", "RESET all", "PLANT air_leak 2", "BAYS"] {
      expect ask("ann", line) == forbidden
    }

    expect ask("ann", "RESET 4") == usage and ask("ann", "LIVE").starts_with("time=1.0s ")
    for bay in 1..=3 { expect bay_line(bay) == "bay={bay} faults=none codes=none" }
  })
}

test "RESET replaces one bay's moving car, and keeps its clients and the numbers of trips"
    with scenarios {
  with_three_bays(["--confirm-trips", "1"], () => {
    run("pat", ["PLANT air_leak all"])
    for (student, bay) in [("ann", 1), ("bob", 2)] {
      run(student, ["BAY {bay}"])
      run(student, two_idle_trips)
      run(student, ["ANSWER air_leak", "START", "DRIVE 50", "WAIT 10"])
    }

    expect scan("tool-2", "03") == leak_code
    run("pat", each(["RESET 2"][..], ["BAY 2", "RESET"][..]))
    expect has_new_car("bob") and scan("tool-2", "03") == no_codes
    expect ask("ann", "LIVE").contains(" speed=50km/h ") and is_leak_confirmed()
    expect bay_line(1) == "bay=1 faults=air_leak codes=P0171 answer=air_leak mark=right"
    expect bay_line(2) == "bay=2 faults=none codes=none"

    run("pat", ["PLANT misfire_2 2"])
    run("bob", ["START", "WAIT 30", "STOP"])
    expect ask("bob", "CODES").starts_with("P0302 status=confirmed ")
    run("bob", ["ANSWER misfire_2"])
  })
}

test "a new car follows real time from 0" with scenarios {
  start_server(_ => {
    run("pat", ["INSTRUCTOR {token}", "WAIT 600", "RESET"])
    wait(2s)  // Reading the last reply took another tenth of a second.
    expect ask("ann", "LIVE").starts_with("time=2.1s ")
  })
}

test "BAYS lists each bay's faults, and its pending and confirmed codes in order" with scenarios {
  with_three_bays(["--confirm-trips", "1", "--heal-trips", "1"], () => {
    run("pat", ["PLANT misfire_4 2 3", "PLANT air_leak 2"])
    for bay in [2, 3] { run("ann", ["BAY {bay}", "START", "WAIT 5", "STOP"]) }
    run("pat", ["REPAIR misfire_4 3", "PLANT misfire_1 2"])
    run("ann", ["START", "WAIT 5", "STOP"])
    expect ask("ann", "CODES").starts_with("P0304 status=healed ")
    run("ann", ["BAY 2", "START", "WAIT 5"])
    expect ask("pat", "BAYS").lines() == [
      "bay=1 faults=none codes=none",
      "bay=2 faults=air_leak,misfire_1,misfire_4 codes=P0301,P0304",
      "bay=3 faults=none codes=none",
      "OK",
    ]
    expect ask("pat", "BAYS 1") == usage
  })
}
