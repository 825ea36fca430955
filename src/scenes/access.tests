// What only the instructor may do, and what a student mustn't learn.
import server/scenarios { write_bytes }
import /src/actuators { Actuator }
import /src/engine { Fault }
import ./helpers {
  ask, connect_tool, Guess, hand_in, history_of, run, scan, start_server, student_view, token,
  with_scan_tool, with_server, with_three_bays,
}

// ## Signing in

test "only the instructor can plant, repair or list faults" with scenarios {
  with_server(() => {
    run("pat", ["INSTRUCTOR {token}", "PLANT misfire_2", "PLANT air_leak", "PLANT air_leak"])
    for line in ["PLANT lazy_sensor", "REPAIR air_leak", "FAULTS"] {
      expect ask("ann", line) == "ERR forbidden: only the instructor may do that\n"
    }

    expect ask("pat", "FAULTS") == "air_leak\nmisfire_2\nOK\n"
    run("pat", ["REPAIR air_leak", "REPAIR lazy_sensor"])
    expect ask("pat", "FAULTS") == "misfire_2\nOK\n"
  })
}

test "a wrong token closes the connection" with scenarios {
  with_server(() => {
    reply = write_bytes("ann", "INSTRUCTOR {token.lower_ascii()}\nPLANT air_leak\n", 1s)
    expect reply.bytes() == "ERR wrong_token: that isn't an instructor's token\n"
    expect reply.is_closed()
    run("pat", ["INSTRUCTOR {token}", "FAULTS"])
  })
}

test "an instructor whose token is a phrase can sign in" with scenarios {
  start_server(instructors: "pat:a phrase of  five words", _ => {
    run("pat", ["INSTRUCTOR a phrase of  five words\r", "FAULTS"])
    for guess in ["a", "a phrase of five words", "a phrase of  five words more"] {
      expect ask("ann", "INSTRUCTOR {guess}").starts_with("ERR wrong_token")
    }
  })
}

// ## What a student mustn't learn

// What a student and a scan tool are told, without starting the engine or letting time pass.
fn replies_at_rest() -> List<Text> {
  var lines: List<Text> = [
    "LIVE", "TESTS", "CODES", "HELP", "FAULTS", "STOP", "DRIVE 50", "REV 900", "CLEAR", "PLANT",
  ]
  for fault in Fault.all { lines += ["PLANT {fault.name}", "REPAIR {fault.name}"] }
  for actuator in Actuator.all { lines += ["ACTUATE {actuator.name}", "RELEASE"] }

  var requests: List<Text> = ["03", "04", "07"]
  for pid in 0..=32 { requests += ["01{pid.hex(2)}", "02{pid.hex(2)}00"] }
  lines.map(line => ask("ann", line)) + requests.map(request => scan("tool", request))
}

test "until the engine runs, no reply to a student depends on what's planted" with scenarios {
  with_scan_tool(() => {
    healthy = replies_at_rest()
    expect healthy.all(reply => not reply.is_empty())
    run("pat", ["INSTRUCTOR {token}"])
    for fault in Fault.all {
      run("pat", ["PLANT {fault.name}"])
      expect replies_at_rest() == healthy
    }
  })
}

test "no reply to a student depends on which faults were handed in" (first: Guess, second: Guess)
    with scenarios {
  with_three_bays(() => {
    run("pat", ["PLANT air_leak all"])
    told = [(1, first), (2, second)].map(((bay, guess)) => {
      run("ann", ["BAY {bay}", "START", "WAIT 6"])
      replies = [hand_in("ann", guess), hand_in("ann", first)] + student_view() + history_of("ann")
      run("pat", ["REOPEN {bay}"])
      replies + student_view() + history_of("ann") + [hand_in("ann", first)]
    })

    expect told[0] == told[1]
  })
}

test "no reply to a student depends on the mark, or on whether an answer names a fault"
    with scenarios {
  with_three_bays(() => {
    // The same answer is right in bay 1, and wrong in the others.
    run("pat", ["PLANT air_leak 1 2", "PLANT misfire_1 2"])
    told = [1, 2, 3].map(bay => {
      run("ann", ["BAY {bay}", "ANSWER air_leak"])
      connect_tool("tool", bay)
      Fault.all.map(fault => ask("ann", "ANSWER {fault.name}"))
        + [ask("ann", "BAYS")]
        + replies_at_rest()
        + history_of("ann")
    })

    expect told[0] == told[1] and told[0] == told[2]
  })
}
