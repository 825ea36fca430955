// The examples in README.md.
import server/scenarios
import ./helpers { ask, bay_line, run, token, with_server, with_three_bays }

test "the lesson runs as it's shown, with no BAY command" with scenarios {
  with_server(() => {
    run("pat", ["INSTRUCTOR {token}", "PLANT air_leak"])
    run("ann", ["START", "WAIT 180"])
    expect ask("ann", "LIVE")
      == "time=180.0s speed=0km/h rpm=800 load=20% coolant=92.0C airflow=2.4g/s oxygen=100mV"
        + " loop=closed short_trim=+8.5% long_trim=+25.0% fan=off lamp=off actuator=none\nOK\n"
    run("ann", ["REV 2500", "WAIT 30"])
    expect ask("ann", "LIVE")
      == "time=210.0s speed=0km/h rpm=2500 load=20% coolant=96.0C airflow=9.2g/s oxygen=550mV"
        + " loop=closed short_trim=-1.5% long_trim=+8.2% fan=on lamp=off actuator=none\nOK\n"
    run("ann", ["STOP", "START", "WAIT 30", "STOP"])
    expect ask("ann", "CODES")
      == "P0171 status=confirmed passed_trips=0/3 meaning=\"mixture too lean\"\n  first_seen"
        + " time=144.9s speed=0km/h rpm=800 load=20% coolant=77.9C airflow=2.4g/s oxygen=100mV"
        + " loop=closed short_trim=+8.0% long_trim=+25.0% fan=off lamp=off actuator=none\nOK\n"

    run("ann", ["ANSWER air_leak"])
    expect bay_line(1) == "bay=1 faults=air_leak codes=P0171 answer=air_leak mark=right"
    run("pat", ["QUIT"])
  })
}

test "the class runs as it's shown, from planting to marking" with scenarios {
  with_three_bays(() => {
    run("pat", ["PLANT misfire_3 all", "REPAIR misfire_3 1", "PLANT air_leak 2"])
    for bay in [2, 3] {
      run("team-{bay}", ["BAY {bay}", "START", "WAIT 30", "ANSWER misfire_3"])
    }

    expect ask("pat", "BAYS").lines() == [
      "bay=1 faults=none codes=none",
      "bay=2 faults=air_leak,misfire_3 codes=P0303 answer=misfire_3 mark=wrong",
      "bay=3 faults=misfire_3 codes=P0303 answer=misfire_3 mark=right",
      "OK",
    ]

    run("pat", ["REPAIR misfire_3 3"])
    run("team-3", ["STOP", "START", "WAIT 30", "STOP"])
    expect bay_line(3) == "bay=3 faults=none codes=none answer=misfire_3 mark=right"

    run("pat", ["RESET all"])
    for bay in 1..=3 { expect bay_line(bay) == "bay={bay} faults=none codes=none" }
  })
}
