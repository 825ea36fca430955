// What TESTS and CODES show as a fault is found, confirmed, healed and cleared.
import server/scenarios
import ./helpers { ask, run, token, with_server }

test "TESTS shows each result, and what a waiting test needs" with scenarios {
  with_server(() => {
    expect ask("ann", "TESTS").starts_with("misfire_1 result=not_run now=waiting needs=\"5 s with")
    run("pat", ["INSTRUCTOR {token}", "PLANT air_leak"])
    run("ann", ["START", "WAIT 182"])
    expect ask("ann", "TESTS").lines()[3..] == [
      "misfire_4 result=passed score=0% max=10% now=running progress=2/5s",
      "oxygen_sensor result=not_run now=waiting"
        + " needs=\"20 s at a steady 50 to 100 km/h, with coolant at 70 C or more\"",
      "fuel_system result=failed score=33% max=20% now=running progress=17/20s",
      "OK",
    ]
  })
}

test "TESTS shows the least that a lazy sensor had to score" with scenarios {
  with_server(() => {
    run("pat", ["INSTRUCTOR {token}", "PLANT lazy_sensor", "START", "DRIVE 80", "WAIT 180"])
    expect ask("pat", "TESTS").lines()[4]
      == "oxygen_sensor result=failed score=156mV/s min=300mV/s now=running progress=2/20s"
  })
}

test "TESTS names the code that has suspended a test" with scenarios {
  with_server(() => {
    run("pat", ["INSTRUCTOR {token}", "PLANT lazy_sensor"])
    run("ann", ["START", "DRIVE 80", "WAIT 180", "DRIVE 0", "WAIT 60"])
    expect ask("ann", "TESTS").ends_with("fuel_system result=not_run now=suspended by=P0133\nOK\n")
  })
}

test "a code keeps the snapshot of when it was first seen" with scenarios {
  with_server(() => {
    run("pat", ["INSTRUCTOR {token}", "PLANT misfire_2"])
    run("ann", ["CODES", "START", "DRIVE 30", "WAIT 5"])
    snapshot = "  first_seen {ask("ann", "LIVE")}"
    expect ask("ann", "CODES")
      == "P0302 status=pending failed_trips=0/2 meaning=\"cylinder 2 misfire\"\n{snapshot}"

    run("ann", ["DRIVE 0", "WAIT 60", "STOP", "START", "WAIT 60", "STOP"])
    expect ask("ann", "CODES")
      == "P0302 status=confirmed passed_trips=0/3 meaning=\"cylinder 2 misfire\"\n{snapshot}"
    expect ask("ann", "LIVE").contains("lamp=on")
  })
}

test "the numbers of trips can be set, and CLEAR keeps them" with scenarios {
  is_cleared = each(false, true)
  with_server(["--confirm-trips", "3", "--heal-trips", "1"], () => {
    if is_cleared { run("ann", ["CLEAR"]) }
    run("pat", ["INSTRUCTOR {token}", "PLANT misfire_2"])
    for status in ["pending failed_trips=1/3", "pending failed_trips=2/3", "confirmed"] {
      run("ann", ["START", "WAIT 5", "STOP"])
      expect ask("ann", "CODES").starts_with("P0302 status={status} ")
    }

    run("pat", ["REPAIR misfire_2", "START", "WAIT 5", "STOP"])
    expect ask("ann", "CODES").starts_with("P0302 status=healed meaning=")
  })
}

test "CLEAR puts the lamp out and resets the tests, but the leak is still there" with scenarios {
  with_server(() => {
    run("pat", ["INSTRUCTOR {token}", "PLANT air_leak"])
    run("ann", ["START", "WAIT 180", "STOP", "START", "WAIT 60", "STOP", "START"])
    expect ask("ann", "LIVE").contains("long_trim=+25.0% fan=off lamp=on")

    run("ann", ["CLEAR", "CODES"])
    expect ask("ann", "LIVE").contains("long_trim=+0.0% fan=off lamp=off")
    expect ask("ann", "TESTS").count("result=not_run") == 6
    expect ask("pat", "FAULTS") == "air_leak\nOK\n"

    run("ann", ["WAIT 20"])
    expect ask("ann", "CODES").starts_with("P0171 status=pending failed_trips=0/2")
  })
}
