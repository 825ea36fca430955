// Handing in a diagnosis, its mark, and erasing it with REOPEN.
import tasks
import server/scenarios
import ./helpers {
  answered, ask, bay_line, forbidden, history_of, no_bay, run, student_view, usage, with_three_bays,
}

test "an answer is marked by the planted faults, whatever the codes say" with scenarios {
  with_three_bays(() => {
    run("pat", ["PLANT misfire_3 all", "REPAIR misfire_3 1", "PLANT air_leak 2 3 3"])
    run("ann", ["BAY 2", "START", "WAIT 30"])
    before = student_view()
    run("ann", ["ANSWER misfire_3"])
    expect student_view() == before
    run("bob", ["BAY 3", "answer MISFIRE_3 air_leak misfire_3"])
    expect ask("pat", "BAYS").lines() == [
      "bay=1 faults=none codes=none",
      "bay=2 faults=air_leak,misfire_3 codes=P0303 answer=misfire_3 mark=wrong",
      "bay=3 faults=air_leak,misfire_3 codes=none answer=air_leak,misfire_3 mark=right",
      "OK",
    ]
  })
}

test "a bay answers once, and its mark stays when the faults change" with scenarios {
  with_three_bays(() => {
    run("ann", ["BAY 1"])
    for line in ["ANSWER", "ANSWER none air_leak", "ANSWER air_leak none", "ANSWER P0171"] {
      expect ask("ann", line) == usage
    }

    run("ann", ["ANSWER none"])
    run("pat", ["PLANT lazy_sensor 1", "BAY 1"])
    run("bob", ["BAY 1", "CLEAR"])
    for who in ["bob", "ann", "pat"] { expect ask(who, "ANSWER lazy_sensor") == answered }
    expect ask("bob", "ANSWER P0133") == usage and ask("bob", "BAY") == "bay=1/3\nOK\n"
    expect bay_line(1) == "bay=1 faults=lazy_sensor codes=none answer=none mark=right"
  })
}

test "REOPEN erases one bay's stray answer, and the team answers once more with the same car"
    with scenarios {
  with_three_bays(() => {
    run("pat", ["PLANT misfire_1 2 3"])
    for (student, bay) in [("ann", 2), ("bob", 3)] {
      run(student, ["BAY {bay}", "START", "WAIT 30", "ANSWER lazy_sensor"])
    }

    before = student_view() + history_of("ann")
    run("pat", ["REOPEN 2"])
    expect student_view() + history_of("ann") == before
    expect ask("pat", "BAYS").lines() == [
      "bay=1 faults=none codes=none",
      "bay=2 faults=misfire_1 codes=P0301",
      "bay=3 faults=misfire_1 codes=P0301 answer=lazy_sensor mark=wrong",
      "OK",
    ]

    run("ann", ["ANSWER misfire_1"])
    expect bay_line(2).ends_with(" answer=misfire_1 mark=right")
    for who in ["ann", "bob"] { expect ask(who, "ANSWER misfire_1") == answered }
  })
}

test "REOPEN is refused as RESET is, and the next answer is marked afresh" with scenarios {
  with_three_bays(() => {
    run("ann", ["BAY 3", "ANSWER none"])
    run("pat", ["PLANT air_leak 3"])
    for line in ["REOPEN", "REOPEN all"] { expect ask("ann", line) == forbidden }
    expect ask("ann", "REOPEN 4") == usage and ask("pat", "REOPEN") == no_bay
    for line in ["REOPEN 3 4", "REOPEN all 3", "REOPEN all all"] {
      expect ask("pat", line) == usage
    }

    expect bay_line(3).ends_with(" answer=none mark=right")

    run("pat", ["reopen ALL"])
    expect bay_line(3) == "bay=3 faults=air_leak codes=none"
    run("ann", ["ANSWER none"])
    expect bay_line(3).ends_with(" answer=none mark=wrong")
  })
}

// ## At the same time

test "when several students answer for a bay at once, the one that's accepted is kept"
    with scenarios {
  with_three_bays(() => {
    guesses = ["none", "air_leak", "misfire_1"]
    for guess in guesses { run(guess, ["BAY 2"]) }
    replies = simulate(only: [], () => tasks.map(guesses, guess => ask(guess, "ANSWER {guess}")))
    expect replies.sorted() == [answered, answered, "OK\n"]
    first = replies.find("OK\n") else panic("no answer was accepted")
    expect bay_line(2).contains(" answer={guesses[first]} ")
  })
}

test "an answer that races with RESET is erased, or else marked by the new car" with scenarios {
  with_three_bays(() => {
    run("pat", ["PLANT air_leak all"])
    for bay in 1..=2 { run("team-{bay}", ["BAY {bay}"]) }
    lines = [("pat", "RESET 1"), ("team-1", "ANSWER air_leak"), ("team-2", "ANSWER air_leak")]
    _ = simulate(only: [], () => tasks.map(lines, ((who, line)) => run(who, [line])))
    expect bay_line(1).trim_suffix(" answer=air_leak mark=wrong") == "bay=1 faults=none codes=none"
    expect bay_line(2) == "bay=2 faults=air_leak codes=none answer=air_leak mark=right"
  })
}

test "an answer that races with REOPEN is refused, or else is the one that's kept" with scenarios {
  with_three_bays(() => {
    run("pat", ["PLANT air_leak 1"])
    run("ann", ["BAY 1", "ANSWER lazy_sensor"])
    lines = [("pat", "REOPEN 1"), ("ann", "ANSWER air_leak")]
    replies = simulate(only: [], () => tasks.map(lines, ((who, line)) => ask(who, line)))
    if replies == ["OK\n", answered] {
      expect bay_line(1) == "bay=1 faults=air_leak codes=none"
    } else {
      expect replies == ["OK\n", "OK\n"]
      expect bay_line(1) == "bay=1 faults=air_leak codes=none answer=air_leak mark=right"
    }
  })
}
