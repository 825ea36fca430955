// Whole classes, in which no team's work may be spoiled by what's done in another bay.
import tasks
import server/scenarios
import /src/engine { Fault }
import ./helpers {
  answered, ask, bay_line, Guess, hand_in, has_new_car, in_order, is_leak_confirmed, leak_code,
  no_codes, run, scan, two_idle_trips, with_three_bays,
}

test "one team's CLEAR and WAIT don't spoil another's drive" with scenarios {
  with_three_bays(() => {
    run("pat", ["PLANT air_leak 1 2"])
    for (student, bay) in [("ann", 1), ("bob", 2), ("cy", 3)] { run(student, ["BAY {bay}"]) }
    for line in two_idle_trips {
      run("ann", [line])
      run("bob", ["CLEAR", "WAIT 7"])
      expect scan("tool-2", "04") == "44"
    }

    expect is_leak_confirmed() and ask("ann", "CODES").contains("\n  first_seen time=144.9s ")
    expect scan("tool-1", "03") == leak_code
    expect scan("tool-2", "03") == no_codes and scan("tool-3", "03") == no_codes
    expect ask("bob", "LIVE").starts_with("time=42.0s ") and has_new_car("cy")
  })
}

test "teams that work at the same time each get their own result" with scenarios {
  with_three_bays(() => {
    run("pat", ["PLANT air_leak 1 3", "PLANT misfire_2 2"])
    _ = simulate(only: [], () => tasks.map([1, 2, 3], bay => {
      team = "team-{bay}"
      run(team, ["BAY {bay}"])
      run(team, two_idle_trips)
      if bay == 3 { expect scan("tool-3", "04") == "44" }
      run(team, ["ANSWER air_leak"])
    }))

    expect ask("pat", "BAYS").lines() == [
      "bay=1 faults=air_leak codes=P0171 answer=air_leak mark=right",
      "bay=2 faults=misfire_2 codes=P0302 answer=air_leak mark=wrong",
      "bay=3 faults=air_leak codes=none answer=air_leak mark=right",
      "OK",
    ]
  })
}

// ## Random classes

type OneOfThree = Int where 1 <= it <= 3

type BayStep =
  | take_trip
  | drive_off
  | cut_pump
  | clear
  | clear_by_tool
  | answer(Guess)
  | plant(Fault)
  | repair(Fault)
  | reopen
  | reset

type BaySteps = List<(OneOfThree, BayStep)> where it.size <= 12

// What BAYS should say of a bay, apart from its codes.
type BayModel { planted: List<Fault> = [], answer: Text = "" }

fn team_view(bay: Int) -> List<Text> {
  ["BAY", "LIVE", "TESTS", "CODES", "HISTORY"].map(line => ask("team-{bay}", line))
    + ["0101", "010C", "03", "07"].map(line => scan("tool-{bay}", line))
}

fn view_of(bay: Int) -> List<Text> { team_view(bay) + [bay_line(bay)] }

fn take_bay_step(bay: OneOfThree, step: BayStep, edit model: BayModel) {
  team = "team-{bay}"
  match step {
    :take_trip => for line in ["START", "WAIT 6", "STOP"] { _ = ask(team, line) }
    :drive_off => for line in ["START", "DRIVE 50", "WAIT 6"] { _ = ask(team, line) }
    :cut_pump => for line in ["ACTUATE fuel_pump", "WAIT 4"] { _ = ask(team, line) }
    :clear => run(team, ["CLEAR"])
    :clear_by_tool => expect scan("tool-{bay}", "04") == "44"
    :answer(guess) => {
      expect hand_in(team, guess) == if model.answer.is_empty() { "OK\n" } else { answered }
      mark = if in_order(guess) == in_order(model.planted) { "right" } else { "wrong" }
      if model.answer.is_empty() { model.answer = " answer={in_order(guess)} mark={mark}" }
    }
    :plant(fault) => {
      run("pat", ["PLANT {fault.name} {bay}"])
      model.planted.push(fault)
    }
    :repair(fault) => {
      run("pat", ["REPAIR {fault.name} {bay}"])
      model.planted.retain(other => other != fault)
    }
    :reopen => {
      before = team_view(bay)
      run("pat", ["REOPEN {bay}"])
      model.answer = ""
      expect team_view(bay) == before
    }
    :reset => {
      run("pat", ["RESET {bay}"])
      model = BayModel {}
      expect has_new_car(team)
    }
  }
}

test "whatever is done to one bay, the others stay as they were" (steps: BaySteps) with scenarios {
  with_three_bays(["--confirm-trips", "1"], () => {
    // Each bay has a code to lose.
    run("pat", ["PLANT misfire_1 all"])
    for bay in 1..=3 { run("team-{bay}", ["BAY {bay}", "START", "WAIT 6"]) }

    var models = List.filled(3, BayModel { planted: [:misfire_1] }), views = [1, 2, 3].map(view_of)
    for (bay, step) in steps {
      edit model = models[bay - 1]
      take_bay_step(bay, step, edit model)
      views[bay - 1] = view_of(bay)
      expect [1, 2, 3].map(view_of) == views

      codes = ask("team-{bay}", "CODES")
        .lines()
        .filter(line => line.contains("=pending ") or line.contains("=confirmed "))
        .map(line => copy line.first_bytes(5))
      expect bay_line(bay)
        == "bay={bay} faults={in_order(model.planted)}"
          + " codes={if codes.is_empty() { "none" } else { codes.join(",") }}{model.answer}"
    }
  })
}

test "whatever has been done to a bay, REOPEN lets it answer once more and costs it nothing" (
  steps: BaySteps,
  guess: Guess,
) with scenarios {
  with_three_bays(["--confirm-trips", "1"], () => {
    // Each bay has a code to lose, and a stray answer.
    run("pat", ["PLANT misfire_1 all"])
    var models = List.filled(3, BayModel { planted: [:misfire_1] })
    for bay in 1..=3 {
      run("team-{bay}", ["BAY {bay}", "START", "WAIT 6"])
      take_bay_step(bay, :answer([:lazy_sensor]), edit models[bay - 1])
    }

    for (bay, step) in steps { take_bay_step(bay, step, edit models[bay - 1]) }
    for bay in 1..=3 {
      edit model = models[bay - 1]
      for step in [BayStep.reopen, :answer(guess), :answer([])] {
        take_bay_step(bay, step, edit model)
      }

      expect bay_line(bay).ends_with(model.answer)
    }
  })
}
