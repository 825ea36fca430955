// Whole lessons with commands in any order, checked for the harms that must never happen.
import ./actuators { Actuator }
import ./car { Car }
import ./car_helpers { cause_of, one_trip_policy, warm_car }
import ./codes { Verdict }
import ./engine { Fault }
import ./self_tests { SelfTest }
import ./signals { Rpm, Speed }

// After this long at idle, the fuel test has finished one run and is partway through the next.
const warm_up_seconds = 150

type Seconds = Int where 1 <= it <= 40

type Step =
  | start
  | stop
  | drive(Speed)
  | park
  | rev(Rpm)
  | clear_codes
  | actuate(Actuator)
  | release
  | plant(Fault)
  | repair(Fault)
  | tick
  | wait(Seconds)

fn take_step(edit car: Car, step: Step) {
  match step {
    :start => car.start()
    :stop => car.stop()
    :drive(speed) => car.drive(speed)
    :park => car.drive(0)
    :rev(rpm) => car.rev(rpm)
    :clear_codes => car.clear_codes()
    :actuate(actuator) => car.actuate(actuator)
    :release => car.release()
    :plant(fault) => car.plant(fault)
    :repair(fault) => car.repair(fault)
    :tick => car.tick()
    :wait(seconds) => car.wait(seconds)
  }
}

fn expect_no_false_blame(car: Car, ever_planted: Set<Fault>) {
  for test in SelfTest.all {
    expect car.computer.diagnostics.record(test).code is none or ever_planted.has(cause_of(test))
  }
}

test "the computer never blames a fault that wasn't planted" (
  is_cruising: Bool,
  steps: List<Step>,
) {
  var car = warm_car(if is_cruising { 80 } else { 0 }, warm_up_seconds)
  var ever_planted = Set<Fault>()
  for step in steps {
    if step is :plant(fault) { ever_planted.add(fault) }
    take_step(edit car, step) catch _ {}  // A refusal is as good an answer as any.
    expect_no_false_blame(car, ever_planted)
  }

  car.wait(40)
  expect_no_false_blame(car, ever_planted)
}

// Four misfires mislead the oxygen sensor the most. They race with the tests that read it.
test "misfires that come and go at any point of a run set only their own codes" {
  misfires = [Fault.misfire_1, :misfire_2, :misfire_3, :misfire_4]
  start = warm_car(each(0, 50, 100), warm_up_seconds)
  for delay in 0..200 by 7 {
    for duration in [3, 10, 50, 300] {
      var car = copy start
      for _ in 0..delay { car.tick() }
      for fault in misfires { car.plant(fault) }
      for _ in 0..duration { car.tick() }
      for fault in misfires { car.repair(fault) }
      car.wait(40)
      expect_no_false_blame(car, Set.of(misfires))
    }
  }
}

test "after any lesson, a student can still find the fault" (steps: List<Step>, fault: Fault) {
  var car = warm_car(0, warm_up_seconds)
  for step in steps {
    take_step(edit car, step) catch _ {}
  }

  for other in Fault.all { car.repair(other) }
  car.plant(fault)
  car.release()
  car.clear_codes()
  if not car.engine.is_running { car.start() }
  car.drive(80)
  car.wait(150)
  car.drive(0)
  car.wait(50)

  found = SelfTest.all.filter(test => car.computer.diagnostics.record(test).is_open())
  expect found.map(cause_of) == [fault]
}

// ## Several faults, over several trips

// A step that takes time, so that a short list of them gets the self-tests to finish.
type Leg =
  | idle
  | fast_idle  // This is where a leak is nearest to the fuel test's limit.
  | cruise
  | drive(Speed, Seconds)
  | rev(Rpm, Seconds)
  | actuate(Actuator, Seconds)
  | clear_codes

fn park(edit car: Car) {
  car.drive(0)
  while car.engine.speed > 0 { car.tick() }
}

fn drive(edit car: Car, speed: Speed, seconds: Seconds) {
  car.release()
  car.drive(speed)
  car.wait(seconds)
}

fn rev(edit car: Car, rpm: Rpm, seconds: Seconds) {
  park(edit car)
  car.rev(rpm)
  car.wait(seconds)
}

fn take_leg(edit car: Car, leg: Leg) {
  match leg {
    :idle => rev(edit car, 0, 20)
    :fast_idle => rev(edit car, 999, 20)
    :cruise => drive(edit car, 80, 30)
    :drive(speed, seconds) => drive(edit car, speed, seconds)
    :rev(rpm, seconds) => rev(edit car, rpm, seconds)
    :actuate(actuator, seconds) => {
      if actuator.could_stall { park(edit car) }
      car.actuate(actuator)
      car.wait(seconds)
    }
    :clear_codes => car.clear_codes()
  }
}

// With this policy, one wrong verdict is enough to confirm or heal a code.
fn impatient_car() -> Car {
  var car = Car(one_trip_policy)
  car.start()
  car.wait(warm_up_seconds)
  car.stop()
  car
}

// The faults that have a pending or confirmed code.
fn blamed(car: Car) -> Set<Fault> {
  Set.of(SelfTest.all.filter(test => car.computer.diagnostics.record(test).is_open()).map(cause_of))
}

// Takes a trip with just these faults, and expects the computer to get nothing wrong on it.
fn take_checked_trip(edit car: Car, faults: [Fault], legs: [Leg]) {
  for fault in Fault.all {
    if faults.has(fault) { car.plant(fault) } else { car.repair(fault) }
  }

  var unrepaired = blamed(car).intersection(Set.of(faults))
  car.start()
  for leg in legs {
    if not car.engine.is_running { break }
    take_leg(edit car, leg)
    if leg is :clear_codes { unrepaired = Set() }
    for test in SelfTest.all {
      wrong_verdict: Verdict = if faults.has(cause_of(test)) { :passed } else { :failed }
      expect car.computer.diagnostics.record(test).this_trip != wrong_verdict
    }
  }

  if car.engine.is_running {
    park(edit car)
    car.stop()
  }

  expect blamed(car).has_all(unrepaired)
}

type Trip { faults: List<Fault> where it.size <= 3, legs: List<Leg> where it.size <= 8 }
type Trips = List<Trip> where it.size <= 8

test "no code heals while its fault is planted, and none is set while it isn't" (trips: Trips) {
  var car = impatient_car()
  for trip in trips {
    // The second time, there are codes from the first to lose.
    for _ in 0..2 { take_checked_trip(edit car, trip.faults, trip.legs) }
  }
}

// Random legs seldom begin a run while the trims are at their furthest from what the engine needs.
test "no verdict is wrong when a run begins with trims that suit another speed or fault" {
  var start = impatient_car()
  earlier: List<Fault> = each([], [:air_leak], [:misfire_1, :misfire_2, :misfire_3, :misfire_4])
  take_checked_trip(edit start, earlier, [:cruise, :idle, :idle])
  faults: List<Fault> = each([], [:air_leak], [:lazy_sensor], [:air_leak, :lazy_sensor])
  for seconds in 1..=8 {
    for upset in [Leg.rev(6_000, seconds), :drive(40, seconds), :actuate(:enrich, seconds)] {
      for run in [Leg.idle, :fast_idle, :cruise] {
        var car = copy start
        take_checked_trip(edit car, faults, [upset, run, run])
      }
    }
  }
}

test "repairing what the codes name finds any mix of faults, and then every code heals" {
  planted = Fault.all.filter(_ => each(false, true))
  var car = impatient_car(), left = copy planted

  // Misfires hide a lazy sensor, which hides a leak. Each takes a trip to confirm and one to heal.
  for _ in 0..6 {
    take_checked_trip(edit car, left, [:cruise, :idle, :idle])
    left.retain(fault => not blamed(car).has(fault))
  }

  expect left == [] and not car.reading().is_lamp_on
  for test in SelfTest.all {
    status = car.computer.diagnostics.record(test).code?.status
    expect status == if planted.has(cause_of(test)) { :healed } else { none }
  }
}
