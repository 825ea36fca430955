// Whole lessons with commands in any order, checked for the harms that must never happen.
import ./actuators { Actuator }
import ./car { Car }
import ./codes { Policy }
import ./engine { Fault }
import ./self_tests { SelfTest }
import ./signals { Rpm, Speed }

type Seconds = Int where 1 <= it <= 40

type Step =
  | start
  | stop
  | drive(Speed)
  | park
  | rev(Rpm)
  | clear_codes
  | actuate(Actuator)
  | release
  | plant(Fault)
  | repair(Fault)
  | tick
  | wait(Seconds)

fn take_step(edit car: Car, step: Step) {
  match step {
    :start => car.start()
    :stop => car.stop()
    :drive(speed) => car.drive(speed)
    :park => car.drive(0)
    :rev(rpm) => car.rev(rpm)
    :clear_codes => car.clear_codes()
    :actuate(actuator) => car.actuate(actuator)
    :release => car.release()
    :plant(fault) => car.plant(fault)
    :repair(fault) => car.repair(fault)
    :tick => car.tick()
    :wait(seconds) => car.wait(seconds)
  }
}

table cause_of(test: SelfTest) -> Fault {
  :misfire_1     => :misfire_1
  :misfire_2     => :misfire_2
  :misfire_3     => :misfire_3
  :misfire_4     => :misfire_4
  :oxygen_sensor => :lazy_sensor
  :fuel_system   => :air_leak
}

fn expect_no_false_blame(car: Car, ever_planted: Set<Fault>) {
  for test in SelfTest.all {
    expect car.computer.diagnostics.record(test).code is none or ever_planted.has(cause_of(test))
  }
}

fn warm_car(speed: Speed) -> Car {
  var car = Car(Policy { confirm_trips: 2, heal_trips: 3 })
  car.start()
  car.drive(speed)
  car.wait(150)
  car
}

test "the computer never blames a fault that wasn't planted" (
  is_cruising: Bool,
  steps: List<Step>,
) {
  var car = warm_car(if is_cruising { 80 } else { 0 }), ever_planted = Set<Fault>()
  for step in steps {
    if step is :plant(fault) { ever_planted.add(fault) }
    take_step(edit car, step) catch _ {}  // A refusal is as good an answer as any.
    expect_no_false_blame(car, ever_planted)
  }

  car.wait(40)
  expect_no_false_blame(car, ever_planted)
}

// Four misfires mislead the oxygen sensor the most. They race with the tests that read it.
test "misfires that come and go at any point of a run set only their own codes" {
  misfires = [Fault.misfire_1, :misfire_2, :misfire_3, :misfire_4]
  start = warm_car(each(0, 50, 100))
  for delay in 0..200 by 7 {
    for duration in [3, 10, 50, 300] {
      var car = copy start
      for _ in 0..delay { car.tick() }
      for fault in misfires { car.plant(fault) }
      for _ in 0..duration { car.tick() }
      for fault in misfires { car.repair(fault) }
      car.wait(40)
      expect_no_false_blame(car, Set.of(misfires))
    }
  }
}

test "after any lesson, a student can still find the fault" (steps: List<Step>, fault: Fault) {
  var car = warm_car(0)
  for step in steps {
    take_step(edit car, step) catch _ {}
  }

  for other in Fault.all { car.repair(other) }
  car.plant(fault)
  car.release()
  car.clear_codes()
  if not car.engine.is_running { car.start() }
  car.drive(80)
  car.wait(150)
  car.drive(0)
  car.wait(50)

  found = SelfTest.all.filter(test => car.computer.diagnostics.record(test).is_open())
  expect found.map(cause_of) == [fault]
}
