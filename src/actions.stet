// What a student can do to a car.
import ./actuators { Actuator }
import ./car { after_ticks, Car, is_cleared, WaitSeconds }
import ./diagnostics
import ./engine { Fault }
import ./refusal { Refusal }
import ./signals { Rpm, Speed }

pub type Action =
  | start
  | stop
  | drive(Speed)
  | rev(Rpm)
  | wait(WaitSeconds)
  | clear_codes
  | actuate(Actuator)
  | release

pub fn perform(edit car: Car, action: Action) {
  claim identical(car.engine.faults, old car.engine.faults)
  claim if fails { identical(car, old car) }

  // This is all that a student's command does to the codes.
  claim if succeeds {
    (before, after) = (old car.computer.diagnostics, car.computer.diagnostics)
    match action {
      :stop => diagnostics.is_one_trip_later(before, after)
      :wait(seconds) => identical(car, after_ticks(old car, seconds * 10))
      :clear_codes => is_cleared(old car, car)
      else => identical(after, before)
    }
  }

  match action {
    :start => car.start()
    :stop => car.stop()
    :drive(speed) => car.drive(speed)
    :rev(rpm) => car.rev(rpm)
    :wait(seconds) => car.wait(seconds)
    :clear_codes => car.clear_codes()
    :actuate(actuator) => car.actuate(actuator)
    :release => car.release()
  }
}

// Only for its proof, that whether and why a command is refused doesn't give a fault away.
pub fn hides_faults(car: Car, fault: Fault, action: Action) -> Bool fails nothing {
  claim result

  var faulty = copy car
  faulty.plant(fault)
  refusal_of(car, action) == refusal_of(faulty, action)
}

fn refusal_of(take car: Car, action: Action) -> Refusal? {
  perform(edit car, action) catch refusal { return refusal }
  none
}
