// The engine computer. It knows the engine only through its sensors.
import ./actuators { Actuator }
import ./codes { Policy }
import ./diagnostics { Diagnostics }
import ./fuel { FuelControl }
import ./reading { Reading }
import ./refusal { Refusal }
import ./self_tests { SelfTest }
import ./signals { degree, Outputs, Sensors }

const fan_starts = 100 * degree
const fan_stops = 92 * degree

pub type Computer {
  pub readonly policy: Policy,
  ticks: Size = 0,
  fuel: FuelControl = FuelControl(),
  needs_fan: Bool = false,
  pub readonly actuator: Actuator? = none,  // The one that's being tested.
  actuator_ticks_left: Size = 0,
  pub readonly diagnostics: Diagnostics,
}
  // Every self-test counts toward the numbers of trips that were set.
  claim every test: SelfTest { @diagnostics.record(test).policy == @policy }

pub fn Computer.new(policy: Policy) -> Computer {
  Computer { policy, diagnostics: Diagnostics(policy) }
}

pub fn Computer.outputs(self, sensors: Sensors) -> Outputs {
  normal = Outputs {
    extra_fuel: @fuel.extra_fuel(sensors),
    is_fan_on: @needs_fan,
    is_lamp_on: @diagnostics.has_confirmed_fault(),
  }

  if @actuator is some(actuator) { actuator.override(normal) } else { normal }
}

fn Computer.is_closed_loop(self, sensors: Sensors) -> Bool {
  fuel.is_sensor_ready(sensors) and @actuator?.upsets_combustion != true
}

pub fn Computer.reading(self, sensors: Sensors) -> Reading {
  claim result.sensors == sensors and result.actuator == @actuator

  // The mixture is corrected from 40 C, unless an actuator test is upsetting it.
  claim result.is_closed_loop
    == (sensors.is_running and sensors.coolant >= 4_000 and actuators.leaves_mixture(@actuator))

  outputs = @outputs(sensors)
  Reading {
    ticks: @ticks,
    sensors,
    is_closed_loop: @is_closed_loop(sensors),
    short_trim: @fuel.short_trim,
    long_trim: @fuel.long_trim(sensors),
    is_fan_on: outputs.is_fan_on,
    is_lamp_on: outputs.is_lamp_on,
    actuator: @actuator,
  }
}

// The reading that the self-tests saw on the last tick, when this actuator test was under way.
pub spec fn Computer.reading_during(self, actuator: Actuator?, sensors: Sensors) -> Reading {
  Computer { ..self, actuator }.reading(sensors)
}

pub fn Computer.tick(edit self, sensors: Sensors) {
  claim diagnostics.is_one_tick_later(
    old @diagnostics,
    @diagnostics,
    @reading_during(old @actuator, sensors),
  )
  claim if not sensors.is_running { diagnostics.has_same_records(old @diagnostics, @diagnostics) }

  @ticks += 1
  if @is_closed_loop(sensors) { @fuel.correct(sensors) } else { @fuel.pause() }
  @needs_fan = sensors.coolant >= if @needs_fan { fan_stops } else { fan_starts }
  @diagnostics.observe(@reading(sensors))

  // This comes last, because the actuator was still affecting the sensors that were just read.
  if @actuator_ticks_left > 1 { @actuator_ticks_left -= 1 } else { @release() }
}

pub fn Computer.end_trip(edit self) { @diagnostics.end_trip() }

// Forgets all that the computer has learned. A trip that's under way starts counting afresh.
pub fn Computer.clear_codes(edit self) {
  @diagnostics = Diagnostics(@policy)
  @fuel = FuelControl()
}

// ## Actuator tests

// Starts a test, in place of any that's under way.
pub fn Computer.actuate(edit self, actuator: Actuator, sensors: Sensors) {
  if actuator.could_stall and sensors.motion is not :parked { fail Refusal.moving }
  @actuator = actuator
  @actuator_ticks_left = actuators.test_ticks
}

pub fn Computer.release(edit self) { @actuator = none }

pub fn Computer.could_stall_engine(self) -> Bool { @actuator?.could_stall == true }
