// The machinery: a two-liter engine with four cylinders, in a car whose driver holds whatever speed
// is asked for.
import ./refusal { Refusal }
import ./signals {
  Airflow, degree, Millivolts, Motion, Outputs, Percent, Rpm, Sensors, Speed, Temperature,
}

const outside_temperature = 20 * degree
const thermostat_temperature = 88 * degree

const warm_idle_rpm = 800
const fast_idle_ends = 60 * degree

// The oxygen sensor, in millivolts.
const oxygen_lean = 100
const oxygen_at_rest = 450
const oxygen_rich = 800
const oxygen_step = 250

pub type Engine {
  pub readonly is_running: Bool = false,
  pub readonly speed: Speed = 0,
  pub readonly target_speed: Speed = 0,
  held_rpm: Rpm = 0,
  coolant: Temperature = outside_temperature,
  oxygen: Millivolts = oxygen_at_rest,
}
  // The car never moves without its engine.
  claim if @speed > 0 or @target_speed > 0 { @is_running }

pub fn Engine.new() -> Engine { Engine {} }

// ## The driver's controls

pub fn Engine.start(edit self) {
  if @is_running { fail Refusal.running }
  @is_running = true
}

pub fn Engine.stop(edit self) {
  if not @is_running { fail Refusal.not_running }
  if @motion() is not :parked { fail Refusal.moving }
  @is_running = false
  @held_rpm = 0
}

pub fn Engine.drive(edit self, speed: Speed) {
  if not @is_running { fail Refusal.not_running }
  @target_speed = speed
  @held_rpm = 0
}

// Holds the engine at a speed while parked. Anything below its idle speed lets it idle.
pub fn Engine.rev(edit self, rpm: Rpm) {
  if not @is_running { fail Refusal.not_running }
  if @motion() is not :parked { fail Refusal.moving }
  @held_rpm = rpm
}

// ## Time

pub fn Engine.tick(edit self, outputs: Outputs) {
  @oxygen = step_toward(@oxygen, @exhaust(outputs), oxygen_step)
  @speed = step_toward(@speed, @target_speed, 1)
  @coolant = if @is_running {
    step_toward(@coolant, thermostat_temperature, 2 + @load() / 10)
  } else {
    step_toward(@coolant, outside_temperature, 1)
  }
}

// What the oxygen sensor would read, if it had time to settle.
fn Engine.exhaust(self, outputs: Outputs) -> Millivolts {
  if not @is_running { return oxygen_at_rest }
  if outputs.extra_fuel > 0 { oxygen_rich } else { oxygen_lean }
}

fn step_toward(value: Size, target: Size, step: Size) -> Size {
  claim min(value, target) <= result <= max(value, target)

  if value < target { min(value + step, target) } else { max(value - step, target) }
}

// ## What the sensors measure

pub fn Engine.sensors(self) -> Sensors {
  Sensors {
    is_running: @is_running,
    motion: @motion(),
    speed: @speed,
    rpm: @rpm(),
    load: @load(),
    coolant: @coolant,
    airflow: @airflow(),
    oxygen: @oxygen,
  }
}

pub fn Engine.motion(self) -> Motion {
  claim (result is :parked) == (@speed == 0 and @target_speed == 0)

  if @speed < @target_speed { return :speeding_up }
  if @speed > @target_speed { return :slowing }
  if @speed == 0 { :parked } else { :steady }
}

// The five gears.
table rpm_per_kmh(speed: Speed) -> Int {
  0..=19  => 110
  20..=39 => 65
  40..=59 => 45
  60..=79 => 34
  else    => 27
}

fn Engine.rpm(self) -> Rpm {
  if not @is_running { return 0 }
  idle = warm_idle_rpm + 8 * max(fast_idle_ends - @coolant, 0) / degree
  max(idle, max(@held_rpm, @speed * rpm_per_kmh(@speed)))
}

// How full the cylinders are, compared with a wide-open throttle.
fn Engine.load(self) -> Percent {
  if not @is_running { return 0 }
  match @motion() {
    :parked | :slowing => 20
    :steady => 25 + @speed / 4
    :speeding_up => 80
  }
}

// At full load, two liters of air at 1.2 g each, every two turns, is 0.02 g/s for each rpm.
fn Engine.airflow(self) -> Airflow { 2 * @rpm() * @load() / 100 }
