// The machinery: a two-liter engine with four cylinders, in a car whose driver holds whatever speed
// is asked for.
import ./refusal { Refusal }
import ./signals {
  Airflow, CylinderIndex, cylinders, degree, Millivolts, Motion, Outputs, Percent, Rpm, Sensors,
  Speed, Temperature,
}

const outside_temperature = 20 * degree
const thermostat_temperature = 88 * degree
const uncooled_temperature = 110 * degree  // With no air through the radiator.

const warm_idle_rpm = 800
const fast_idle_ends = 60 * degree

// The oxygen sensor, in millivolts.
const oxygen_lean = 100
const oxygen_at_rest = 450
const oxygen_rich = 800
const healthy_oxygen_step = 250
const lazy_oxygen_step = 20

const rpm_lost_per_miss = 100
const ticks_to_stall = 30

// A misfiring cylinder pumps unburned oxygen into the exhaust, which reads as this much too little
// fuel, in tenths of a percent.
const leanness_per_misfire = 110

pub type Fault = air_leak | lazy_sensor | misfire_1 | misfire_2 | misfire_3 | misfire_4

const misfires: [Fault; cylinders] = [:misfire_1, :misfire_2, :misfire_3, :misfire_4]

pub type Engine {
  pub readonly is_running: Bool = false,
  pub readonly speed: Speed = 0,
  pub readonly target_speed: Speed = 0,
  pub readonly faults: Set<Fault> = Set(),
  ticks: Size = 0,
  held_rpm: Rpm = 0,
  coolant: Temperature = outside_temperature,
  oxygen: Millivolts = oxygen_at_rest,
  last_oxygen: Millivolts = oxygen_at_rest,
  // The exhaust takes two ticks to reach the sensor, which is what keeps the mixture swinging.
  in_pipe: [Millivolts; 2] = [oxygen_at_rest; 2],
  cut_injector: CylinderIndex? = none,
  starved_ticks: Int where 0 <= it < ticks_to_stall = 0,
}
  // The car never moves without its engine.
  claim if @speed > 0 or @target_speed > 0 { @is_running }

  // Nothing else brings a fault or repairs one.
  claim every method except [plant, repair] { identical(@faults, old @faults) }

pub fn Engine.new() -> Engine { Engine {} }

// ## The instructor's tools

pub fn Engine.plant(edit self, fault: Fault) { @faults.add(fault) }
pub fn Engine.repair(edit self, fault: Fault) { @faults.swap_remove(fault) }

// ## The driver's controls

pub fn Engine.start(edit self) {
  if @is_running { fail Refusal.running }
  @is_running = true
}

pub fn Engine.stop(edit self) {
  if not @is_running { fail Refusal.not_running }
  if @motion() is not :parked { fail Refusal.moving }
  @halt()
}

fn Engine.halt(edit self) {
  proved require @motion() is :parked

  @is_running = false
  @held_rpm = 0
  @starved_ticks = 0
}

pub fn Engine.drive(edit self, speed: Speed) {
  if not @is_running { fail Refusal.not_running }
  @target_speed = speed
  @held_rpm = 0
}

// Holds the engine at a speed while parked. Anything below its idle speed lets it idle.
pub fn Engine.rev(edit self, rpm: Rpm) {
  if not @is_running { fail Refusal.not_running }
  if @motion() is not :parked { fail Refusal.moving }
  @held_rpm = rpm
}

// ## Time

pub fn Engine.tick(edit self, outputs: Outputs) {
  // Whatever the computer does, it mustn't take fuel away from a moving car.
  proved require @motion() is :parked or (not outputs.is_pump_cut and outputs.cut_injector is none)

  @ticks += 1
  @cut_injector = outputs.cut_injector
  oxygen_step = if @faults.has(:lazy_sensor) { lazy_oxygen_step } else { healthy_oxygen_step }
  @last_oxygen = @oxygen
  @oxygen = step_toward(@oxygen, @in_pipe[0], oxygen_step)
  @in_pipe = [@in_pipe[1], @exhaust(outputs)]
  @speed = step_toward(@speed, @target_speed, 1)
  @coolant = @next_coolant(outputs.is_fan_on)

  if not @is_starved(outputs) {
    @starved_ticks = 0
  } else if @starved_ticks + 1 < ticks_to_stall {
    @starved_ticks += 1
  } else {
    @halt()
  }
}

fn Engine.next_coolant(self, is_fan_on: Bool) -> Temperature {
  if not @is_running { return step_toward(@coolant, outside_temperature, 1) }
  settles_at = if is_fan_on or @speed > 0 { thermostat_temperature } else { uncooled_temperature }
  step_toward(@coolant, settles_at, 2 + @load() / 10)
}

// The engine can run on three cylinders, but only if all three are healthy.
fn Engine.is_starved(self, outputs: Outputs) -> Bool {
  if not @is_running { return false }
  if outputs.is_pump_cut { return true }
  cut = outputs.cut_injector else return false
  misfires.any(fault => fault != misfires[cut] and @faults.has(fault))
}

// What the oxygen sensor would read, if it had time to settle.
fn Engine.exhaust(self, outputs: Outputs) -> Millivolts {
  if not @is_running { return oxygen_at_rest }
  if outputs.is_pump_cut or outputs.cut_injector is not none { return oxygen_lean }
  fuel = @measured_airflow() * (1_000 + outputs.extra_fuel)
  needed = @airflow() * (1_000 + leanness_per_misfire * @misfiring_cylinders())
  if fuel > needed { oxygen_rich } else { oxygen_lean }
}

fn Engine.misfiring_cylinders(self) -> Size { misfires.count(fault => @faults.has(fault)) }

fn step_toward(value: Size, target: Size, step: Size) -> Size {
  claim min(value, target) <= result <= max(value, target)

  if value < target { min(value + step, target) } else { max(value - step, target) }
}

// ## What the sensors measure

pub fn Engine.sensors(self) -> Sensors {
  missed = @missed_beats()

  // On the road, the car's weight smooths out a missed beat.
  stumble = if @speed == 0 { rpm_lost_per_miss * missed.count(is_missed => is_missed) } else { 0 }
  Sensors {
    is_running: @is_running,
    motion: @motion(),
    speed: @speed,
    rpm: @rpm() - stumble,
    load: @load(),
    coolant: @coolant,
    airflow: @measured_airflow(),
    oxygen: @oxygen,
    oxygen_change: (@oxygen - @last_oxygen).abs(),
    missed,
  }
}

pub fn Engine.motion(self) -> Motion {
  claim (result is :parked) == (@speed == 0 and @target_speed == 0)

  if @speed < @target_speed { return :speeding_up }
  if @speed > @target_speed { return :slowing }
  if @speed == 0 { :parked } else { :steady }
}

// A faulty cylinder misses three beats in seven, out of step with the others.
fn Engine.missed_beats(self) -> [Bool; cylinders] {
  var missed = [false; cylinders]
  for index, fault in misfires {
    is_misfiring = @faults.has(fault) and (@ticks + 2 * index) % 7 < 3
    missed[index] = @is_running and (is_misfiring or @cut_injector == index)
  }

  missed
}

// The five gears.
table rpm_per_kmh(speed: Speed) -> Int {
  0..=19  => 110
  20..=39 => 65
  40..=59 => 45
  60..=79 => 34
  else    => 27
}

fn Engine.rpm(self) -> Rpm {
  if not @is_running { return 0 }
  idle = warm_idle_rpm + 8 * max(fast_idle_ends - @coolant, 0) / degree
  max(idle, max(@held_rpm, @speed * rpm_per_kmh(@speed)))
}

// How full the cylinders are, compared with a wide-open throttle.
fn Engine.load(self) -> Percent {
  if not @is_running { return 0 }
  match @motion() {
    :parked | :slowing => 20
    :steady => 25 + @speed / 4
    :speeding_up => 80
  }
}

// At full load, two liters of air at 1.2 g each, every two turns, is 0.02 g/s for each rpm.
fn Engine.airflow(self) -> Airflow { 2 * @rpm() * @load() / 100 }

// A leak lets air in behind the airflow sensor. The vacuum that draws it in is strongest with the
// throttle closed, just when the engine breathes least, so it matters most at idle.
fn Engine.measured_airflow(self) -> Airflow {
  leak = if @is_running and @faults.has(:air_leak) { 100 - @load() } else { 0 }
  @airflow() - leak
}
