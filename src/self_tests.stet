// The self-tests: when each may run, what it measures, and what counts as a failure.
import ./codes { Verdict }
import ./fuel
import ./reading { Reading }
import ./signals { degree, ticks_per_second }

pub table SelfTest | code: Str | method: Method   | complaint: Str {
  misfire_1        | "P0301"   | :misfire(0)      | "cylinder 1 misfire"
  misfire_2        | "P0302"   | :misfire(1)      | "cylinder 2 misfire"
  misfire_3        | "P0303"   | :misfire(2)      | "cylinder 3 misfire"
  misfire_4        | "P0304"   | :misfire(3)      | "cylinder 4 misfire"
  oxygen_sensor    | "P0133"   | :sensor_response | "oxygen sensor responds slowly"
  fuel_system      | "P0171"   | :fuel_trim       | "mixture too lean"
}

pub type Method = misfire(cylinder: signals.CylinderIndex) | sensor_response | fuel_trim

// Whether a fault that `other` finds would make the sensor that `method` reads suspect. Both the
// sensor test and the fuel test read the oxygen sensor, which is misled by a misfire.
table is_misled_by(method: Method, other: Method) -> Bool {
  :sensor_response or :fuel_trim | :misfire(_)      => true
  :fuel_trim                     | :sensor_response => true
  _                              | _                => false
}

pub fn SelfTest.depends_on(self, other: SelfTest) -> Bool { is_misled_by(@method, other.method) }

// A test depends only on those above it, so they run first, and no two can suspend each other.
claim every test: SelfTest, other: SelfTest {
  if test.depends_on(other) { Int(other) < Int(test) }
}

// A test averages its measurement over `seconds`, and that score has to be within the limit.
pub data Procedure { seconds: Int where 1 <= it <= 60, limit: Limit, unit: Text, conditions: Text }
pub type Limit = at_most(Int) | at_least(Int)

pub fn SelfTest.procedure(self) -> Procedure {
  match @method {
    :misfire(_) => Procedure {
      seconds: 5,
      limit: :at_most(10),
      unit: "%",
      conditions: "with the engine running, and the car not slowing",
    }
    :sensor_response => Procedure {
      seconds: 20,
      limit: :at_least(300),
      unit: "mV/s",
      conditions: "at a steady 50 to 100 km/h, with coolant at 70 C or more",
    }
    :fuel_trim => Procedure {
      seconds: 20,
      limit: :at_most(20),
      unit: "%",
      conditions: "parked below 1000 rpm, with coolant at 70 C or more",
    }
  }
}

pub fn SelfTest.conditions_allow(self, now: Reading) -> Bool {
  claim result == @has_conditions(now)

  sensors = now.sensors
  is_warm = now.is_closed_loop and sensors.coolant >= 70 * degree
  match @method {
    // While the wheels turn the engine, a missed beat can't be felt.
    :misfire(_) => sensors.is_running and sensors.motion is not :slowing
    :sensor_response => is_warm and sensors.motion is :steady and 50 <= sensors.speed <= 100
    :fuel_trim => is_warm and sensors.motion is :parked and sensors.rpm < 1_000
  }
}

const max_measurement = 100_000

// One tick's measurement, in tenths of the procedure's unit, so that nothing is rounded yet.
fn SelfTest.measure(self, now: Reading) -> Int {
  match @method {
    :misfire(cylinder) => if now.sensors.missed[cylinder] { 1_000 } else { 0 }
    :sensor_response => 10 * now.sensors.oxygen_change * ticks_per_second
    :fuel_trim => now.short_trim + now.long_trim
  }
}

fn Limit.judge(self, score: Int) -> Verdict {
  is_within = match self {
    :at_most(most) => score <= most
    :at_least(least) => score >= least
  }

  if is_within { :passed } else { :failed }
}

// Low trims don't show that the engine needs no more fuel, since they may still be catching up with
// a leak. What shows it is that they turn the mixture from lean to rich.
type Mixture = unknown | lean | corrected

table next_mixture(mixture: Mixture, reads_rich: Bool, trims: Verdict) -> Mixture {
  :corrected | _     | _       => :corrected
  _          | false | _       => :lean
  :lean      | true  | :passed => :corrected
  _          | true  | _       => :unknown
}

// For this long, the sensor may be reading exhaust from before the run began.
const stale_exhaust_ticks = ticks_per_second

pub data Outcome { verdict: Verdict, score: Int }

// Runs one self-test over and over.
pub type Monitor {
  pub readonly ticks: Size = 0,  // How far the current run has got.
  total: Int = 0,
  mixture: Mixture = :unknown,           // Only the fuel test watches this.
  pub readonly latest: Outcome? = none,  // This is none if the test has not yet run.
}
  claim @ticks < 60 * ticks_per_second and @total.abs() <= @ticks * max_measurement

pub fn Monitor.new() -> Monitor { Monitor {} }

// Returns the verdict, if this tick finishes a run that has one.
pub fn Monitor.advance(edit self, test: SelfTest, now: Reading) -> Verdict? {
  claim has_advanced(test, old self, self, result)

  procedure = test.procedure()
  measurement = test.measure(now)
  @ticks += 1
  @total += measurement
  if test.method is :fuel_trim and @ticks > stale_exhaust_ticks {
    trims = procedure.limit.judge(measurement / 10)
    @mixture = next_mixture(@mixture, fuel.reads_rich(now.sensors), trims)
  }

  if @ticks < procedure.seconds * ticks_per_second { return none }

  score = @total / (10 * @ticks)
  verdict = procedure.limit.judge(score)
  if test.method is :fuel_trim and verdict is :passed and @mixture is not :corrected {
    self = Monitor { latest: @latest }
    return none
  }

  self = Monitor { latest: Outcome { verdict, score } }
  verdict
}

// A run has to be unbroken, so the next one starts from the beginning.
pub fn Monitor.abandon_run(edit self) { self = Monitor { latest: @latest } }

expect Limit.at_most(10).judge(10) == :passed and Limit.at_most(10).judge(11) == :failed
expect Limit.at_least(600).judge(600) == :passed and Limit.at_least(600).judge(599) == :failed

// ## README.md's table of self-tests, for claims
//
// These share no helper or constant with the code, so that a slip there can't change both.

pub spec fn SelfTest.has_conditions(self, now: Reading) -> Bool {
  sensors = now.sensors
  if self is :misfire_1 | :misfire_2 | :misfire_3 | :misfire_4 {
    return sensors.is_running and sensors.motion != :slowing
  }

  if sensors.coolant < 7_000 or not now.is_closed_loop { return false }
  if self is :oxygen_sensor {
    sensors.motion == :steady and sensors.speed >= 50 and sensors.speed <= 100
  } else {
    sensors.motion == :parked and sensors.rpm <= 999
  }
}

pub spec fn SelfTest.ticks_needed(self) -> Int {
  if self is :oxygen_sensor | :fuel_system { 200 } else { 50 }
}

pub spec fn SelfTest.fails_on(self, score: Int) -> Bool {
  match self {
    :misfire_1 | :misfire_2 | :misfire_3 | :misfire_4 => score > 10
    :oxygen_sensor => score < 300
    :fuel_system => score > 20
  }
}

// A run has no verdict until it has lasted its full time, and then only the fuel test may lack one.
pub spec fn has_advanced(
  test: SelfTest,
  before: Monitor,
  after: Monitor,
  verdict: Verdict?,
) -> Bool {
  is_finished = before.ticks + 1 >= test.ticks_needed()
  if after.ticks != (if is_finished { 0 } else { before.ticks + 1 }) { return false }
  if verdict is none {
    return after.latest == before.latest and (not is_finished or test is :fuel_system)
  }

  outcome = after.latest else return false
  is_finished
    and verdict == outcome.verdict
    and (verdict == :failed) == test.fails_on(outcome.score)
}
