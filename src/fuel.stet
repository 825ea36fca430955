// Corrects the fuel mixture. The short-term trim chases the oxygen sensor from rich to lean and
// back, and the long-term trim slowly takes over whatever it keeps having to add.
import ./signals { degree, Sensors }

const max_trim = 250
pub type Trim = Int where -max_trim <= it <= max_trim  // In tenths of a percent more fuel.

const short_step = 5
const long_step = 1
const learning_threshold = 20  // A healthy engine's short-term trim swings about this far.

const rich_above = 450  // In millivolts.
const closed_loop_from = 40 * degree
const cold_enrichment = 100
const idle_airflow_below = 600

// An engine can need a different correction at idle and under load, so each is learned separately.
pub type FuelControl { pub readonly short_trim: Trim = 0, idle_trim: Trim = 0, load_trim: Trim = 0 }

pub fn FuelControl.new() -> FuelControl { FuelControl {} }

// The oxygen sensor only works once it's hot.
pub fn is_sensor_ready(sensors: Sensors) -> Bool {
  sensors.is_running and sensors.coolant >= closed_loop_from
}

pub fn reads_rich(sensors: Sensors) -> Bool { sensors.oxygen > rich_above }

pub fn FuelControl.long_trim(self, sensors: Sensors) -> Trim {
  if sensors.airflow < idle_airflow_below { @idle_trim } else { @load_trim }
}

// How much more fuel to inject than the measured air calls for, in tenths of a percent.
pub fn FuelControl.extra_fuel(self, sensors: Sensors) -> Int {
  enrichment = if sensors.coolant < closed_loop_from { cold_enrichment } else { 0 }
  @short_trim + @long_trim(sensors) + enrichment
}

pub fn FuelControl.correct(edit self, sensors: Sensors) {
  @short_trim = nudge(@short_trim, if reads_rich(sensors) { -short_step } else { short_step })
  if @short_trim.abs() > learning_threshold {
    edit long_trim = if sensors.airflow < idle_airflow_below { @idle_trim } else { @load_trim }
    long_trim = nudge(long_trim, long_step * @short_trim.sign())
  }
}

// In open loop, only what has been learned is applied.
pub fn FuelControl.pause(edit self) { @short_trim = 0 }

// As in a real car, a trim stops at the limit of its authority.
fn nudge(trim: Trim, step: Trim) -> Trim { (trim + step).clamp(-max_trim, max_trim) }
