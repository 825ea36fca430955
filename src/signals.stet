// What passes along the wires between the engine and its computer. The simulation uses whole
// numbers throughout, so the same commands always give the same readings.

pub const ticks_per_second = 10

pub const cylinders = 4
pub const top_speed = 180
pub const redline = 6_000

pub type CylinderIndex = Int where 0 <= it < cylinders
pub type Speed = Int where 0 <= it <= top_speed  // In km/h.
pub type Rpm = Int where 0 <= it <= redline
pub type Percent = Int where 0 <= it <= 100
pub type Temperature = Int where 0 <= it <= 12_000  // In hundredths of a degree Celsius.
pub type Airflow = Int where 0 <= it <= 12_000      // In hundredths of a gram per second.
pub type Millivolts = Int where 0 <= it <= 1_000
pub type ExtraFuel = Int where -500 <= it <= 1_000  // In tenths of a percent.

pub const degree = 100

// A car that has been told to drive off is already speeding up, even if its speed is still 0.
pub type Motion = parked | speeding_up | steady | slowing

pub data Sensors {
  is_running: Bool,
  motion: Motion,
  speed: Speed,
  rpm: Rpm,
  load: Percent,
  coolant: Temperature,
  airflow: Airflow,
  oxygen: Millivolts,         // High when the exhaust is rich, and low when it's lean.
  oxygen_change: Millivolts,  // How far that moved in the last tick.
  missed: [Bool; cylinders],  // Which cylinders the crankshaft sensor just felt miss a beat.
}

pub data Outputs {
  extra_fuel: ExtraFuel,  // Beyond what the measured air calls for.
  is_fan_on: Bool,
  is_lamp_on: Bool,  // The check-engine lamp.
  is_pump_cut: Bool = false,
  cut_injector: CylinderIndex? = none,
}
