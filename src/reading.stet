import ./actuators { Actuator }
import ./fuel { Trim }
import ./signals { Sensors }

// The live values at one moment.
pub data Reading {
  ticks: Size,  // Since the car was made.
  sensors: Sensors,
  is_closed_loop: Bool,
  short_trim: Trim,
  long_trim: Trim,
  is_fan_on: Bool,
  is_lamp_on: Bool,
  actuator: Actuator?,
}
