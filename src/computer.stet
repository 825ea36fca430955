// The engine computer. It knows the engine only through its sensors.
import ./codes { Policy }
import ./diagnostics { Diagnostics }
import ./fuel { FuelControl }
import ./reading { Reading }
import ./signals { Outputs, Sensors }

pub type Computer {
  policy: Policy,
  ticks: Size = 0,
  fuel: FuelControl = FuelControl(),
  pub readonly diagnostics: Diagnostics,
}

pub fn Computer.new(policy: Policy) -> Computer {
  Computer { policy, diagnostics: Diagnostics(policy) }
}

pub fn Computer.outputs(self, sensors: Sensors) -> Outputs {
  Outputs { extra_fuel: @fuel.extra_fuel(sensors) }
}

pub fn Computer.reading(self, sensors: Sensors) -> Reading {
  Reading {
    ticks: @ticks,
    sensors,
    is_closed_loop: fuel.is_closed_loop(sensors),
    is_lamp_on: @diagnostics.has_confirmed_fault(),
    short_trim: @fuel.short_trim,
    long_trim: @fuel.long_trim(sensors),
  }
}

pub fn Computer.tick(edit self, sensors: Sensors) {
  @ticks += 1
  @fuel.correct(sensors)
  @diagnostics.observe(@reading(sensors))
}

pub fn Computer.end_trip(edit self) { @diagnostics.end_trip() }

// Forgets all that the computer has learned. A trip that's under way starts counting afresh.
pub fn Computer.clear_codes(edit self) {
  @diagnostics = Diagnostics(@policy)
  @fuel = FuelControl()
}
