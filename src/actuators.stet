// The actuator tests, each of which overrides one of the computer's outputs for a while.
import ./signals { Outputs, ticks_per_second }

// While a test upsets combustion, the readings say nothing about the engine's health.
pub table Actuator | upsets_combustion: Bool | could_stall: Bool {
  fan              | false                   | false
  lamp             | false                   | false
  enrich           | true                    | false
  fuel_pump        | true                    | true
  injector_1       | true                    | true
  injector_2       | true                    | true
  injector_3       | true                    | true
  injector_4       | true                    | true
}

// For claims, stated apart from the table that the code goes by.
pub spec fn leaves_mixture(actuator: Actuator?) -> Bool {
  actuator is none or actuator == :fan or actuator == :lamp
}

pub const test_ticks = 10 * ticks_per_second

const enrichment = 250  // In tenths of a percent.

pub fn Actuator.override(self, normal: Outputs) -> Outputs {
  require normal.extra_fuel + enrichment <= 1_000

  // The tests that are marked as able to stall the engine are just those that take fuel away.
  claim if not normal.is_pump_cut and normal.cut_injector is none {
    @could_stall == (result.is_pump_cut or result.cut_injector is not none)
  }

  match self {
    :fan => Outputs { ..normal, is_fan_on: true }
    :lamp => Outputs { ..normal, is_lamp_on: true }
    :enrich => Outputs { ..normal, extra_fuel: normal.extra_fuel + enrichment }
    :fuel_pump => Outputs { ..normal, is_pump_cut: true }
    :injector_1 => Outputs { ..normal, cut_injector: 0 }
    :injector_2 => Outputs { ..normal, cut_injector: 1 }
    :injector_3 => Outputs { ..normal, cut_injector: 2 }
    :injector_4 => Outputs { ..normal, cut_injector: 3 }
  }
}
