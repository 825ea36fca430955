import ./car { Car }
import ./car_helpers { one_trip_policy }
import ./fuel { Trim }
import ./signals { Millivolts, Sensors }

// What the self-tests measure on one tick.
type Sample { short_trim: Trim, long_trim: Trim, oxygen_change: Millivolts, missed: [Bool; 4] }

type Samples = List<Sample> where 1 <= it.size <= 12

// A run that repeats these samples. Its sensor switches on every tick, and it ends with no trims,
// so that even the fuel test has a verdict.
fn run_of(samples: [Sample], ticks: Size) -> List<Reading> {
  at_rest = Car(one_trip_policy).reading()
  List.filled_by(ticks, tick => {
    Sample { short_trim, long_trim, oxygen_change, missed } = samples[tick % samples.size]
    oxygen = if tick % 2 == 0 { 100 } else { 800 }
    now = Reading {
      ..at_rest,
      sensors: Sensors { ..at_rest.sensors, oxygen, oxygen_change, missed },
    }

    if tick == ticks - 1 { now } else { Reading { ..now, short_trim, long_trim } }
  })
}

test "a score is the whole run's average, and only that has its fraction dropped" (
  samples: Samples,
) {
  for test in SelfTest.all {
    run = run_of(samples, if test is :oxygen_sensor | :fuel_system { 200 } else { 50 })
    var monitor = Monitor()
    for now in run { _ = monitor.advance(test, now) }

    average = match test {
      :oxygen_sensor => run.sum(now => now.sensors.oxygen_change) / 20  // Millivolts in 20 s.
      :fuel_system => run.sum(now => now.short_trim + now.long_trim) / (10 * run.size)
      else => 100 * run.count(now => now.sensors.missed[Int(test)]) / run.size
    }

    expect monitor.latest?.score == average
  }
}
