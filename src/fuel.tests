import ./signals { Airflow, Millivolts }

fn warm(airflow: Airflow, oxygen: Millivolts) -> Sensors {
  Sensors {
    is_running: true,
    motion: :parked,
    speed: 0,
    rpm: 800,
    load: 20,
    coolant: 88 * degree,
    airflow,
    oxygen,
    oxygen_change: 0,
    missed: [false; 4],
  }
}

test "a lean reading adds fuel and a rich one takes it away, up to a limit" {
  (oxygen, sign) = each((100, 1), (800, -1))
  idling = warm(320, oxygen)
  var fuel = FuelControl()
  fuel.correct(idling)
  expect fuel.extra_fuel(idling) == 5 * sign

  for _ in 0..1_000 { fuel.correct(idling) }
  expect fuel.short_trim == 250 * sign and fuel.long_trim(idling) == 250 * sign
  expect fuel.long_trim(warm(2_000, oxygen)) == 0
}

test "a cold engine ignores the sensor, and keeps what it learned" {
  lean = warm(320, 100)
  var fuel = FuelControl()
  for _ in 0..1_000 { fuel.correct(lean) }

  cold = Sensors { ..lean, coolant: 39 * degree }
  expect not is_sensor_ready(cold)
  fuel.pause()
  expect fuel.short_trim == 0 and fuel.extra_fuel(cold) == 250 + 100
}
