// Drives the whole car, without a server around it.

fn warm_car() -> Car {
  var car = Car()
  car.start()
  car.wait(180)
  car
}

// The readings at each tick of the next twenty seconds.
fn Car.record(edit self) -> List<Reading> {
  var readings = List<Reading>()
  for _ in 0..20 * ticks_per_second {
    @tick()
    readings.push(@reading())
  }

  readings
}

// In whole percent.
fn average_trim(readings: [Reading]) -> Int {
  readings.sum(reading => reading.short_trim + reading.long_trim) / readings.size / 10
}

// How many times the oxygen sensor went from lean to rich.
fn switches(readings: [Reading]) -> Int {
  var count = 0
  for i in 1..readings.size {
    if readings[i - 1].sensors.oxygen <= 450 < readings[i].sensors.oxygen { count += 1 }
  }

  count
}

test "a healthy engine needs no correction, and its sensor switches at least once a second" {
  var car = warm_car()
  car.drive(each(0, 30, 80, 180))
  car.wait(30)
  readings = car.record()
  expect average_trim(readings) == 0
  expect switches(readings) >= 20
}

test "a cold engine idles fast and rich, until the loop closes" {
  var car = Car()
  car.start()
  car.wait(10)
  cold = car.reading()
  expect cold.sensors.rpm > 1_000 and cold.sensors.oxygen == 800 and not cold.is_closed_loop
  car.wait(40)
  expect car.reading().is_closed_loop
}
