// Drives the whole car, without a server around it.

fn warm_car() -> Car {
  var car = Car()
  car.start()
  car.wait(180)
  car
}

// The readings at each tick of the next twenty seconds.
fn Car.record(edit self) -> List<Reading> {
  var readings = List<Reading>()
  for _ in 0..20 * ticks_per_second {
    @tick()
    readings.push(@reading())
  }

  readings
}

// Trims are in tenths of a percent. They move in steps of five, so the swing can be centered up to
// half a step from what the engine needs.
fn expect_average_trim(readings: [Reading], needed: Int) {
  average = readings.sum(reading => reading.short_trim + reading.long_trim) / readings.size
  expect needed - 3 <= average <= needed + 3
}

// How many times the oxygen sensor went from lean to rich.
fn switches(readings: [Reading]) -> Int {
  var count = 0
  for i in 1..readings.size {
    if readings[i - 1].sensors.oxygen <= 450 < readings[i].sensors.oxygen { count += 1 }
  }

  count
}

test "a healthy engine needs no correction, and its sensor switches at least once a second" {
  var car = warm_car()
  car.drive(each(0, 30, 80, 180))
  car.wait(30)
  readings = car.record()
  expect_average_trim(readings, 0)
  expect switches(readings) >= 20
}

test "a cold engine idles fast and rich, until the loop closes" {
  var car = Car()
  car.start()
  car.wait(10)
  cold = car.reading()
  expect cold.sensors.rpm > 1_000 and cold.sensors.oxygen == 800 and not cold.is_closed_loop
  car.wait(40)
  expect car.reading().is_closed_loop
}

// ## Symptoms

test "an air leak needs much more fuel at idle, and little more at higher speeds" {
  (rpm, speed, trim) = each((0, 0, 333), (2_500, 0, 87), (0, 80, 29))
  var car = warm_car()
  car.plant(:air_leak)
  car.drive(speed)
  if speed == 0 { car.rev(rpm) }
  car.wait(60)
  expect_average_trim(car.record(), trim)
}

test "a lazy sensor switches slowly, so the trim overshoots both ways" {
  var car = warm_car()
  car.plant(:lazy_sensor)
  car.wait(60)
  readings = car.record()
  expect 1 <= switches(readings) <= 5
  expect readings.any(reading => reading.short_trim > 50)
  expect readings.any(reading => reading.short_trim < -50)
}

test "a misfire makes the idle rough, and fools the sensor into asking for fuel" {
  var car = warm_car()
  car.plant(:misfire_3)
  car.wait(60)
  readings = car.record()
  expect Set.of(readings.map(reading => reading.sensors.rpm)) == Set.of([700, 800])
  expect_average_trim(readings, 110)
}

test "the trims settle again after a repair" {
  fault = each(Fault.all)
  var car = warm_car()
  car.plant(fault)
  car.wait(60)
  car.repair(fault)
  car.wait(60)
  expect_average_trim(car.record(), 0)
  expect car.reading().long_trim.abs() <= 20
}
