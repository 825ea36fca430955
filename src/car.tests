// Drives the whole car, without a server around it.
import ./car_helpers { new_car, one_trip_policy, test_for, warm_car }
import ./codes { Status, Verdict }
import ./diagnostics { Activity }
import ./signals { Sensors }

// Lets this many seconds pass, and returns the reading at each tick.
fn Car.wait_and_sample(edit self, seconds: WaitSeconds) -> List<Reading> {
  var readings = List<Reading>()
  for _ in 0..seconds * ticks_per_second {
    @tick()
    readings.push(@reading())
  }

  readings
}

// Trims are in tenths of a percent. They move in steps of five, so the swing can be centered up to
// half a step from what the engine needs.
fn expect_average_trim(readings: [Reading], needed: Int) {
  average = readings.sum(reading => reading.short_trim + reading.long_trim) / readings.size
  expect needed - 3 <= average <= needed + 3
}

// How many times the oxygen sensor went from lean to rich.
fn switches(readings: [Reading]) -> Int {
  var count = 0
  for i in 1..readings.size {
    if readings[i - 1].sensors.oxygen <= 450 < readings[i].sensors.oxygen { count += 1 }
  }

  count
}

test "a healthy engine needs no correction, and its sensor swings fully and often" {
  var car = warm_car()
  car.drive(each(0, 30, 80, 180))
  car.wait(30)
  readings = car.wait_and_sample(20)
  expect_average_trim(readings, 0)
  expect 14 <= switches(readings) <= 15
  voltages = readings.map(reading => reading.sensors.oxygen)
  expect voltages.has(100) and voltages.has(800)
}

test "a cold engine idles fast and rich, until the loop closes" {
  var car = new_car()
  car.start()
  car.wait(10)
  cold = car.reading()
  expect cold.sensors.rpm > 1_000 and cold.sensors.oxygen == 800 and not cold.is_closed_loop
  car.wait(40)
  expect car.reading().is_closed_loop
}

// ## Symptoms

test "an air leak needs much more fuel at idle, and little more at higher speeds" {
  (rpm, speed, trim) = each((0, 0, 333), (2_500, 0, 87), (0, 80, 29))
  var car = warm_car()
  car.plant(:air_leak)
  car.drive(speed)
  if speed == 0 { car.rev(rpm) }
  car.wait(60)
  expect_average_trim(car.wait_and_sample(20), trim)
}

test "a lazy sensor switches slowly, so the trim overshoots both ways" {
  var car = warm_car()
  car.plant(:lazy_sensor)
  car.wait(60)
  readings = car.wait_and_sample(20)
  expect 1 <= switches(readings) <= 5
  expect readings.any(reading => reading.short_trim > 50)
  expect readings.any(reading => reading.short_trim < -50)
}

test "a misfire makes the idle rough, and fools the sensor into asking for fuel" {
  var car = warm_car()
  car.plant(:misfire_3)
  car.wait(60)
  readings = car.wait_and_sample(20)
  expect Set.of(readings.map(reading => reading.sensors.rpm)) == Set.of([700, 800])
  expect_average_trim(readings, 110)
}

test "the trims settle again after a repair" {
  fault = each(Fault.all)
  var car = warm_car()
  car.plant(fault)
  car.wait(60)
  car.repair(fault)
  car.wait(60)
  expect_average_trim(car.wait_and_sample(20), 0)
  expect car.reading().long_trim.abs() <= 20
}

// ## Self-tests

fn Car.verdict(self, test: SelfTest) -> Verdict? {
  @computer.diagnostics.monitor(test).latest?.verdict
}

test "only the misfire tests run on a cold engine" {
  var car = new_car()
  car.wait(60)
  expect SelfTest.all.all(test => car.verdict(test) is none)
  car.start()
  car.drive(each(0, 60))
  car.wait(60)
  for test in SelfTest.all {
    expect (car.verdict(test) == :passed) == (test.method is :misfire(_))
  }
}

test "the sensor test needs a steady 50 to 100 km/h, and the fuel test needs a parked car" {
  (speed, tests_sensor) = each((1, false), (49, false), (50, true), (100, true), (101, false))
  var car = new_car()
  car.start()
  car.drive(speed)
  car.wait(600)
  expect (car.verdict(:oxygen_sensor) == :passed) == tests_sensor
  expect car.verdict(:fuel_system) is none
}

test "the fuel test needs less than 1000 rpm" {
  (rpm, tests_fuel) = each((0, true), (999, true), (1_000, false))
  var car = new_car()
  car.start()
  car.rev(rpm)
  car.wait(600)
  expect (car.verdict(:fuel_system) == :passed) == tests_fuel
}

test "the sensor and fuel tests begin on the tick that the coolant reaches 70 C" {
  (test, speed) = each((SelfTest.fuel_system, 0), (:oxygen_sensor, 80))
  var car = new_car()
  car.start()
  car.drive(speed)
  while car.reading().sensors.coolant < 7_000 {
    expect car.computer.diagnostics.monitor(test).ticks == 0
    car.tick()
  }

  for _ in 1..200 {
    expect car.verdict(test) is none
    car.tick()
  }

  expect car.verdict(test) == :passed

  // The coolant warms in steps, which may skip the edge itself.
  warm = car.reading()
  for (coolant, activity) in [(6_999, Activity.waiting), (7_000, :running)] {
    now = Reading { ..warm, sensors: Sensors { ..warm.sensors, coolant } }
    expect car.computer.diagnostics.activity(test, now) == activity
  }
}

test "a run that's interrupted starts again" {
  var car = warm_car()
  for speed in [60, 65, 60] {
    car.drive(speed)
    car.wait(20)  // Part of this goes on changing speed.
  }

  expect car.verdict(:oxygen_sensor) is none
  car.wait(1)
  expect car.verdict(:oxygen_sensor) == :passed
}

test "a run doesn't carry over into the next trip, or go on while the car slows" {
  var car = new_car()
  for _ in 0..2 {
    car.start()
    car.wait(4)
    car.stop()
  }

  car.start()
  car.drive(40)
  car.wait(4)
  car.drive(0)
  car.wait(4)
  expect car.verdict(:misfire_1) is none
}

// Meets every test's conditions, and ends parked with the engine running.
fn Car.drive_cycle(edit self) {
  @drive(80)
  @wait(150)
  @drive(0)
  @wait(40)
}

test "each fault fails its own test" {
  fault = each(Fault.all)
  var car = new_car()
  car.plant(fault)
  car.start()
  car.drive_cycle()
  expect SelfTest.all.filter(test => car.verdict(test) == :failed) == [test_for(fault)]
}

// ## Codes

fn Car.full_trip(edit self) {
  @start()
  @drive_cycle()
  @stop()
}

fn Car.codes(self) -> List<(SelfTest, Status)> {
  SelfTest.all.filter_map(test => (test, try @computer.diagnostics.record(test).code?.status))
}

test "each fault is confirmed by two trips, and healed by three after its repair" {
  fault = each(Fault.all)
  var car = new_car()
  car.plant(fault)
  for trip, status in [Status.pending, :confirmed, :confirmed, :confirmed, :healed] {
    if trip == 2 { car.repair(fault) }
    car.full_trip()
    expect car.codes() == [(test_for(fault), status)]
    expect car.reading().is_lamp_on == (status is :confirmed)
  }
}

test "trips that never meet the test's conditions neither confirm nor heal" {
  failing_trips = each(1, 2)
  var car = new_car()
  car.plant(:lazy_sensor)
  for _ in 0..failing_trips { car.full_trip() }
  before = car.codes()
  if each(true, false) { car.repair(:lazy_sensor) }
  for _ in 0..5 {
    car.start()
    car.wait(300)
    car.stop()
  }

  expect car.codes() == before
}

test "one long trip doesn't confirm a fault, and nor does stopping twice" {
  var car = new_car()
  car.plant(:misfire_1)
  car.start()
  car.wait(600)
  car.stop()
  expect car.stop() fails :not_running
  car.wait(600)
  expect car.codes() == [(:misfire_1, :pending)]
}

// ## Trims that lag behind the mixture

// A parked car whose leak has been confirmed, and which one passing trip would heal.
fn car_with_confirmed_leak() -> Car {
  var car = Car(one_trip_policy)
  car.plant(:air_leak)
  car.start()
  car.wait(240)
  car.stop()
  car
}

fn Car.hold_rpm(edit self, rpm: Rpm, seconds: WaitSeconds) {
  @rev(rpm)
  @wait(seconds)
}

test "a leak doesn't heal because a lazy sensor slows the trims after revving" {
  var car = car_with_confirmed_leak()
  car.plant(:lazy_sensor)
  car.start()
  car.hold_rpm(1_690, each(30..38))  // The idle trim still applies here, and learns to add less.
  car.hold_rpm(1_750, 30)
  car.hold_rpm(6_000, each(1..8))
  car.hold_rpm(each(0, 999), 20)
  car.stop()
  expect car.codes() == [(:fuel_system, :confirmed)]
}

test "a leak doesn't heal because blips of the throttle have dragged the idle trim down" {
  var car = car_with_confirmed_leak()
  car.start()
  for _ in 0..each(40, 80) {
    car.hold_rpm(1_750, 20)
    car.hold_rpm(6_000, 2)
    car.hold_rpm(0, 1)
  }

  car.hold_rpm(2_000, 1)
  car.hold_rpm(0, 20)
  car.stop()
  expect car.codes() == [(:fuel_system, :confirmed)]
}

test "a run whose trims are still catching up with a leak has no verdict, and the next one fails" {
  var car = car_with_confirmed_leak()
  car.plant(:lazy_sensor)
  car.clear_codes()
  car.start()
  car.hold_rpm(6_000, 4)
  car.hold_rpm(999, 20)
  expect car.verdict(:fuel_system) is none
  car.wait(20)
  expect car.verdict(:fuel_system) == :failed
}

test "a repaired leak passes its first run, even with a lazy sensor" {
  var car = car_with_confirmed_leak()
  car.repair(:air_leak)
  if each(false, true) { car.plant(:lazy_sensor) }
  car.start()
  car.hold_rpm(each(0, 999), 20)
  car.stop()
  expect car.codes() == [(:fuel_system, :healed)]
}

test "a run whose trims average just over 21% fails" {
  var car = Car(one_trip_policy)
  car.plant(:air_leak)
  car.start()
  car.wait(240)
  car.repair(:air_leak)
  car.wait(20)
  car.stop()

  // The leak comes back one second into the trip's only run, whose trims then average 21.08%.
  car.start()
  car.hold_rpm(999, 1)
  car.plant(:air_leak)
  car.wait(19)
  car.stop()
  expect car.codes() == [(:fuel_system, :confirmed)]
  expect car.computer.diagnostics.monitor(:fuel_system).latest?.score == 21
}

// ## Suspect sensors

test "misfires aren't mistaken for a lean mixture or a lazy sensor" {
  var car = new_car()
  for fault in [Fault.misfire_1, :misfire_4] { car.plant(fault) }
  for _ in 0..3 { car.full_trip() }
  expect car.codes() == [(:misfire_1, :confirmed), (:misfire_4, :confirmed)]
  expect car.verdict(:fuel_system) is none and car.verdict(:oxygen_sensor) is none
}

test "a leak is hidden until the lazy sensor has been repaired and has healed" {
  var car = new_car()
  for fault in [Fault.air_leak, :lazy_sensor] { car.plant(fault) }
  for _ in 0..2 { car.full_trip() }
  expect car.codes() == [(:oxygen_sensor, :confirmed)]

  car.repair(:lazy_sensor)
  for _ in 0..3 { car.full_trip() }
  expect car.codes() == [(:oxygen_sensor, :healed)]

  for _ in 0..2 { car.full_trip() }
  expect car.codes() == [(:oxygen_sensor, :healed), (:fuel_system, :confirmed)]
}

test "a verdict doesn't count if its sensor comes under suspicion later in the trip" {
  var car = new_car()
  car.plant(:air_leak)
  car.full_trip()
  car.start()
  car.drive_cycle()
  car.plant(:misfire_2)
  car.wait(10)
  car.stop()
  expect car.codes() == [(:misfire_2, :pending), (:fuel_system, :pending)]
}

// ## Clearing codes

test "a cleared fault comes back, and takes as many trips as before" {
  fault = each(Fault.all)
  var car = new_car()
  car.plant(fault)
  for _ in 0..2 {
    for status in [Status.pending, :confirmed] {
      car.full_trip()
      expect car.codes() == [(test_for(fault), status)]
    }

    car.clear_codes()
    expect car.codes() == [] and SelfTest.all.all(test => car.verdict(test) is none)
  }
}

test "a failure from before the codes were cleared doesn't count when its trip ends" {
  var car = warm_car()
  car.plant(:air_leak)
  car.wait(60)
  car.clear_codes()
  car.stop()
  expect car.codes() == []
}

// ## Actuator tests

test "an actuator test lasts ten seconds, and never sets a code on a healthy engine" {
  actuator = each(Actuator.all)
  var car = warm_car()
  car.actuate(actuator)
  car.wait(9)
  expect car.reading().actuator == actuator
  expect car.engine.is_running == (actuator is not :fuel_pump)
  car.wait(1)
  expect car.reading().actuator is none
  car.wait(60)
  expect car.codes() == []
}

test "the fan, the lamp and extra fuel each show in the live values" {
  var car = warm_car()
  before = car.reading()
  expect not before.is_fan_on and not before.is_lamp_on
  car.actuate(:fan)
  car.wait(5)
  expect car.reading().is_fan_on and car.reading().sensors.coolant < before.sensors.coolant
  car.actuate(:lamp)
  expect car.reading().is_lamp_on and not car.reading().is_fan_on
  car.actuate(:enrich)
  car.wait(1)
  expect car.wait_and_sample(20)[..89]
    .all(now => now.sensors.oxygen == 800 and not now.is_closed_loop)
}

test "the computer runs the fan to keep a parked engine from overheating" {
  var car = warm_car()
  for _ in 0..30 {
    expect car.wait_and_sample(20).all(now => now.sensors.coolant <= 10_100)
  }
}

test "cutting a misfiring cylinder smooths the idle, and cutting another stalls the engine" {
  var car = warm_car()
  car.plant(:misfire_2)
  car.actuate(:injector_2)
  expect car.wait_and_sample(20)[..100].all(now => now.sensors.rpm == 700)

  car.actuate(:injector_3)
  car.wait(3)
  expect not car.engine.is_running

  // The stall ended the trip.
  expect car.computer.diagnostics.record(:misfire_2).code?.trips == 1
}

test "a stall counts one trip, however long the wait goes on" {
  var car = new_car()
  car.plant(:misfire_1)
  progress = [(Status.pending, 1), (:confirmed, 0), (:confirmed, 1), (:confirmed, 2), (:healed, 0)]
  for trip, (status, trips) in progress {
    if trip == 2 { car.repair(:misfire_1) }
    car.start()
    car.wait(5)
    car.actuate(:fuel_pump)
    car.wait(600)
    expect car.stop() fails :not_running
    code = car.computer.diagnostics.record(:misfire_1).code
    expect code?.status == status and code?.trips == trips
  }
}
