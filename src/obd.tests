// The expected bytes are worked out by hand from the standard's formulas.
import ./car_helpers { new_car }
import ./engine { Fault }

fn running_car() -> Car {
  var car = new_car()
  car.start()
  car
}

fn Car.ask(edit self, request: Str) -> Text {
  bytes = codec.from_hex(request) else panic("a request is in hex")
  respond(edit self, parse(bytes)).map(message => codec.hex(message)).join(" ")
}

test "live values use the standard's units" {
  var car = running_car()
  expect car.ask("0103") == "41030100"
  car.drive(80)
  car.wait(600)
  expect car.ask("0103") == "41030200"
  expect car.ask("0104") == "410472"    // 45% of 255
  expect car.ask("0105") == "410580"    // 88 C, plus 40
  expect car.ask("010c") == "410c21c0"  // 2160 rpm, in quarters
  expect car.ask("010d") == "410d50"
  expect car.ask("0110") == "41100798"  // 19.44 g/s
  car.actuate(:enrich)
  car.wait(1)
  expect car.ask("0103") == "41030400"
  expect car.ask("0114") == "4114a080"  // 800 mV, and no short-term trim
}

expect trim_byte(-250) == 96 and trim_byte(0) == 128 and trim_byte(250) == 160

test "a PID is answered exactly when it's listed as supported" {
  var car = running_car()
  car.plant(:misfire_1)
  car.wait(5)
  for pid in 1..=255 {
    live = live_value(car.computer.diagnostics, car.reading(), 0)?.be32(0) else panic("no list")
    frozen = frozen_value(car.computer.diagnostics, 0, 0)?.be32(0) else panic("no list")
    expect (car.ask("01{pid.hex(2)}") != "") == (pid <= 32 and (live >> (32 - pid)) % 2 == 1)
    expect (car.ask("02{pid.hex(2)}00") != "") == (pid <= 32 and (frozen >> (32 - pid)) % 2 == 1)
  }
}

test "a leak goes from pending to confirmed, and clearing it resets the readiness bits" {
  var car = running_car()
  expect car.ask("0101") == "410100332020"
  car.plant(:air_leak)
  car.wait(180)
  expect car.ask("0101") == "410100032020"
  expect car.ask("07") == "47017100000000" and car.ask("03") == "43000000000000"

  car.stop()
  car.start()
  car.drive(80)
  car.wait(60)
  car.drive(0)
  car.wait(60)
  car.stop()
  expect car.ask("0101") == "410181032000"
  expect car.ask("07") == "47000000000000" and car.ask("03") == "43017100000000"
  expect car.ask("020700") == "420700a0"  // The long-term trim was +25%.

  expect car.ask("04") == "44"
  expect car.ask("0101") == "410100332020" and car.ask("020200") == "4202000000"
  expect car.engine.faults.has(:air_leak)
}

test "four codes take two messages, and their frames are in the order they were seen" {
  var car = running_car()
  for fault in [Fault.misfire_4, :misfire_3, :misfire_2, :misfire_1] {
    car.plant(fault)
    car.wait(5)
  }

  expect car.ask("07") == "47030103020303 47030400000000"
  expect car.ask("020200") == "4202000304" and car.ask("020203") == "4202030301"
  expect car.ask("020c04") == ""
  expect car.ask("020c") == ""  // The frame's number can't be left out.
}

test "no request gets an overlong message" (request: List<u8>) {
  var car = running_car()
  expect respond(edit car, parse(request)).all(message => message.size <= 7)
}
