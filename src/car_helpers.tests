// What the tests that use a car, with no server around it, share.
import ./car { Car, WaitSeconds }
import ./codes { Policy }
import ./engine { Fault }
import ./self_tests { SelfTest }
import ./signals { Speed }

pub const usual_policy = Policy { confirm_trips: 2, heal_trips: 3 }
pub const one_trip_policy = Policy { confirm_trips: 1, heal_trips: 1 }

pub fn new_car() -> Car { Car(usual_policy) }

// A healthy car that has been running at this speed since it was started.
pub fn warm_car(speed: Speed = 0, seconds: WaitSeconds = 180) -> Car {
  var car = new_car()
  car.start()
  car.drive(speed)
  car.wait(seconds)
  car
}

pub table cause_of(test: SelfTest) -> Fault {
  :misfire_1     => :misfire_1
  :misfire_2     => :misfire_2
  :misfire_3     => :misfire_3
  :misfire_4     => :misfire_4
  :oxygen_sensor => :lazy_sensor
  :fuel_system   => :air_leak
}

pub fn test_for(fault: Fault) -> SelfTest {
  SelfTest.all.first_where(test => cause_of(test) == fault) else panic("no test finds that fault")
}
