// A car, which is an engine and its computer.
import ./actuators { Actuator }
import ./codes { Policy }
import ./computer { Computer }
import ./diagnostics { Diagnostics }
import ./engine { Engine, Fault }
import ./reading { Reading }
import ./refusal { Refusal }
import ./self_tests { SelfTest }
import ./signals { Rpm, Speed, ticks_per_second }

pub type Car { pub readonly engine: Engine, pub readonly computer: Computer }
  // No test that could stall the engine is ever under way while the car moves.
  claim if @computer.could_stall_engine() { @engine.speed == 0 and @engine.target_speed == 0 }

  // No verdict and no part of a run is carried over into the next trip.
  claim if not @engine.is_running {
    every test: SelfTest {
      @computer.diagnostics.record(test).this_trip is none
        and @computer.diagnostics.monitor(test).ticks == 0
    }
  }

  // Nothing that a student does, and no amount of time, brings a fault or repairs one.
  claim every method except [plant, repair] { identical(@engine.faults, old @engine.faults) }

  // Nothing changes the set numbers of trips.
  claim every method { @computer.policy == old @computer.policy }

  // Codes change only as time passes, when a trip ends, and when they're cleared.
  claim every method except [tick, wait, stop, clear_codes] {
    identical(@computer.diagnostics, old @computer.diagnostics)
  }

pub fn Car.new(policy: Policy) -> Car {
  claim result.computer.policy == policy

  Car { engine: Engine(), computer: Computer(policy) }
}

pub fn Car.reading(self) -> Reading { @computer.reading(@engine.sensors()) }

// Two such cars may have different faults.
pub spec fn looks_the_same(a: Car, b: Car) -> Bool {
  identical(a.computer, b.computer) and a.engine.sensors() == b.engine.sensors()
}

pub fn Car.plant(edit self, fault: Fault) { @engine.plant(fault) }
pub fn Car.repair(edit self, fault: Fault) { @engine.repair(fault) }

pub fn Car.start(edit self) { @engine.start() }

pub fn Car.stop(edit self) {
  claim succeeds == (old @engine.is_running and old @engine.motion() is :parked)
  claim if succeeds {
    diagnostics.is_one_trip_later(old @computer.diagnostics, @computer.diagnostics)
  } else {
    identical(self, old self)
  }

  @engine.stop()
  @computer.end_trip()
}

pub fn Car.drive(edit self, speed: Speed) {
  if speed > 0 and @computer.could_stall_engine() { fail Refusal.actuating }
  @engine.drive(speed)
}

pub fn Car.rev(edit self, rpm: Rpm) { @engine.rev(rpm) }

pub fn Car.actuate(edit self, actuator: Actuator) {
  // Only a test that could stall the engine is refused, and only if the car is moving or about to.
  claim fails == (actuator.could_stall and (old @engine.speed > 0 or old @engine.target_speed > 0))
  claim if fails { identical(self, old self) } else { @computer.actuator == actuator }

  @computer.actuate(actuator, @engine.sensors())
}

pub fn Car.release(edit self) { @computer.release() }

pub fn Car.clear_codes(edit self) {
  claim is_cleared(old self, self)

  @computer.clear_codes()
}

// The engine, faults and all, is just as it was. Every self-test is marked as not yet run, has no
// code and no trips to its name, and needs as many trips as it did before.
pub spec fn is_cleared(before: Car, after: Car) -> Bool {
  if not identical(after.engine, before.engine) { return false }
  every test: SelfTest {
    monitor = after.computer.diagnostics.monitor(test)
    record = after.computer.diagnostics.record(test)
    monitor.latest is none
      and monitor.ticks == 0
      and record.code is none
      and record.this_trip is none
      and record.verdicts.size == 0
      and record.policy == before.computer.diagnostics.record(test).policy
  }
}

pub fn Car.tick(edit self) {
  // The engine never stalls on the road.
  claim if old @engine.speed > 0 or @engine.speed > 0 { @engine.is_running }

  // Time alone confirms and heals nothing. Only a stall can, and it counts one trip, as STOP does.
  claim if @engine.is_running == old @engine.is_running {
    diagnostics.is_same_trip(old @computer.diagnostics, @computer.diagnostics)
  } else {
    diagnostics.is_one_trip_later(old @computer.diagnostics, @computer.diagnostics)
  }

  claim if not old @engine.is_running {
    not @engine.is_running
      and diagnostics.has_same_records(old @computer.diagnostics, @computer.diagnostics)
  }

  // The self-tests go by what the engine's sensors say now.
  claim if @engine.is_running {
    now = @computer.reading_during(old @computer.actuator, @engine.sensors())
    diagnostics.is_one_tick_later(old @computer.diagnostics, @computer.diagnostics, now)
  }

  was_running = @engine.is_running
  @engine.tick(@computer.outputs(@engine.sensors()))
  @computer.tick(@engine.sensors())
  if was_running and not @engine.is_running { @computer.end_trip() }
}

// A wait holds up the other clients while it's worked out, so it has a limit.
pub type WaitSeconds = Int where 1 <= it <= 600

pub fn Car.wait(edit self, seconds: WaitSeconds) {
  // Skipping ahead is the same as letting that time pass.
  claim identical(self, after_ticks(old self, seconds * 10))

  // However long it is, it confirms and heals nothing, unless a stall ends the one trip.
  claim counts_only_a_stall(old self, self)

  // A car that was on the road still has its engine running.
  claim if old @engine.speed > 0 or old @engine.target_speed > 0 { @engine.is_running }

  for done in 0..seconds * ticks_per_second {
    invariant identical(self, after_ticks(old self, done))

    // Time never restarts the engine, so a wait has one stall at most.
    invariant counts_only_a_stall(old self, self)
    invariant if not (old @computer).could_stall_engine() {
      not @computer.could_stall_engine() and @engine.is_running == old @engine.is_running
    }

    @tick()
  }
}

pub spec fn after_ticks(car: Car, ticks: Int) -> Car {
  if ticks <= 0 { car } else { ticked(after_ticks(car, ticks - 1)) }
}

// A claim can't call a function that edits its argument.
fn ticked(take car: Car) -> Car {
  car.tick()
  car
}

pub spec fn counts_only_a_stall(before: Car, after: Car) -> Bool {
  (first, last) = (before.computer.diagnostics, after.computer.diagnostics)
  if not before.engine.is_running {
    return not after.engine.is_running and diagnostics.has_same_records(first, last)
  }

  if after.engine.is_running { return diagnostics.is_same_trip(first, last) }
  any at_stall: Diagnostics {
    diagnostics.is_same_trip(first, at_stall) and diagnostics.is_one_trip_later(at_stall, last)
  }
}
