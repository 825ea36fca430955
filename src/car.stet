// The one car that every client shares.
import shared_state { SharedState }
import ./engine { Engine }
import ./signals { Rpm, Speed, ticks_per_second }

pub shared port Workshop = SharedState<Car>

pub type Car { pub readonly engine: Engine }

pub fn Car.new() -> Car { Car { engine: Engine() } }

pub fn Car.start(edit self) { @engine.start() }
pub fn Car.stop(edit self) { @engine.stop() }
pub fn Car.drive(edit self, speed: Speed) { @engine.drive(speed) }
pub fn Car.rev(edit self, rpm: Rpm) { @engine.rev(rpm) }

pub fn Car.tick(edit self) { @engine.tick() }

// A wait holds up the other clients while it's worked out, so it has a limit.
pub type WaitSeconds = Int where 1 <= it <= 600

pub fn Car.wait(edit self, seconds: WaitSeconds) {
  for _ in 0..seconds * ticks_per_second { @tick() }
}
