// One team's place in the workshop.
import ./car { Car }
import ./codes { Policy }

pub type Bay { pub car: Car }

pub fn Bay.new(policy: Policy) -> Bay { Bay { car: Car(policy) } }

pub fn Bay.reset(edit self) { self = Bay(@car.computer.policy) }
