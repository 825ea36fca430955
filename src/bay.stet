// One team's place in the workshop: its car, and the diagnosis that it has handed in.
import ./car { Car }
import ./codes { Policy }
import ./engine { Fault }
import ./refusal { Refusal }

pub type Mark = right | wrong

// The mark is kept, since the instructor may change the car's faults afterward.
pub data Answer { faults: Set<Fault>, mark: Mark }

pub type Bay { pub car: Car, pub readonly answer: Answer? = none }

pub fn Bay.new(policy: Policy) -> Bay { Bay { car: Car(policy) } }

pub fn Bay.hand_in(edit self, faults: Set<Fault>) {
  if @answer is not none { fail Refusal.answered }
  @answer = Answer { faults, mark: if faults == @car.engine.faults { :right } else { :wrong } }
}

pub fn Bay.reset(edit self) { self = Bay(@car.computer.policy) }
