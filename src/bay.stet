// One team's place in the workshop: its car, what has been done to it, and the diagnosis that it
// has handed in.
import ./car { Car }
import ./codes { Policy }
import ./engine { Fault }
import ./history { Entry, History }
import ./refusal { Refusal }

pub type Mark = right | wrong

// The mark is kept, since the instructor may change the car's faults afterward.
pub data Answer { faults: Set<Fault>, mark: Mark }

pub type Bay { pub car: Car, pub history: History = History(), pub readonly answer: Answer? = none }
  // An answer and its mark stay until the bay is reopened or reset.
  claim every method except [reopen, reset] {
    if old @answer is not none { identical(@answer, old @answer) }
  }

pub fn Bay.new(policy: Policy) -> Bay { Bay { car: Car(policy) } }

pub fn Bay.hand_in(edit self, faults: Set<Fault>) {
  // Whether and why it's refused says nothing about the faults or the mark.
  claim if old @answer is none { succeeds } else { fails Refusal.answered }
  claim identical(@car, old @car)

  // It's listed if it's accepted, and students' lines and their count stay as they were.
  claim if succeeds {
    history.has_added(old @history, @history, @car.reading().ticks, :answer(faults))
  } else {
    identical(@history, old @history)
  }

  claim identical(@history.for_students, old @history.for_students)

  // It's right exactly if it misses no planted fault and names no other.
  claim if succeeds {
    is_exact = every fault: Fault { faults.has(fault) == @car.engine.faults.has(fault) }
    @answer is some(answer) and answer.faults == faults and (answer.mark is :right) == is_exact
  }

  if @answer is not none { fail Refusal.answered }
  @answer = Answer { faults, mark: if faults == @car.engine.faults { :right } else { :wrong } }
  @history.add(Entry { ticks: @car.reading().ticks, command: :answer(faults) })
}

// Lets the bay answer once more.
pub fn Bay.reopen(edit self) {
  claim @answer is none and identical(@car, old @car)

  @answer = none
}

pub fn Bay.reset(edit self) {
  claim identical(@car, Car(old @car.computer.policy)) and @answer is none

  self = Bay(@car.computer.policy)
}
