// One team's place in the workshop: its car, what has been done to it, and the diagnosis that it
// has handed in.
//
// Only this module can change a bay. Each command that does so is a method here, which also lists
// it. Both happen in one change, so the history has the order in which the commands acted.
import ./actions { Action }
import ./car { Car, is_cleared }
import ./codes { Policy }
import ./engine { Fault }
import ./history { Command, Entry, History }
import ./obd
import ./refusal { Refusal }

pub type Mark = right | wrong

// The mark is kept, since the instructor may change the car's faults afterward.
pub data Answer { faults: Set<Fault>, mark: Mark }

pub type Bay {
  pub readonly car: Car,
  pub readonly history: History = History(),
  pub readonly answer: Answer? = none,
}
  // An answer and its mark stay until the bay is reopened or reset.
  claim every method except [reopen, reset] {
    if old @answer is not none { identical(@answer, old @answer) }
  }

pub fn Bay.new(policy: Policy) -> Bay { Bay { car: Car(policy) } }

// Time that passes by itself isn't a command, so it isn't listed.
pub fn Bay.tick(edit self) { @car.tick() }

// The history's line for a command that's about to act.
fn Bay.entry_for(self, take command: Command) -> Entry {
  Entry { ticks: @car.reading().ticks, command }
}

// Whether the history has gained just this command, with the car's clock from before it acted.
pub spec fn has_listed(before: Bay, after: Bay, command: Command) -> Bool {
  history.has_added(before.history, after.history, before.car.reading().ticks, command)
}

// ## What students and their scan tools do

pub fn Bay.act(edit self, action: Action) {
  claim if succeeds {
    has_listed(old self, self, :action(action))
  } else {
    identical(self, old self)
  }

  // The action may move the clock, or be refused.
  entry = @entry_for(:action(action))
  actions.perform(edit @car, action)
  @history.add(entry)
}

pub fn Bay.serve_scan_tool(edit self, request: obd.Request) -> List<obd.Message> {
  // A request either clears the codes and is listed, or changes nothing.
  claim if request is :clear_codes {
    is_cleared(old @car, @car) and has_listed(old self, self, :clear_by_scan_tool)
  } else {
    identical(self, old self)
  }

  if request is :clear_codes { @history.add(@entry_for(:clear_by_scan_tool)) }
  obd.respond(edit @car, request)
}

pub fn Bay.hand_in(edit self, faults: Set<Fault>) {
  // Whether and why it's refused says nothing about the faults or the mark.
  claim if old @answer is none { succeeds } else { fails Refusal.answered }
  claim identical(@car, old @car)

  // It's listed if it's accepted, and students' lines and their count stay as they were.
  claim if succeeds {
    has_listed(old self, self, :answer(faults))
  } else {
    identical(@history, old @history)
  }

  claim identical(@history.for_students, old @history.for_students)

  // It's right exactly if it misses no planted fault and names no other.
  claim if succeeds {
    is_exact = every fault: Fault { faults.has(fault) == @car.engine.faults.has(fault) }
    @answer is some(answer) and answer.faults == faults and (answer.mark is :right) == is_exact
  }

  if @answer is not none { fail Refusal.answered }
  @history.add(@entry_for(:answer(faults)))
  @answer = Answer { faults, mark: if faults == @car.engine.faults { :right } else { :wrong } }
}

// ## What the instructor does

pub fn Bay.plant(edit self, fault: Fault) {
  @history.add(@entry_for(:plant(fault)))
  @car.plant(fault)
}

pub fn Bay.repair(edit self, fault: Fault) {
  @history.add(@entry_for(:repair(fault)))
  @car.repair(fault)
}

// Lets the bay answer once more.
pub fn Bay.reopen(edit self) {
  claim @answer is none and identical(@car, old @car)

  @history.add(@entry_for(:reopen))
  @answer = none
}

pub fn Bay.reset(edit self) {
  claim identical(@car, Car(old @car.computer.policy)) and @answer is none

  self = Bay(@car.computer.policy)
}
