// Runs each self-test whenever it may, and keeps the fault codes that come of it.
import ./actuators { Actuator }
import ./codes { Policy, Record }
import ./reading { Reading }
import ./self_tests { Monitor, SelfTest }

const test_count = SelfTest.all.size

// Each test's entry is at its position in SelfTest.
pub type Diagnostics { monitors: [Monitor; test_count], records: [Record; test_count] }

pub fn Diagnostics.new(policy: Policy) -> Diagnostics {
  Diagnostics { monitors: [Monitor(); test_count], records: [Record(policy); test_count] }
}

pub fn Diagnostics.monitor(self, test: SelfTest) -> Monitor { @monitors[Int(test)] }
pub fn Diagnostics.record(self, test: SelfTest) -> Record { @records[Int(test)] }

pub fn Diagnostics.has_confirmed_fault(self) -> Bool {
  @records.any(record => record.is_confirmed())
}

pub type Activity = running | waiting | paused(by: Actuator) | suspended(by: SelfTest)

// Returns a test whose pending or confirmed code makes this one's sensor suspect.
fn Diagnostics.suspended_by(self, test: SelfTest) -> SelfTest? {
  SelfTest.all.first_where(other => test.depends_on(other) and @record(other).is_open())
}

pub fn Diagnostics.activity(self, test: SelfTest, now: Reading) -> Activity {
  if @suspended_by(test) is some(other) { return :suspended(other) }
  if now.actuator is some(actuator) and actuator.upsets_combustion { return :paused(actuator) }
  if test.conditions_allow(now) { :running } else { :waiting }
}

pub fn Diagnostics.observe(edit self, now: Reading) {
  for test in SelfTest.all { @run_test(test, now) }
}

fn Diagnostics.run_test(edit self, test: SelfTest, now: Reading) {
  if @activity(test, now) is not :running { return @monitors[Int(test)].abandon_run() }
  verdict = @monitors[Int(test)].advance(test, now) else return
  @records[Int(test)].note(verdict, now)
}

pub fn Diagnostics.end_trip(edit self) {
  for edit monitor in @monitors { monitor.abandon_run() }

  // A verdict from before its sensor came under suspicion is no better than one from after. This is
  // decided for all the tests first, since ending the trip can lift a suspicion.
  is_trusted = SelfTest.all.map(test => @suspended_by(test) is none)
  for index, edit record in @records { record.end_trip(is_trusted[index]) }
}
