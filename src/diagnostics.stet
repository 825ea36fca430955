// Runs each self-test whenever it may, and keeps the fault codes that come of it.
import ./codes { Policy, Record }
import ./reading { Reading }
import ./self_tests { Monitor, SelfTest }

const test_count = SelfTest.all.size

// Each test's entry is at its position in SelfTest.
pub type Diagnostics { monitors: [Monitor; test_count], records: [Record; test_count] }

pub fn Diagnostics.new(policy: Policy) -> Diagnostics {
  Diagnostics { monitors: [Monitor(); test_count], records: [Record(policy); test_count] }
}

pub fn Diagnostics.monitor(self, test: SelfTest) -> Monitor { @monitors[Int(test)] }
pub fn Diagnostics.record(self, test: SelfTest) -> Record { @records[Int(test)] }

pub fn Diagnostics.has_confirmed_fault(self) -> Bool {
  @records.any(record => record.is_confirmed())
}

pub type Activity = running | waiting

pub fn Diagnostics.activity(self, test: SelfTest, now: Reading) -> Activity {
  if test.conditions_allow(now) { :running } else { :waiting }
}

pub fn Diagnostics.observe(edit self, now: Reading) {
  for test in SelfTest.all { @run_test(test, now) }
}

fn Diagnostics.run_test(edit self, test: SelfTest, now: Reading) {
  if @activity(test, now) is not :running { return @monitors[Int(test)].abandon_run() }
  verdict = @monitors[Int(test)].advance(test, now) else return
  @records[Int(test)].note(verdict, now)
}

pub fn Diagnostics.end_trip(edit self) {
  for edit monitor in @monitors { monitor.abandon_run() }
  for edit record in @records { record.end_trip(true) }
}
