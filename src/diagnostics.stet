// Runs each self-test whenever it may, and keeps the fault codes that come of it.
import ./actuators { Actuator }
import ./codes { Policy, Record }
import ./reading { Reading }
import ./self_tests { Monitor, SelfTest }

const test_count = SelfTest.all.size

// Each test's entry is at its position in SelfTest.
pub type Diagnostics { monitors: [Monitor; test_count], records: [Record; test_count] }

pub fn Diagnostics.new(policy: Policy) -> Diagnostics {
  Diagnostics { monitors: [Monitor(); test_count], records: [Record(policy); test_count] }
}

pub fn Diagnostics.monitor(self, test: SelfTest) -> Monitor { @monitors[Int(test)] }
pub fn Diagnostics.record(self, test: SelfTest) -> Record { @records[Int(test)] }

pub fn Diagnostics.has_confirmed_fault(self) -> Bool {
  @records.any(record => record.is_confirmed())
}

pub type Activity = running | waiting | paused(by: Actuator) | suspended(by: SelfTest)

// Returns a test whose pending or confirmed code makes this one's sensor suspect.
fn Diagnostics.suspended_by(self, test: SelfTest) -> SelfTest? {
  SelfTest.all.first_where(other => test.depends_on(other) and @record(other).is_open())
}

pub fn Diagnostics.activity(self, test: SelfTest, now: Reading) -> Activity {
  claim (result is :running) == @may_run(test, now)

  if @suspended_by(test) is some(other) { return :suspended(other) }
  if now.actuator is some(actuator) and actuator.upsets_combustion { return :paused(actuator) }
  if test.conditions_allow(now) { :running } else { :waiting }
}

// Which tests read a suspect sensor, stated apart from the table that the code goes by.
pub spec fn Diagnostics.reads_suspect_sensor(self, test: SelfTest) -> Bool {
  is_misfiring = @record(:misfire_1).is_open()
    or @record(:misfire_2).is_open()
    or @record(:misfire_3).is_open()
    or @record(:misfire_4).is_open()
  match test {
    :misfire_1 | :misfire_2 | :misfire_3 | :misfire_4 => false
    :oxygen_sensor => is_misfiring
    :fuel_system => is_misfiring or @record(:oxygen_sensor).is_open()
  }
}

pub spec fn Diagnostics.may_run(self, test: SelfTest, now: Reading) -> Bool {
  test.has_conditions(now)
    and actuators.leaves_mixture(now.actuator)
    and not @reads_suspect_sensor(test)
}

// Whether a test ran for one tick exactly if it may, and its record got just that run's verdict. A
// suspicion that arises on this very tick already stops it.
pub spec fn has_had_turn(
  test: SelfTest,
  before: Diagnostics,
  after: Diagnostics,
  now: Reading,
) -> Bool {
  (old_record, record) = (before.record(test), after.record(test))
  (old_monitor, monitor) = (before.monitor(test), after.monitor(test))
  if not after.may_run(test, now) {
    return record == old_record and monitor.latest == old_monitor.latest and monitor.ticks == 0
  }

  if record == old_record and self_tests.has_advanced(test, old_monitor, monitor, none) {
    return true
  }

  outcome = monitor.latest else return false
  self_tests.has_advanced(test, old_monitor, monitor, outcome.verdict)
    and codes.has_noted(old_record, record, outcome.verdict, now)
}

pub spec fn is_one_tick_later(before: Diagnostics, after: Diagnostics, now: Reading) -> Bool {
  every test: SelfTest { has_had_turn(test, before, after, now) }
}

pub fn Diagnostics.observe(edit self, now: Reading) {
  claim is_one_tick_later(old self, self, now)

  // A test that may not run reaches no verdict, and loses the run that it had begun.
  claim every test: SelfTest {
    if (old self).reads_suspect_sensor(test) or not test.has_conditions(now) {
      @record(test) == (old self).record(test)
        and @monitor(test).latest == (old self).monitor(test).latest
        and @monitor(test).ticks == 0
    }
  }

  claim is_same_trip(old self, self)
  claim every test: SelfTest {
    codes.takes_snapshot((old self).record(test), @record(test), now)
  }

  for done, test in SelfTest.all {
    invariant every other: SelfTest {
      if Int(other) < done {
        has_had_turn(other, old self, self, now)
      } else {
        is_untouched(other, old self, self)
      }
    }

    @run_test(test, now)
  }
}

spec fn is_untouched(test: SelfTest, before: Diagnostics, after: Diagnostics) -> Bool {
  after.record(test) == before.record(test) and after.monitor(test) == before.monitor(test)
}

fn Diagnostics.run_test(edit self, test: SelfTest, now: Reading) {
  claim has_had_turn(test, old self, self, now)
  claim every other: SelfTest { other == test or is_untouched(other, old self, self) }

  if @activity(test, now) is not :running { return @monitors[Int(test)].abandon_run() }
  verdict = @monitors[Int(test)].advance(test, now) else return
  @records[Int(test)].note(verdict, now)
}

// Whether no trip has been counted, and nothing confirmed, healed or dropped.
pub spec fn is_same_trip(before: Diagnostics, after: Diagnostics) -> Bool {
  every test: SelfTest { codes.is_same_trip(before.record(test), after.record(test)) }
}

pub spec fn has_same_records(before: Diagnostics, after: Diagnostics) -> Bool {
  every test: SelfTest { after.record(test) == before.record(test) }
}

// Whether exactly one trip has been counted, for the tests that it qualified for.
pub spec fn is_one_trip_later(before: Diagnostics, after: Diagnostics) -> Bool {
  every test: SelfTest {
    codes.follows_trip_rule(
      before.record(test),
      after.record(test),
      not before.reads_suspect_sensor(test),
    )
  }
}

pub fn Diagnostics.end_trip(edit self) {
  claim is_one_trip_later(old self, self)
  claim every test: SelfTest {
    @monitor(test).ticks == 0 and @monitor(test).latest == (old self).monitor(test).latest
  }

  for edit monitor in @monitors { monitor.abandon_run() }

  // A verdict from before its sensor came under suspicion is no better than one from after. This is
  // decided for all the tests first, since ending the trip can lift a suspicion.
  is_trusted = SelfTest.all.map(test => @suspended_by(test) is none)
  for index, edit record in @records { record.end_trip(is_trusted[index]) }
}
