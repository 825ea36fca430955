// Words what the text port shows of a car, a history and the bays.
import ./bay { Bay }
import ./car { Car, looks_the_same }
import ./codes { Record }
import ./engine { Fault }
import ./fuel { Trim }
import ./history { Command, Listing }
import ./protocol { Query }
import ./reading { Reading }
import ./self_tests { Monitor, SelfTest }
import ./signals { ticks_per_second }

// ## LIVE, TESTS and CODES

pub fn query_lines(car: Car, query: Query) -> List<Text> {
  match query {
    :live => [values(car.reading())]
    :tests => SelfTest.all.map(test => test_line(car, test))
    :codes => SelfTest.all.flat_map(test => code_lines(test, car.computer.diagnostics.record(test)))
  }
}

// A student learns of a fault only from the sensors, and from what the computer has made of them.
pub proof fn hides_faults(a: Car, b: Car, query: Query) {
  require looks_the_same(a, b)

  claim query_lines(a, query) == query_lines(b, query)
}

fn test_line(car: Car, test: SelfTest) -> Text {
  diagnostics = car.computer.diagnostics
  monitor = diagnostics.monitor(test)
  procedure = test.procedure()
  activity = match diagnostics.activity(test, car.reading()) {
    :running => "running progress={monitor.ticks / ticks_per_second}/{procedure.seconds}s"
    :suspended(other) => "suspended by={other.code}"
    :paused(actuator) => "paused by={actuator.name}"
    :waiting => "waiting needs=\"{procedure.seconds} s {procedure.conditions}\""
  }

  "{test.name} result={last_result(test, monitor)} now={activity}"
}

fn last_result(test: SelfTest, monitor: Monitor) -> Text {
  outcome = monitor.latest else return "not_run"
  procedure = test.procedure()
  limit = match procedure.limit {
    :at_most(most) => "max={most}"
    :at_least(least) => "min={least}"
  }

  "{outcome.verdict.name} score={outcome.score}{procedure.unit} {limit}{procedure.unit}"
}

fn code_lines(test: SelfTest, record: Record) -> List<Text> {
  code = record.code else return []
  progress = match code.status {
    :pending => " failed_trips={code.trips}/{record.policy.confirm_trips}"
    :confirmed => " passed_trips={code.trips}/{record.policy.heal_trips}"
    :healed => ""
  }

  [
    "{test.code} status={code.status.name}{progress} meaning=\"{test.complaint}\"",
    "  first_seen {values(code.first_seen)}",
  ]
}

fn values(reading: Reading) -> Text {
  sensors = reading.sensors
  [
    clock(reading.ticks),
    "speed={sensors.speed}km/h",
    "rpm={sensors.rpm}",
    "load={sensors.load}%",
    "coolant={tenths(sensors.coolant / 10)}C",
    "airflow={tenths(sensors.airflow / 10)}g/s",
    "oxygen={sensors.oxygen}mV",
    "loop={if reading.is_closed_loop { "closed" } else { "open" }}",
    "short_trim={signed_tenths(reading.short_trim)}%",
    "long_trim={signed_tenths(reading.long_trim)}%",
    "fan={on_or_off(reading.is_fan_on)}",
    "lamp={on_or_off(reading.is_lamp_on)}",
    "actuator={reading.actuator?.name else "none"}",
  ].join(" ")
}

// ## HISTORY

pub fn history_lines(listing: Listing) -> List<Text> {
  lines = listing.latest.map(entry => "{clock(entry.ticks)} {command_text(entry.command)}")
  if listing.earlier == 0 { lines } else { ["earlier={listing.earlier}"] + lines }
}

fn command_text(command: Command) -> Text {
  match command {
    :action(:start) => "START"
    :action(:stop) => "STOP"
    :action(:drive(speed)) => "DRIVE {speed}"
    :action(:rev(rpm)) => "REV {rpm}"
    :action(:wait(seconds)) => "WAIT {seconds}"
    :action(:clear_codes) => "CLEAR"
    :action(:actuate(actuator)) => "ACTUATE {actuator.name}"
    :action(:release) => "RELEASE"
    :clear_by_scan_tool => "CLEAR by=scan_tool"
    :plant(fault) => "PLANT {fault.name}"
    :repair(fault) => "REPAIR {fault.name}"
    :answer(faults) if faults.is_empty() => "ANSWER none"
    :answer(faults) => "ANSWER {fault_names(faults).join(" ")}"
    :reopen => "REOPEN"
  }
}

// ## BAYS and FAULTS

pub fn bay_lines(bays: [Bay]) -> List<Text> {
  List.filled_by(bays.size, index => "bay={index + 1} {bay_summary(bays[index])}")
}

fn bay_summary(bay: Bay) -> Text {
  diagnostics = bay.car.computer.diagnostics
  codes = SelfTest.all.filter(test => diagnostics.record(test).is_open()).map(test => "{test.code}")
  line = "faults={comma_list(fault_names(bay.car.engine.faults))} codes={comma_list(codes)}"
  answer = bay.answer else return line
  "{line} answer={comma_list(fault_names(answer.faults))} mark={answer.mark.name}"
}

fn comma_list(items: [Text]) -> Text {
  if items.is_empty() { "none" } else { items.join(",") }
}

pub fn fault_names(faults: Set<Fault>) -> List<Text> {
  Fault.all.filter(fault => faults.has(fault)).map(fault => "{fault.name}")
}

// ## Single values

fn clock(ticks: Size) -> Text { "time={tenths(ticks)}s" }

fn on_or_off(is_on: Bool) -> Str {
  if is_on { "on" } else { "off" }
}

fn tenths(count: Size) -> Text { "{count / 10}.{count % 10}" }

fn signed_tenths(trim: Trim) -> Text { "{if trim < 0 { "-" } else { "+" }}{tenths(trim.abs())}" }

expect signed_tenths(-5) == "-0.5" and signed_tenths(250) == "+25.0"
