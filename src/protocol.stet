// Parses a line from a client. README.md describes the protocol.
import ./actions { Action }
import ./actuators { Actuator }
import ./car { WaitSeconds }
import ./engine { Fault }
import ./refusal { Refusal }
import ./signals { Rpm, Speed }
import ./workshop { BayCount, BayNumber }

table Verb   | arguments: Str | purpose: Str {
  bay        | "[NUMBER]"     | "move to this bay, or show which one you're in"
  start      | ""             | "start the engine, which begins a trip"
  stop       | ""             | "switch the engine off, which ends the trip"
  drive      | "0..180"       | "speed up or brake to this many km/h, and hold it"
  rev        | "0..6000"      | "hold this many rpm while parked, or idle with 0"
  wait       | "1..600"       | "skip ahead this many seconds"
  live       | ""             | "show the live values"
  tests      | ""             | "show each self-test's last result, and what it's doing now"
  codes      | ""             | "list the fault codes, each with a snapshot of when it was first seen"
  clear      | ""             | "erase the codes, the self-tests' results and the fuel trims"
  actuate    | "ACTUATOR"     | "for ten seconds, force an output on, or cut the pump or an injector"
  release    | ""             | "end an actuator test early"
  history    | ""             | "list the commands that have acted on the bay's car, oldest first"
  answer     | "FAULT..."     | "hand in the bay's one diagnosis: all of its faults, or none"
  instructor | "TOKEN"        | "sign in as the instructor"
  plant      | "FAULT"        | "instructor: give the car a fault"
  repair     | "FAULT"        | "instructor: repair a fault"
  faults     | ""             | "instructor: list the planted faults"
  reopen     | ""             | "instructor: erase the bay's answer, so that it can answer once more"
  reset      | ""             | "instructor: give the bay a new car, and erase its answer"
  bays       | ""             | "instructor: list every bay's faults, codes, answer and mark"
  help       | ""             | "show this list"
  quit       | ""             | "disconnect"
}

pub type Request =
  | action(Action)
  | query(Query)
  | history
  | hand_in(Set<Fault>)
  | enter_bay(BayNumber)
  | show_bay
  | sign_in(token: Text)
  | order(Order)
  | help
  | quit

pub type Query = live | tests | codes

// What only the instructor can ask for.
pub type Order = change(Change, Target) | list_faults | list_bays
pub type Change = plant(Fault) | repair(Fault) | reopen | reset
pub type Target = own_bay | bays(List<BayNumber>)

pub fn parse(line: [u8], bay_count: BayCount) -> Request fails Refusal {
  text = (line.utf8() else fail Refusal.unknown).trim()
  first = text.words().first() else fail Refusal.unknown
  verb = Verb.from_name(first.lower_ascii()) else fail Refusal.unknown
  parse_arguments(verb, text.trim_prefix(first).trim(), bay_count) else fail Refusal.usage
}

fn parse_arguments(verb: Verb, arguments: Str, bay_count: BayCount) -> Request? {
  words = arguments.words().list()
  match (verb, words[..]) {
    (:bay, []) => :show_bay
    (:bay, [number]) => :enter_bay(try parse_bay(number, bay_count))
    (:start, []) => :action(:start)
    (:stop, []) => :action(:stop)
    (:drive, [speed]) => :action(:drive(try Speed.of(try speed.parse_digits(10))))
    (:rev, [rpm]) => :action(:rev(try Rpm.of(try rpm.parse_digits(10))))
    (:wait, [seconds]) => :action(:wait(try WaitSeconds.of(try seconds.parse_digits(10))))
    (:live, []) => :query(:live)
    (:tests, []) => :query(:tests)
    (:codes, []) => :query(:codes)
    (:clear, []) => :action(:clear_codes)
    (:actuate, [name]) => :action(:actuate(try Actuator.from_name(name.lower_ascii())))
    (:release, []) => :action(:release)
    (:history, []) => :history
    (:answer, [_, ..]) => :hand_in(try parse_answer(words))
    (:instructor, [_, ..]) => :sign_in(arguments)  // A token may have spaces in it.
    (:plant, [fault, ..]) => parse_change(:plant(try parse_fault(fault)), words[1..], bay_count)
    (:repair, [fault, ..]) => parse_change(:repair(try parse_fault(fault)), words[1..], bay_count)
    (:reopen, _) => parse_change(:reopen, words, bay_count)
    (:reset, _) => parse_change(:reset, words, bay_count)
    (:faults, []) => :order(:list_faults)
    (:bays, []) => :order(:list_bays)
    (:help, []) => :help
    (:quit, []) => :quit
    else => none
  }
}

fn parse_fault(word: Str) -> Fault? { Fault.from_name(word.lower_ascii()) }

fn parse_answer(words: [Str]) -> Set<Fault>? {
  if words.all(word => word.lower_ascii() == "none") { return Set<Fault>() }
  faults = words.filter_map(word => parse_fault(word))
  if faults.size == words.size { Set.of(faults) } else { none }
}

fn parse_change(change: Change, words: [Str], bay_count: BayCount) -> Request? {
  :order(:change(change, try parse_target(words, bay_count)))
}

fn parse_target(words: [Str], bay_count: BayCount) -> Target? {
  match words {
    [] => :own_bay
    [word] if word.lower_ascii() == "all" => :bays(workshop.numbers(bay_count))
    else => {
      bays = words.filter_map(word => parse_bay(word, bay_count))
      if bays.size == words.size { :bays(bays) } else { none }
    }
  }
}

fn parse_bay(word: Str, bay_count: BayCount) -> BayNumber? {
  number = try BayNumber.of(try word.parse_digits(10))
  if number <= bay_count { number } else { none }
}

pub fn help() -> List<Text> {
  commands =
    Verb.all.map(verb => "{verb.name.upper_ascii()} {verb.arguments}".pad_end(18) + verb.purpose)
  commands + [
    "ACTUATOR is one of: {Actuator.all.map(actuator => actuator.name).join(" ")}",
    "FAULT is one of: {Fault.all.map(fault => fault.name).join(" ")}",
    "PLANT, REPAIR, REOPEN and RESET may end with bay numbers, or with all, to act on those bays",
  ]
}

expect parse("Drive  180\t", 1) == :action(:drive(180))
expect parse("DRIVE 181", 1) fails :usage
expect parse("DRIVE -1", 1) fails :usage
expect parse("DRIVE 99999999999999999999", 1) fails :usage
expect parse("WAIT 0", 1) fails :usage
expect parse("START now", 1) fails :usage
expect parse("plant Misfire_4", 1) == :order(:change(:plant(:misfire_4), :own_bay))
expect parse("REPAIR air_leak 5 2", 5) == :order(:change(:repair(:air_leak), :bays([5, 2])))
expect parse("reset All", 3) == :order(:change(:reset, :bays([1, 2, 3])))
expect parse("RESET all all", 3) fails :usage
expect parse("PLANT misfire_5", 1) fails :usage
expect parse("ANSWER None none", 1) == :hand_in(Set())
expect parse("FLY", 1) fails :unknown
expect parse([0xff], 1) fails :unknown
expect parse("bay 40", 40) == :enter_bay(40)
expect parse("BAY 41", 40) fails :usage
