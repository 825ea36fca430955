// Who the instructor is, and the commands that only they may give.
import json
import net
import settings
import server/auth_throttle
import server/config
import ./bay { Bay, has_listed }
import ./history { Listing }
import ./protocol { Change, Order }
import ./refusal { Refusal }
import ./reports { fault_names }
import ./self_tests { SelfTest }
import ./workshop { BayNumber, Workshop }

const min_token_size = 16

// The library accepts a short token, and keeps only its hash, so the sizes are checked here first.
pub fn read_tokens() -> config.Tokens {
  if settings.secret("INSTRUCTORS") is some(setting)
      and tokens_in(setting.expose()).any(token => token.size < min_token_size) {
    fail config.invalid("INSTRUCTORS", "every token has to be at least {min_token_size} bytes long")
  }

  config.tokens_from_env("INSTRUCTORS")
}

// The setting is a JSON object from tokens to names, or else NAME:TOKEN pairs with commas between.
// What's malformed is left out, for `config.tokens_from_env` to refuse in its own words.
fn tokens_in(setting: Str) -> List<Text> {
  if setting.trim().starts_with("\{") {
    json.parse(setting).root().entries().map(member => copy member.name) catch _ { [] }
  } else {
    setting.split(',').filter_map(pair => copy (try pair.cut(':').1))
  }
}

// Only `sign_in` can make one.
pub check Instructor {}

pub fn sign_in(socket: net.Conn, token: Str, tokens: config.Tokens) -> Instructor fails Refusal {
  match auth_throttle.verify_token_text(socket, token, tokens) {
    :valid(_) => Instructor {}
    :invalid => fail Refusal.wrong_token
    :try_later => fail Refusal.try_later
  }
}

pub fn Instructor.listing_in(self, bay: Bay) -> read Listing { bay.history.for_instructor() }

// Returns the lines of the reply.
pub fn Instructor.carry_out(self, order: Order, own_bay: BayNumber?) -> List<Text> {
  // An order changes the bays that it names, or else the connection's own.
  claim never uses Workshop except [
    workshop.read_bay,
    workshop.read_bays,
    workshop.change_bay,
    workshop.change_bays,
  ]
  claim before workshop.change_bays(numbers, _) {
    order is :change(_, :bays(named)) and numbers == named
  }

  claim before workshop.change_bay(number, _) {
    order is :change(_, :own_bay) and own_bay == number
  }

  match order {
    :change(change, :own_bay) => {
      workshop.change_bay(own_bay else fail Refusal.no_bay, bay => apply(edit bay, change))
      []
    }
    :change(change, :bays(numbers)) => {
      workshop.change_bays(numbers, bay => apply(edit bay, change))
      []
    }
    :list_faults => {
      number = own_bay else fail Refusal.no_bay
      workshop.read_bay(number, bay => fault_names(bay.car.engine.faults))
    }
    :list_bays => workshop.read_bays(bays => {
      List.filled_by(bays.size, index => "bay={index + 1} {summary(bays[index])}")
    })
  }
}

fn apply(edit bay: Bay, change: Change) {
  // The team can watch a repaired car heal, and keeps its mark.
  claim if change is :plant(_) | :repair(_) {
    identical(bay.answer, old bay.answer) and identical(bay.car.computer, old bay.car.computer)
  }

  // Undoing an answer costs the team none of its work on the car.
  claim if change is :reopen { bay.answer is none and identical(bay.car, old bay.car) }

  claim match change {
    :plant(fault) => has_listed(old bay, bay, :plant(fault))
    :repair(fault) => has_listed(old bay, bay, :repair(fault))
    :reopen => has_listed(old bay, bay, :reopen)
    :reset => bay.history.is_empty()
  }

  // Students' lines and their count stay as they were.
  claim if change is not :reset {
    identical(bay.history.for_students, old bay.history.for_students)
  }

  match change {
    :plant(fault) => bay.plant(fault)
    :repair(fault) => bay.repair(fault)
    :reopen => bay.reopen()
    :reset => bay.reset()
  }
}

fn summary(bay: Bay) -> Text {
  diagnostics = bay.car.computer.diagnostics
  codes = SelfTest.all.filter(test => diagnostics.record(test).is_open()).map(test => "{test.code}")
  line = "faults={listed(fault_names(bay.car.engine.faults))} codes={listed(codes)}"
  answer = bay.answer else return line
  "{line} answer={listed(fault_names(answer.faults))} mark={answer.mark.name}"
}

fn listed(items: [Text]) -> Text {
  if items.is_empty() { "none" } else { items.join(",") }
}
