// What only the instructor may do. It all takes an Instructor, which a connection gets by signing
// in.
import net
import server/auth_throttle
import server/config
import ./bay { Bay, has_listed }
import ./history { Listing }
import ./protocol { Change, Order }
import ./refusal { Refusal }
import ./reports
import ./workshop { Location, Workshop }

// Only `sign_in` can make one.
pub check Instructor {}

pub fn sign_in(socket: net.Conn, token: Str, tokens: config.Tokens) -> Instructor fails Refusal {
  match auth_throttle.verify_token_text(socket, token, tokens) {
    :valid(_) => Instructor {}
    :invalid => fail Refusal.wrong_token
    :try_later => fail Refusal.try_later
  }
}

pub fn Instructor.listing_in(self, bay: Bay) -> read Listing { bay.history.for_instructor() }

// Returns the lines of the reply.
pub fn Instructor.carry_out(self, order: Order, location: Location) -> List<Text> {
  // An order changes the bays that it names, or else the connection's own.
  claim never uses Workshop except [
    workshop.read_bay,
    workshop.read_bays,
    workshop.change_bay,
    workshop.change_bays,
  ]
  claim before workshop.change_bays(numbers, _) {
    order is :change(_, :bays(named)) and numbers == named
  }

  claim before workshop.change_bay(number, _) {
    order is :change(_, :own_bay) and location.bay == number
  }

  match order {
    :change(change, :own_bay) => {
      workshop.change_bay(location.own_bay(), bay => apply(edit bay, change))
      []
    }
    :change(change, :bays(numbers)) => {
      workshop.change_bays(numbers, bay => apply(edit bay, change))
      []
    }
    :list_faults => {
      workshop.read_bay(location.own_bay(), bay => reports.fault_names(bay.car.engine.faults))
    }
    :list_bays => workshop.read_bays(bays => reports.bay_lines(bays))
  }
}

fn apply(edit bay: Bay, change: Change) {
  // The team can watch a repaired car heal, and keeps its mark.
  claim if change is :plant(_) | :repair(_) {
    identical(bay.answer, old bay.answer) and identical(bay.car.computer, old bay.car.computer)
  }

  // Undoing an answer costs the team none of its work on the car.
  claim if change is :reopen { bay.answer is none and identical(bay.car, old bay.car) }

  claim match change {
    :plant(fault) => has_listed(old bay, bay, :plant(fault))
    :repair(fault) => has_listed(old bay, bay, :repair(fault))
    :reopen => has_listed(old bay, bay, :reopen)
    :reset => bay.history.is_empty()
  }

  // Students' lines and their count stay as they were.
  claim if change is not :reset {
    identical(bay.history.for_students, old bay.history.for_students)
  }

  match change {
    :plant(fault) => bay.plant(fault)
    :repair(fault) => bay.repair(fault)
    :reopen => bay.reopen()
    :reset => bay.reset()
  }
}
