// Who the instructor is, and the commands that only they may give.
import net
import server/auth_throttle
import server/config
import ./engine { Fault }
import ./protocol { Order }
import ./refusal { Refusal }
import ./workshop { BayNumber }

// Only `sign_in` can make one.
pub check Instructor {}

pub fn sign_in(socket: net.Conn, token: Str, tokens: config.Tokens) -> Instructor fails Refusal {
  match auth_throttle.verify_token_text(socket, token, tokens) {
    :valid(_) => Instructor {}
    :invalid => fail Refusal.wrong_token
    :try_later => fail Refusal.try_later
  }
}

// Returns the lines of the reply.
pub fn Instructor.carry_out(self, order: Order, own_bay: BayNumber?) -> List<Text> {
  number = own_bay else fail Refusal.no_bay
  match order {
    :plant(fault) => workshop.change_bay(number, bay => bay.car.plant(fault))
    :repair(fault) => workshop.change_bay(number, bay => bay.car.repair(fault))
    :list_faults => {
      planted = workshop.read_bay(number, bay => copy bay.car.engine.faults)
      return Fault.all.filter(fault => planted.has(fault)).map(fault => "{fault.name}")
    }
  }

  []
}
