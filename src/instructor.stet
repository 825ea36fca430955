// Who the instructor is, and the commands that only they may give.
import net
import shared_state
import server/auth_throttle
import server/config
import ./car { Workshop }
import ./engine { Fault }
import ./protocol { Order }
import ./refusal { Refusal }

// Only `sign_in` can make one.
pub check Instructor {}

pub fn sign_in(socket: net.Conn, token: Str, tokens: config.Tokens) -> Instructor fails Refusal {
  match auth_throttle.verify_token_text(socket, token, tokens) {
    :valid(_) => Instructor {}
    :invalid => fail Refusal.wrong_token
    :try_later => fail Refusal.try_later
  }
}

// Returns the lines of the reply.
pub fn Instructor.carry_out(self, order: Order) -> List<Text> {
  match order {
    :plant(fault) => shared_state.change(Workshop, (car, _) => car.plant(fault))
    :repair(fault) => shared_state.change(Workshop, (car, _) => car.repair(fault))
    :list_faults => {
      planted = shared_state.read(Workshop, car => copy car.engine.faults)
      return Fault.all.filter(fault => planted.has(fault)).map(fault => "{fault.name}")
    }
  }

  []
}
