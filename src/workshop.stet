// The bays that all clients share. Work on a bay is handed that bay alone, so it can't reach
// another.
import shared_state { SharedState }
import ./bay { Bay }
import ./codes { Policy }

const max_bays = 40

pub type BayCount = Int where 1 <= it <= max_bays
pub type BayNumber = Int where 1 <= it <= max_bays

pub shared port Workshop = SharedState<List<Bay>>

pub fn new(count: BayCount, policy: Policy) -> SharedState<List<Bay>> {
  shared_state.new(List.filled(count, Bay(policy)))
}

pub fn numbers(count: BayCount) -> List<BayNumber> { List.filled_by(count, index => index + 1) }

pub fn read_bay<R: Owned>(number: BayNumber, look: pure fn(Bay) -> R) -> R {
  shared_state.read(Workshop, bays => look(numbered(bays, number)))
}

pub fn read_bays<R: Owned>(look: pure fn([Bay]) -> R) -> R {
  shared_state.read(Workshop, bays => look(bays))
}

pub fn change_bay<R: Owned, E>(number: BayNumber, work: pure fn(edit Bay) -> R fails E) -> R
    fails E {
  shared_state.change(Workshop, (bays, _) => work(edit numbered(edit bays, number)))
}

// Changes all of these bays at once, and each just once.
pub fn change_bays(chosen: [BayNumber], work: pure fn(edit Bay)) {
  shared_state.change(Workshop, (bays, _) => {
    for index, edit bay in bays {
      if chosen.any(number => number == index + 1) { work(edit bay) }
    }
  })
}

pub fn tick() {
  shared_state.change(Workshop, (bays, _) => {
    for edit bay in bays { bay.car.tick() }
  })
}

fn numbered(bays: [Bay], number: BayNumber) -> edit Bay {
  bays.get(number - 1) else panic("a bay's number is checked when it's read")
}
