// The bays that all clients share. Work on a bay is handed that bay alone, so it can't reach
// another.
import shared_state { SharedState }
import ./bay { Bay }
import ./codes { Policy }
import ./refusal { Refusal }

const max_bays = 40

pub type BayCount = Int where 1 <= it <= max_bays
pub type BayNumber = Int where 1 <= it <= max_bays

// The bay that a connection is in, if it's in one.
pub data Location { bay: BayNumber? }

pub fn Location.own_bay(self) -> BayNumber { @bay else fail Refusal.no_bay }

pub shared port Workshop = SharedState<List<Bay>>

pub fn new(count: BayCount, policy: Policy) -> SharedState<List<Bay>> {
  shared_state.new(List.filled(count, Bay(policy)))
}

pub fn numbers(count: BayCount) -> List<BayNumber> { List.filled_by(count, index => index + 1) }

pub fn read_bay<R: Owned>(number: BayNumber, look: pure fn(Bay) -> R) -> R {
  shared_state.read(Workshop, bays => look(numbered(bays, number)))
}

pub fn read_bays<R: Owned>(look: pure fn([Bay]) -> R) -> R {
  shared_state.read(Workshop, bays => look(bays))
}

pub fn change_bay<R: Owned, E>(number: BayNumber, work: pure fn(edit Bay) -> R fails E) -> R
    fails E {
  shared_state.change(Workshop, (bays, _) => work_on_one(edit bays, number, work))
}

fn work_on_one<R: Owned, E>(
  edit bays: [Bay],
  number: BayNumber,
  work: pure fn(edit Bay) -> R fails E,
) -> R fails E {
  // Whatever the work is, every other bay stays as it was.
  claim every index in 0..bays.size {
    index + 1 == number or identical(bays[index], (old bays)[index])
  }

  work(edit numbered(edit bays, number))
}

// Changes all of these bays at once, and each just once.
pub fn change_bays(chosen: [BayNumber], work: pure fn(edit Bay)) {
  shared_state.change(Workshop, (bays, _) => work_on_each(edit bays, chosen, work))
}

fn work_on_each(edit bays: [Bay], chosen: [BayNumber], work: pure fn(edit Bay)) {
  claim every index in 0..bays.size {
    chosen.any(number => number == index + 1) or identical(bays[index], (old bays)[index])
  }

  for index, edit bay in bays {
    if chosen.any(number => number == index + 1) { work(edit bay) }
  }
}

pub fn tick() {
  shared_state.change(Workshop, (bays, _) => {
    for edit bay in bays { bay.tick() }
  })
}

fn numbered(bays: [Bay], number: BayNumber) -> edit Bay {
  bays.get(number - 1) else panic("a bay's number is checked when it's read")
}
