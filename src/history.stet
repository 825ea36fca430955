// What has been done to a bay's car.
import ./engine { Fault }
import ./protocol { Action }

const max_lines = 100

pub type Command = action(Action) | clear_by_scan_tool | plant(Fault) | repair(Fault)

pub data Entry {
  ticks: Size,  // The car's clock just before the command acted.
  command: Command,
}

// Students have a listing of their own, since even a count or a gap would tell of a planted fault.
pub type History {
  pub readonly for_students: Listing = Listing {},
  with_faults: Listing = Listing {},
}

pub fn History.new() -> History { History {} }

pub fn History.for_instructor(self) -> read Listing { @with_faults }

pub fn History.add(edit self, entry: Entry) {
  @with_faults.add(entry)
  if entry.command is :action(_) | :clear_by_scan_tool { @for_students.add(entry) }
}

pub type Listing {
  // Oldest first. It's frozen because each change to the workshop copies every bay.
  pub readonly latest: Frozen<List<Entry>> = Frozen.of([]),
  pub readonly earlier: Size = 0,  // How many are left out.
}

fn Listing.add(edit self, entry: Entry) {
  if @latest.size == max_lines { @earlier += 1 }
  @latest = Frozen.of(@latest.last_items(max_lines - 1) + [entry])
}
