// What has been done to a bay's car, and when its answers came.
import ./actions { Action }
import ./engine { Fault }

const max_lines = 100

pub type Command =
  | action(Action)
  | clear_by_scan_tool
  | plant(Fault)
  | repair(Fault)
  | answer(Set<Fault>)
  | reopen

pub data Entry {
  ticks: Size,  // The car's clock just before the command acted.
  command: Command,
}

// Students have a listing of their own, since even a count or a gap would tell of a planted fault
// or an answer.
pub type History {
  pub readonly for_students: Listing = Listing {},
  for_instructor: Listing = Listing {},
}
  // Students get just what they would if no fault had ever been planted or repaired, and no answer
  // handed in or erased.
  claim @for_students.entries == @for_instructor.entries.filter(
    entry => entry.command is not :plant(_) | :repair(_) | :answer(_) | :reopen
  )

// Whether this command at this time has been put at the end, and nothing else has changed.
pub spec fn has_added(before: History, after: History, ticks: Size, command: Command) -> Bool {
  identical(
    after.for_instructor.entries,
    before.for_instructor.entries + [Entry { ticks, command }],
  )
}

pub spec fn History.is_empty(self) -> Bool { @for_instructor.entries.size == 0 }

pub fn History.new() -> History { History {} }

// The field is private, so that main.stet can claim who reads it.
pub fn History.for_instructor(self) -> read Listing { @for_instructor }

pub fn History.add(edit self, entry: Entry) {
  claim has_added(old self, self, entry.ticks, entry.command)

  @for_instructor.add(entry)
  if entry.command is :action(_) | :clear_by_scan_tool { @for_students.add(entry) }
}

pub type Listing {
  // Oldest first. It's frozen because each change to the workshop copies every bay.
  pub readonly latest: Frozen<List<Entry>> = Frozen.of([]),
  pub readonly earlier: Size = 0,                    // How many are left out.
  entries: ProofOnly<List<Entry>> = proof_only([]),  // All that were ever added.
}
  // The latest 100 are kept in order, and the rest are counted.
  claim @earlier == max(@entries.size - 100, 0) and @latest.value == @entries[@earlier..]

fn Listing.add(edit self, entry: Entry) {
  claim identical(@entries, old @entries + [entry])

  @entries = proof_only(@entries + [entry])
  if @latest.size == max_lines { @earlier += 1 }
  @latest = Frozen.of(@latest.last_items(max_lines - 1) + [entry])
}
