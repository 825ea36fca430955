// What has been done to a bay's car.
import ./protocol { Action }

const max_lines = 100

pub type Command = action(Action) | clear_by_scan_tool

pub data Entry {
  ticks: Size,  // The car's clock just before the command acted.
  command: Command,
}

pub type History {
  // Oldest first. It's frozen because each change to the workshop copies every bay.
  pub readonly latest: Frozen<List<Entry>> = Frozen.of([]),
  pub readonly earlier: Size = 0,  // How many are left out.
}

pub fn History.new() -> History { History {} }

pub fn History.add(edit self, entry: Entry) {
  if @latest.size == max_lines { @earlier += 1 }
  @latest = Frozen.of(@latest.last_items(max_lines - 1) + [entry])
}
