// The trays' clocks. A browser has no lock on its storage, so a tick that saved the student's work
// could write over another window's step. So each clock is saved by itself, under its own name.
import storage
import ../rules/course { Clocks }

const prefix = "tray/"

pub var all = saved()

// A clock still runs in a browser that can't save it.
var unsaved = Clocks()

live other_tabs = storage.watch(prefix, on.outside_change: read_again())

fn saved() -> Clocks {
  var found = Clocks()
  for key in Storage.keys(:local) {
    name = key.strip_prefix(prefix) else continue
    if Storage.get(:local, key)?.parse_digits(10) is some(seconds) { found[name] = seconds }
  }

  found
}

pub fn read_again() {
  @all = saved()
  for name, seconds in @unsaved { @all[name] = max(seconds, @all.get(name) else 0) }
}

pub fn set(name: Str, seconds: Int) {
  if not Storage.set(:local, prefix + name, "{seconds}") { @unsaved[name] = seconds }
  read_again()
}

// Removes all the clocks whose names begin this way.
pub fn remove(start: Str) {
  for name in @all.keys() {
    if name.starts_with(start) { _ = Storage.set(:local, prefix + name, none) }
  }

  @unsaved.retain((name, _) => not name.starts_with(start))
  read_again()
}
