// The student's work and the trays' clocks, as the browser keeps them.
//
// Each step saves the work at once, so a reload neither loses a print nor gives back paper. But a
// browser has no lock on its storage, and a tick that saved the work could write over another
// window's step. So a tray's time is in two places:
//
// - The work has the time as it was at the last step.
// - A tick saves only the paper's own clock, under a key of its own, so that may be further on.
//
// No other file reads either. Here, `attempt` and `change` bring the work up to its clock first.
import storage
import ../rules/course { Attempt, Course }
import ../rules/paper_box { Step }
import ../rules/tray_clock { Clocks }
import ../scenes/scene { Scene }

const clock_prefix = "tray/"

live saved = storage.slot("course", Course())
var clocks = saved_clocks()
live other_tabs = storage.watch(clock_prefix, on.outside_change: read_clocks_again())

// A clock still runs in a browser that can't save it.
var unsaved_clocks = Clocks()

// A tab that had read the save before it was damaged still has the work, and will save it again.
pub live is_lost = @saved.is_unreadable and (@saved.found is none or @saved.has_failed)

// These leave the clocks out, or every tick would have every sheet judged again. No clock changes a
// negative's stars, as `tray_clock.follow` claims.
pub live results = Scene.all.map(subject => @saved.value.results(subject))

pub fn attempt(subject: Scene) -> Attempt {
  var current = copy @saved.value
  tray_clock.follow(edit current, subject, @clocks)
  current.attempt(subject)
}

// Changes the newest work, with this negative's tray brought up to its clock, and saves it.
fn change<R: Owned>(subject: Scene, make_change: pure fn(edit Course) -> R) -> R {
  read_clocks_again()
  counted = @clocks
  @saved.change(newest => {
    tray_clock.follow(edit newest, subject, counted)
    make_change(edit newest)
  })
}

// Returns false if `seen` is out of date. This tab then only catches up.
pub fn perform(subject: Scene, seen: Attempt, step: Step) -> Bool {
  is_taken = change(subject, newest => newest.perform(subject, seen, step))

  // The work now has the tray's time, and a frame that comes round again mustn't find its clocks.
  if is_taken { remove_clocks(subject) }
  is_taken
}

// Any clocks can stay. Paper takes a step to reach the next frame's tray, and that removes them.
pub fn start_again(subject: Scene, seen: Attempt) {
  change(subject, newest => newest.start_again(subject, seen))
}

// Moves the tray's clock on by a second. Returns false if the tray is empty, or `seen` is out of
// date. This tab then only catches up.
pub fn tick(subject: Scene, seen: Attempt) -> Bool {
  // Nobody has pressed anything, so nothing may be saved but the clock.
  claim never uses Storage.set except [set_clock]

  @saved.read_again()
  read_clocks_again()
  if attempt(subject) != seen { return false }
  :tray(print) = seen.box.bench else return false
  set_clock(tray_clock.name_in(@saved.value, subject), print.bath + 1)
  true
}

fn saved_clocks() -> Clocks {
  var found = Clocks()
  for key in Storage.keys(:local) {
    name = key.strip_prefix(clock_prefix) else continue
    if Storage.get(:local, key)?.parse_digits(10) is some(seconds) { found[name] = seconds }
  }

  found
}

fn read_clocks_again() {
  @clocks = saved_clocks()
  for name, seconds in @unsaved_clocks { @clocks[name] = max(seconds, @clocks.get(name) else 0) }
}

fn set_clock(name: Str, seconds: Int) {
  if not Storage.set(:local, clock_prefix + name, "{seconds}") { @unsaved_clocks[name] = seconds }
  read_clocks_again()
}

fn remove_clocks(subject: Scene) {
  for name in @clocks.keys() {
    if tray_clock.is_for(name, subject) { _ = Storage.set(:local, clock_prefix + name, none) }
  }

  @unsaved_clocks.retain((name, _) => not tray_clock.is_for(name, subject))
  read_clocks_again()
}
