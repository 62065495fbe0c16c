// What a tray's clock is called, and what it does to its paper. state/saved_work.stet says why the
// clocks are kept apart from the work, and when the two are brought together.
import ../scenes/scene { Scene }
import ./course { Attempt, Course }
import ./emulsion { BathTime, longest_bath }
import ./paper { Print }

// How many seconds each clock has counted, by its name.
pub type Clocks = Map<Text, Int>

// Each piece of paper has a clock of its own, so a late tick can't reach the next piece.
pub fn name_in(work: Course, subject: Scene) -> Text {
  current = work.attempt(subject)
  "{subject.name}/{current.frame.number}/{current.box.prints.size}"
}

// Whether a clock is that of any piece of this negative, on any frame.
pub fn is_for(name: Str, subject: Scene) -> Bool { name.starts_with("{subject.name}/") }

// What a clock says of its paper.
type Progress = soaked(BathTime) | lifted_out

// A tick can't save the lift at 4:00 in the work. So the clock counts on, and the paper is out for
// whoever reads that it has passed the longest bath.
fn progress_at(seconds: Int) -> Progress {
  if seconds > longest_bath { :lifted_out } else { :soaked(max(seconds, 0)) }
}

// Brings the paper in a negative's tray up to its clock.
pub fn follow(edit work: Course, subject: Scene, clocks: Clocks) {
  // A clock does nothing during a pause, to paper that's out of the tray, or to another negative.
  spec before = old work.attempt(subject)
  claim if before.box.is_paused or before.box.bench is not :tray(_) { identical(work, old work) }
  claim every other: Scene {
    other == subject or work.attempt(other) == old work.attempt(other)
  }

  claim work.attempt(subject) == Attempt { ..before, box: work.attempt(subject).box }

  // The paper keeps its exposures, and its time never runs backward. It's lifted out just when the
  // clock has passed 4:00.
  spec counted = clocks.get(name_in(old work, subject)) else 0
  claim if before.box.bench is :tray(print) and not before.box.is_paused {
    now = work.attempt(subject)
    if counted > 240 {
      now.box.bench is :clear
        and now.box.prints == before.box.prints + [Print { ..print, bath: 240 }]
    } else {
      now.box.bench == :tray(Print { ..print, bath: max(print.bath, counted) })
        and now.box.prints == before.box.prints
    }
  }

  // Paper that's left that long is never a match, so the stars can be counted without the clocks.
  claim if (old work).best_stars(subject) returns had and work.best_stars(subject) returns has {
    has == had
  }

  seconds = clocks.get(name_in(work, subject)) else return
  seen = work.attempt(subject)
  if seen.box.is_paused or seen.box.bench is not :tray(_) { return }
  match progress_at(seconds) {
    :soaked(bath) => _ = work.perform(subject, seen, :soak_until(bath))
    :lifted_out => {
      _ = work.perform(subject, seen, :soak_until(longest_bath))
      _ = work.perform(subject, seen, :lift)
    }
  }
}
