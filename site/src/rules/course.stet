// The student's work on all of the negatives. Each has a box of paper to itself.
import json { Json }
import ../scenes/scene { Scene }
import ./assignment { Assignment, Frame }
import ./critique
import ./paper { Print }
import ./paper_box { PaperBox, Step, sheets_in_a_box }

pub type Stars = Int where 0 <= it <= sheets_in_a_box

pub data Attempt { frame: Frame = :first, box: PaperBox = PaperBox(), earlier_stars: Stars = 0 }

// The tray's time is left out, since another window may be running the same clock.
fn Attempt.has_same_paper(self, other: Attempt) -> Bool {
  @frame == other.frame
    and @box.prints == other.box.prints
    and @box.bench.paper() == other.box.bench.paper()
    and (@box.bench is :tray(_)) == (other.box.bench is :tray(_))
}

pub type Course { attempts: Map<Scene, Attempt> }
pub Course is Json { is_saved = true }

pub fn Course.new() -> Course { Course { attempts: Map() } }

pub fn Course.attempt(self, subject: Scene) -> Attempt { @attempts.get(subject) else Attempt {} }

fn after_step(take box: PaperBox, step: Step) -> PaperBox {
  box.perform(step)
  box
}

// `seen` is what the student's tab shows, which is out of date if it missed another tab's steps.
// Returns false if it is.
pub fn Course.perform(edit self, subject: Scene, seen: Attempt, step: Step) -> Bool {
  // Nothing is ever done to paper that the student hasn't seen.
  spec before = old @attempt(subject)
  claim result == before.has_same_paper(seen)
  claim if not result { identical(self, old self) }

  // The step is taken once, in this negative's own box, and nothing else changes.
  claim if result {
    @attempt(subject) == Attempt { ..before, box: after_step(before.box, step) }
  }

  claim every other: Scene { other == subject or @attempt(other) == old @attempt(other) }

  // The lamp comes on for an exposure that's taken, so its light has to be on the paper.
  claim if result and step is :expose(exposure) and seen.box.bench is :easel(piece) {
    @attempt(subject).box.bench is :easel(after) and after.exposures == piece.exposures + [exposure]
  }

  // Experimenting with the paper that's left never costs a star.
  claim if (old self).best_stars(subject) returns had and @best_stars(subject) returns has {
    has >= had
  }

  if not @attempt(subject).has_same_paper(seen) { return false }
  @attempts.get_or_insert(subject, Attempt {}).box.perform(step)
  true
}

// A match earns three stars on the first sheet, and one fewer on each sheet after that.
pub fn stars_for(job: Assignment, prints: [Print]) -> Stars {
  spec tries = prints.filter(print => print.is_sheet())
  claim if result > 0 {
    3 - result < tries.size and critique.judge(job, tries[3 - result]).is_match()
  }

  claim every i, print in tries {
    if critique.judge(job, print).is_match() { result >= 3 - i }
  }

  sheets = prints.filter(print => print.is_sheet())
  wasted = sheets.find_where(print => critique.judge(job, print).is_match()) else return 0
  sheets_in_a_box - wasted
}

// All that a negative's stars depend on.
pub data Results { job: Assignment, prints: List<Print>, earlier_stars: Stars }

pub fn Results.best_stars(self) -> Stars { max(@earlier_stars, stars_for(@job, @prints)) }

pub fn Course.results(self, subject: Scene) -> Results {
  current = @attempt(subject)
  job = Assignment { scene: subject, frame: current.frame }
  Results { job, prints: current.box.prints, earlier_stars: current.earlier_stars }
}

pub fn Course.best_stars(self, subject: Scene) -> Stars {
  spec now = @attempt(subject)
  spec on_the_line = stars_for(Assignment { scene: subject, frame: now.frame }, now.box.prints)
  claim result == max(now.earlier_stars, on_the_line)

  @results(subject).best_stars()
}

// Gives up the attempt that's been `seen`, unless another tab has gone on with it or given it up.
pub fn Course.start_again(edit self, subject: Scene, seen: Attempt) {
  // Fresh paper only ever comes with a change of frame.
  spec before = old @attempt(subject)
  claim if @attempt(subject).frame == before.frame { identical(self, old self) }

  // The next frame comes with a full box. No paper that the student hasn't seen is thrown away.
  claim if before.has_same_paper(seen) {
    @attempt(subject).frame == seen.frame.next() and @attempt(subject).box == PaperBox()
  } else {
    identical(self, old self)
  }

  // No star is lost or gained, and the work on the other negatives stays as it was.
  claim if (old self).best_stars(subject) returns had and @best_stars(subject) returns has {
    has == had
  }

  claim every other: Scene { other == subject or @attempt(other) == old @attempt(other) }

  if not @attempt(subject).has_same_paper(seen) { return }
  @attempts[subject] = Attempt { frame: seen.frame.next(), earlier_stars: @best_stars(subject) }
}
