// The student's work on all of the negatives. Each has a box of paper to itself.
import json { Json }
import ../scenes/scene { Scene }
import ./assignment { Assignment, Frame }
import ./paper { Print }
import ./session { Session, Step, sheets_in_a_box }

pub type Stars = Int where 0 <= it <= sheets_in_a_box

pub data Attempt { frame: Frame = :first, box: Session = Session(), earlier_stars: Stars = 0 }

pub type Course { attempts: Map<Scene, Attempt> }
pub Course is Json

pub fn Course.new() -> Course { Course { attempts: Map() } }

pub fn Course.attempt(self, subject: Scene) -> Attempt { @attempts.get(subject) else Attempt {} }

fn after_step(take box: Session, step: Step) -> Session {
  box.perform(step)
  box
}

pub fn Course.perform(edit self, subject: Scene, step: Step) {
  // The step is taken once, in this negative's own box, and nothing else changes.
  spec before = old @attempt(subject)
  claim @attempt(subject) == Attempt { ..before, box: after_step(before.box, step) }
  claim every other: Scene { other == subject or @attempt(other) == old @attempt(other) }

  // Experimenting with the paper that's left never costs a star.
  claim if (old self).best_stars(subject) returns had and @best_stars(subject) returns has {
    has >= had
  }

  @attempts.get_or_insert(subject, Attempt {}).box.perform(step)
}

// A match earns three stars on the first sheet, and one fewer on each sheet after that.
pub fn stars_for(job: Assignment, prints: [Print]) -> Stars {
  spec tries = prints.filter(print => print.is_sheet())
  claim if result > 0 {
    3 - result < tries.size and job.judge(tries[3 - result]).is_match()
  }

  claim every i, print in tries {
    if job.judge(print).is_match() { result >= 3 - i }
  }

  sheets = prints.filter(print => print.is_sheet())
  wasted = sheets.find_where(print => job.judge(print).is_match()) else return 0
  sheets_in_a_box - wasted
}

pub fn Course.best_stars(self, subject: Scene) -> Stars {
  spec now = @attempt(subject)
  spec on_the_line = stars_for(Assignment { scene: subject, frame: now.frame }, now.box.prints)
  claim result == max(now.earlier_stars, on_the_line)

  current = @attempt(subject)
  job = Assignment { scene: subject, frame: current.frame }
  max(current.earlier_stars, stars_for(job, current.box.prints))
}

// Gives up `job`, unless another tab has already done so.
pub fn Course.start_again(edit self, job: Assignment) {
  // Fresh paper only ever comes with a different frame, so it can't stretch an allowance.
  claim if @attempt(job.scene).frame == (old @attempt(job.scene)).frame {
    identical(self, old self)
  }

  // The frame that's given up is replaced by the next, with a full box. Any other is left alone.
  claim if (old @attempt(job.scene)).frame == job.frame {
    @attempt(job.scene).frame == job.frame.next() and @attempt(job.scene).box == Session()
  } else {
    identical(self, old self)
  }

  // No star is lost or gained, and the work on the other negatives stays as it was.
  claim if (old self).best_stars(job.scene) returns had and @best_stars(job.scene) returns has {
    has == had
  }

  claim every other: Scene { other == job.scene or @attempt(other) == old @attempt(other) }

  if @attempt(job.scene).frame != job.frame { return }
  @attempts[job.scene] = Attempt { frame: job.frame.next(), earlier_stars: @best_stars(job.scene) }
}
