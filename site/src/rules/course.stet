// The student's work on all of the negatives. Each has a box of paper to itself.
import json { Json }
import ../scenes/scene { Scene }
import ./assignment { Assignment, Frame }
import ./paper { Print }
import ./session { Session, Step, sheets_in_a_box }

pub type Stars = Int where 0 <= it <= sheets_in_a_box

pub data Attempt { frame: Frame = :first, box: Session = Session(), earlier_stars: Stars = 0 }

pub type Course { attempts: Map<Scene, Attempt> }
pub Course is Json

pub fn Course.new() -> Course { Course { attempts: Map() } }

pub fn Course.attempt(self, subject: Scene) -> Attempt { @attempts.get(subject) else Attempt {} }

pub fn Course.perform(edit self, subject: Scene, step: Step) {
  claim every other: Scene { other == subject or @attempt(other) == old @attempt(other) }

  @attempts.get_or_insert(subject, Attempt {}).box.perform(step)
}

// A match earns three stars on the first sheet, and one fewer on each sheet after that.
pub fn stars_for(job: Assignment, prints: [Print]) -> Stars {
  sheets = prints.filter(print => print.is_sheet())
  wasted = sheets.find_where(print => job.judge(print).is_match()) else return 0
  sheets_in_a_box - wasted
}

pub fn Course.best_stars(self, subject: Scene) -> Stars {
  current = @attempt(subject)
  job = Assignment { scene: subject, frame: current.frame }
  max(current.earlier_stars, stars_for(job, current.box.prints))
}

// Gives up `job`, unless another tab has already done so.
pub fn Course.start_again(edit self, job: Assignment) {
  // Fresh paper only ever comes with a different frame, so it can't stretch an allowance.
  claim if @attempt(job.scene).frame == (old @attempt(job.scene)).frame {
    identical(self, old self)
  }

  if @attempt(job.scene).frame != job.frame { return }
  @attempts[job.scene] = Attempt { frame: job.frame.next(), earlier_stars: @best_stars(job.scene) }
}
