// The student's work on all of the negatives. Each has a box of paper to itself.
import json { Json }
import ../scenes/scene { Scene }
import ./assignment { Assignment, Frame }
import ./session { Session, Step }

pub data Attempt { frame: Frame = :first, box: Session = Session() }

pub type Course { attempts: Map<Scene, Attempt> }
pub Course is Json

pub fn Course.new() -> Course { Course { attempts: Map() } }

pub fn Course.attempt(self, subject: Scene) -> Attempt { @attempts.get(subject) else Attempt {} }

pub fn Course.perform(edit self, subject: Scene, step: Step) {
  claim every other: Scene { other == subject or @attempt(other) == old @attempt(other) }

  @attempts.get_or_insert(subject, Attempt {}).box.perform(step)
}
