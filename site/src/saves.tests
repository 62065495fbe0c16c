// Saved work for tests to start from, since making it with the page's controls is slow.
import json
import ./rules/course { Course }
import ./rules/emulsion { BathTime }
import ./rules/paper { Cut }
import ./rules/paper_box { Step }
import ./scenes/scene { Scene }
import ./sheets { lighthouse_base }

pub fn perform_all(edit work: Course, subject: Scene, steps: [Step]) {
  for step in steps {
    seen = work.attempt(subject)
    expect work.perform(subject, seen, step)
  }
}

pub fn start_again(edit work: Course, subject: Scene) {
  seen = work.attempt(subject)
  work.start_again(subject, seen)
}

// What the page would have saved after these steps.
pub fn after(steps: [Step], subject: Scene = :lighthouse) -> Text {
  var work = Course()
  perform_all(edit work, subject, steps)
  json.encode(work)
}

// These three take a piece of paper further and further, with the Lighthouse's right exposure.
pub fn exposed(cut: Cut) -> List<Step> { [:take_out(cut), :expose(lighthouse_base)] }

pub fn soaked(cut: Cut, bath: BathTime) -> List<Step> {
  exposed(cut) + [Step.dip, :soak_until(bath)]
}

pub fn hung(cut: Cut) -> List<Step> { soaked(cut, 60) + [Step.lift] }

// The page wrote this while the card was its only tool. All four of its negatives have three stars,
// and a lake sheet on the easel has had 10 s with the card over the top quarter.
pub const before_round_tools: Str = embed "old_save.json"
