// What the student is working on.
import storage
import ../rules/assignment { Assignment }
import ../rules/course
import ../rules/paper { Paper }
import ../rules/paper_box { Step }
import ../scenes/scene { Scene }
import ./saved_work

live subject = storage.slot("scene", Scene.lighthouse, area: :session)
pub live attempt = saved_work.attempt(@subject.value)

pub live job = Assignment { scene: @subject.value, frame: @attempt.frame }
pub live box = @attempt.box
pub live on_easel: Paper? = if @box.bench is :easel(piece) { piece } else { none }
pub live is_exposed = @on_easel is some(piece) and not piece.exposures.is_empty()

// Judging a sheet is slow, so the stars follow the prints, which a tick of the tray's clock leaves
// alone.
live prints = @box.prints

pub live stars = course.stars_for(@job, @prints)
pub live best_stars = Map.of(saved_work.results, earned => (earned.job.scene, earned.best_stars()))

pub live is_out_of_sheets =
  @box.prints.count(print => print.is_sheet()) == paper_box.sheets_in_a_box

pub live is_finished = @stars > 0 or @is_out_of_sheets

// The place on the line of the print that's on the viewing board.
pub var inspected: Int? = none

pub fn inspect(index: Int?) { @inspected = index }

task clear_board_between_negatives {
  restart on @job

  @inspected = none
}

pub fn choose(chosen: Scene) { @subject.set(chosen) }

// Returns false if this tab had missed another's steps. It then only catches up.
pub fn perform(step: Step) -> Bool { saved_work.perform(@subject.value, @attempt, step) }

// Paper that's lifted out for the student goes to the viewing board too.
pub fn tick() {
  // Only the tray's clock may be saved, and `saved_work.tick` saves nothing else.
  claim never uses Storage.set except [saved_work.tick]

  has_ticked = saved_work.tick(@subject.value, @attempt)
  if has_ticked and @box.bench is :clear { @inspected = @box.prints.size - 1 }
}

pub fn lift() {
  if @box.bench is not :tray(_) { return }
  if perform(:lift) { @inspected = @box.prints.size - 1 }
}
