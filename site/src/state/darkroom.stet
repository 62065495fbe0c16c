// What the student is working on. Each step is saved at once, so a reload neither loses a print
// nor gives back paper.
import storage
import ../rules/assignment { Assignment }
import ../rules/course { Attempt, Course }
import ../rules/paper { Paper }
import ../rules/session { Step }
import ../scenes/scene { Scene }

live saved = storage.slot("course", Course())
live subject = storage.slot("scene", Scene.lighthouse, area: :session)
pub live attempt = @saved.value.attempt(@subject.value)

// A tab that had read the save before it was damaged still has the work, and will save it again.
pub live has_lost_work = @saved.is_unreadable and (@saved.found is none or @saved.has_failed)

pub live job = Assignment { scene: @subject.value, frame: @attempt.frame }
pub live box = @attempt.box
pub live on_easel: Paper? = if @box.bench is :easel(piece) { piece } else { none }
pub live is_exposed = @on_easel is some(piece) and not piece.exposures.is_empty()

// Judging a sheet is slow, so the stars follow these, which a tick of the tray's clock leaves
// alone.
live prints = @box.prints
live results = Scene.all.map(each_scene => @saved.value.results(each_scene))

pub live stars = course.stars_for(@job, @prints)
pub live best_stars = Map.of(@results, earned => (earned.job.scene, earned.best_stars()))

pub live is_out_of_sheets = @box.prints.count(print => print.is_sheet()) == session.sheets_in_a_box
pub live is_finished = @stars > 0 or @is_out_of_sheets

// The place on the line of the print that's on the viewing board.
pub var inspected: Int? = none

pub fn inspect(index: Int?) { @inspected = index }

task clear_board_between_negatives {
  restart on @job

  @inspected = none
}

pub fn choose(chosen: Scene) { @subject.set(chosen) }

// Returns false if this tab had missed another's steps. It then only catches up.
pub fn perform(step: Step) -> Bool {
  (current, seen) = (@subject.value, @attempt)
  @saved.change(work => work.perform(current, seen, step))
}

pub fn lift() {
  if @box.bench is not :tray(_) { return }
  if perform(:lift) { @inspected = @box.prints.size - 1 }
}

pub fn start_again(abandoned: Scene, seen: Attempt) {
  @saved.change(work => work.start_again(abandoned, seen))
}
