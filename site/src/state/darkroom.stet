// What the student is working on. Each step is saved at once, so a reload neither loses a print
// nor gives back paper.
import storage
import ../rules/assignment { Assignment }
import ../rules/course { Attempt, Clocks, Course }
import ../rules/paper { Paper }
import ../rules/session { Step }
import ../scenes/scene { Scene }
import ./clocks

live saved = storage.slot("course", Course())
live subject = storage.slot("scene", Scene.lighthouse, area: :session)
pub live attempt = attempt_now(@saved.value, @subject.value, clocks.all)

fn attempt_now(take work: Course, current: Scene, counted: Clocks) -> Attempt {
  work.follow_clock(current, counted)
  work.attempt(current)
}

// A tab that had read the save before it was damaged still has the work, and will save it again.
pub live has_lost_work = @saved.is_unreadable and (@saved.found is none or @saved.has_failed)

pub live job = Assignment { scene: @subject.value, frame: @attempt.frame }
pub live box = @attempt.box
pub live on_easel: Paper? = if @box.bench is :easel(piece) { piece } else { none }
pub live is_exposed = @on_easel is some(piece) and not piece.exposures.is_empty()

// Judging a sheet is slow, so the stars follow these, which a tick of the tray's clock leaves
// alone.
live prints = @box.prints
live results = Scene.all.map(each_scene => @saved.value.results(each_scene))

pub live stars = course.stars_for(@job, @prints)
pub live best_stars = Map.of(@results, earned => (earned.job.scene, earned.best_stars()))

pub live is_out_of_sheets = @box.prints.count(print => print.is_sheet()) == session.sheets_in_a_box
pub live is_finished = @stars > 0 or @is_out_of_sheets

// The place on the line of the print that's on the viewing board.
pub var inspected: Int? = none

pub fn inspect(index: Int?) { @inspected = index }

task clear_board_between_negatives {
  restart on @job

  @inspected = none
}

pub fn choose(chosen: Scene) { @subject.set(chosen) }

// Returns false if this tab had missed another's steps. It then only catches up.
pub fn perform(step: Step) -> Bool {
  (current, seen) = (@subject.value, @attempt)
  counted = latest_clocks()
  is_taken = @saved.change(work => {
    work.follow_clock(current, counted)
    work.perform(current, seen, step)
  })

  // The work now has the tray's time, and a frame that comes round again mustn't find it.
  if is_taken { clocks.remove("{current.name}/") }
  is_taken
}

fn latest_clocks() -> Clocks {
  clocks.read_again()
  clocks.all
}

// Moves the tray's clock on by a second. A tab that had missed another's steps only catches up.
pub fn tick() {
  // Nobody has pressed anything, so nothing may be saved but the clock.
  claim never uses Storage.set except [clocks.set]

  seen = @attempt
  @saved.read_again()
  clocks.read_again()
  if @attempt != seen { return }
  :tray(print) = @box.bench else return
  clocks.set(@saved.value.clock_name(@subject.value), print.bath + 1)
  if @box.bench is :clear { @inspected = @box.prints.size - 1 }
}

pub fn lift() {
  if @box.bench is not :tray(_) { return }
  if perform(:lift) { @inspected = @box.prints.size - 1 }
}

pub fn start_again(abandoned: Scene, seen: Attempt) {
  counted = latest_clocks()
  @saved.change(work => {
    work.follow_clock(abandoned, counted)
    work.start_again(abandoned, seen)
  })
}
