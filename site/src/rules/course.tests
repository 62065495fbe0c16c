import ../saves { perform_all }
import ../sheets
import ./enlarger { Exposure }

const job = Assignment { scene: :woods, frame: :first }

fn make(edit work: Course, cut: paper.Cut, exposure: Exposure) {
  perform_all(edit work, :woods, [:take_out(cut), :expose(exposure), :dip, :soak_until(60), :lift])
}

test "each wasted sheet costs a star, and strips neither cost nor earn any" {
  wasted = each(0..=3)
  var work = Course()
  make(edit work, :strip(7), job.base())
  for _ in 0..wasted {
    make(edit work, :sheet, Exposure { ..job.base(), seconds: 1 })
  }

  make(edit work, :sheet, job.base())
  expect work.best_stars(:woods) == 3 - wasted

  saves.start_again(edit work, :woods)
  expect work.best_stars(:woods) == 3 - wasted
}

test "two tabs that give up the same frame get one new box between them" {
  var work = Course()
  seen = work.attempt(:woods)
  work.start_again(:woods, seen)
  perform_all(edit work, :woods, [:take_out(:sheet)])
  work.start_again(:woods, seen)
  expect work.attempt(:woods).frame == :second
  expect work.attempt(:woods).box.sheets_left == 2
}

test "a later frame is judged by its own target, and the best attempt's stars are kept" {
  var work = Course()
  for (frame, wasted, stars) in [
    (Frame.first, 2, 1),
    (:second, 0, 3),
    (:third, 1, 3),
    (:first, 3, 3),
  ] {
    current = Assignment { ..job, frame }
    expect work.attempt(:woods).frame == frame
    for _ in 0..wasted {
      make(edit work, :sheet, Exposure { ..current.base(), seconds: 1 })
    }

    make(edit work, :sheet, current.base())
    expect work.best_stars(:woods) == stars
    saves.start_again(edit work, :woods)
  }
}

test "a step that was meant for the last frame is refused, though both boxes are full" {
  var work = Course()
  seen = work.attempt(:woods)
  work.start_again(:woods, seen)
  expect not work.perform(:woods, seen, :take_out(:sheet))
}

test "paper can be lifted out just after another window has moved its clock on" {
  var work = Course()
  perform_all(edit work, :woods, saves.soaked(:sheet, 60))
  seen = work.attempt(:woods)
  perform_all(edit work, :woods, [:soak_until(61)])
  expect work.perform(:woods, seen, :lift)
  expect work.attempt(:woods).box.prints.map(print => print.bath) == [61]
}

test "a print on the line is judged afresh, and stars from an earlier attempt stay" {
  seam = sheets.lighthouse_with_a_seam()
  var work = Course()
  perform_all(edit work, :lighthouse, seam.steps())
  expect work.best_stars(:lighthouse) == 0

  perform_all(edit work, :lighthouse, saves.hung(:sheet))
  for _ in Frame.all { saves.start_again(edit work, :lighthouse) }
  perform_all(edit work, :lighthouse, seam.steps())
  expect work.best_stars(:lighthouse) == 2
}

test "a frame that comes round again still earns stars" {
  var work = Course()
  for _ in Frame.all { saves.start_again(edit work, :woods) }
  make(edit work, :sheet, job.base())
  expect work.best_stars(:woods) == 3
}
