// One box of paper, and the way that each piece takes from the box to the drying line.
import json { Json }
import ./emulsion { BathTime }
import ./enlarger { Exposure }
import ./paper { Cut, Paper, Print, StripPlace }
import ./reprint { Adjustment }

pub const sheets_in_a_box = 3
pub const strips_in_a_box = 4

// Only one piece is worked on at a time.
pub type Bench = clear | easel(Paper) | tray(Print)

pub fn Bench.paper(self) -> Paper? {
  match self {
    :clear => none
    :easel(piece) => piece
    :tray(print) => print.paper
  }
}

fn Bench.cut(self) -> Cut? { @paper()?.cut }

pub type PaperBox {
  pub readonly sheets_left: Size,
  pub readonly strips_left: Size,
  pub readonly bench: Bench,
  pub readonly prints: List<Print>,
  // Whether the student has stopped the tray's clock.
  pub readonly is_paused: Bool = false,
}
  // Every piece of the allowance is in the box, on the bench or on the line.
  claim @sheets_left + Int(@bench.cut() is some(:sheet)) + @prints.count(print => print.is_sheet())
    == sheets_in_a_box
  claim @strips_left
      + Int(@bench.cut() is some(:strip(_)))
      + @prints.count(print => not print.is_sheet())
    == strips_in_a_box

pub PaperBox is Json

pub fn PaperBox.new() -> PaperBox {
  PaperBox { sheets_left: sheets_in_a_box, strips_left: strips_in_a_box, bench: :clear, prints: [] }
}

pub type Step =
  | take_out(Cut)
  | move_strip(StripPlace)
  | put_back
  | expose(Exposure)
  | dip
  | soak_until(BathTime)
  | pause
  | resume
  | lift
  // The number is the print's place on the line.
  | print_again(Int, Adjustment)

pub fn PaperBox.can_take_out(self, cut: Cut) -> Bool {
  // The whole allowance can be used.
  spec sheets = @prints.count(print => print.is_sheet())
  claim if cut is :sheet { result == (@bench is :clear and sheets < 3) }
  claim if cut is :strip(_) { result == (@bench is :clear and @prints.size - sheets < 4) }

  @bench is :clear and (if cut is :sheet { @sheets_left } else { @strips_left }) > 0
}

pub type Obstacle = no_sheets | exposed_paper | paper_in_tray

// What keeps a sheet from being printed again just now, if anything does.
pub fn PaperBox.obstacle_to_reprinting(self) -> Obstacle? {
  // The whole allowance can be used this way too, so long as no work is in the way.
  spec is_free = @bench is :clear or (@bench is :easel(lying) and lying.exposures.is_empty())
  claim (result is none) == (is_free and @prints.count(print => print.is_sheet()) < 3)

  match @bench {
    :easel(piece) if piece == Paper { cut: :sheet } => none
    _ if @sheets_left == 0 => :no_sheets
    :easel(piece) if not piece.exposures.is_empty() => :exposed_paper
    :tray(_) => :paper_in_tray
    else => none
  }
}

fn PaperBox.can_print_again(self, index: Int) -> Bool {
  0 <= index < @prints.size and @prints[index].is_sheet() and @obstacle_to_reprinting() is none
}

// A step that can't be taken now does nothing, since it may come from a second click or another
// tab.
pub fn PaperBox.perform(edit self, step: Step) {
  // Paper comes out of the box blank.
  claim if step is :take_out(cut) and old @can_take_out(cut) { @bench == :easel(Paper { cut }) }

  // Once paper has seen light or developer, it never goes back in the box.
  claim if @sheets_left > old @sheets_left or @strips_left > old @strips_left {
    old @bench is :easel(piece) and piece.exposures.is_empty()
  }

  // An exposure is added to those that the paper has had.
  claim if step is :expose(exposure) and old @bench is :easel(before) {
    @bench is :easel(after)
      and after.cut == before.cut
      and after.exposures == before.exposures + [exposure]
  }

  // Paper goes into the tray just as it lay on the easel, and its time there starts at 0.
  claim if step is :dip and old @bench is :easel(piece) {
    @bench == :tray(Print { paper: piece, bath: 0 })
  }

  // It stays there until it's lifted. Only its time changes, by soaking, and never backward or
  // during a pause.
  claim if step is not :lift and old @bench is :tray(before) {
    bath = if step is :soak_until(seconds) and seconds > before.bath and not old @is_paused {
      seconds
    } else {
      before.bath
    }

    @bench == :tray(Print { paper: before.paper, bath })
  }

  // A pause lasts until the student resumes or lifts the paper out.
  claim @is_paused
    == if old @bench is :tray(_) and step is :pause | :resume | :lift {
      step is :pause
    } else {
      old @is_paused
    }

  // Printing again lays a sheet on the easel that has had the old one's exposures, adjusted, and no
  // others. If it can't, not even a blank piece is moved.
  spec is_reprint = step is :print_again(place, _) and old @can_print_again(place)
  claim if step is :print_again(index, adjustment) {
    if is_reprint {
      @bench is :easel(after)
        and after.cut is :sheet
        and after.exposures == adjustment.applied_to(old @prints[index].paper.exposures)
    } else {
      identical(self, old self)
    }
  }

  // No other step gives blank paper light or developer. Only exposing and dipping do anything to
  // exposed paper, so it's never moved, wiped or lost.
  claim if step is not :expose(_) | :dip and old @bench is :easel(before) {
    if before.exposures.is_empty() {
      is_reprint or @bench is :clear or (@bench is :easel(after) and after.exposures.is_empty())
    } else {
      identical(self, old self)
    }
  }

  // Nothing happens on a clear bench until paper is taken out.
  spec takes_paper = is_reprint or (step is :take_out(wanted) and old @can_take_out(wanted))
  claim if old @bench is :clear and not takes_paper { identical(self, old self) }

  // The only way onto the line is through the tray, and what hangs there never changes.
  claim if step is :lift and old @bench is :tray(print) {
    @prints == old @prints + [print]
  } else {
    @prints == old @prints
  }

  match step {
    :take_out(cut) => @take_out(cut)
    :move_strip(place) => @move_strip(place)
    :put_back => @put_back()
    :expose(exposure) => if edit @bench is :easel(piece) { piece.exposures.push(exposure) }
    :dip => if @bench is :easel(piece) { @bench = :tray(Print { paper: piece, bath: 0 }) }
    :soak_until(seconds) => @soak_until(seconds)
    :pause | :resume => if @bench is :tray(_) { @is_paused = step is :pause }
    :lift => @lift()
    :print_again(index, adjustment) => @print_again(index, adjustment)
  }
}

fn PaperBox.take_out(edit self, cut: Cut) {
  if not @can_take_out(cut) { return }
  if cut is :sheet { @sheets_left -= 1 } else { @strips_left -= 1 }
  @bench = :easel(Paper { cut })
}

// An exposed strip has to stay where it is, or its exposures wouldn't line up.
fn PaperBox.move_strip(edit self, place: StripPlace) {
  if @bench is :easel(piece) and piece.cut is :strip(_) and piece.exposures.is_empty() {
    @bench = :easel(Paper { cut: :strip(place) })
  }
}

fn PaperBox.put_back(edit self) {
  :easel(piece) = @bench else return
  if not piece.exposures.is_empty() { return }
  if piece.cut is :sheet { @sheets_left += 1 } else { @strips_left += 1 }
  @bench = :clear
}

fn PaperBox.soak_until(edit self, seconds: BathTime) {
  if @is_paused { return }
  if edit @bench is :tray(print) { print.bath = max(print.bath, seconds) }
}

fn PaperBox.lift(edit self) {
  :tray(print) = @bench else return
  @prints.push(print)
  @bench = :clear
  @is_paused = false
}

fn PaperBox.print_again(edit self, index: Int, adjustment: Adjustment) {
  if not @can_print_again(index) { return }
  exposures = adjustment.applied_to(@prints[index].paper.exposures)
  @put_back()
  @sheets_left -= 1
  @bench = :easel(Paper { cut: :sheet, exposures })
}
