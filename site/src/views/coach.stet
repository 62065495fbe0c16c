// A line above the bench that says what to do next.
import ../rules/paper_box { PaperBox }

pub fn next_step(box: PaperBox, is_matched: Bool) -> Text {
  match box.bench {
    :clear if is_matched =>
      "You've matched this target. Try another negative, or experiment with any paper that's left."
    :clear => at_the_box(box.sheets_left, box.strips_left, box.prints.size)
    :easel(piece) => at_the_easel(piece.cut is :sheet, piece.exposures.size)
    :tray(_) => "Watch the picture come up. The safelight makes it look darker than it is, so go by the clock, and lift it out between 1:00 and 2:00."
  }
}

table at_the_box(sheets_left: Int, strips_left: Int, developed: Int) -> Str {
  _ | _ | 0 => "Your negative is in the enlarger. You have three sheets on which to match the target print, so take a test strip first."
  0 | _ | _ => "There are no sheets left. Look at one on the line to see the target's recipe, or start again."
  _ | 0 | _ => "There are no strips left. Set the enlarger by what they told you, and take a sheet."
  _ | _ | _ => "Take a sheet if you know what it needs, or a strip to make sure."
}

table at_the_easel(is_sheet: Bool, exposures: Int) -> Str {
  false | 0     => "The paper can't see this red light, so take your time. Begin by exposing the whole strip."
  false | 1..=4 => "Nothing shows yet. Drag the card over a little more of the strip, and expose again. The light adds up wherever the card isn't."
  false | _     => "That's plenty to compare. Develop the strip to see what you've got."
  true  | 0     => "This sheet counts. Check the time, the lens and the filter, and then expose it."
  true  | _     => "Nothing shows yet. Develop it now, or shade part of it and give the rest more light."
}
