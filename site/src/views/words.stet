// How times and prints are written.
import ../rules/enlarger { Exposure }
import ../rules/paper { Print }

pub fn clock(seconds: Int) -> Text { "{seconds / 60}:{(seconds % 60).zero_pad(2)}" }

expect clock(65) == "1:05"

// Sheets and strips are each numbered from 1.
pub fn print_name(prints: [Print], index: Int) -> Text {
  is_sheet = prints[index].is_sheet()
  number = prints[..index].count(print => print.is_sheet() == is_sheet) + 1
  if is_sheet { "Sheet {number}" } else { "Strip {number}" }
}

pub fn exposure_text(exposure: Exposure) -> Text {
  :card(held) = exposure.tool
  light = "{exposure.seconds} s at f/{exposure.aperture.number}, grade {exposure.filter.grade}"
  if held.reach == 0 { return light }
  kind = if held.is_raised { "raised card" } else { "card" }
  "{light}, {kind} over the {held.side.name} {held.percent()}%"
}
