// How times and prints are written.
import ../rules/easel { percent_at }
import ../rules/enlarger { Exposure }
import ../rules/paper { Print }
import ../rules/tool { Center }

pub fn clock(seconds: Int) -> Text { "{seconds / 60}:{(seconds % 60).zero_pad(2)}" }

expect clock(65) == "1:05"

// Sheets and strips are each numbered from 1.
pub fn print_name(prints: [Print], index: Int) -> Text {
  is_sheet = prints[index].is_sheet()
  number = prints[..index].count(print => print.is_sheet() == is_sheet) + 1
  if is_sheet { "Sheet {number}" } else { "Strip {number}" }
}

pub fn exposure_text(exposure: Exposure) -> Text {
  light = "{exposure.seconds} s at f/{exposure.aperture.number}, grade {exposure.filter.grade}"
  match exposure.tool {
    :card(held) if held.reach == 0 => light
    :card(held) => {
      kind = if held.is_raised { "raised card" } else { "card" }
      "{light}, {kind} over the {held.side.name} {held.percent()}%"
    }
    :wand(disk) => "{light}, {disk.radius.name} wand at {place_text(disk.center)}"
    :hole(disk) => "{light}, {disk.radius.name} hole at {place_text(disk.center)}"
  }
}

pub fn place_text(center: Center) -> Text {
  "{percent_at(center.across)}% across and {percent_at(center.down)}% down"
}

expect exposure_text(Exposure {
  aperture: :f8,
  filter: :grade_1,
  seconds: 8,
  tool: :wand(tool.Circle { center: Center { across: 6, down: 11 }, radius: :medium }),
}) == "8 s at f/8, grade 1, medium wand at 30% across and 55% down"
