// A plain model of what's wrong with a sheet's shading. It's kept apart from the judging that it
// checks, so that one slip can't change both.
import ./rules/card { Card }
import ./rules/easel { Patch }
import ./rules/enlarger { Exposure, total_light }
import ./sheets { Sheet }

// The column and the row of each twentieth that's "pale", or each that's "dark", a row at a time.
pub fn parts_too(sheet: Sheet, fault: Str) -> List<(Int, Int)> {
  midtone = light_against_target(sheet, sheet.job.spots().midtone.patch)
  if midtone == 0 or is_midtone_under_tool(sheet) { return [] }
  block(0, 20, 0, 20).filter(((column, row)) => {
    middle = Patch { x: column * 45 + 22, y: row * 30 + 15 }
    percent = 100 * light_against_target(sheet, middle) / midtone
    if fault == "pale" { percent < 78 } else { percent > 128 }
  })
}

fn is_midtone_under_tool(sheet: Sheet) -> Bool {
  away = Sheet { ..sheet, exposures: away_from_circles(sheet.exposures) }
  midtone = sheet.job.spots().midtone.patch
  not (8700 <= light_against_target(sheet, midtone) < 11_600)
    and 8700 <= light_against_target(away, midtone) < 11_600
}

fn light_against_target(sheet: Sheet, patch: Patch) -> Int {
  wanted = total_light(sheet.job.target().paper.exposures, patch, :middle)
  10_000 * total_light(sheet.exposures, patch, :middle) / wanted
}

// The twentieths between four notches, a row at a time.
pub fn block(left: Int, right: Int, top: Int, bottom: Int) -> List<(Int, Int)> {
  across = right - left
  List.filled_by(across * (bottom - top), i => (left + i % across, top + i / across))
}

// What a band's label counts: the wand's exposures in full, and the hole's not at all.
pub fn away_from_circles(exposures: [Exposure]) -> List<Exposure> {
  exposures.filter(exposure => exposure.tool is not :hole(_)).map(exposure => {
    Exposure { ..exposure, tool: :card(exposure.tool.as_card() else Card {}) }
  })
}
