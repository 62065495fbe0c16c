// Shaded sheets of frame 1, and a plain model of what's wrong with them, for the debrief's tests.
import ./rules/assignment { Assignment }
import ./rules/card { Card, Patch }
import ./rules/critique { Critique }
import ./rules/emulsion { BathTime }
import ./rules/enlarger { Exposure, Filter, Seconds, total_light }
import ./rules/paper { Cut, Paper, Print }
import ./rules/session { Step }
import ./rules/tool { Center, Circle, Radius, Tool }
import ./scenes/scene { Scene }

pub data Sheet { job: Assignment, exposures: List<Exposure>, bath: BathTime = 60 }

pub fn Sheet.new(subject: Scene, exposures: [Exposure]) -> Sheet {
  Sheet { job: Assignment { scene: subject, frame: :first }, exposures }
}

pub fn Sheet.print(self) -> Print {
  Print { paper: Paper { cut: :sheet, exposures: @exposures }, bath: @bath }
}

pub fn Sheet.judged(self) -> Critique { critique.judge(@job, @print()) }

// The steps that take it from the box to the line.
pub fn Sheet.steps(self, cut: Cut = :sheet) -> List<Step> {
  [Step.take_out(cut)]
    + @exposures.map(exposure => Step.expose(exposure))
    + [Step.dip, :soak_until(@bath), :lift]
}

// The column and the row of each twentieth that's "pale", or each that's "dark", a row at a time.
pub fn Sheet.parts_too(self, fault: Str) -> List<(Int, Int)> {
  midtone = @light_against_target(@job.spots().midtone.patch)
  if midtone == 0 or @is_midtone_under_tool() { return [] }
  block(0, 20, 0, 20).filter(((column, row)) => {
    middle = Patch { x: column * 45 + 22, y: row * 30 + 15 }
    percent = 100 * @light_against_target(middle) / midtone
    if fault == "pale" { percent < 78 } else { percent > 128 }
  })
}

fn Sheet.is_midtone_under_tool(self) -> Bool {
  away = Sheet { ..self, exposures: away_from_circles(@exposures) }
  midtone = @job.spots().midtone.patch
  not (8700 <= @light_against_target(midtone) < 11_600)
    and 8700 <= away.light_against_target(midtone) < 11_600
}

fn Sheet.light_against_target(self, patch: Patch) -> Int {
  wanted = total_light(@job.target().paper.exposures, patch, :middle)
  10_000 * total_light(@exposures, patch, :middle) / wanted
}

// The twentieths between four notches, a row at a time.
pub fn block(left: Int, right: Int, top: Int, bottom: Int) -> List<(Int, Int)> {
  across = right - left
  List.filled_by(across * (bottom - top), i => (left + i % across, top + i / across))
}

// Each card is held for the whole of the time that the target's midtone had.
pub fn shaded(subject: Scene, cards: [Card]) -> Sheet {
  base = Assignment { scene: subject, frame: :first }.base()
  Sheet(subject, cards.map(held => Exposure { ..base, tool: :card(held) }))
}

const lake_base = Exposure { aperture: :f8, filter: :grade_3, seconds: 10 }

pub fn straight_lake() -> Sheet { Sheet(:lake, [lake_base]) }

// The sky is burned in, with the raised card over the bottom `percent`.
pub fn burned_lake(percent: Int, seconds: Seconds = 10) -> Sheet {
  held = Card { side: :bottom, reach: percent / 5, is_raised: true }
  Sheet(:lake, [lake_base, Exposure { ..lake_base, seconds, tool: :card(held) }])
}

// The burn has the card where the target had it.
pub fn timed_lake(
  seconds: Seconds,
  burn: Seconds,
  filter: Filter = :grade_3,
  burn_filter: Filter = :grade_3,
) -> Sheet {
  held = Card { side: :bottom, reach: 12, is_raised: true }
  Sheet(:lake, [
    Exposure { ..lake_base, seconds, filter },
    Exposure { ..lake_base, seconds: burn, filter: burn_filter, tool: :card(held) },
  ])
}

pub fn pears_with_a_dark_middle() -> Sheet {
  shaded(:pears, [Card { side: :left, reach: 8 }, Card { side: :right, reach: 8 }])
}

pub fn lighthouse_with_dark_ends() -> Sheet {
  shaded(:lighthouse, [Card {}, Card { side: :top, reach: 17 }, Card { side: :bottom, reach: 17 }])
}

// The water has a second too long, and the sky is burned in for `seconds` with the card too high.
pub fn heavy_lake(seconds: Seconds) -> Sheet {
  held = Card { side: :bottom, reach: 14, is_raised: true }
  Sheet(:lake, [
    Exposure { ..lake_base, seconds: 11 },
    Exposure { ..lake_base, seconds, tool: :card(held) },
  ])
}

// The three spots are all in the right half, which has only two seconds too long.
pub fn lighthouse_with_a_seam() -> Sheet {
  whole = Exposure { aperture: :f8, filter: :grade_2, seconds: 16 }
  Sheet(:lighthouse, [
    whole,
    Exposure { ..whole, seconds: 4, tool: :card(Card { side: :right, reach: 10 }) },
  ])
}

pub fn lake_with_a_seam() -> Sheet {
  Sheet(:lake, [
    Exposure { ..lake_base, seconds: 11 },
    Exposure { ..lake_base, seconds: 9, tool: :card(Card { side: :bottom, reach: 11 }) },
  ])
}

// The recipe and a ninth more, and then a quarter more past the card. Neither is beyond its limit.
pub fn slightly_heavy(subject: Scene, held: Card) -> Sheet {
  job = Assignment { scene: subject, frame: :first }
  due = total_light(job.target().paper.exposures, job.spots().midtone.patch, :middle) / (100 * 180)
  extra = Exposure { ..job.base(), aperture: :f16, seconds: due / 9 }
  Sheet(
    subject,
    job.target().paper.exposures
      + [extra, Exposure { ..extra, seconds: due / 4, tool: :card(held) }],
  )
}

// Its place is in percent.
pub fn circle(radius: Radius, across: Int, down: Int) -> Circle {
  Circle { center: Center { across: across / 5, down: down / 5 }, radius }
}

// What a band's label counts: the wand's exposures in full, and the hole's not at all.
pub fn away_from_circles(exposures: [Exposure]) -> List<Exposure> {
  exposures.filter(exposure => exposure.tool is not :hole(_)).map(exposure => {
    Exposure { ..exposure, tool: :card(exposure.tool.as_card() else Card {}) }
  })
}

pub const owl_base = Exposure { aperture: :f8, filter: :grade_1, seconds: 8 }
const owl_wand = circle(:medium, 30, 55)
const owl_hole = circle(:small, 75, 30)

// The owl's recipe, with the tools wherever these have them.
pub fn owl_with(wand: Circle = owl_wand, hole: Circle = owl_hole) -> Sheet {
  Sheet(:owl, [
    owl_base,
    Exposure { ..owl_base, tool: :wand(wand) },
    Exposure { ..owl_base, seconds: 16, tool: :hole(hole) },
  ])
}

// The tools have the target's places and sizes. One whose time is 0 isn't used.
pub fn timed_owl(unshaded: Int, wand: Int, hole: Int) -> Sheet {
  timed: List<(Int, Tool)> = [
    (unshaded, :card(Card {})),
    (wand, :wand(owl_wand)),
    (hole, :hole(owl_hole)),
  ]

  Sheet(:owl, timed.filter_map(((time, held)) => Exposure {
    ..owl_base,
    seconds: try Seconds.of(time),
    tool: held,
  }))
}
