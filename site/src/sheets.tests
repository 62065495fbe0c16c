// Exposures and sheets that the tests use as examples. They're all for frame 1.
import ./rules/assignment { Assignment }
import ./rules/card { Card }
import ./rules/critique { Critique }
import ./rules/emulsion { BathTime }
import ./rules/enlarger { Exposure, Filter, Seconds, total_light }
import ./rules/paper { Cut, Paper, Print }
import ./rules/paper_box { Step }
import ./rules/tool { Center, Circle, Radius, Tool }
import ./scenes/scene { Scene }

// The unshaded exposure in each of these targets.
pub const lighthouse_base = Exposure { aperture: :f8, filter: :grade_2, seconds: 14 }
const lake_base = Exposure { aperture: :f8, filter: :grade_3, seconds: 10 }
pub const owl_base = Exposure { aperture: :f8, filter: :grade_1, seconds: 8 }

// What the enlarger is set to at first.
pub const flash = Exposure { aperture: :f8, filter: :grade_2, seconds: 4 }

pub fn print_of(exposures: [Exposure], bath: BathTime = 60) -> Print {
  Print { paper: Paper { cut: :sheet, exposures }, bath }
}

pub data Sheet { job: Assignment, exposures: List<Exposure>, bath: BathTime = 60 }

pub fn Sheet.new(subject: Scene, exposures: [Exposure]) -> Sheet {
  Sheet { job: Assignment { scene: subject, frame: :first }, exposures }
}

pub fn Sheet.print(self) -> Print { print_of(@exposures, bath: @bath) }

pub fn Sheet.judged(self) -> Critique { critique.judge(@job, @print()) }

// The steps that take it from the box to the line.
pub fn Sheet.steps(self, cut: Cut = :sheet) -> List<Step> {
  [Step.take_out(cut)]
    + @exposures.map(exposure => Step.expose(exposure))
    + [Step.dip, :soak_until(@bath), :lift]
}

// Each card is held for the whole of the time that the target's midtone had.
pub fn shaded(subject: Scene, cards: [Card]) -> Sheet {
  base = Assignment { scene: subject, frame: :first }.base()
  Sheet(subject, cards.map(held => Exposure { ..base, tool: :card(held) }))
}

pub fn straight_lighthouse(seconds: Seconds) -> Sheet {
  Sheet(:lighthouse, [Exposure { ..lighthouse_base, seconds }])
}

pub fn straight_lake() -> Sheet { Sheet(:lake, [lake_base]) }

// The whole sheet has `base` seconds, and then the sky has `burn` more, with the raised card over
// the bottom `percent`. The target has the card at 60%, and the rest as they are here.
pub fn burned_lake(
  percent: Int,
  base: Seconds = 10,
  burn: Seconds = 10,
  filter: Filter = :grade_3,
  burn_filter: Filter = :grade_3,
) -> Sheet {
  held = Card { side: :bottom, reach: percent / 5, is_raised: true }
  Sheet(:lake, [
    Exposure { ..lake_base, seconds: base, filter },
    Exposure { ..lake_base, seconds: burn, filter: burn_filter, tool: :card(held) },
  ])
}

pub fn pears_with_a_dark_middle() -> Sheet {
  shaded(:pears, [Card { side: :left, reach: 8 }, Card { side: :right, reach: 8 }])
}

pub fn lighthouse_with_dark_ends() -> Sheet {
  shaded(:lighthouse, [Card {}, Card { side: :top, reach: 17 }, Card { side: :bottom, reach: 17 }])
}

// The three spots are all in the right half, which has only two seconds too long.
pub fn lighthouse_with_a_seam() -> Sheet {
  whole = Exposure { ..lighthouse_base, seconds: 16 }
  Sheet(:lighthouse, [
    whole,
    Exposure { ..whole, seconds: 4, tool: :card(Card { side: :right, reach: 10 }) },
  ])
}

pub fn lake_with_a_seam() -> Sheet {
  Sheet(:lake, [
    Exposure { ..lake_base, seconds: 11 },
    Exposure { ..lake_base, seconds: 9, tool: :card(Card { side: :bottom, reach: 11 }) },
  ])
}

// The recipe and a ninth more, and then a quarter more past the card. Neither is beyond its limit.
pub fn slightly_heavy(subject: Scene, held: Card) -> Sheet {
  job = Assignment { scene: subject, frame: :first }
  due = total_light(job.target().paper.exposures, job.spots().midtone.patch, :middle) / (100 * 180)
  extra = Exposure { ..job.base(), aperture: :f16, seconds: due / 9 }
  Sheet(
    subject,
    job.target().paper.exposures
      + [extra, Exposure { ..extra, seconds: due / 4, tool: :card(held) }],
  )
}

// Its place is in percent.
pub fn circle(radius: Radius, across: Int, down: Int) -> Circle {
  Circle { center: Center { across: across / 5, down: down / 5 }, radius }
}

const owl_wand = circle(:medium, 30, 55)
const owl_hole = circle(:small, 75, 30)

// The owl's recipe, with the tools wherever these have them.
pub fn owl_with(wand: Circle = owl_wand, hole: Circle = owl_hole) -> Sheet {
  Sheet(:owl, [
    owl_base,
    Exposure { ..owl_base, tool: :wand(wand) },
    Exposure { ..owl_base, seconds: 16, tool: :hole(hole) },
  ])
}

// The tools have the target's places and sizes. One whose time is 0 isn't used.
pub fn timed_owl(unshaded: Int, wand: Int, hole: Int) -> Sheet {
  timed: List<(Int, Tool)> = [
    (unshaded, :card(Card {})),
    (wand, :wand(owl_wand)),
    (hole, :hole(owl_hole)),
  ]

  Sheet(:owl, timed.filter_map(((time, held)) => Exposure {
    ..owl_base,
    seconds: try Seconds.of(time),
    tool: held,
  }))
}
