// Shaded sheets of frame 1, which the tests of the debrief share.
import ./rules/assignment { Assignment }
import ./rules/card { Card, Notch }
import ./rules/enlarger { Exposure, Seconds }
import ./rules/paper { Paper, Print }
import ./scenes/scene { Scene }

pub data Sheet { job: Assignment, exposures: List<Exposure> }

pub fn Sheet.new(subject: Scene, exposures: [Exposure]) -> Sheet {
  Sheet { job: Assignment { scene: subject, frame: :first }, exposures }
}

pub fn Sheet.print(self) -> Print {
  Print { paper: Paper { cut: :sheet, exposures: @exposures }, bath: 60 }
}

const lake_base = Exposure { aperture: :f8, filter: :grade_3, seconds: 10 }

pub fn straight_lake() -> Sheet { Sheet(:lake, [lake_base]) }

// The sky is burned in, with the raised card over the bottom `percent`.
pub fn burned_lake(percent: Int, seconds: Seconds = 10) -> Sheet {
  held = Card { side: :bottom, reach: percent / 5, is_raised: true }
  Sheet(:lake, [lake_base, Exposure { ..lake_base, seconds, card: held }])
}

pub fn pears_with_a_dark_middle() -> Sheet {
  base = Exposure { aperture: :f5_6, filter: :grade_0, seconds: 18 }
  cards = [Card { side: :left, reach: 8 }, Card { side: :right, reach: 8 }]
  Sheet(:pears, cards.map(held => Exposure { ..base, card: held }))
}

pub fn lighthouse_with_dark_ends() -> Sheet {
  base = Exposure { aperture: :f8, filter: :grade_2, seconds: 14 }
  cards = [Card {}, Card { side: :top, reach: 17 }, Card { side: :bottom, reach: 17 }]
  Sheet(:lighthouse, cards.map(held => Exposure { ..base, card: held }))
}
