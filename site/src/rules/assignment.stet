// What the student is asked to print from each scene, and how its target was made.
import ../scenes/scene { Scene }
import ./card { Card }
import ./easel { Column, Patch, Row }
import ./emulsion { fully_developed }
import ./enlarger { Aperture, Exposure, Filter, Layer, Seconds, exact_light }
import ./paper { Paper, Print }
import ./paper_box { PaperBox }
import ./parts { Part, Twentieth }
import ./tool { Center, Circle, Radius }

// Each scene was shot three times, and each frame is denser or thinner than the others. So a
// student who starts again can't just copy the time that worked before.
pub table Frame | number: Int {
  first         | 1
  second        | 2
  third         | 3
}

pub fn Frame.next(self) -> Frame {
  claim result.number == if @number == 3 { 1 } else { @number + 1 }

  Frame.all[@number % Frame.all.size]
}

pub data Assignment { scene: Scene, frame: Frame }

// The times are for the three frames.
table settings(scene: Scene) -> (Aperture, Filter, [Seconds; 3]) {
  :lighthouse => (:f8, :grade_2, [14, 22, 9])
  :woods      => (:f11, :grade_4, [12, 18, 8])
  :pears      => (:f5_6, :grade_0, [18, 11, 26])
  :lake       => (:f8, :grade_3, [10, 21, 15])
  :owl        => (:f8, :grade_1, [8, 12, 5])
}

// The exposure that the whole of the target had.
pub fn Assignment.base(self) -> Exposure {
  (aperture, filter, times) = settings(@scene)
  Exposure { aperture, filter, seconds: times[Int(@frame)] }
}

// What the round tools are for in Owl and moon, and where its target had them.
pub table Subject | across: Twentieth | down: Twentieth | radius: Radius {
  owl             | 6                 | 11              | :medium
  moon            | 15                | 6               | :small
}

fn Subject.circle(self) -> Circle {
  Circle { center: Center { across: @across, down: @down }, radius: @radius }
}

// It's read in the part whose top left corner is its tool's center.
pub fn Subject.part(self) -> Part { Part { column: @across, row: @down } }

pub fn Assignment.target(self) -> Print {
  var exposures: List<Exposure> = [@base()]
  if @scene == :lake {
    exposures.push(Exposure {
      ..@base(),
      tool: :card(Card { side: :bottom, reach: 12, is_raised: true }),
    })
  }

  if @scene == :owl {
    exposures.push(Exposure { ..@base(), tool: :wand(Subject.owl.circle()) })
    exposures.push(Exposure {
      ..@base(),
      seconds: 2 * @base().seconds,
      tool: :hole(Subject.moon.circle()),
    })
  }

  Print { paper: Paper { cut: :sheet, exposures }, bath: fully_developed }
}

// A place where the debrief compares a print with its target. A part's middle has no subject.
pub data Spot { subject: Text?, patch: Patch }
pub data Spots { highlight: Spot, midtone: Spot, shadow: Spot }

fn spot(subject: Str, x: Column, y: Row) -> Spot { Spot { subject, patch: Patch { x, y } } }

pub fn Assignment.spots(self) -> Spots {
  (highlight, midtone, shadow) = match @scene {
    :lighthouse => (spot("Tower", 593, 208), spot("Sky", 474, 188), spot("Rocks", 716, 556))
    :woods => (spot("Mist", 462, 290), spot("Far ground", 202, 412), spot("Near trunk", 92, 356))
    :pears =>
      (spot("Pale pear", 215, 387), spot("Sunlit wall", 764, 56), spot("Dark wall", 272, 90))
    :lake => (spot("Cloud", 293, 71), spot("Water", 842, 508), spot("Pines", 49, 418))
    :owl => (spot("Moon", 706, 214), spot("Sky", 470, 180), spot("Trunk", 44, 380))
  }

  Spots { highlight, midtone, shadow }
}

// A student who follows the target's recipe, with one sheet from a new box, gets that very print.
fn Assignment.follow_recipe(self) -> PaperBox {
  claim result.prints == [@target()]

  var box = PaperBox()
  box.perform(:take_out(:sheet))
  for exposure in @target().paper.exposures { box.perform(:expose(exposure)) }
  box.perform(:dip)
  box.perform(:soak_until(@target().bath))
  box.perform(:lift)
  box
}

// The debrief measures light against the target's, so no patch of a target may go without.
pub proof fn the_target_is_lit_all_over(assignment: Assignment, patch: Patch) {
  claim every layer: Layer {
    exact_light(assignment.target().paper.exposures, patch, layer) > 0
  }
}
