// The film, which is dense where its scene was bright.
import ../scenes/brush { noise, ramp }
import ../scenes/owl
import ../scenes/scene { Scene }
import ./assignment { Assignment }
import ./easel { Patch, height, width }
import ./emulsion { Clearness }

// How many stops lie between the scene's black and its white. A flat negative has few.
table stops_of_range(scene: Scene) -> F64 {
  :lighthouse => 4.1
  :woods      => 2.6
  :pears      => 5.8
  :lake       => 3.4
  :owl        => 5.0
}

// The lake's sky was too bright for the film, so it's a stop denser than it should be. Most of the
// owl's negative takes the wand's time on top of the base exposure, which is a stop more too.
fn glare(scene: Scene, x: F64, y: F64) -> F64 {
  match scene {
    :lake => ramp(350.0, 160.0, y)
    :owl => 1.0 + owl.glare(x, y)
    else => 0.0
  }
}

pub fn clearness_at(assignment: Assignment, patch: Patch) -> Clearness {
  (scene, x, y) = (assignment.scene, F64(patch.x), F64(patch.y))
  grain = noise(x / 2.3, y / 2.3) * 0.025
  stops = (0.5 - scene.lightness(x, y) + grain) * stops_of_range(scene) - glare(scene, x, y)
  middle = emulsion.clearness_for_middle_gray(assignment.base())
  u16((F64(middle) * stops.exp2()).to_int_clamped(1, 65535))
}

// Every patch, a row at a time.
export fn draw(assignment: Assignment) -> List<Clearness> {
  List.filled_by(width * height, i => clearness_at(assignment, Patch {
    x: i % width,
    y: i / width,
  }))
}
