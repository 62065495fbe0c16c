// What the student is working on.
import ../rules/assignment { Assignment }
import ../scenes/scene { Scene }

pub var job = Assignment { scene: :lighthouse, frame: :first }

pub fn choose(chosen: Scene) { @job.scene = chosen }
