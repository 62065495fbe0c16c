// The negative that's in the enlarger. Drawing one takes a moment, so a worker does it.
import worker
import ../rules/assignment { Assignment }
import ../rules/emulsion { Clearness }
import ../rules/negative
import ./darkroom

var loaded: Assignment? = none
pub var film: List<Clearness> = []

pub live is_ready = @loaded == some(darkroom.job)

task load {
  restart on darkroom.job

  job = darkroom.job
  drawn = await worker.run(() => negative.draw(job))
  @film = drawn else negative.draw(job)
  @loaded = job
}
