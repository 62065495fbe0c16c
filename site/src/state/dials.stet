// How the enlarger and the card are set, and whether the lamp is on.
import json { Json }
import storage
import ../rules/card { Card }
import ../rules/enlarger { Aperture, Exposure, Filter, Seconds }
import ./darkroom

pub data Dials { aperture: Aperture, filter: Filter, seconds: Seconds, card: Card = Card {} }
pub Dials is Json

fn Dials.exposure(self) -> Exposure {
  Exposure { aperture: @aperture, filter: @filter, seconds: @seconds, tool: :card(@card) }
}

live saved =
  storage.slot("dials", Dials { aperture: :f8, filter: :grade_2, seconds: 4 }, area: :session)

pub live setting = @saved.value

// The seconds left on the timer, while the lamp is on.
pub var countdown: Int? = none

pub live is_lit = @countdown is not none
pub live can_expose = darkroom.on_easel is not none and not @is_lit
pub live can_develop = darkroom.is_exposed and not @is_lit

// Nothing moves while the lamp is on, so what the easel shows is what the paper gets.
pub fn set(next: Dials) {
  if not @is_lit and next != @setting { @saved.set(next) }
}

pub fn set_card(next: Card) { set(Dials { ..@setting, card: next }) }

pub fn slide_card(reach: Int) {
  set_card(Card { ..@setting.card, reach: reach.clamp(0, card.notches) })
}

pub fn set_time(seconds: Int) {
  set(Dials { ..@setting, seconds: seconds.clamp(1, enlarger.longest_time) })
}

// The paper gets all of its light at once, so an interruption can't leave half an exposure. The
// timer then runs down much faster than a real one would, though it always outlasts a double click.
pub action expose() {
  skip if running

  if not @can_expose { return }
  exposure = @setting.exposure()
  if not darkroom.perform(:expose(exposure)) { return }
  duration = Duration.from_ms((exposure.seconds * 200).clamp(600, 2000))
  for remaining in reverse 1..=exposure.seconds {
    @countdown = remaining
    await sleep(duration / exposure.seconds)
  }

  @countdown = none
}

task switch_off_between_negatives {
  restart on darkroom.job

  expose.stop()
  @countdown = none
}

// The card is put away too, or it would shade the next piece by accident.
pub fn develop() {
  if @can_develop and darkroom.perform(:dip) { set_card(Card {}) }
}
