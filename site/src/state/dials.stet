// How the enlarger and the tools are set, and whether the lamp is on.
import json { Json }
import storage
import ../rules/card { Card }
import ../rules/easel { notches }
import ../rules/enlarger { Aperture, Exposure, Filter, Seconds }
import ../rules/tool { Center, Circle, Tool }
import ./darkroom

pub table Choice | label: Str {
  card           | "Card"
  wand           | "Wand"
  hole           | "Hole"
}

const first_circle = Circle { center: Center { across: 10, down: 10 }, radius: :medium }

// Each tool stays as it was left while another is chosen.
pub data Dials {
  aperture: Aperture,
  filter: Filter,
  seconds: Seconds,
  chosen: Choice = :card,
  card: Card = Card {},
  wand: Circle = first_circle,
  hole: Circle = first_circle,
}

pub Dials is Json

pub fn Dials.tool(self) -> Tool {
  match @chosen {
    :card => :card(@card)
    :wand => :wand(@wand)
    :hole => :hole(@hole)
  }
}

fn Dials.exposure(self) -> Exposure {
  Exposure { aperture: @aperture, filter: @filter, seconds: @seconds, tool: @tool() }
}

live saved =
  storage.slot("dials", Dials { aperture: :f8, filter: :grade_2, seconds: 4 }, area: :session)

pub live setting = @saved.value

// The seconds left on the timer, while the lamp is on.
pub var countdown: Int? = none

pub live is_lit = @countdown is not none
pub live can_expose = darkroom.on_easel is not none and not @is_lit
live can_develop = darkroom.is_exposed and not @is_lit

// Nothing moves while the lamp is on, so what the easel shows is what the paper gets.
pub fn set(next: Dials) {
  if not @is_lit and next != @setting { @saved.set(next) }
}

// Only the chosen tool moves, since the others are out of sight.
pub fn set_card(next: Card) {
  if @setting.chosen == :card { set(Dials { ..@setting, card: next }) }
}

pub fn set_circle(next: Circle) {
  if @setting.chosen == :wand { set(Dials { ..@setting, wand: next }) }
  if @setting.chosen == :hole { set(Dials { ..@setting, hole: next }) }
}

pub fn move_circle(across: Int, down: Int) {
  held = @setting.tool().circle() else return
  center = Center { across: across.clamp(0, notches), down: down.clamp(0, notches) }
  set_circle(Circle { ..held, center })
}

pub fn slide_card(reach: Int) {
  set_card(Card { ..@setting.card, reach: reach.clamp(0, notches) })
}

pub fn set_time(seconds: Int) {
  set(Dials { ..@setting, seconds: seconds.clamp(1, enlarger.longest_time) })
}

// The paper gets all of its light at once, so an interruption can't leave half an exposure. The
// timer then runs down much faster than a real one would, though it always outlasts a double click.
pub action expose() {
  skip if running

  if not @can_expose { return }
  exposure = @setting.exposure()
  if not darkroom.perform(:expose(exposure)) { return }
  duration = Duration.from_ms((exposure.seconds * 200).clamp(600, 2000))
  for remaining in reverse 1..=exposure.seconds {
    @countdown = remaining
    await sleep(duration / exposure.seconds)
  }

  @countdown = none
}

task switch_off_between_negatives {
  restart on darkroom.job

  expose.stop()
  @countdown = none
}

// This goes back to the card, put away, or a tool would shade the next piece by accident.
pub fn develop() {
  if @can_develop and darkroom.perform(:dip) {
    set(Dials { ..@setting, chosen: :card, card: Card {} })
  }
}
