// The room under its safelight.
import icons { Icon }
import ../state/darkroom
import ../state/dials
import ./brief { Brief }
import ./controls { Controls }
import ./easel { Easel }
import ./supplies { PaperButtons, Supplies }

pub view Workroom() {
  <div class="workroom">
    <aside class="wall" aria-label="Assignment"><Brief/><Supplies/></aside>
    <section class="bench" aria-label="Bench">
      <Easel/>
      <div class="actions"><PaperButtons/><EaselButtons/></div>
    </section>
    <Controls/>
  </div>
}

view EaselButtons() {
  // This isn't disabled while the lamp is on, since it would lose the focus between bands.
  <button
    class.primary={darkroom.on_easel is not none}
    disabled={darkroom.on_easel is none}
    on.click={dials.expose()}
  >
    <Icon name={icons.lightbulb}/>"Expose {dials.setting.seconds} s"
  </button>
}
