// The room under its safelight.
import icons { Icon }
import ../state/darkroom
import ../state/dials
import ./brief { Brief }
import ./coach
import ./controls { Controls }
import ./easel { Easel }
import ./line { DryingLine }
import ./print_again
import ./supplies { PaperButtons, Supplies }
import ./tray { Tray }

pub view Workroom() {
  <div class="workroom" class.arriving={print_again.is_arriving}>
    <aside class="wall" aria-label="Assignment"><Brief/><Supplies/></aside>
    <section id="bench" class="bench" aria-label="Bench" tabindex="-1">
      <p class="coach" role="status">{coach.next_step(darkroom.box, darkroom.stars > 0)}</p>
      if darkroom.box.bench is :tray(print) {
        <Tray print={print}/>
      } else {
        <Easel/>
        <div class="actions"><PaperButtons/><EaselButtons/></div>
      }
    </section>
    <Controls/>
    <DryingLine/>
  </div>
}

view EaselButtons() {
  // Neither is `disabled` while the lamp is on, since it would lose the focus between bands.
  <button
    class.primary={darkroom.on_easel is not none}
    disabled={darkroom.on_easel is none}
    on.click={dials.expose()}
  >
    <Icon name={icons.lightbulb}/>"Expose {dials.setting.seconds} s"
  </button>
  <button
    disabled={not darkroom.is_exposed}
    aria-disabled={dials.is_lit}
    on.click={dials.develop()}
  >
    <Icon name={icons.flask_conical}/>"Develop"
  </button>
}
