import site
import widgets/dialog
import widgets/tabs
import ./scenes/scene { Scene }
import ./state/carrier
import ./state/darkroom
import ./state/keys
import ./state/saved_work
import ./views/board { Board }
import ./views/brief
import ./views/help { Help }
import ./views/outcome { Rating }
import ./views/words { print_name }
import ./views/workroom { Workroom }

// Drawing a negative is about four times as fast in Wasm.
const config = site.Config { base: "./", wasm: ["site/src/rules/negative"] }

view Page() {
  live prints = darkroom.box.prints
  live shown: Int? = if darkroom.inspected is some(index) and index < @prints.size {
    index
  } else {
    none
  }

  <div
    class="room"
    class.dark={@shown is none}
    class.light={@shown is not none}
    on.keydown={if @shown is none and carrier.is_ready { keys.press(event) }}
  >
    <header>
      <h1>"First Darkroom Print"</h1>
      <tabs.Tabs
        id="negatives"
        aria-label="Negatives"
        items={Scene.all}
        selected={darkroom.job.scene}
        on.select={darkroom.choose(value)}
      >
        view label(each_scene) {
          {brief.title(each_scene)}
          if darkroom.best_stars.get(each_scene) is some(stars) and stars > 0 {
            <Rating stars={stars}/>
          }
        }
      </tabs.Tabs>
      <Help/>
    </header>
    <main>
      if saved_work.is_lost {
        <p class="alert warning lost" role="alert">
          "Your saved work couldn't be read, so you're starting afresh."
        </p>
      }
      <tabs.Panel id="negatives">
        if not carrier.is_ready {
          <p class="loading" role="status">"Dusting the negative…"</p>
        } else if @shown is some(index) {
          <Board
            key={index}
            index={index}
            print={@prints[index]}
            name={print_name(@prints, index)}
          />
        } else {
          <Workroom/>
        }
      </tabs.Panel>
    </main>
    <dialog.ConfirmDialog/>
  </div>
}
