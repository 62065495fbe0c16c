import site
import widgets/tabs
import ./scenes/scene { Scene }
import ./state/carrier
import ./state/darkroom
import ./views/brief
import ./views/workroom { Workroom }

// Drawing a negative is about four times as fast in Wasm.
const config = site.Config { base: "./", wasm: ["site/src/rules/negative"] }

view Page() {
  <div class="room dark">
    <header>
      <h1>"First Darkroom Print"</h1>
      <tabs.Tabs
        id="negatives"
        aria-label="Negatives"
        items={Scene.all}
        selected={darkroom.job.scene}
        on.select={darkroom.choose(value)}
      >
        view label(each_scene) { {brief.title(each_scene)} }
      </tabs.Tabs>
    </header>
    <main>
      <tabs.Panel id="negatives">
        if not carrier.is_ready {
          <p class="loading" role="status">"Dusting the negative…"</p>
        } else {
          <Workroom/>
        }
      </tabs.Panel>
    </main>
  </div>
}
