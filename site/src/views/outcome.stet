// How an attempt ends, and where the student can go from there.
import browser
import icons { Icon }
import widgets/dialog
import ../rules/paper_box { sheets_in_a_box }
import ../scenes/scene { Scene }
import ../state/darkroom
import ../state/saved_work

pub view Outcome() {
  live unmatched = Scene.all.first_where(subject => darkroom.best_stars.get(subject) == some(0))

  <div class="outcome">
    if darkroom.stars == 0 {
      <p>"There are no sheets left. The target's recipe is below."</p>
      <StartAgain class="primary"/>
    } else {
      <Rating stars={darkroom.stars}/>
      <p>
        "You matched the target on sheet {sheets_in_a_box - darkroom.stars + 1}."
        if @unmatched is none { " That's all five negatives. You're ready for real paper." }
      </p>
      <button on.click={await save_print()}><Icon name={icons.download}/>"Save this print"</button>
      <StartAgain/>
      if @unmatched is some(next) {
        <button class="primary" on.click={darkroom.choose(next)}>"Next negative"</button>
      }
    }
  </div>
}

pub view Rating(stars: Int) {
  <span class="rating" role="img" aria-label="{stars} of {sheets_in_a_box} stars">
    {"★".repeat(stars) + "☆".repeat(sheets_in_a_box - stars)}
  </span>
}

pub view StartAgain(...button) {<button on.click={ask_to_start_again()} ...>"Start again"</button>}

action ask_to_start_again() {
  skip if running

  (subject, seen) = (darkroom.job.scene, darkroom.attempt)
  detail = "These strips and prints will be thrown away. You'll get a full box of paper and another frame of this scene, which needs a different time. You keep your stars."
  if await dialog.confirm("Start again?", detail: detail, accept: "Load another frame") {
    saved_work.start_again(subject, seen)
  }
}

fn save_print() {
  name = "{darkroom.job.scene.name}.png"
  canvas = document.element("canvas[aria-label='Your print']")
  png = await canvas.blob("image/png") else return
  Files.download(File([png], name))
}
