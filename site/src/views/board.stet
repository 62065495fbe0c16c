// The viewing board, where a print is judged beside its target in white light.
import icons { Icon }
import extra/zoomable { Zoom, Zoomable }
import ../layout/ring_labels
import ../rules/critique { Critique }
import ../rules/paper { Print }
import ../rules/readings { Reading }
import ../state/carrier
import ../state/darkroom
import ./advice
import ./brief { TargetPicture }
import ./debrief { Causes, Rings, Tones }
import ./line { DryingLine }
import ./outcome { Outcome }
import ./outlines { OutlineKey, Outlines }
import ./picture { PrintPicture }
import ./print_again { PrintAgain }
import ./tally { Tally }
import ./words

// `index` is the print's place on the line.
pub view Board(index: Int, print: Print, name: Str) {
  var shows_marks = true

  // A strip gets no verdict, since judging one by eye is what the student is here to learn.
  live found: Critique? = if print.is_sheet() { critique.judge(darkroom.job, print) } else { none }
  live measured: List<Reading> = if @found is some(found) {
    readings.shown(darkroom.job, print, found.worst_spot())
  } else {
    []
  }

  <div class="board">
    <header>
      <hgroup>
        <h3>"{name}, with the lights on"</h3>
        <h2>{@found.map(advice.verdict) else "Which part looks most like the target?"}</h2>
      </hgroup>
      <label><input type="checkbox" role="switch" checked={edit @shows_marks}/>"Markings"</label>
      <button class.primary={not darkroom.is_finished} autofocus on.click={darkroom.inspect(none)}>
        <Icon name={icons.lightbulb_off}/>"Back to the enlarger"
      </button>
    </header>
    <Comparison print={print} found={@found} measured={@measured} shows_marks={@shows_marks}/>
    if print.is_sheet() and darkroom.is_finished { <Outcome/> }
    if @found is some(found) { <Causes found={found}/> }
    if print.is_sheet() { <PrintAgain index={index}/> }
    <div class="notes">
      if print.is_sheet() {
        <section><h3>"Tones, as a share of full black"</h3><Tones measured={@measured}/></section>
      } else {
        <StripGuide/>
      }
      <Recipe title="What you did" print={print}/>
      if darkroom.is_finished {
        <Recipe title="How the target was made" print={darkroom.job.target()}/>
      }
    </div>
    <DryingLine/>
  </div>
}

// The two pictures share one zoom, so that they always show the same part.
view Comparison(print: Print, found: Critique?, measured: [Reading], shows_marks: Bool) {
  var zoom = Zoom.new()

  <div class="pair" class.strips={not print.is_sheet()}>
    <figure>
      <figcaption>
        if print.is_sheet() { "Your print" } else { "Your strip" }
        if shows_marks and found is some(faults) { <OutlineKey found={faults}/> }
      </figcaption>
      <div class="mount">
        <Zoomable label="Loupe on your print" zoom={edit @zoom} most={4.0}>
          <div class="marked">
            <PrintPicture
              piece={print.paper}
              bath={print.bath}
              film={carrier.film}
              label="Your print"
            />
            // These come first, so that no line crosses out another marking.
            if shows_marks and found is some(faults) { <Outlines found={faults}/> }
            if shows_marks {
              <Tally
                piece={print.paper}
                taken={ring_labels.covered(measured.map(reading => reading.spot.patch))}
              />
            }
            if shows_marks { <Rings measured={measured}/> }
          </div>
        </Zoomable>
      </div>
    </figure>
    <figure>
      <figcaption>
        if print.is_sheet() { "The target" } else { "The same part of the target" }
      </figcaption>
      <div class="mount">
        <Zoomable label="Loupe on the target" zoom={edit @zoom} most={4.0}>
          <div class="marked">
            <TargetPicture cut={print.paper.cut}/>
            if shows_marks { <Rings measured={measured}/> }
          </div>
        </Zoomable>
      </div>
    </figure>
  </div>
}

view StripGuide() {
  <section class="guide">
    <h3>"Reading a strip"</h3>
    <p>
      <b>"Time first. "</b>
      "Find the band whose middle grays match the target's just below it. The best time may lie between two bands."
    </p>
    <p>
      <b>"Then contrast. "</b>
      "If that band's whites are gray and its blacks are weak, try a harder filter. If they're blank and solid, try a softer one."
    </p>
  </section>
}

view Recipe(title: Str, print: Print) {
  <section class="recipe">
    <h3>{title}</h3>
    <ol aria-label={title}>
      for i, exposure in print.paper.exposures key i { <li>{words.exposure_text(exposure)}</li> }
      <li>"{words.clock(print.bath)} in the developer"</li>
    </ol>
  </section>
}
