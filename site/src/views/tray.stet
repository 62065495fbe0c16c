// The developing tray, where the picture comes up until the student lifts it out.
import icons { Icon }
import ../rules/emulsion { first_trace, fog_begins, fully_developed, longest_bath }
import ../rules/paper { Print }
import ../state/carrier
import ../state/darkroom
import ./help
import ./picture { PrintPicture }
import ./words { clock }

// The tray's clock runs eight times as fast as a real one.
const tick = 125ms

pub view Tray(print: Print) {
  // Someone who's going through the negatives with the arrow keys has to keep the focus there.
  var takes_focus = Window.find("[role=tab]:focus-visible", "").is_empty()

  live is_paused = darkroom.box.is_paused

  task soak {
    // The lesson covers the tray, so the student couldn't lift the paper out.
    run while not @is_paused and not help.is_open
    restart on darkroom.attempt

    await sleep(tick)

    // A hidden tab gets no frames, so looking away doesn't ruin a print.
    _ = await Window.next_frame()
    darkroom.tick()
  }

  <div class="tray">
    <div class="sheet" class.still={@is_paused}>
      <PrintPicture
        piece={print.paper}
        bath={print.bath}
        film={carrier.film}
        label="The paper in the developer"
      />
    </div>
  </div>
  <div class="tongs">
    <BathClock seconds={print.bath}/>
    <button on.click={_ = darkroom.perform(if @is_paused { :resume } else { :pause })}>
      if @is_paused { "Resume" } else { "Pause" }
    </button>
    // This takes the place of Develop, so it waits out the second half of a double click. It
    // isn't `disabled`, since it has to take the focus now, before the student has moved that.
    <button
      class="primary"
      aria-disabled={print.bath < first_trace}
      autofocus={@takes_focus}
      on.click={if print.bath >= first_trace { darkroom.lift() }}
    >
      <Icon name={icons.arrow_up_from_line}/>"Lift it out"
    </button>
  </div>
}

view BathClock(seconds: Int) {
  <div class="clock">
    <span role="timer" aria-label="Time in the developer">{clock(seconds)}</span>
    <div class="stages" aria-hidden="true">
      <span style.flex-grow={fully_developed}>"Weak"</span>
      <span class="done" style.flex-grow={fog_begins - fully_developed}>"Done"</span>
      <span style.flex-grow={longest_bath - fog_begins}>"Fogging"</span>
      <i style.left="{F64(seconds) * 100.0 / F64(longest_bath)}%"></i>
    </div>
  </div>
}
