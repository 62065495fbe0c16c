// The controls for the enlarger and the tools. None is ever `disabled`, which would take the focus
// from it. While one is locked it only says so, and the dials or the paper refuse the change.
import icons { Icon }
import ../rules/card { Card }
import ../rules/easel { Notch, Side, notches, percent_at }
import ../rules/enlarger { Aperture, Filter, longest_time }
import ../rules/paper { lowest_strip }
import ../rules/tool { Circle, Radius }
import ../state/darkroom
import ../state/dials { Choice, Dials }
import ./slider { Slider }
import ./words

pub view Controls() {
  <fieldset class="controls" aria-label="Enlarger">
    <Timer/>
    <Lens/>
    <Filters/>
    <Tools/>
    if dials.setting.tool().circle() is some(held) {
      <CircleControls held={held}/>
    } else {
      <CardControls/>
    }
    if darkroom.on_easel?.cut is some(:strip(place)) {
      <label>
        "Where the strip lies, top to bottom"
        <Slider
          min="0"
          max={lowest_strip}
          aria-disabled={darkroom.is_exposed}
          position={place}
          on.move={_ = darkroom.perform(:move_strip(value))}
        />
      </label>
    }
  </fieldset>
}

view DialButton(children: view(), ...button) {
  <button aria-disabled={dials.is_lit} ...>children()</button>
}

view Timer() {
  live seconds = Int(dials.setting.seconds)

  <fieldset>
    <legend>"Time"</legend>
    <div class="timer">
      <DialButton class="icon" aria-label="A second less" on.click={dials.set_time(@seconds - 1)}>
        <Icon name={icons.minus}/>
      </DialButton>
      <span class="digits">"{dials.countdown else @seconds}" <small>" s"</small></span>
      <DialButton class="icon" aria-label="A second more" on.click={dials.set_time(@seconds + 1)}>
        <Icon name={icons.plus}/>
      </DialButton>
    </div>
    <Slider
      aria-label="Seconds"
      min="1"
      max={longest_time}
      aria-disabled={dials.is_lit}
      position={@seconds}
      on.move={dials.set_time(value)}
    />
  </fieldset>
}

view Lens() {
  <fieldset>
    <legend>"Lens opening"</legend>
    <div class="choices">
      for aperture in Aperture.all {
        <DialButton
          aria-label="f/{aperture.number}"
          aria-pressed={aperture == dials.setting.aperture}
          on.click={dials.set(Dials { ..dials.setting, aperture })}
        >
          <svg viewBox="-12 -12 24 24" aria-hidden="true">
            <circle r="11.5" fill="#000" stroke="#fff4"/>
            <circle r={F64(aperture.brightness).sqrt() * 1.75} fill="#ffd9b8"/>
          </svg>
          {aperture.number}
        </DialButton>
      }
    </div>
    <small>"Each step to the right halves the light."</small>
  </fieldset>
}

// Soft filters are yellow, and hard ones are magenta.
pub table tint(filter: Filter) -> Literal {
  :grade_0 => "#ffe97a"
  :grade_1 => "#ffd98f"
  :grade_2 => "#ffcbab"
  :grade_3 => "#ffb6bd"
  :grade_4 => "#ff9fd0"
  :grade_5 => "#f583e6"
}

view Filters() {
  <fieldset>
    <legend>"Contrast filter"</legend>
    <div class="choices">
      for filter in Filter.all {
        <DialButton
          aria-label="Grade {filter.grade}"
          aria-pressed={filter == dials.setting.filter}
          on.click={dials.set(Dials { ..dials.setting, filter })}
        >
          <span class="gel" style.background-color={tint(filter)}></span>
          "{filter.grade}"
        </DialButton>
      }
    </div>
    <small>"Grade 0 is the softest, and 5 the hardest."</small>
  </fieldset>
}

view Tools() {
  <fieldset>
    <legend>"Tool"</legend>
    <div class="choices">
      for chosen in Choice.all {
        <DialButton
          aria-pressed={chosen == dials.setting.chosen}
          on.click={dials.set(Dials { ..dials.setting, chosen })}
        >
          {chosen.label}
        </DialButton>
      }
    </div>
  </fieldset>
}

view CircleControls(held: Circle) {
  (across, down) = (held.center.across, held.center.down)

  <fieldset>
    <legend>"At {words.place_text(held.center)}"</legend>
    <div class="choices">
      for radius in Radius.all {
        <DialButton
          aria-pressed={radius == held.radius}
          on.click={dials.set_circle(Circle { ..held, radius })}
        >
          {radius.label}
        </DialButton>
      }
    </div>
    <PlaceSlider label="Across" notch={across} on.move={dials.move_circle(value, down)}/>
    <PlaceSlider label="Down" notch={down} on.move={dials.move_circle(across, value)}/>
  </fieldset>
}

view PlaceSlider(label: Str, notch: Notch, on.move: Int) {
  <label class="place">
    {label}
    <Slider
      aria-valuetext="{percent_at(notch)}%"
      min="0"
      max={notches}
      aria-disabled={dials.is_lit}
      position={Int(notch)}
      on.move={on.move(value)}
    />
  </label>
}

view CardControls() {
  live held = dials.setting.card
  live covered = "{@held.percent()}%"

  <fieldset>
    <legend>"Card, covering {@covered} from the"</legend>
    <div class="choices">
      for side in Side.all {
        <DialButton
          aria-pressed={side == @held.side}
          on.click={dials.set_card(Card { ..@held, side })}
        >
          {side.label}
        </DialButton>
      }
    </div>
    <Slider
      aria-label="Slide the card"
      aria-valuetext={@covered}
      min="0"
      max={notches}
      aria-disabled={dials.is_lit}
      position={Int(@held.reach)}
      on.move={dials.slide_card(value)}
    />
    <label>
      <input
        type="checkbox"
        role="switch"
        aria-disabled={dials.is_lit}
        checked={@held.is_raised}
        on.change={dials.set_card(Card { ..@held, is_raised: checked })}
      />
      "Raise it for a soft edge"
    </label>
  </fieldset>
}
