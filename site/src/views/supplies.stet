// The box of paper.
import icons { Icon }
import ../rules/paper { Cut }
import ../rules/paper_box { sheets_in_a_box, strips_in_a_box }
import ../state/darkroom
import ./outcome { StartAgain }

const middle_strip = Cut.strip(7)

pub view Supplies() {
  <section class="supplies">
    <h3>"Paper in the box"</h3>
    <Stock noun="strip" left={darkroom.box.strips_left} total={strips_in_a_box}/>
    <Stock noun="sheet" left={darkroom.box.sheets_left} total={sheets_in_a_box}/>
    if darkroom.on_easel is not none and not darkroom.is_exposed {
      <button class="small" on.click={_ = darkroom.perform(:put_back)}>"Put it back unused"</button>
    } else if not darkroom.box.prints.is_empty() and darkroom.box.bench is :clear {
      <StartAgain class="small"/>
    }
  </section>
}

view Stock(noun: Literal, left: Int, total: Int) {
  <p class="stock">
    "{left} of {total} {noun}s"
    <span class="pieces" aria-hidden="true">
      for place in 0..total { <span class={noun} class.spent={place >= left}></span> }
    </span>
  </p>
}

pub view PaperButtons() {
  live can_take_strip = darkroom.box.can_take_out(middle_strip)

  <button
    class.primary={@can_take_strip and darkroom.box.prints.is_empty()}
    disabled={not @can_take_strip}
    on.click={_ = darkroom.perform(:take_out(middle_strip))}
  >
    <Icon name={icons.scissors}/>"Take a strip"
  </button>
  <button
    disabled={not darkroom.box.can_take_out(:sheet)}
    on.click={_ = darkroom.perform(:take_out(:sheet))}
  >
    <Icon name={icons.rectangle_horizontal}/>"Take a sheet"
  </button>
}
