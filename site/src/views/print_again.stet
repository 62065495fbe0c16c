// Repeats a sheet's exposures on a new one, with more light or less.
import icons { Icon }
import ../rules/paper_box { Obstacle }
import ../rules/reprint { Adjustment }
import ../state/darkroom

// `index` is the sheet's place on the line.
pub view PrintAgain(index: Int) {
  var adjustment = Adjustment.same
  live obstacle = darkroom.box.obstacle_to_reprinting()

  <div class="again">
    <select aria-label="Light for the new sheet" value={edit @adjustment}>
      for choice in Adjustment.all { <option value={choice.name}>{choice.label}</option> }
    </select>
    <button
      aria-describedby="print-again-hint"
      disabled={@obstacle is not none}
      on.click={repeat_sheet(index, @adjustment)}
    >
      <Icon name={icons.repeat}/>"Print again"
    </button>
    <p id="print-again-hint">{hint(@obstacle)}</p>
  </div>
}

// Whether the press that brought the student to the enlarger may be the first half of a double one.
pub live is_arriving = repeat_sheet.running

action repeat_sheet(index: Int, adjustment: Adjustment) {
  restart if running

  if not darkroom.perform(:print_again(index, adjustment)) { return }
  darkroom.inspect(none)

  // On a phone the button is far down the page, from where the new sheet would be out of sight.
  Window.focus("bench")
  Window.scroll_into_view("bench")
  await sleep(500ms)
}

table hint(obstacle: Obstacle?) -> Str {
  none                 => "This takes a new sheet, and repeats this one's exposures on it."
  some(:no_sheets)     => "There are no sheets left in the box."
  some(:exposed_paper) => "The paper on the easel has been exposed, so it can't go back in the box. Develop it first."
  some(:paper_in_tray) => "There's paper in the developer. Lift it out first."
}
