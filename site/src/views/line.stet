// The line where developed paper hangs to dry.
import ../state/carrier
import ../state/darkroom
import ./picture { PrintPicture }
import ./words { print_name }

pub view DryingLine() {
  live prints = darkroom.box.prints

  <section class="line" aria-label="Drying line">
    if @prints.is_empty() { <p>"Your strips and prints will hang here to dry."</p> }
    for index, print in @prints key index {
      name = print_name(@prints, index)
      <button
        class="plain hung"
        aria-label="Look at {name}"
        aria-current={darkroom.inspected == some(index)}
        disabled={darkroom.box.bench is :tray(_)}
        on.click={darkroom.inspect(index)}
      >
        <span class="paper">
          <PrintPicture
            piece={print.paper}
            bath={print.bath}
            film={carrier.film}
            label="{name}, drying"
          />
        </span>
        {name}
      </button>
    }
  </section>
}
